import /src/driver { down }

test "the chooser says what Alderport and Cinder Vale are good at as squads" {
  var user = driver.start()
  expect user.screen().words().list().join(" ").contains("good at hitting the spot they aim at,")

  user.press(down + down)
  expect user.screen().words().list().join(" ").contains("good at judging their options,")
}
