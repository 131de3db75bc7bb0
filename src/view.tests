import ./driver { down, left, up }

test "a terminal that's too small is told what's needed" {
  var user = driver.start(each((79, 24), (80, 23), (30, 2)))
  expect user.screen().contains("needs 80 by 24")
}

test "the user chooses a club, and sees its first fixture" {
  var user = driver.start()
  user.press(up + up + down)
  expect user.screen().contains("You'd replace Wyn Pritchett")

  user.press("\r")
  expect user.screen().contains("Next, you're away to Alderport Royal")
}

test "a match is skipped only after a yes" {
  var user = driver.coaching()
  user.press("xn")
  expect user.career().season.rounds.is_empty()

  user.press("xy")
  expect user.career().season.rounds.size == 1
}

test "a season ends with a verdict, and a new one has new players" {
  set_time_limit(120s)
  var user = driver.coaching()
  user.press("xy".repeat(15) + "l" + left)
  expect user.screen().lower_ascii().contains("champions")
    and user.screen().contains("Round 13 of 14")

  before = user.career().season.camps[0].players[0]
  user.press("Ny\r")
  expect user.career().season.rounds.is_empty()
    and user.career().season.camps[0].players[0] != before
}
