import /src/driver

test "a match plays at the chosen speed, and waits while it's paused or out of sight" {
  var user = driver.coaching()
  user.press("k")
  user.wait(1s)
  expect user.game().tick == 10

  user.press(each(" ", "l", "x", "lk"))
  user.wait(1s)
  expect user.game().tick == 10
}

test "all 22 players and the ball are on the screen" {
  var user = driver.coaching(each((80, 24), (200, 60)))
  user.press("k")
  field =
    user.screen().lines()[1..].filter(line => line.contains("│") or line.contains("─")).join("\n")
  expect field.count("●") == 1
    and field.bytes.chunks_by(byte => byte.is_digit()).count(run => run[0].is_digit()) == 22
}

test "watching, with pauses, shading and changes of speed, gives the same league as skipping" {
  set_time_limit(120s)
  var skipper = driver.coaching(), watcher = driver.coaching()
  skipper.press("xy")

  watcher.press("kc")
  watcher.wait(1s)
  watcher.press(" lk c+++")
  while not watcher.game().is_over() {
    watcher.wait(1s)
    if watcher.career().playback.is_paused {
      expect watcher.screen().contains("half time")
      watcher.press(" ")
    }
  }

  expect watcher.screen().contains("Full time")
  watcher.press("\r")
  expect watcher.career().season == skipper.career().season
}

test "the grass is shaded for whoever would reach it first" {
  var user = driver.coaching()
  user.press("kc")
  rows = user.frame().runs()
  expect rows[4][0].style.background is :rgb(red, _, blue) and blue > red
  expect rows[4][rows[4].size - 1].style.background is :rgb(red, _, blue) and red > blue
}
