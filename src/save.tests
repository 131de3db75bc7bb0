import ./driver { right }

test "a match that's saved at any moment goes on as if it hadn't been" (seed: u64, ticks: u16) {
  set_time_limit(120s)
  var user = driver.coaching(seed: seed)
  user.press("t" + right + "1sak")
  if edit user.app is :coaching(career) {
    for _ in 0..ticks % 5500 { career.season.step() }
  }

  var resumed = driver.start()
  resumed.app = decode(encode(user.app)) else panic("a save reads back")
  expect resumed.screen() == user.screen()

  user.press("xy")
  resumed.press("xy")
  expect user.career().season.rounds.size == 1 and encode(resumed.app) == encode(user.app)
}

test "a save that's cut short or has a wrong byte is refused" (at: u16, flip: u8) {
  var contents = encode(driver.coaching().app)
  expect decode(contents[..at % contents.size]) is none

  contents[at % contents.size] ^= max(flip, 1)
  expect decode(contents) is none
}
