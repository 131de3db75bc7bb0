import ./driver { down, left, up }

test "a terminal that's too small is told what's needed" {
  var user = driver.start(each((79, 24), (80, 23), (30, 2)))
  expect user.screen().contains("needs 80 by 24")
}

test "the user chooses a club, and sees its first fixture" {
  var user = driver.start()
  user.press(up + up + down)
  expect user.screen().contains("You'd replace Wyn Pritchett")

  user.press("\r")
  expect user.screen().contains("Next, you're away to Alderport Royal")
}

test "every tab and the club's name fit, whichever page is open" {
  var user = driver.coaching((each(80, 81, 88, 89, 120), 24), club: driver.cinder_vale)
  user.press(each("l", "g", "m"))
  expect user.screen().lines()[0].words().list().join(" ")
    == "l League s Squad t Tactics g Playbook o Opponents r Report m Maps k Kick off CIN"
}

test "Escape goes to the League page, or back to the match, which is paused" {
  var user = driver.coaching(seed: 3, club: driver.cinder_vale)
  user.press("t\x1b")
  expect user.career().page is :league

  user.press("ks\x1b")
  expect user.career().page is :live and user.screen().contains("Paused")
}

test "a match is skipped only after a yes" {
  var user = driver.coaching()
  user.press("xn")
  expect user.career().season.rounds.is_empty()

  user.press("xy")
  expect user.career().season.rounds.size == 1
}

test "a season ends with a verdict, and a new one has new players" {
  set_time_limit(120s)
  var user = driver.coaching()
  user.press("xy".repeat(15) + "l" + left)
  expect user.screen().lower_ascii().contains("champions")
    and user.screen().contains("Round 13 of 14")

  before = user.career().season.camps[0].players[0]
  user.press("Ny\r")
  expect user.career().season.rounds.is_empty()
    and user.career().season.camps[0].players[0] != before
}

test "help holds the match up, and any key puts it away without acting" {
  var user = driver.coaching()
  user.press("k?")
  user.wait(1s)
  expect user.screen().contains("On the tactics board") and not user.screen().contains("…")
  expect user.game().tick == 0

  user.press("x")
  expect user.career().question is none and user.career().is_playing()
}

// App.press has a proof of this. The test takes in the keyboard, the timer and the drawing too.
test "looking around in the middle of a match leaves the season as it was" {
  var user = driver.coaching()
  user.press("knnn")
  before = user.career().season
  for keys in [
    "c+-" + down + up,
    "l" + left,
    "s" + down,
    "t\t\x1b[Z,.ab",
    "gbaxy\x1b",
    "ob" + left,
    "r",
    "m" + left,
    "?z",
    "xn",
    "Nn",
    "k",
  ] {
    user.press(keys)
    user.wait(200ms)
    expect user.career().season == before
  }
}

const every_key = [
  "l",
  "s",
  "t",
  "o",
  "r",
  "m",
  "k",
  "g",
  "ga",
  "gaP\r",
  "gaO\r" + down + "\r1",
  "w",
  "d",
  "\x1b",
  "\x7f",
  "x",
  "xy",
  "N",
  "y",
  "?",
  " ",
  "n",
  "c",
  "+",
  "-",
  "a",
  "b",
  "z",
  "p",
  "f",
  "u",
  "1",
  "5",
  ",",
  ".",
  "\t",
  "\x1b[Z",
  "\r",
  up,
  down,
  left,
  driver.right,
  "é",
]

type Presses = List<u8> where it.size <= 60

test "no keys break a page, at any size, and the last hint always fits" (
  presses: Presses,
  wider: u8,
  taller: u8,
) {
  set_time_limit(120s)
  var user = driver.coaching((80 + wider % 64, 24 + taller % 16))
  for press in presses {
    user.press(every_key[press % every_key.size])
    user.wait(100ms)
    is_modal = user.app is :coaching(career) and (career.shows_help or career.question is not none)
    expect is_modal
      or user.screen().contains(if user.app.is_typing() { "Esc cancel" } else { "q quit" })
  }
}

test "a match waits while the terminal is too small, and then waits for Space" {
  var user = driver.coaching(), skipper = driver.coaching()
  user.press("k+++")
  user.wait(1s)
  tick = user.game().tick
  user.resize(each((79, 24), (80, 23)))
  user.wait(5s)
  expect user.game().tick == tick

  user.press(" nxy")
  user.resize((80, 24))
  user.wait(1s)
  expect user.game().tick == tick
    and user.screen().contains("Paused")
    and not user.screen().contains("(y/n)")

  user.press(" ")
  user.wait(1s)
  expect user.game().tick > tick

  user.press("xy")
  skipper.press("xy")
  is_same = user.career().season == skipper.career().season
  expect is_same
}

test "no club is chosen in a terminal that's too small, and q still leaves" {
  var user = driver.start((79, 24))
  user.press("\r")
  user.resize((80, 24))
  expect user.screen() == driver.start().screen()

  user.resize((79, 24))
  user.press("q")
  expect user.session.has_quit()
}

// The first keys are typed at a terminal that's large enough, and the rest at one that isn't.
test "whatever was on the screen, a terminal that's too small pauses it and changes nothing else" (
  seen: Presses,
  unseen: Presses,
  is_narrow: Bool,
  shortfall: u8,
  other_way: u8,
) {
  set_time_limit(120s)
  var user = driver.coaching()
  user.press("k")
  for press in seen.first_items(8) { user.press(every_key[press % every_key.size]) }
  var wanted = copy user.app
  wanted.pause()

  // The first key arrives together with the new size, before anything is drawn.
  user.session.resize(
    if is_narrow {
      (79 - shortfall % 79, 1 + other_way)
    } else {
      (1 + other_way, 23 - shortfall % 23)
    }
  )
  for press in unseen {
    user.press(every_key[press % every_key.size])
    user.wait(100ms)
  }

  _ = user.frame()
  user.wait(500ms)
  user.resize((80, 24))
  user.wait(500ms)
  is_as_it_was = user.app == wanted
  expect is_as_it_was and not user.session.has_quit()
}
