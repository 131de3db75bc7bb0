import /src/driver { down, left }
import /src/pitch

test "before a match the team can be changed freely, and picked for the user" {
  var user = driver.coaching()
  before = roster.rows(user.career().season)
  user.exchange(user.name(before[3]), user.name(before[12]))
  expect user.career().season.eleven().players[3] == before[12]

  reserves = roster.rows(user.career().season)[11..].map(id => user.name(id))
  user.exchange(reserves[1], reserves[2])
  expect user.screen().contains("has to be in the team")

  user.press("p")
  expect roster.rows(user.career().season) == before
}

test "in a match a player who came off stays off, and a sixth substitution is refused" {
  var user = driver.coaching()
  user.press("ks")
  starters = user.career().season.eleven().players
  for slot in 1..=6 {
    sheet = user.game().team(user.career().season.user_side()).sheet
    fresh = roster.rows(user.career().season).first_where(id => sheet.is_on_bench(id))
      else panic("seven are on the bench")
    user.exchange(user.name(starters[slot]), user.name(fresh))
    expect user.screen().contains("used all five") == (slot == 6)
  }

  user.press(down)  // This takes the refusal off the screen.
  expect user.screen().count("came off") == 5 and user.screen().contains("0 substitutions left")

  user.exchange(user.name(starters[0]), user.name(starters[1]))
  expect user.screen().contains("can't go back on")
}

test "p picks nobody once the match has kicked off" {
  var user = driver.coaching(seed: 3, club: driver.cinder_vale)
  user.exchange("Velard", "Ington")
  user.press("ks")
  before = user.career().season
  user.press("p")
  is_same = user.career().season == before
  expect is_same and listed(edit user)[0] == "GK Ington"

  user.press("\x1b")
  expect user.career().page is :live and user.screen().contains("Paused")
}

test "the assistant makes substitutions in a skipped match only if he's asked to" {
  var alone = driver.coaching(), helped = driver.coaching()
  alone.press("sxy")
  helped.press("saxy")
  expect alone.career().season.rounds != helped.career().season.rounds
}

// In this match 8 Joranu is on the ball, and 11 Ingsen is upfield.
fn with_joranu_on_the_ball() -> driver.Driver {
  var user = driver.coaching(seed: 11, club: driver.cinder_vale)
  user.press("k " + "n".repeat(12))
  user
}

fn place_of(user: driver.Driver, shirt: Int) -> pitch.Point {
  ours = user.game().team(user.career().season.user_side())
  slot = ours.sheet.eleven.slot_of(shirt - 1) else panic("he's playing")
  ours.runners[slot].body.position
}

test "two players who swap roles stay where they are, and the same man is on the ball" {
  var user = with_joranu_on_the_ball()
  before = user.screen()
  expect before.contains("8 Joranu weighed") and place_of(user, 8) == user.game().ball

  user.exchange("Joranu", "Ingsen")
  user.press("k")
  expect place_of(user, 8) == user.game().ball
  expect user.screen() == before

  user.press("s")
  expect user.screen().contains("MF right 11 Ingsen")
    and user.screen().contains("5 substitutions left")
}

test "a substitute takes over where the other stood" {
  var user = with_joranu_on_the_ball()
  spot = place_of(user, 8)
  user.exchange("Joranu", "Lomov")
  expect place_of(user, 9) == spot
  expect user.screen().contains("MF right  9 Lomov")
    and user.screen().contains("4 substitutions left")
}

test "no swap changes the match page, even where numbers crowd each other" (seed: u64, ticks: u8) {
  set_time_limit(120s)
  var user = driver.coaching(seed: seed)
  user.press("k ")
  user.play_ticks(4 * Int(ticks))
  before = user.screen()
  starters = user.career().season.eleven().players
  for slot in 0..5 {
    user.exchange(user.name(starters[slot]), user.name(starters[10 - slot]))
    user.press("k")
    expect user.screen() == before
  }
}

test "a match ends the same after two players are swapped and at once swapped back" {
  var user = driver.coaching(seed: 11, club: driver.cinder_vale)
  us = user.career().season.user_side()
  moment = each("at his feet", "on its way to him", "at a restart")
  user.press("k ")
  var slot: tactics.Slot? = none
  while slot is none {
    user.play_ticks(1)
    game = user.game()
    expect not game.is_over()
    slot = match (moment, game.play) {
      _ if game.possession != us or game.tick < 60 => none
      ("at his feet", :at_feet(dribble)) => dribble.slot
      ("on its way to him", :loose(flight)) => flight.meant_for
      ("at a restart", :set_piece(set_piece)) => set_piece.taker
      else => none
    }
  }

  players = user.career().season.eleven().players
  at = slot else panic("the loop found one")
  for _ in 0..2 {
    user.exchange(user.name(players[at]), user.name(players[(at + 5) % 11]))
    user.press("k")
  }

  var skipper = driver.coaching(seed: 11, club: driver.cinder_vale)
  user.press("xy")
  skipper.press("xy")
  is_same = user.career().season == skipper.career().season
  expect is_same
}

test "the footer and the help show u, and fit the smallest terminal" {
  var user = driver.coaching()
  (keys, hints) = each(
    ("s", "Enter swap  p pick for me  u undo  a assistant's subs: off"),
    ("ks", "Enter substitute  u undo  a assistant's subs: off  k match"),
    ("s\r", "↑↓ player  Enter change places with him  u let go"),
  )
  user.press(keys)
  expect user.screen().lines()[23].trim() == "{hints}  ? help  q quit"

  user.press("?")
  help = user.screen()
  expect help.lines()[0].contains("Anywhere") and not help.contains("…")
  expect help.lines()[22].trim() == "u        undo a change to the team"
}

// The role and the name in each row of the page, such as "DF Fenic" or "bench Rosez".
fn listed(edit user: driver.Driver) -> List<Text> {
  user.screen().lines().filter(line => line.contains("%")).map(line => {
    words = line.words().list()
    number = words.find_where(word => word.to_int() is not none) else panic("he has a shirt")
    "{words[0]} {words[number + 1]}"
  })
}

const eastwick_lamps = 4

test "a back four with one or two men a step deeper is still four defenders, and p keeps them" {
  var user = driver.coaching(seed: 3, club: eastwick_lamps)
  user.press("tb\t\t\t\t" + each(left, left + "\t" + left) + "s")
  expect listed(edit user)[1..5].join(", ") == "DF Fenic, DF Okley, DF Eskic, DF Ingic"

  user.press("p")
  expect listed(edit user)[..11].map(row => row[3..]).join(" ")
    == "Garic Fenic Okley Eskic Ingic Coro Belsen Velard Solov Roston Ashov"
}

test "if three of a back four drop off, the fourth is a midfielder" {
  var user = driver.coaching(seed: 3, club: eastwick_lamps)
  user.press("tb\t\t" + ("\t" + left).repeat(3) + "s")
  expect listed(edit user)[1..5].join(", ") == "DF Fenic, DF Okley, DF Eskic, MF Ingic"
  expect user.line_of("Ingic").contains("MF right")
}

test "strikers who drop back with the whole team are still strikers, and p keeps them" {
  var user = driver.coaching(seed: 3, club: driver.cinder_vale)
  user.press(each("tab", "ta") + left + left + "sp")
  expect listed(edit user).has("FW Corer") and listed(edit user).has("FW Lomanu")
  expect listed(edit user).has("bench Rosez")
}
