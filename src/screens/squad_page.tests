import /src/driver { down }

// The keys that exchange the players in two rows, starting and ending at the top row.
fn exchange(first: Int, second: Int) -> Text {
  down.repeat(first) + "\r" + down.repeat(second - first) + "\r" + down.repeat(18 - second)
}

test "before a match the team can be changed freely, and picked for the user" {
  var user = driver.coaching()
  before = roster.order(user.career().season)
  user.press("s" + exchange(3, 12))
  expect user.career().season.eleven().players[3] == before[12]

  user.press(down.repeat(12) + "\r" + down + "\r")
  expect user.screen().contains("has to be in the team")

  user.press("p")
  expect roster.order(user.career().season) == before
}

test "in a match a player who came off stays off, and a sixth substitution is refused" {
  var user = driver.coaching()
  user.press("ks")
  starters = user.career().season.eleven().players
  for slot in 1..=6 {
    sheet = user.game().team(user.career().season.user_side()).sheet
    fresh = roster.order(user.career().season).find_where(id => sheet.is_on_bench(id))
      else panic("seven are on the bench")
    user.press(down.repeat(slot) + "\r" + down.repeat(fresh - slot) + "\r")
    expect user.screen().contains("used all five") == (slot == 6)
    user.press(down.repeat(18 - fresh))
  }

  expect user.screen().count("came off") == 5 and user.screen().contains("0 substitutions left")

  row = roster.order(user.career().season).find(starters[1]) else panic("everybody is listed")
  user.press("\r" + down.repeat(row) + "\r")
  expect user.screen().contains("can't go back on")
}

test "the assistant makes substitutions in a skipped match only if he's asked to" {
  var alone = driver.coaching(), helped = driver.coaching()
  alone.press("sxy")
  helped.press("saxy")
  expect alone.career().season.rounds != helped.career().season.rounds
}
