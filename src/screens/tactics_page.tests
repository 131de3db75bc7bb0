import /src/driver { down, left, right, up }
import /src/styles { Style }

test "arrows place the chosen player's zones, with and without the ball" {
  var user = driver.coaching(), wanted = Style.possession.tactic()
  user.press("t,," + right + up + "z" + "b" + left + down)
  wanted.move_zone(:with_ball, 7, 1, -1)
  wanted.cycle_freedom(:with_ball, 7)
  wanted.move_zone(:without_ball, 7, -1, 1)
  expect user.career().season.tactic() == wanted
  expect user.screen().contains("WITHOUT THE BALL") and user.screen().contains("Your own tactic")
}

test "a digit switches a trigger, and the match in progress hears of it" {
  var user = driver.coaching()
  user.press("kt")
  expect user.screen().contains("1 □ Back pass")

  user.press("1")
  expect user.screen().contains("1 ■ Back pass")
  expect user.game().team(user.career().season.user_side()).tactic.presses_on(:back_pass)
}

test "undo brings back a tactic that a ready-made style replaced" {
  var user = driver.coaching()
  user.press("ta" + left)
  own = copy user.career().season.tactic()
  user.press("ff")
  expect user.screen().contains("4-3-3 high press")

  user.press("uu")
  expect user.career().season.tactic() == own

  user.press("uuu")
  expect user.career().season.tactic() == Style.possession.tactic()
}
