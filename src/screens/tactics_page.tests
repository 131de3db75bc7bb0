import /src/driver { down, left, right, up }
import /src/sample_plans { book_with, chase, coach_with, order, park, wing_traps }
import /src/styles { Style }
import /src/tactics { Freedom, Phase }

test "arrows place the chosen player's zones, with and without the ball" {
  var user = driver.coaching(), wanted = Style.possession.tactic()
  user.press("t,," + right + up + "z" + "b" + left + down)
  wanted.move_zone(:with_ball, 7, 1, -1)
  wanted.cycle_freedom(:with_ball, 7)
  wanted.move_zone(:without_ball, 7, -1, 1)
  expect user.career().season.tactic() == wanted
  expect user.screen().contains("WITHOUT THE BALL") and user.screen().contains("Your own tactic")
}

test "a digit switches a trigger, and the match in progress hears of it" {
  var user = driver.coaching()
  user.press("kt")
  expect user.screen().contains("1 □ Back pass")

  user.press("1")
  expect user.screen().contains("1 ■ Back pass")
  expect user.game().team(user.career().season.user_side()).tactic.presses_on(:back_pass)
}

test "each trigger that was set off has its presses won and set beside it" {
  var user = driver.coaching(seed: 3, club: driver.cinder_vale)
  user.press("xyt")
  for trigger in Trigger.all {
    record = match trigger.title {
      "Pass out wide" => "4/14"
      "Ball just lost" => "36/68"
      else => ""
    }

    expect user.line_of(trigger.title).cut_text(trigger.title).1?.trim() == record
  }
}

test "undo brings back a tactic that a ready-made style replaced" {
  var user = driver.coaching()
  user.press("ta" + left)
  own = copy user.career().season.tactic()
  user.press("ff")
  expect user.screen().contains("4-3-3 high press")

  user.press("uu")
  expect user.career().season.tactic() == own

  user.press("uuu")
  expect user.career().season.tactic() == Style.possession.tactic()
}

test "a change to a plan that an order called for lasts as long as it's played, and no longer" {
  orders = [order(60, :behind, "Chase")]
  var user = coach_with(3, orders)
  user.play_until(68)
  user.press("tu")
  expect user.screen().contains("4-2-4 long ball") and user.screen().contains("Playing Chase")
  expect user.career().season.tactic() == chase and not user.screen().contains("…")

  user.press("1")
  user.play_until(72)
  user.press("t")
  expect user.screen().contains("1 ■ Back pass") and user.screen().contains("Playing Chase")
  expect not user.screen().contains("Your own tactic")

  user.press("xytu")
  expect user.career().season.tactic() == wing_traps and not user.screen().contains("Playing")
  expect user.career().season.playbook == book_with(orders)
}

test "a change to my own tactic is kept through a switch, and u doesn't reach back past one" {
  var user = coach_with(3, [order(30, :any_score, "Park")]), mine = copy wing_traps
  mine.toggle(:back_pass)
  user.play_until(10)
  user.press("t1")
  user.play_until(31)
  user.press(each("tu", "gu", "t2uu", "g" + down + "\ruu"))
  expect user.career().season.tactic() == park

  user.press("xy")
  expect user.career().season.tactic() == mine
}

test "each switch brings a plan as it was saved, or my own tactic as I left it" {
  var user = coach_with(3, [
    order(6, :any_score, "Park"),
    order(4, :any_score, "Chase"),
    order(2, :any_score, "Park"),
  ])
  user.press("t1")
  mine = copy user.career().season.tactic()
  user.play_until(3)
  user.press("tp")
  user.play_until(7)
  user.press("tu")
  expect user.career().season.tactic() == park

  user.press("f")
  user.career().season.set_playbook(book_with([]))
  user.play_until(8)
  user.press("tu")
  expect user.career().season.tactic() == mine and user.screen().contains("Your own tactic")
}

test "with all ten chosen, z gives them one size, and each u takes a z back" {
  var user = driver.coaching(seed: 3, club: driver.cinder_vale), wanted = copy wing_traps
  user.press(each("ta", "t\t\ta"))
  expect user.screen().contains("Zone: mixed")

  for freedom in [Freedom.tight, :normal, :free] {
    user.press("z")
    for slot in 1..11 { wanted.zones[Int(Phase.with_ball)][slot].freedom = freedom }
    expect user.career().season.tactic() == wanted
      and user.screen().contains("Zone: {freedom.name}")
  }

  user.press("uuu")
  expect user.career().season.tactic() == wing_traps and user.screen().contains("3-5-2 wing traps")
}

test "the size that's shown for all ten is for the side of the board that's showing" {
  var user = driver.coaching(seed: 3, club: driver.cinder_vale)
  user.press("tabzzz")
  expect user.screen().contains("Zone: free (all ten)")

  user.press("b")
  expect user.screen().contains("Zone: mixed (all ten)")

  user.press("a")
  expect user.screen().contains("Zone: tight") and not user.screen().contains("all ten")
}
