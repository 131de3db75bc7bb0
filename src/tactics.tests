import ./styles { Style }

test "moving a zone leaves the other phase and the other players alone" {
  before = Style.two_banks.tactic()
  var tactic = copy before
  tactic.move_zone(:with_ball, 9, 1, -1)
  expect tactic.zone(:with_ball, 9) == Zone { column: 9, lane: 2 }

  tactic.zones[0][9] = before.zones[0][9]
  expect tactic == before
}

test "a zone stops at the edge of the pitch, and the keeper's in front of his goal" {
  var tactic = Style.two_banks.tactic()
  for _ in 0..20 {
    for slot in [keeper, 9] {
      tactic.move_zone(:with_ball, slot, 1, 0)
      tactic.move_zone(:with_ball, slot, 0, -1)
    }
  }

  expect tactic.zone(:with_ball, 9) == Zone { column: 11, lane: 0 }
  expect tactic.zone(:with_ball, keeper) == Zone { column: 2, lane: 3 }
}

test "moving the team keeps its shape, even against the goal line" {
  var tactic = Style.two_banks.tactic()
  for _ in 0..20 { tactic.move_team(:without_ball, -1, 0) }
  expect tactic.back_line() == 0 and tactic.zone(:without_ball, 10).column == 5
}

test "each trigger has its own switch" {
  expect Trigger.all.size == trigger_count

  var tactic = Style.low_block.tactic()
  chosen = each(Trigger.all)
  tactic.toggle(chosen)
  expect Trigger.all.all(trigger => tactic.presses_on(trigger) == (trigger == chosen))
}

expect Zone { column: 5, lane: 4 }.middle() == point(-4.375, 0.0)
