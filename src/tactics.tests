// The keeper is in goal, number 10 is up front, and everybody else is in a line.
fn sample() -> Tactic {
  var zones = [Zone { column: 3, lane: 4 }; side_size]
  zones[keeper].column = 0
  zones[9] = Zone { column: 8, lane: 3 }
  Tactic { zones: [zones; 2], triggers: [false; trigger_count], passing: :mixed }
}

test "moving a zone leaves the other phase and the other players alone" {
  before = sample()
  var tactic = copy before
  tactic.move_zone(:with_ball, 9, 1, -1)
  expect tactic.zone(:with_ball, 9) == Zone { column: 9, lane: 2 }

  tactic.zones[0][9] = before.zones[0][9]
  expect tactic == before
}

test "a zone stops at the edge of the pitch, and the keeper's in front of his goal" {
  var tactic = sample()
  for _ in 0..20 {
    for slot in [keeper, 9] {
      tactic.move_zone(:with_ball, slot, 1, 0)
      tactic.move_zone(:with_ball, slot, 0, -1)
    }
  }

  expect tactic.zone(:with_ball, 9) == Zone { column: 11, lane: 0 }
  expect tactic.zone(:with_ball, keeper) == Zone { column: 2, lane: 3 }
}

test "moving the team keeps its shape, even against the goal line" {
  var tactic = sample()
  for _ in 0..20 { tactic.move_team(:without_ball, -1, 0) }
  expect tactic.back_line() == 0 and tactic.zone(:without_ball, 9).column == 5
}

test "each trigger has its own switch" {
  expect Trigger.all.size == trigger_count

  var tactic = sample()
  chosen = each(Trigger.all)
  tactic.toggle(chosen)
  expect Trigger.all.all(trigger => tactic.presses_on(trigger) == (trigger == chosen))
}

expect Zone { column: 5, lane: 4 }.middle() == point(-4.375, 0.0)
