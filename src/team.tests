import random
import ./styles { Style }
import ./pitch

fn sample(style: Style) -> Team {
  var rng = random.new(1)
  Team.new(squad.invent(edit rng, 11), Eleven.new(), style.tactic())
}

fn after_running(effort: F64) -> Team {
  var side = sample(:two_banks)
  side.runners[5].run = Run { target: pitch.point(10_000.0, 0.0), effort }
  for now in 0..1000 { side.run(now) }
  side
}

test "sprinting tires a player more than jogging, and slows him down" {
  (sprinted, jogged) = (after_running(movement.sprint), after_running(movement.jog))
  expect sprinted.fitness(5) + 10 < jogged.fitness(5) < jogged.fitness(6)
  expect sprinted.runners[5].body.top_speed < jogged.runners[5].body.top_speed
  expect sprinted.fitness(15) == 100
}

test "a press runs out, and is credited only if it wins the ball in time" {
  var side = sample(:high_press)
  expect side.notice(:back_pass, 100) and side.is_pressing(110) and not side.is_pressing(200)
  side.end_press(200)
  expect side.notice(:back_pass, 300)
  side.end_press(310)
  expect side.tally.presses[0] == 2 and side.tally.presses_won[0] == 1 and not side.is_pressing(311)
}
