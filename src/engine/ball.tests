// Open play: what a player does with the ball, where it's lost, and when a loose one is a goal.
import /src/balance { even_match }
import /src/decision { Action }

// A home player passes from `from` toward `to`, and nobody is near enough to stop it. Returns the
// match once the ball is dead.
fn after_stray_pass(from: Point, to: Point, action: Action = :to_feet(8)) -> Match {
  var game = plain_match()
  clear_the_way(edit game)
  game.ball = from
  choice = Option { action, target: to, chance: 50, gain: 0, risk: 0 }
  game.pass(9, choice, game.picture(:home), :open_play)
  while game.play is :loose(_) { game.step() }
  game
}

test "the player on the ball does what his decision says" {
  var game = even_match(each(1, 2), Style.possession.tactic(), Style.long_ball.tactic())
  var decisions = 0
  while game.tick < half_ticks - 1 {
    game.step()
    thought = game.thought else continue
    if thought.tick != game.tick { continue }

    decisions += 1
    choice = thought.decision.choice()
    target = thought.side.view(choice.target)
    expect thought.side == game.possession and thought.side.view(thought.from) == game.ball
    match choice.action {
      :carry => expect game.play is :at_feet(dribble) and distance(dribble.target, target) < 3.1
      :shoot => expect game.play is :shot(_)
      else => {
        expect game.play is :loose(flight) and flight.target == target
        expect choice.action is :clear
          or (game.play is :loose(pass) and choice.action.receiver() == pass.meant_for)
        expect pitch.direction(pitch.center, game.ball_velocity)
            .dot(pitch.direction(game.ball, target))
          > 0.9
      }
    }
  }

  expect decisions > 100
}

test "a loss is mapped as the side that lost the ball sees the pitch" {
  var game = plain_match()
  game.award(:away, :free_kick, point(30.0, 10.0))
  game.gain_ball(:home, 9, :tackled)
  expect game.team(:away).tally.losses == [tally.Loss { x: -30, y: -10, mistake: :tackled }]
  expect game.team(:home).tally.losses.is_empty()
}

test "a pass that rolls between the posts is a goal" {
  game = after_stray_pass(point(42.0, 0.0), point(50.0, 0.0))
  expect (game.goals(:home), game.goals(:away)) == (1, 0)
  expect game.team(:home).tally.goals
    == [tally.Goal { minute: 1, scorer: game.team(:home).id_at(9) }]
}

test "a back pass that rolls between the posts is an own goal" {
  game = after_stray_pass(point(-42.0, 0.0), point(-50.0, 0.0))
  expect (game.goals(:home), game.goals(:away)) == (0, 1)
  expect game.team(:away).tally.goals
    == [tally.Goal { minute: 1, scorer: game.team(:home).id_at(9), is_own_goal: true }]
}

test "a ball that's still in the air goes over the bar" {
  game = after_stray_pass(point(45.0, 0.0), point(56.0, 0.0), :lofted(8))
  expect game.play is :set_piece(SetPiece { kind: :goal_kick, .. })
}

test "there's no goal straight from a throw-in, and no own goal straight from a dead ball" {
  (restart, end, verdict): (Restart, F64, Restart) = each(
    (Restart.throw_in, 1.0, Restart.goal_kick),
    (Restart.throw_in, -1.0, Restart.corner),
    (Restart.free_kick, -1.0, Restart.corner),
    (Restart.corner, 1.0, Restart.kick_off),
    (Restart.keepers_ball, -1.0, Restart.kick_off),
  )
  var game = plain_match()
  game.take_set_piece(SetPiece { kind: restart, taker: 9, due: 0 })
  clear_the_way(edit game)
  (game.ball, game.ball_velocity) = (point(52.0 * end, 0.0), point(10.0 * end, 0.0))
  if edit game.play is :loose(flight) { flight.lands_at = 0 }
  while game.play is not :set_piece(_) { game.step() }
  expect game.play is :set_piece(next) and next.kind == verdict
}

// The ball is sent over a chosen spot, so the referee's answer is known. Spots are as the side that
// kicked it sees them.
test "a rolling ball is judged by where it crosses the line, at any speed and angle" (
  side: Side,
  along: u8,
  slant: u8,
  pace: u8,
) {
  (end, (x, y)) = (each(1.0, -1.0), (52.5 * fraction(along), fraction(along)))
  (crossing, way) = each(
    (point(x, 34.0 * end), point(3.0 * fraction(slant), end)),
    (point(52.5 * end, 34.0 * y), point(end, 3.0 * fraction(slant))),
    (point(52.5 * end, 5.0 * y), point(end, 3.0 * fraction(slant))),
  )
  var game = plain_match()
  clear_the_way(edit game)
  (game.possession, game.ball) = (side, side.view(crossing - way * 0.01))
  game.spill(
    9,
    side.view(pitch.direction(pitch.center, way) * (2.0 + F64(pace) / 10.0)),
    :poor_touch,
    nobody_offside,
  )
  game.step()

  is_goal = crossing.y.abs() < 3.66
  expect game.goals(side) == if is_goal and end > 0.0 { 1 } else { 0 }
  expect game.goals(side.other()) == if is_goal and end < 0.0 { 1 } else { 0 }

  while game.play is :celebration(_) { game.step() }
  (kind, spot): (Restart, Point) = if is_goal {
    (:kick_off, pitch.center)
  } else if crossing.y.abs() == 34.0 {
    (:throw_in, crossing)
  } else if end > 0.0 {
    (:goal_kick, point(47.0, 0.0))
  } else {
    (:corner, point(-52.5, (34.0).copysign(crossing.y)))
  }

  expect game.play is :set_piece(set_piece) and set_piece.kind == kind
  expect distance(side.view(game.ball), spot) < 0.01
  expect game.possession == if is_goal and end < 0.0 { side } else { side.other() }
}
