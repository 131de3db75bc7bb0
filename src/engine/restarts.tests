// Who gets a restart, and where everybody stands for it.
import /src/balance { even_match }

// A shot of this side's is blocked at `spot`, as that side sees it.
fn block_shot(edit game: Match, side: Side, spot: Point) {
  (game.possession, game.ball) = (side, side.view(spot))
  game.fly(Shot { shooter: 9, target: game.ball, outcome: :blocked })
}

fn is_near_penalty(spot: Point) -> Bool {
  pitch.is_in_box(spot) or spot.x > 41.5 or distance(spot, pitch.penalty_spot) < 9.1
}

test "a ball that goes out is given to the other side, at the right restart" {
  (ball, kind, spot) = each(
    (point(10.0, 35.0), Restart.throw_in, point(10.0, 34.0)),
    (point(53.0, 10.0), Restart.goal_kick, point(47.0, 0.0)),
    (point(-53.0, -10.0), Restart.corner, point(-52.5, -34.0)),
  )
  var game = plain_match()
  game.ball = ball
  game.put_out(:home, :bad_pass)
  expect game.possession is :away and game.ball == spot
  expect game.play is :set_piece(set_piece) and set_piece.kind == kind
  expect game.team(:home).tally.losses.size == 1
}

test "a shot that's blocked over the goal line is a corner" {
  var game = plain_match()
  clear_the_way(edit game)
  block_shot(edit game, :home, point(52.0, 10.0))
  game.ball_velocity = point(3.0, 0.0)
  while game.play is :loose(_) { game.step() }
  expect game.possession is :home and game.play is :set_piece(SetPiece { kind: :corner, .. })
}

test "a ball that goes out is given against the side that touched it last, however it did" (
  seed: Int,
  side: Side,
  along: u8,
) {
  var game = plain_match(seed)
  clear_the_way(edit game)
  (spot, outward) = each(
    (point(52.0 * fraction(along), 33.5), point(0.0, 1.0)),
    (point(52.0, 19.0 + 14.0 * fraction(along)), point(1.0, 0.0)),
  )
  (game.possession, game.ball) = (side, side.view(spot))
  how = each("pass", "poor touch", "block")
  match how {
    "pass" => game.pass(
      9,
      Option { action: :to_feet(8), target: spot + outward, chance: 50, gain: 0, risk: 0 },
      game.picture(side),
      :open_play,
    )
    "poor touch" => game.spill(9, pitch.center, :poor_touch, nobody_offside)
    else => block_shot(edit game, side, spot)
  }

  game.ball_velocity = side.view(outward * 10.0)
  game.step()

  is_ours = how == "block"
  kind: Restart = if outward.y > 0.0 { :throw_in } else if is_ours { :corner } else { :goal_kick }
  expect game.possession == if is_ours { side } else { side.other() }
  expect game.play is :set_piece(set_piece) and set_piece.kind == kind
  expect game.team(side).tally.losses.size == if is_ours { 0 } else { 1 }
}

test "no restart is taken with one of the other side too near the ball" (
  seed: Int,
  home: Tactic,
  away: Tactic,
) {
  set_time_limit(120s)
  var game = even_match(seed, home, away)
  while game.tick < half_ticks - 1 {
    before = copy game.play
    game.step()
    if before is :set_piece(set_piece) and game.play is not :set_piece(_) {
      picture = game.picture(game.possession)
      expect reach.clearance(picture.them, picture.ball)
        > if set_piece.kind is :throw_in { 1.99 } else { 9.14 }
    }
  }
}

test "a crowd round a free kick stands back, and stays on the pitch" (along: u8, across: u8) {
  ball = point(-52.5 * fraction(along).abs(), each(34.0, -34.0, 34.0 * fraction(across)))
  var game = plain_match()
  game.award(:home, :free_kick, ball)
  for slot in 0..side_size {
    offset = point(F64(slot % 3 - 1), F64(slot / 3 - 1))
    game.runner(:away, slot).body.position = pitch.inside(ball + offset, 0.0)
  }

  game.take_set_piece(SetPiece { kind: :free_kick, taker: 9, due: 0 })
  expect game.picture(:home).them
    .all(body => distance(body.position, ball) > 9.14 and pitch.is_in_play(body.position))
}

test "a defender who's between the spot and the goal leaves before a penalty is taken" {
  var game = even_match(1, Style.two_banks.tactic(), Style.low_block.tactic())
  game.runner(:away, 3).body.position = point(47.0, 0.0)
  game.award(:home, :penalty, pitch.penalty_spot)
  while game.play is :set_piece(_) { game.step() }
  expect game.play is :shot(_) and not pitch.is_in_box(game.runner(:away, 3).body.position)
}

test "the keeper stays on his line for a penalty" {
  var game = even_match(1, Style.two_banks.tactic(), Style.high_press.tactic())
  game.award(:home, :penalty, pitch.penalty_spot)
  while game.play is :set_piece(_) { game.step() }
  expect distance(game.runner(:away, keeper).body.position, pitch.target_goal) < 1.0
}

test "wherever play had got to, a penalty is between the taker and a keeper on his line" (
  seed: Int,
  home: Tactic,
  away: Tactic,
  ticks: u8,
  side: Side,
) {
  set_time_limit(120s)
  var game = even_match(seed, home, away)
  for _ in 0..ticks { game.step() }
  game.award(side, :penalty, side.view(pitch.penalty_spot))
  while game.play is :set_piece(_) { game.step() }

  picture = game.picture(side)
  expect distance(picture.them[keeper].position, pitch.target_goal) < 0.1
  expect picture.us.count(body => is_near_penalty(body.position)) == 1
  expect picture.them.count(body => is_near_penalty(body.position)) == 1
}
