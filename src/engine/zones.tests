// Players keep to their zones, and leave them only as NOTES.md allows.
import /src/balance { even_match }

// How many of a side's outfield players have just been sent somewhere that NOTES.md doesn't allow
// them to go, leaving aside the press, the last ditch and the chase. Zones slide with `focus`.
fn strays(game: Match, side: Side, carrier: Slot?, focus: Point) -> Int {
  picture = Picture { ..game.picture(side), ball: side.view(focus) }
  tactic = game.team(side).tactic
  phase: tactics.Phase = if side == game.possession { :with_ball } else { :without_ball }
  var count = 0
  for slot in 1..side_size {
    if phase is :with_ball and (slot == carrier or (game.tick + slot) % 4 != 0) { continue }

    (zone, run) = (tactic.zone(phase, slot), game.team(side).runners[slot].run)
    (target, radius) = (side.view(run.target), zone.freedom.radius + 0.001)
    var middle = movement.anchor(tactic, phase, slot, picture.ball)
    if game.team(side).is_pressing(game.tick) { middle.x += 5.0 }

    is_excused = if phase is :with_ball {
      line = picture.offside_line()
      stays_onside = target.x == line - 1.5
        and target.x < middle.x + radius
        and (target.y - middle.y).abs() <= radius
      runs_in_behind = run.effort == movement.sprint and middle.x + radius > line
      stays_onside or runs_in_behind
    } else {
      behind_ball = point(max(min(middle.x, picture.ball.x - 5.0), -48.5), middle.y)
      stands_off = game.play is :set_piece(set_piece)
        and (distance(target, picture.ball) - set_piece.kind.distance).abs() < 0.001
      stands_off or (zone.column == tactic.back_line() and distance(target, behind_ball) <= radius)
    }

    if distance(target, middle) > radius and not is_excused { count += 1 }
  }

  count
}

test "in a real match, both sides are sent to their own zones" (
  seed: Int,
  home: Tactic,
  away: Tactic,
) {
  set_time_limit(120s)
  var game = even_match(seed, home, away), checked = 0
  while game.tick < half_ticks {
    game.step()
    (carrier, focus, chasers): (Slot?, Point, Int) = match game.play {
      :at_feet(dribble) => (dribble.slot, game.ball, 0)
      :loose(flight) if game.tick > flight.kicked_at + 1 => (none, flight.target, 1)
      :set_piece(set_piece) if set_piece.kind is not :kick_off | :penalty =>
        (set_piece.taker, game.ball, 0)
      else => continue
    }

    // The runs are planned again, so that they're for where the ball is now.
    game.plan_runs()
    checked += 1
    expect strays(game, game.possession, carrier, focus) <= chasers
    if game.tick % 2 != 0 { continue }

    defense = game.possession.other()
    is_last_ditch = distance(defense.view(focus), pitch.own_goal) < 28.0
    hunters = if game.team(defense).is_pressing(game.tick) {
      4
    } else if is_last_ditch {
      1
    } else {
      0
    }

    expect strays(game, defense, carrier, focus) <= hunters + chasers
  }

  expect checked > 0
}

test "a zone that's moved in the middle of a match moves its player" {
  var game = plain_match(5)
  var average_y = [0.0, 0.0]
  for period in 0..2 {
    for _ in 0..1000 {
      game.step()
      average_y[period] += game.runner(:home, 5).body.position.y / 1000.0
    }

    var tactic = copy game.team(:home).tactic
    for phase in tactics.Phase.all { tactic.move_zone(phase, 5, 0, 6) }
    game.set_tactic(:home, tactic)
  }

  expect average_y[0] < -12.0 and average_y[1] > 12.0
}

test "a man runs faster with the ball once he's past the last defender" {
  var efforts = List<F64>()
  for defender_x in [21.0, 19.0] {
    var game = plain_match()
    for slot in 1..side_size { game.runner(:away, slot).body.position = point(0.0, 30.0) }
    game.runner(:away, 2).body.position = point(defender_x, 10.0)
    game.runner(:home, 9).body.position = point(20.0, 0.0)
    game.gain_ball(:home, 9, none)
    game.plan_runs()
    efforts.push(game.runner(:home, 9).run.effort)
  }

  expect efforts[0] < efforts[1] < movement.sprint
}
