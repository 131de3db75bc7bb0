// Who is offside, and from which balls.
import /src/balance { even_match }

// The home side's number 10 slot is alone behind the defense, and everybody else is on the center
// spot.
fn with_man_offside() -> Match {
  var game = plain_match()
  clear_the_way(edit game)
  game.runner(:home, 10).body.position = point(40.0, 0.0)
  game
}

// Whether he's given offside if the loose ball comes to him.
fn is_flagged(take game: Match) -> Bool {
  :loose(flight) = game.play else panic("the ball is loose")
  _ = game.touch(:home, 10, point(40.0, 0.0), flight)
  game.incidents.any(incident => incident.what == :offside(game.team(:home).id_at(10)))
}

// Those of the side in possession who are in the other half, and ahead of the ball and of all but
// one opponent.
fn standing_offside(game: Match, but: Slot) -> List<PlayerId> {
  picture = game.picture(game.possession)
  List
    .filled_by(side_size, slot => slot)
    .filter(slot => {
      x = picture.us[slot].position.x
      slot != but
        and x > 0.0
        and x > picture.ball.x
        and picture.them.count(body => body.position.x >= x) < 2
    })
    .map(slot => game.team(game.possession).id_at(slot))
}

test "a man can be offside from a keeper's ball, but not from a goal kick, throw-in or corner" {
  kind = each(Restart.keepers_ball, :free_kick, :goal_kick, :throw_in, :corner)
  var game = with_man_offside()
  game.award(:home, kind, point(-45.0, 0.0))
  game.take_set_piece(SetPiece { kind, taker: keeper, due: 0 })
  expect is_flagged(game) == (kind is :keepers_ball | :free_kick)
}

test "a man who was offside when a shot was struck can't take the rebound" {
  var game = with_man_offside()
  game.shoot(9, 0.0)
  game.runner(:home, 10).body.position = pitch.center
  if edit game.play is :shot(shot) { shot.outcome = :blocked }
  while game.play is :shot(_) { game.step() }
  expect is_flagged(game)
}

test "a man who was offside still is after a swap, and the other still isn't" {
  var game = with_man_offside()
  game.spill(9, pitch.center, :poor_touch, game.offside_for(9))
  swap_roles(edit game, :home, 10, 4)
  expect game.play is :loose(flight) and flight.offside[4] and not flight.offside[10]
}

test "the flag goes up for a man who was offside when a team-mate played it, and nobody else" (
  seed: Int,
  home: Style,
  away: Style,
) {
  set_time_limit(120s)
  var game = even_match(seed, home.tactic(), away.tactic()), offenders = List<PlayerId>()
  while game.tick < half_ticks - 1 {
    (before, side, reported) = (copy game.play, game.possession, game.incidents.size)
    game.step()
    for incident in game.incidents[reported..] {
      if incident.what is :offside(id) { expect offenders.has(id) }
      if incident.what is :poor_touch(id) { expect not offenders.has(id) }
    }

    is_exempt = before is :set_piece(SetPiece { kind: :throw_in | :goal_kick | :corner, .. })
    match game.play {
      :at_feet(dribble) => if before is :loose(_) and game.possession == side {
        expect not offenders.has(game.team(side).id_at(dribble.slot))
      }
      :shot(shot) => if before is not :shot(_) { offenders = standing_offside(game, shot.shooter) }
      :loose(flight) if flight.kicked_at == game.tick and before is not :shot(_) => {
        kicker = game.team(side).sheet.eleven.slot_of(game.kicker_or(0)) else panic("he's playing")
        offenders = if is_exempt { [] } else { standing_offside(game, kicker) }
        for slot in 0..side_size {
          expect flight.offside[slot] == offenders.has(game.team(side).id_at(slot))
        }
      }
      else => {}
    }
  }
}
