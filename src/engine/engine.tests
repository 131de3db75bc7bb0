// Whole matches, and the helpers that the engine's tests share. Each law's tests are beside its
// part.
import /src/balance { even_match }
import /src/driver
import /src/season { Season }

// Two equal sides in a 4-4-2, at the kick-off.
fn plain_match(seed: Int = 1) -> Match {
  even_match(seed, Style.two_banks.tactic(), Style.two_banks.tactic())
}

// Cinder Vale's first match on each of 200 seeds, at the kick-off.
fn first_matches() -> List<Match> {
  List.filled_by(200, at => {
    var season = Season.new(u64(at + 1), driver.cinder_vale)
    season.kick_off()
    season.live else panic("it has kicked off")
  })
}

// Puts everybody on the center spot.
fn clear_the_way(edit game: Match) {
  for side in Side.all {
    for slot in 0..side_size { game.runner(side, slot).body.position = pitch.center }
  }
}

fn swap_roles(edit game: Match, side: Side, first: Slot, second: Slot) {
  game.put_player(side, first, game.team(side).id_at(second))
}

// A man on the side's bench.
fn substitute(side: Team) -> PlayerId {
  List.filled_by(squad.squad_size, id => id).first_where(id => side.sheet.is_on_bench(id))
    else panic("there's a bench")
}

// Both sides change roles every tick, and make a substitution now and then.
fn meddle(edit game: Match, edit rng: Rng) {
  for side in Side.all {
    player = if game.team(side).sheet.substitutions_left() > 0 and rng.below(1000) == 0 {
      substitute(game.team(side))
    } else {
      game.team(side).id_at(rng.below(side_size))
    }

    game.put_player(side, rng.below(side_size), player)
  }
}

// A number from -1 to 1.
fn fraction(byte: u8) -> F64 { (F64(byte) - 127.5) / 128.0 }

// Generated tactics include absurd ones, such as ten players in one corner. Those can keep the ball
// on one spot, which is a known limit, so this doesn't ask that it moves.
test "any two tactics play a whole match, choices keep coming, and nothing strays off the ground" (
  seed: Int,
  home: Tactic,
  away: Tactic,
) {
  set_time_limit(120s)
  var game = even_match(seed, home, away), last_decision = 0
  while not game.is_over() {
    game.step()
    if game.thought is some(thought) { last_decision = thought.tick }
    expect game.tick - last_decision < 150 and game.tick < 2 * half_ticks + 60
    expect game.ball.x.abs() < 60.0 and game.ball.y.abs() < 40.0
  }

  // The proofs take `is_over` on trust, so this is what says that a match lasts 90 minutes.
  expect game.tick >= 90 * 60 and game.incidents.count(incident => incident.what is :half_time) == 1
  for side in Side.all {
    expect game.goals(side)
      == game.incidents.count(incident => incident.side == side and incident.what.is_goal())
    expect game.team(side).runners
      .all(runner => runner.body.position.x.abs() < 60.0 and runner.body.position.y.abs() < 40.0)
  }
}

test "matches look like soccer, in goals, shots and passing" {
  set_time_limit(120s)
  var goals = 0, shots = 0, passes = 0, completed = 0
  for seed in 0..12 {
    var game = even_match(seed, Style.all[seed % 6].tactic(), Style.all[seed / 2].tactic())
    game.play_to_end()
    for side in game.teams {
      goals += side.tally.goals.size
      shots += side.tally.shots
      passes += side.tally.passes
      completed += side.tally.passes_completed
    }
  }

  expect 12 * 2 <= goals <= 12 * 4
  expect 12 * 12 <= shots <= 12 * 30
  expect passes * 75 / 100 <= completed <= passes * 92 / 100
}
