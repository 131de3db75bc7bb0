// The keeper saves a shot only where he is at the ball.
import /src/balance { even_match }

// If the next tick ends a shot with a save, how far the keeper then is from the ball.
fn gap_at_save(game: Match) -> F64? {
  if game.play is not :shot(_) { return none }

  // This copy has no half time, whose kick-off would move everybody before they could be seen.
  var next = copy game
  next.is_second_half = true
  next.step()
  if not next.incidents[game.incidents.size..].any(incident => incident.what is :saved(_)) {
    return none
  }

  distance(next.runner(game.possession.other(), keeper).body.position, next.ball)
}

// The home side shoots from a spot with nobody but the keeper in the way. Returns the match as the
// ball is struck.
fn shot_from(seed: Int, spot: Point, keeper_at: Point, chance: F64) -> Match {
  var game = plain_match(seed)
  clear_the_way(edit game)
  game.runner(:away, keeper).body.position = keeper_at
  game.ball = spot
  game.shoot(9, chance)
  game
}

// Plays a shot out, and returns all that was reported of it.
fn verdicts(take game: Match) -> List<Happening> {
  while game.play is :shot(_) {
    expect (gap_at_save(game) else 0.0) <= 3.0
    game.step()
  }

  game.incidents.map(incident => incident.what)
}

test "wherever the keeper stands, he saves only within reach, and a shot's odds are the same" (
  seed: Int,
  ball: (u8, u8),
  keeper_at: (u8, u8),
) {
  spot = point(35.0 + 17.0 * fraction(ball.0), 20.0 * fraction(ball.1))
  anywhere = point(32.0 + 20.0 * fraction(keeper_at.0), 12.0 * fraction(keeper_at.1))
  chance = each(0.0, 0.3, 1.0)
  at_home = verdicts(shot_from(seed, spot, pitch.target_goal, chance))
  astray = verdicts(shot_from(seed, spot, anywhere, chance))

  is_goal = astray.any(what => what.is_goal())
  expect is_goal == at_home.any(what => what.is_goal())
  expect chance == 0.3 or is_goal == (chance == 1.0)
  expect astray.count(what => what is :goal(_) | :saved(_) | :missed(_) | :blocked(_)) == 1
}

test "a forward who's made keeper with a shot on its way doesn't save it from the other half" {
  var saves = 0
  for seed in 0..20 {
    var game = shot_from(seed, point(35.0, 0.0), point(50.0, 0.0), 0.0)
    game.runner(:away, 9).body.position = point(-20.0, 0.0)
    saves += verdicts(game).count(what => what is :saved(_))
    swap_roles(edit game, :away, keeper, 9)
    expect verdicts(game) == [:missed(game.team(:home).id_at(9))]
  }

  expect saves >= 5
}

test "in Cinder Vale's first match on 200 seeds, the keeper is at the ball for every save" {
  set_time_limit(300s)
  var games = first_matches(), saves = [0, 0]
  for edit game in games {
    while not game.is_over() {
      if gap_at_save(game) is some(gap) {
        expect gap <= 3.0
        saves[Int(game.possession)] += 1
      }

      game.step()
    }
  }

  // Keepers still make most of the saves that they did, which was about seven a match.
  expect saves.sum() > 1200 and saves.all(count => count > 400)
}

test "whatever the tactics, and however the teams are changed, the keeper is at every save" (
  seed: Int,
  home: Tactic,
  away: Tactic,
  meddles: Bool,
) {
  set_time_limit(120s)
  var game = even_match(seed, home, away), rng = random.new(seed)
  while not game.is_over() {
    if meddles and rng.below(if game.play is :shot(_) { 2 } else { 50 }) == 0 {
      meddle(edit game, edit rng)
    }

    expect (gap_at_save(game) else 0.0) <= 3.0
    game.step()
  }
}
