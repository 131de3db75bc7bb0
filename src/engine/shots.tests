// A shot is a goal just when it goes in between the posts, and belongs to the man who struck it.
import /src/balance { even_match }
import /src/driver

// Plays a shot out, and expects it to be a goal just if a spectator saw it cross the line between
// the posts. Returns whether it was one.
fn watch_shot(edit game: Match) -> Bool {
  var crossing: F64? = none, is_stopped = false
  while game.play is :shot(shot) {
    from = game.ball
    game.step()

    // A restart takes the ball away in the tick that it arrives, so that last stretch isn't seen.
    to = if game.play is :shot(_) | :celebration(_) { game.ball } else { shot.target }
    is_stopped = shot.outcome is :held | :blocked
    if to.x.abs() <= 52.5 { continue }
    if crossing is none {
      crossing = from.mix(to, (52.5 - from.x.abs()) / (to.x.abs() - from.x.abs())).y
    }

    // Nor does it go in or out through the side of the net.
    expect crossing is some(y) and (y.abs() < 3.66) == (to.y.abs() < 3.66)
  }

  is_goal = game.play is :celebration(_)
  expect is_stopped == (crossing is none)
  expect is_goal == (crossing is some(y) and y.abs() < 3.66)
  is_goal
}

// As the attack sees it, and anywhere that a dribble can take the ball in their half. Small numbers
// are near the goal line, where the angles are tight.
fn shooting_spot(back: u8, across: u8) -> Point {
  point(52.3 - 52.0 * (F64(back) / 255.0).powi(3), 33.8 * fraction(across))
}

test "Ashini's miss from near the corner goes out wide, and Jorez's goal goes in between the posts" {
  (seed, choices, name, is_goal) = each((126, 29, "Ashini", false), (111, 212, "Jorez", true))
  var user = driver.coaching((200, 70), u64(seed), driver.cinder_vale)
  user.press("k " + "n".repeat(choices))
  var game = user.game()
  expect game.play is :shot(shot)
    and game.team(game.possession).player_at(shot.shooter).name == name
  expect watch_shot(edit game) == is_goal
}

test "from any angle, a shot is a goal just if it crosses the line between the posts" (
  seed: Int,
  side: Side,
  ball: (u8, u8),
  keeper_at: (u8, u8),
  loses_keeper: Bool,
) {
  var game = plain_match(seed)
  clear_the_way(edit game)
  (game.possession, game.ball) = (side, side.view(shooting_spot(ball.0, ball.1)))
  game.runner(side.other(), keeper).body.position =
    side.view(point(52.5 - F64(keeper_at.0) / 40.0, 6.0 * fraction(keeper_at.1)))

  // The dice go on, so these are held, tipped and missed on both sides.
  for chance in [1.0, 1.0, 0.0, 0.0, 0.0, 0.0, 0.0, 0.0] {
    game.shoot(9, chance)
    var played = copy game
    if loses_keeper { swap_roles(edit played, side.other(), keeper, 9) }
    expect watch_shot(edit played) == (chance == 1.0)
  }
}

test "in Cinder Vale's first match on 200 seeds, no shot crosses on the wrong side of a post" {
  set_time_limit(300s)
  var games = first_matches(), goals = 0
  for edit game in games {
    while not game.is_over() {
      if game.play is not :shot(_) { game.step() } else if watch_shot(edit game) { goals += 1 }
    }
  }

  // As many score as when some of them went in beside the goal.
  expect goals == 788
}

// Older releases aimed at these spots from anywhere, and a season may have been saved since.
test "a shot that an older release left in the air crosses on the right side of the post too" (
  side: Side,
  ball: (u8, u8),
) {
  (outcome, y) = each((Outcome.scored, 2.562), (:off_target, 6.588), (:going_behind, 6.588))
  var game = plain_match()
  (game.possession, game.ball) = (side, side.view(shooting_spot(ball.0, ball.1)))
  game.play =
    :shot(Shot { shooter: 9, target: side.view(point(53.55, y * each(1.0, -1.0))), outcome })
  game.aim_old_shot()
  expect watch_shot(edit game) == (outcome is :scored)
}

test "opening a save doesn't turn a shot that this release struck" (seed: Int, ball: (u8, u8)) {
  var game = plain_match(seed)
  clear_the_way(edit game)
  game.runner(:away, keeper).body.position = pitch.target_goal
  game.ball = shooting_spot(ball.0, ball.1)
  game.shoot(9, each(0.0, 1.0))
  while game.play is :shot(_) {
    before = copy game.play
    game.aim_old_shot()
    expect game.play == before
    game.step()
  }
}

test "a man who's taken off with his shot on its way still gets the goal" {
  var game = plain_match()
  while game.play is not :shot(Shot { outcome: :scored, .. }) and not game.is_over() { game.step() }
  :shot(shot) = game.play else panic("somebody scores")
  side = game.possession
  striker = game.team(side).id_at(shot.shooter)
  game.put_player(side, shot.shooter, substitute(game.team(side)))
  while game.play is :shot(_) { game.step() }
  expect game.team(side).tally.goals.map(goal => goal.scorer) == [striker]
}

test "however the teams are changed, a shot belongs to the man who struck it" (
  seed: Int,
  home: Style,
  away: Style,
) {
  set_time_limit(120s)
  var game = even_match(seed, home.tactic(), away.tactic()), rng = random.new(seed)
  while not game.is_over() {
    meddle(edit game, edit rng)
    game.step()
    :shot(shot) = game.play else continue
    (side, reported) = (game.possession, game.incidents.size)
    striker = game.team(side).id_at(shot.shooter)
    while game.play is :shot(_) {
      meddle(edit game, edit rng)
      game.step()
    }

    expect game.incidents[reported..].any(
      incident => incident.what is :goal(id) | :saved(id) | :missed(id) | :blocked(id)
        and id == striker
    )
    expect shot.outcome is not :scored or game.team(side).tally.goals.last()?.scorer == striker
  }
}
