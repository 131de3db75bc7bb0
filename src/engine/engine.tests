import /src/balance { even_match }
import /src/driver
import /src/season { Season }
import /src/tactics { Tactic }

// Two equal sides in a 4-4-2, at the kick-off.
fn plain_match(seed: Int = 1) -> Match {
  even_match(seed, Style.two_banks.tactic(), Style.two_banks.tactic())
}

// Cinder Vale's first match on each of 200 seeds, at the kick-off.
fn first_matches() -> List<Match> {
  List.filled_by(200, at => {
    var season = Season.new(u64(at + 1), driver.cinder_vale)
    season.kick_off()
    season.live else panic("it has kicked off")
  })
}

// Puts everybody on the center spot.
fn clear_the_way(edit game: Match) {
  for side in Side.all {
    for slot in 0..side_size { game.runner(side, slot).body.position = pitch.center }
  }
}

fn swap_roles(edit game: Match, side: Side, first: Slot, second: Slot) {
  game.put_player(side, first, game.team(side).id_at(second))
}

// A man on the side's bench.
fn substitute(side: Team) -> PlayerId {
  List.filled_by(squad.squad_size, id => id).first_where(id => side.sheet.is_on_bench(id))
    else panic("there's a bench")
}

// Both sides change roles every tick, and make a substitution now and then.
fn meddle(edit game: Match, edit rng: Rng) {
  for side in Side.all {
    player = if game.team(side).sheet.substitutions_left() > 0 and rng.below(1000) == 0 {
      substitute(game.team(side))
    } else {
      game.team(side).id_at(rng.below(side_size))
    }

    game.put_player(side, rng.below(side_size), player)
  }
}

// A number from -1 to 1.
fn fraction(byte: u8) -> F64 { (F64(byte) - 127.5) / 128.0 }

// Generated tactics include absurd ones, such as ten players in one corner. Those can keep the ball
// on one spot, which is a known limit, so this doesn't ask that it moves.
test "any two tactics play a whole match, choices keep coming, and nothing strays off the ground" (
  seed: Int,
  home: Tactic,
  away: Tactic,
) {
  set_time_limit(120s)
  var game = even_match(seed, home, away), last_decision = 0
  while not game.is_over() {
    game.step()
    if game.thought is some(thought) { last_decision = thought.tick }
    expect game.tick - last_decision < 150 and game.tick < 2 * half_ticks + 60
    expect game.ball.x.abs() < 60.0 and game.ball.y.abs() < 40.0
  }

  // The proofs take `is_over` on trust, so this is what says that a match lasts 90 minutes.
  expect game.tick >= 90 * 60 and game.incidents.count(incident => incident.what is :half_time) == 1
  for side in Side.all {
    expect game.goals(side)
      == game.incidents.count(incident => incident.side == side and incident.what.is_goal())
    expect game.team(side).runners
      .all(runner => runner.body.position.x.abs() < 60.0 and runner.body.position.y.abs() < 40.0)
  }
}

test "matches look like soccer, in goals, shots and passing" {
  set_time_limit(120s)
  var goals = 0, shots = 0, passes = 0, completed = 0
  for seed in 0..12 {
    var game = even_match(seed, Style.all[seed % 6].tactic(), Style.all[seed / 2].tactic())
    game.play_to_end()
    for side in game.teams {
      goals += side.tally.goals.size
      shots += side.tally.shots
      passes += side.tally.passes
      completed += side.tally.passes_completed
    }
  }

  expect 12 * 2 <= goals <= 12 * 4
  expect 12 * 12 <= shots <= 12 * 30
  expect passes * 75 / 100 <= completed <= passes * 92 / 100
}

test "a coach replaces tired players, and nobody does that for the user" {
  var game = even_match(4, Style.high_press.tactic(), Style.high_press.tactic())
  game.set_bench(:away, each(Bench.assistant, Bench.coach(:stubborn)))
  game.play_to_end()
  expect game.team(:home).sheet.withdrawn.is_empty() and game.team(:away).sheet.withdrawn.size >= 3
  expect game.team(:away).tactic == Style.high_press.tactic()
}

test "a restless coach who's losing changes his shape" {
  var game = even_match(4, Style.two_banks.tactic(), Style.low_block.tactic())
  game.set_bench(:away, :coach(:restless))
  for _ in 0..9 {
    game.teams[0].tally.goals.push(tally.Goal { minute: 1, scorer: 9 })
  }

  while game.minute() < 62 { game.step() }
  expect game.team(:away).tactic == Style.high_press.tactic()
}

test "the user's side plays just as a rival's would, given the same substitutions" {
  ours = each(Side.all)
  var home_made = Style.high_press.tactic()
  home_made.move_zone(:with_ball, 9, 1, 0)
  var rivals = even_match(6, home_made, home_made)
  var users = copy rivals
  rivals.set_bench(ours, :coach(:stubborn))
  while not rivals.is_over() {
    rivals.step()
    users.step()
    for slot, player in rivals.team(ours).sheet.eleven.players {
      if users.team(ours).id_at(slot) != player { users.put_player(ours, slot, player) }
    }
  }

  users.set_bench(ours, :coach(:stubborn))
  expect users == rivals and not users.team(ours).sheet.withdrawn.is_empty()
}

test "a man who's taken off with his shot on its way still gets the goal" {
  var game = plain_match()
  while game.play is not :shot(Shot { outcome: :scored, .. }) and not game.is_over() { game.step() }
  :shot(shot) = game.play else panic("somebody scores")
  side = game.possession
  striker = game.team(side).id_at(shot.shooter)
  game.put_player(side, shot.shooter, substitute(game.team(side)))
  while game.play is :shot(_) { game.step() }
  expect game.team(side).tally.goals.map(goal => goal.scorer) == [striker]
}

test "however the teams are changed, a shot belongs to the man who struck it" (
  seed: Int,
  home: Style,
  away: Style,
) {
  set_time_limit(120s)
  var game = even_match(seed, home.tactic(), away.tactic()), rng = random.new(seed)
  while not game.is_over() {
    meddle(edit game, edit rng)
    game.step()
    :shot(shot) = game.play else continue
    (side, reported) = (game.possession, game.incidents.size)
    striker = game.team(side).id_at(shot.shooter)
    while game.play is :shot(_) {
      meddle(edit game, edit rng)
      game.step()
    }

    expect game.incidents[reported..].any(
      incident => incident.what is :goal(id) | :saved(id) | :missed(id) | :blocked(id)
        and id == striker
    )
    expect shot.outcome is not :scored or game.team(side).tally.goals.last()?.scorer == striker
  }
}

// The slot of the man who has the ball, or is about to.
fn on_the_ball(game: Match) -> Slot {
  match game.play {
    :set_piece(set_piece) => set_piece.taker
    :at_feet(dribble) => dribble.slot
    :loose(flight) => flight.meant_for
    :shot(shot) => shot.shooter
    :celebration(_) | :full_time => keeper
  }
}

test "a swap that's undone at once changes nothing, at any moment of a match" (
  seed: Int,
  home: Style,
  away: Style,
) {
  set_time_limit(120s)
  var game = even_match(seed, home.tactic(), away.tactic()), rng = random.new(seed)
  while game.tick < half_ticks {
    game.step()
    var meddled = copy game
    side = Side.all[rng.below(2)]
    first = if rng.below(2) == 0 { on_the_ball(game) } else { rng.below(side_size) }
    second = rng.below(side_size)
    for _ in 0..2 { swap_roles(edit meddled, side, first, second) }
    is_unchanged = meddled == game
    expect is_unchanged
  }
}

test "a keeper and a forward who swap roles run to their new zones, and don't leap there" {
  var game = even_match(1, Style.long_ball.tactic(), Style.two_banks.tactic())
  while game.play is not :at_feet(_) or game.picture(:home).us[9].position.x < 20.0 { game.step() }
  before = game.picture(:home).us
  swap_roles(edit game, :home, keeper, 9)
  expect game.picture(:home).us[keeper] == before[9] and game.picture(:home).us[9] == before[keeper]

  for _ in 0..20 {
    was = game.picture(:home).us
    game.step()
    expect [keeper, 9].all(
      slot => distance(game.picture(:home).us[slot].position, was[slot].position) < 2.0
    )
  }

  expect game.picture(:home).us[keeper].position.x < before[9].position.x - 10.0
  expect game.picture(:home).us[9].position.x > before[keeper].position.x + 10.0
}

// If the next tick ends a shot with a save, how far the keeper then is from the ball.
fn gap_at_save(game: Match) -> F64? {
  if game.play is not :shot(_) { return none }

  // This copy has no half time, whose kick-off would move everybody before they could be seen.
  var next = copy game
  next.is_second_half = true
  next.step()
  if not next.incidents[game.incidents.size..].any(incident => incident.what is :saved(_)) {
    return none
  }

  distance(next.runner(game.possession.other(), keeper).body.position, next.ball)
}

test "in Cinder Vale's first match on 200 seeds, the keeper is at the ball for every save" {
  set_time_limit(300s)
  var games = first_matches(), saves = [0, 0]
  for edit game in games {
    while not game.is_over() {
      if gap_at_save(game) is some(gap) {
        expect gap <= 3.0
        saves[Int(game.possession)] += 1
      }

      game.step()
    }
  }

  // Keepers still make most of the saves that they did, which was about seven a match.
  expect saves.sum() > 1200 and saves.all(count => count > 400)
}

test "whatever the tactics, and however the teams are changed, the keeper is at every save" (
  seed: Int,
  home: Tactic,
  away: Tactic,
  meddles: Bool,
) {
  set_time_limit(120s)
  var game = even_match(seed, home, away), rng = random.new(seed)
  while not game.is_over() {
    if meddles and rng.below(if game.play is :shot(_) { 2 } else { 50 }) == 0 {
      meddle(edit game, edit rng)
    }

    expect (gap_at_save(game) else 0.0) <= 3.0
    game.step()
  }
}

// The home side shoots from a spot with nobody but the keeper in the way. Returns the match as the
// ball is struck.
fn shot_from(seed: Int, spot: Point, keeper_at: Point, chance: F64) -> Match {
  var game = plain_match(seed)
  clear_the_way(edit game)
  game.runner(:away, keeper).body.position = keeper_at
  game.ball = spot
  game.shoot(9, chance)
  game
}

// Plays a shot out, and returns all that was reported of it.
fn verdicts(take game: Match) -> List<Happening> {
  while game.play is :shot(_) {
    expect (gap_at_save(game) else 0.0) <= 3.0
    game.step()
  }

  game.incidents.map(incident => incident.what)
}

test "wherever the keeper stands, he saves only within reach, and a shot's odds are the same" (
  seed: Int,
  ball: (u8, u8),
  keeper_at: (u8, u8),
) {
  spot = point(35.0 + 17.0 * fraction(ball.0), 20.0 * fraction(ball.1))
  anywhere = point(32.0 + 20.0 * fraction(keeper_at.0), 12.0 * fraction(keeper_at.1))
  chance = each(0.0, 0.3, 1.0)
  at_home = verdicts(shot_from(seed, spot, pitch.target_goal, chance))
  astray = verdicts(shot_from(seed, spot, anywhere, chance))

  is_goal = astray.any(what => what.is_goal())
  expect is_goal == at_home.any(what => what.is_goal())
  expect chance == 0.3 or is_goal == (chance == 1.0)
  expect astray.count(what => what is :goal(_) | :saved(_) | :missed(_) | :blocked(_)) == 1
}

test "a forward who's made keeper with a shot on its way doesn't save it from the other half" {
  var saves = 0
  for seed in 0..20 {
    var game = shot_from(seed, point(35.0, 0.0), point(50.0, 0.0), 0.0)
    game.runner(:away, 9).body.position = point(-20.0, 0.0)
    saves += verdicts(game).count(what => what is :saved(_))
    swap_roles(edit game, :away, keeper, 9)
    expect verdicts(game) == [:missed(game.team(:home).id_at(9))]
  }

  expect saves >= 5
}

// Plays a shot out, and expects it to be a goal just if a spectator saw it cross the line between
// the posts. Returns whether it was one.
fn watch_shot(edit game: Match) -> Bool {
  var crossing: F64? = none, is_stopped = false
  while game.play is :shot(shot) {
    (from, course) = (game.ball, game.aimed(shot))
    game.step()

    // A restart takes the ball away in the tick that it arrives, so that last stretch isn't seen.
    to = if game.play is :shot(_) | :celebration(_) { game.ball } else { course.target }
    is_stopped = course.outcome is :held | :blocked
    if to.x.abs() <= 52.5 { continue }
    if crossing is none {
      crossing = from.mix(to, (52.5 - from.x.abs()) / (to.x.abs() - from.x.abs())).y
    }

    // Nor does it go in or out through the side of the net.
    expect crossing is some(y) and (y.abs() < 3.66) == (to.y.abs() < 3.66)
  }

  is_goal = game.play is :celebration(_)
  expect is_stopped == (crossing is none)
  expect is_goal == (crossing is some(y) and y.abs() < 3.66)
  is_goal
}

test "Ashini's miss from near the corner goes out wide, and Jorez's goal goes in between the posts" {
  (seed, choices, name, is_goal) = each((126, 29, "Ashini", false), (111, 212, "Jorez", true))
  var user = driver.coaching((200, 70), u64(seed), driver.cinder_vale)
  user.press("k " + "n".repeat(choices))
  var game = user.game()
  expect game.play is :shot(shot)
    and game.team(game.possession).player_at(shot.shooter).name == name
  expect watch_shot(edit game) == is_goal
}

test "in Cinder Vale's first match on 200 seeds, no shot crosses on the wrong side of a post" {
  set_time_limit(300s)
  var games = first_matches(), goals = 0
  for edit game in games {
    while not game.is_over() {
      if game.play is not :shot(_) { game.step() } else if watch_shot(edit game) { goals += 1 }
    }
  }

  // As many score as when some of them went in beside the goal.
  expect goals == 788
}

// As the attack sees it, and anywhere that a dribble can take the ball in their half. Small numbers
// are near the goal line, where the angles are tight.
fn shooting_spot(back: u8, across: u8) -> Point {
  point(52.3 - 52.0 * (F64(back) / 255.0).powi(3), 33.8 * fraction(across))
}

test "from any angle, a shot is a goal just if it crosses the line between the posts" (
  seed: Int,
  side: Side,
  ball: (u8, u8),
  keeper_at: (u8, u8),
  loses_keeper: Bool,
) {
  var game = plain_match(seed)
  clear_the_way(edit game)
  (game.possession, game.ball) = (side, side.view(shooting_spot(ball.0, ball.1)))
  game.runner(side.other(), keeper).body.position =
    side.view(point(52.5 - F64(keeper_at.0) / 40.0, 6.0 * fraction(keeper_at.1)))

  // The dice go on, so these are held, tipped and missed on both sides.
  for chance in [1.0, 1.0, 0.0, 0.0, 0.0, 0.0, 0.0, 0.0] {
    game.shoot(9, chance)
    var played = copy game
    if loses_keeper { swap_roles(edit played, side.other(), keeper, 9) }
    expect watch_shot(edit played) == (chance == 1.0)
  }
}

// Older releases aimed at these spots from anywhere, and a season may have been saved since.
test "a shot that an older release left in the air crosses on the right side of the post too" (
  side: Side,
  ball: (u8, u8),
) {
  (outcome, y) = each((Outcome.scored, 2.562), (:off_target, 6.588), (:going_behind, 6.588))
  var game = plain_match()
  (game.possession, game.ball) = (side, side.view(shooting_spot(ball.0, ball.1)))
  game.play =
    :shot(Shot { shooter: 9, target: side.view(point(53.55, y * each(1.0, -1.0))), outcome })
  expect watch_shot(edit game) == (outcome is :scored)
}
