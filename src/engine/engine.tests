import /src/balance { even_match }
import /src/decision { Action }
import /src/driver
import /src/season { Season }
import /src/tactics { Tactic }

// Two equal sides in a 4-4-2, at the kick-off.
fn plain_match(seed: Int = 1) -> Match {
  even_match(seed, Style.two_banks.tactic(), Style.two_banks.tactic())
}

// Cinder Vale's first match on each of 200 seeds, at the kick-off.
fn first_matches() -> List<Match> {
  List.filled_by(200, at => {
    var season = Season.new(u64(at + 1), driver.cinder_vale)
    season.kick_off()
    season.live else panic("it has kicked off")
  })
}

// Puts everybody on the center spot.
fn clear_the_way(edit game: Match) {
  for side in Side.all {
    for slot in 0..side_size { game.runner(side, slot).body.position = pitch.center }
  }
}

fn swap_roles(edit game: Match, side: Side, first: Slot, second: Slot) {
  game.put_player(side, first, game.team(side).id_at(second))
}

// A man on the side's bench.
fn substitute(side: Team) -> PlayerId {
  List.filled_by(squad.squad_size, id => id).first_where(id => side.sheet.is_on_bench(id))
    else panic("there's a bench")
}

// Both sides change roles every tick, and make a substitution now and then.
fn meddle(edit game: Match, edit rng: Rng) {
  for side in Side.all {
    player = if game.team(side).sheet.substitutions_left() > 0 and rng.below(1000) == 0 {
      substitute(game.team(side))
    } else {
      game.team(side).id_at(rng.below(side_size))
    }

    game.put_player(side, rng.below(side_size), player)
  }
}

// A number from -1 to 1.
fn fraction(byte: u8) -> F64 { (F64(byte) - 127.5) / 128.0 }

// Generated tactics include absurd ones, such as ten players in one corner. Those can keep the ball
// on one spot, which is a known limit, so this doesn't ask that it moves.
test "any two tactics play a whole match, choices keep coming, and nothing strays off the ground" (
  seed: Int,
  home: Tactic,
  away: Tactic,
) {
  set_time_limit(120s)
  var game = even_match(seed, home, away), last_decision = 0
  while not game.is_over() {
    game.step()
    if game.thought is some(thought) { last_decision = thought.tick }
    expect game.tick - last_decision < 150 and game.tick < 2 * half_ticks + 60
    expect game.ball.x.abs() < 60.0 and game.ball.y.abs() < 40.0
  }

  // The proofs take `is_over` on trust, so this is what says that a match lasts 90 minutes.
  expect game.tick >= 90 * 60 and game.incidents.count(incident => incident.what is :half_time) == 1
  for side in Side.all {
    expect game.goals(side)
      == game.incidents.count(incident => incident.side == side and incident.what.is_goal())
    expect game.team(side).runners
      .all(runner => runner.body.position.x.abs() < 60.0 and runner.body.position.y.abs() < 40.0)
  }
}

test "the player on the ball does what his decision says" {
  var game = even_match(each(1, 2), Style.possession.tactic(), Style.long_ball.tactic())
  var decisions = 0
  while game.tick < half_ticks - 1 {
    game.step()
    thought = game.thought else continue
    if thought.tick != game.tick { continue }

    decisions += 1
    choice = thought.decision.choice()
    target = thought.side.view(choice.target)
    expect thought.side == game.possession and thought.side.view(thought.from) == game.ball
    match choice.action {
      :carry => expect game.play is :at_feet(dribble) and distance(dribble.target, target) < 3.1
      :shoot => expect game.play is :shot(_)
      else => {
        expect game.play is :loose(flight) and flight.target == target
        expect choice.action is :clear
          or (game.play is :loose(pass) and choice.action.receiver() == pass.meant_for)
        expect pitch.direction(pitch.center, game.ball_velocity)
            .dot(pitch.direction(game.ball, target))
          > 0.9
      }
    }
  }

  expect decisions > 100
}

test "only the trigger that the coach chose sets off his press" {
  chosen = each(Trigger.all)
  var tactic = Tactic { ..Style.high_press.tactic(), triggers: [false; 5] }
  tactic.toggle(chosen)
  var game = even_match(3, tactic, Tactic { ..Style.low_block.tactic(), triggers: [false; 5] })
  game.play_to_end()

  expect Trigger.all.all(
    trigger => (game.team(:home).tally.presses[Int(trigger)] > 0) == (trigger == chosen)
  )
  expect game.team(:away).tally.presses == [0; 5]
}

// What a spectator saw in the last tick that the side without the ball might press on. He goes by
// the ball and by who has it, and not by what the match says about triggers.
fn seen(game: Match, had_ball: Side) -> List<Trigger> {
  var events = List<Trigger>()
  match game.play {
    :loose(flight) if flight.kicked_at == game.tick => {
      if flight.mistake == :poor_touch { events.push(:poor_touch) }
      if flight.mistake == :bad_pass {
        own_goal_line = if game.possession is :home { -100.0 } else { 100.0 }
        retreat = (game.ball.x - own_goal_line).abs() - (flight.target.x - own_goal_line).abs()
        if retreat > 4.0 { events.push(:back_pass) }
        if game.ball.y.abs() < 22.0 and flight.target.y.abs() >= 22.0 { events.push(:touchline) }
        if flight.meant_for == keeper
            and game.thought?.player != game.team(game.possession).id_at(keeper) {
          events.push(:keeper_has_it)
        }
      }
    }
    :at_feet(dribble) if dribble.received_at == game.tick => {
      if game.possession != had_ball { events.push(:lost_ball) }
      if dribble.slot == keeper { events.push(:keeper_has_it) }
    }
    :set_piece(SetPiece { kind, due, .. }) if due == game.tick + kind.wait => {
      if kind is :goal_kick | :keepers_ball { events.push(:keeper_has_it) }
    }
    else => {}
  }

  events
}

// Plays a match, and expects a press to start when a side that isn't pressing sees one of its
// triggers, and at no other time. Returns how many started.
fn check_presses(take game: Match) -> Int {
  var started = 0
  while not game.is_over() {
    (had_ball, was_second_half, reported) =
      (game.possession, game.is_second_half, game.incidents.size)
    was_pressing = fixed.map(game.teams, side => side.is_pressing(game.tick + 1))
    game.step()

    // The whistle takes the ball away before anybody can see where it was going.
    if game.is_over() or game.is_second_half != was_second_half { continue }

    defense = game.possession.other()
    due = seen(game, had_ball).filter(
      trigger => game.team(defense).tactic.presses_on(trigger) and not was_pressing[Int(defense)]
    )
    called = game.incidents[reported..].filter(incident => incident.what is :press(_))
    expect called.size == min(due.size, 1)
    expect called.all(
      incident => incident.side == defense and due.any(trigger => incident.what == :press(trigger))
    )
    expect not game.team(game.possession).is_pressing(game.tick)
    if not was_pressing[Int(defense)] {
      expect game.team(defense).is_pressing(game.tick) == (due.size > 0)
    }

    started += called.size
  }

  started
}

test "a press starts when its trigger really happens, and at no other time" {
  set_time_limit(120s)
  var triggers = [false; 5]
  triggers[Int(each(Trigger.all))] = true
  (home, away) = each((Style.high_press, Style.long_ball), (Style.low_block, Style.possession))
  game = even_match(3, Tactic { ..home.tactic(), triggers }, Tactic { ..away.tactic(), triggers })
  expect check_presses(game) >= 5
}

test "any two tactics press on their own triggers" (seed: Int, home: Tactic, away: Tactic) {
  set_time_limit(120s)
  _ = check_presses(even_match(seed, home, away))
}

test "a keeper who picks up a loose ball has it, whoever touched it last" {
  tactic = Tactic { ..Style.two_banks.tactic(), triggers: [false, false, false, false, true] }
  var game = even_match(1, tactic, tactic)
  game.award(each(Side.all), :free_kick, point(-30.0, 0.0))
  game.gain_ball(:home, keeper, none)
  expect game.play is :at_feet(_) and game.team(:away).is_pressing(game.tick)
}

test "a ball that goes out is given to the other side, at the right restart" {
  (ball, kind, spot) = each(
    (point(10.0, 35.0), Restart.throw_in, point(10.0, 34.0)),
    (point(53.0, 10.0), Restart.goal_kick, point(47.0, 0.0)),
    (point(-53.0, -10.0), Restart.corner, point(-52.5, -34.0)),
  )
  var game = plain_match()
  game.ball = ball
  game.put_out(:home, :bad_pass)
  expect game.possession is :away and game.ball == spot
  expect game.play is :set_piece(set_piece) and set_piece.kind == kind
  expect game.team(:home).tally.losses.size == 1
}

test "a loss is mapped as the side that lost the ball sees the pitch" {
  var game = plain_match()
  game.award(:away, :free_kick, point(30.0, 10.0))
  game.gain_ball(:home, 9, :tackled)
  expect game.team(:away).tally.losses == [tally.Loss { x: -30, y: -10, mistake: :tackled }]
  expect game.team(:home).tally.losses.is_empty()
}

test "a man runs faster with the ball once he's past the last defender" {
  var efforts = List<F64>()
  for defender_x in [21.0, 19.0] {
    var game = plain_match()
    for slot in 1..side_size { game.runner(:away, slot).body.position = point(0.0, 30.0) }
    game.runner(:away, 2).body.position = point(defender_x, 10.0)
    game.runner(:home, 9).body.position = point(20.0, 0.0)
    game.gain_ball(:home, 9, none)
    game.plan_runs()
    efforts.push(game.runner(:home, 9).run.effort)
  }

  expect efforts[0] < efforts[1] < movement.sprint
}

test "matches look like soccer, in goals, shots and passing" {
  set_time_limit(120s)
  var goals = 0, shots = 0, passes = 0, completed = 0
  for seed in 0..12 {
    var game = even_match(seed, Style.all[seed % 6].tactic(), Style.all[seed / 2].tactic())
    game.play_to_end()
    for side in game.teams {
      goals += side.tally.goals.size
      shots += side.tally.shots
      passes += side.tally.passes
      completed += side.tally.passes_completed
    }
  }

  expect 12 * 2 <= goals <= 12 * 4
  expect 12 * 12 <= shots <= 12 * 30
  expect passes * 75 / 100 <= completed <= passes * 92 / 100
}

test "a coach replaces tired players, and nobody does that for the user" {
  var game = even_match(4, Style.high_press.tactic(), Style.high_press.tactic())
  game.set_bench(:away, each(Bench.assistant, Bench.coach(:stubborn)))
  game.play_to_end()
  expect game.team(:home).sheet.withdrawn.is_empty() and game.team(:away).sheet.withdrawn.size >= 3
  expect game.team(:away).tactic == Style.high_press.tactic()
}

test "a restless coach who's losing changes his shape" {
  var game = even_match(4, Style.two_banks.tactic(), Style.low_block.tactic())
  game.set_bench(:away, :coach(:restless))
  for _ in 0..9 {
    game.teams[0].tally.goals.push(tally.Goal { minute: 1, scorer: 9 })
  }

  while game.minute() < 62 { game.step() }
  expect game.team(:away).tactic == Style.high_press.tactic()
}

test "a zone that's moved in the middle of a match moves its player" {
  var game = plain_match(5)
  var average_y = [0.0, 0.0]
  for period in 0..2 {
    for _ in 0..1000 {
      game.step()
      average_y[period] += game.runner(:home, 5).body.position.y / 1000.0
    }

    var tactic = copy game.team(:home).tactic
    for phase in tactics.Phase.all { tactic.move_zone(phase, 5, 0, 6) }
    game.set_tactic(:home, tactic)
  }

  expect average_y[0] < -12.0 and average_y[1] > 12.0
}

test "the user's side plays just as a rival's would, given the same substitutions" {
  ours = each(Side.all)
  var home_made = Style.high_press.tactic()
  home_made.move_zone(:with_ball, 9, 1, 0)
  var rivals = even_match(6, home_made, home_made)
  var users = copy rivals
  rivals.set_bench(ours, :coach(:stubborn))
  while not rivals.is_over() {
    rivals.step()
    users.step()
    for slot, player in rivals.team(ours).sheet.eleven.players {
      if users.team(ours).id_at(slot) != player { users.put_player(ours, slot, player) }
    }
  }

  users.set_bench(ours, :coach(:stubborn))
  expect users == rivals and not users.team(ours).sheet.withdrawn.is_empty()
}

// How many of a side's outfield players have just been sent somewhere that NOTES.md doesn't allow
// them to go, leaving aside the press, the last ditch and the chase. Zones slide with `focus`.
fn strays(game: Match, side: Side, carrier: Slot?, focus: Point) -> Int {
  picture = Picture { ..game.picture(side), ball: side.view(focus) }
  tactic = game.team(side).tactic
  phase: tactics.Phase = if side == game.possession { :with_ball } else { :without_ball }
  var count = 0
  for slot in 1..side_size {
    if phase is :with_ball and (slot == carrier or (game.tick + slot) % 4 != 0) { continue }

    (zone, run) = (tactic.zone(phase, slot), game.team(side).runners[slot].run)
    (target, radius) = (side.view(run.target), zone.freedom.radius + 0.001)
    var middle = movement.anchor(tactic, phase, slot, picture.ball)
    if game.team(side).is_pressing(game.tick) { middle.x += 5.0 }

    is_excused = if phase is :with_ball {
      line = picture.offside_line()
      stays_onside = target.x == line - 1.5
        and target.x < middle.x + radius
        and (target.y - middle.y).abs() <= radius
      runs_in_behind = run.effort == movement.sprint and middle.x + radius > line
      stays_onside or runs_in_behind
    } else {
      behind_ball = point(max(min(middle.x, picture.ball.x - 5.0), -48.5), middle.y)
      stands_off = game.play is :set_piece(set_piece)
        and (distance(target, picture.ball) - set_piece.kind.distance).abs() < 0.001
      stands_off or (zone.column == tactic.back_line() and distance(target, behind_ball) <= radius)
    }

    if distance(target, middle) > radius and not is_excused { count += 1 }
  }

  count
}

test "in a real match, both sides are sent to their own zones" (
  seed: Int,
  home: Tactic,
  away: Tactic,
) {
  set_time_limit(120s)
  var game = even_match(seed, home, away), checked = 0
  while game.tick < half_ticks {
    game.step()
    (carrier, focus, chasers): (Slot?, Point, Int) = match game.play {
      :at_feet(dribble) => (dribble.slot, game.ball, 0)
      :loose(flight) if game.tick > flight.kicked_at + 1 => (none, flight.target, 1)
      :set_piece(set_piece) if set_piece.kind is not :kick_off | :penalty =>
        (set_piece.taker, game.ball, 0)
      else => continue
    }

    // The runs are planned again, so that they're for where the ball is now.
    game.plan_runs()
    checked += 1
    expect strays(game, game.possession, carrier, focus) <= chasers
    if game.tick % 2 != 0 { continue }

    defense = game.possession.other()
    is_last_ditch = distance(defense.view(focus), pitch.own_goal) < 28.0
    hunters = if game.team(defense).is_pressing(game.tick) {
      4
    } else if is_last_ditch {
      1
    } else {
      0
    }

    expect strays(game, defense, carrier, focus) <= hunters + chasers
  }

  expect checked > 0
}

test "a man who's taken off with his shot on its way still gets the goal" {
  var game = plain_match()
  while game.play is not :shot(Shot { outcome: :scored, .. }) and not game.is_over() { game.step() }
  :shot(shot) = game.play else panic("somebody scores")
  side = game.possession
  striker = game.team(side).id_at(shot.shooter)
  game.put_player(side, shot.shooter, substitute(game.team(side)))
  while game.play is :shot(_) { game.step() }
  expect game.team(side).tally.goals.map(goal => goal.scorer) == [striker]
}

test "however the teams are changed, a shot belongs to the man who struck it" (
  seed: Int,
  home: Style,
  away: Style,
) {
  set_time_limit(120s)
  var game = even_match(seed, home.tactic(), away.tactic()), rng = random.new(seed)
  while not game.is_over() {
    meddle(edit game, edit rng)
    game.step()
    :shot(shot) = game.play else continue
    (side, reported) = (game.possession, game.incidents.size)
    striker = game.team(side).id_at(shot.shooter)
    while game.play is :shot(_) {
      meddle(edit game, edit rng)
      game.step()
    }

    expect game.incidents[reported..].any(
      incident => incident.what is :goal(id) | :saved(id) | :missed(id) | :blocked(id)
        and id == striker
    )
    expect shot.outcome is not :scored or game.team(side).tally.goals.last()?.scorer == striker
  }
}

// A home player passes from `from` toward `to`, and nobody is near enough to stop it. Returns the
// match once the ball is dead.
fn after_stray_pass(from: Point, to: Point, action: Action = :to_feet(8)) -> Match {
  var game = plain_match()
  clear_the_way(edit game)
  game.ball = from
  choice = Option { action, target: to, chance: 50, gain: 0, risk: 0 }
  game.pass(9, choice, game.picture(:home), :open_play)
  while game.play is :loose(_) { game.step() }
  game
}

test "a pass that rolls between the posts is a goal" {
  game = after_stray_pass(point(42.0, 0.0), point(50.0, 0.0))
  expect (game.goals(:home), game.goals(:away)) == (1, 0)
  expect game.team(:home).tally.goals
    == [tally.Goal { minute: 1, scorer: game.team(:home).id_at(9) }]
}

test "a back pass that rolls between the posts is an own goal" {
  game = after_stray_pass(point(-42.0, 0.0), point(-50.0, 0.0))
  expect (game.goals(:home), game.goals(:away)) == (0, 1)
  expect game.team(:away).tally.goals
    == [tally.Goal { minute: 1, scorer: game.team(:home).id_at(9), is_own_goal: true }]
}

test "a ball that's still in the air goes over the bar" {
  game = after_stray_pass(point(45.0, 0.0), point(56.0, 0.0), :lofted(8))
  expect game.play is :set_piece(SetPiece { kind: :goal_kick, .. })
}

test "there's no goal straight from a throw-in, and no own goal straight from a dead ball" {
  (restart, end, verdict): (Restart, F64, Restart) = each(
    (Restart.throw_in, 1.0, Restart.goal_kick),
    (Restart.throw_in, -1.0, Restart.corner),
    (Restart.free_kick, -1.0, Restart.corner),
    (Restart.corner, 1.0, Restart.kick_off),
    (Restart.keepers_ball, -1.0, Restart.kick_off),
  )
  var game = plain_match()
  game.take_set_piece(SetPiece { kind: restart, taker: 9, due: 0 })
  clear_the_way(edit game)
  (game.ball, game.ball_velocity) = (point(52.0 * end, 0.0), point(10.0 * end, 0.0))
  if edit game.play is :loose(flight) { flight.lands_at = 0 }
  while game.play is not :set_piece(_) { game.step() }
  expect game.play is :set_piece(next) and next.kind == verdict
}

// The ball is sent over a chosen spot, so the referee's answer is known. Spots are as the side that
// kicked it sees them.
test "a rolling ball is judged by where it crosses the line, at any speed and angle" (
  side: Side,
  along: u8,
  slant: u8,
  pace: u8,
) {
  (end, (x, y)) = (each(1.0, -1.0), (52.5 * fraction(along), fraction(along)))
  (crossing, way) = each(
    (point(x, 34.0 * end), point(3.0 * fraction(slant), end)),
    (point(52.5 * end, 34.0 * y), point(end, 3.0 * fraction(slant))),
    (point(52.5 * end, 5.0 * y), point(end, 3.0 * fraction(slant))),
  )
  var game = plain_match()
  clear_the_way(edit game)
  (game.possession, game.ball) = (side, side.view(crossing - way * 0.01))
  game.spill(
    9,
    side.view(pitch.direction(pitch.center, way) * (2.0 + F64(pace) / 10.0)),
    :poor_touch,
    nobody_offside,
  )
  game.step()

  is_goal = crossing.y.abs() < 3.66
  expect game.goals(side) == if is_goal and end > 0.0 { 1 } else { 0 }
  expect game.goals(side.other()) == if is_goal and end < 0.0 { 1 } else { 0 }

  while game.play is :celebration(_) { game.step() }
  (kind, spot): (Restart, Point) = if is_goal {
    (:kick_off, pitch.center)
  } else if crossing.y.abs() == 34.0 {
    (:throw_in, crossing)
  } else if end > 0.0 {
    (:goal_kick, point(47.0, 0.0))
  } else {
    (:corner, point(-52.5, (34.0).copysign(crossing.y)))
  }

  expect game.play is :set_piece(set_piece) and set_piece.kind == kind
  expect distance(side.view(game.ball), spot) < 0.01
  expect game.possession == if is_goal and end < 0.0 { side } else { side.other() }
}

test "a defender who's between the spot and the goal leaves before a penalty is taken" {
  var game = even_match(1, Style.two_banks.tactic(), Style.low_block.tactic())
  game.runner(:away, 3).body.position = point(47.0, 0.0)
  game.award(:home, :penalty, pitch.penalty_spot)
  while game.play is :set_piece(_) { game.step() }
  expect game.play is :shot(_) and not pitch.is_in_box(game.runner(:away, 3).body.position)
}

test "the keeper stays on his line for a penalty" {
  var game = even_match(1, Style.two_banks.tactic(), Style.high_press.tactic())
  game.award(:home, :penalty, pitch.penalty_spot)
  while game.play is :set_piece(_) { game.step() }
  expect distance(game.runner(:away, keeper).body.position, pitch.target_goal) < 1.0
}

test "wherever play had got to, a penalty is between the taker and a keeper on his line" (
  seed: Int,
  home: Tactic,
  away: Tactic,
  ticks: u8,
  side: Side,
) {
  set_time_limit(120s)
  var game = even_match(seed, home, away)
  for _ in 0..ticks { game.step() }
  game.award(side, :penalty, side.view(pitch.penalty_spot))
  while game.play is :set_piece(_) { game.step() }

  picture = game.picture(side)
  expect distance(picture.them[keeper].position, pitch.target_goal) < 0.1
  expect picture.us.count(body => is_near_penalty(body.position)) == 1
  expect picture.them.count(body => is_near_penalty(body.position)) == 1
}

fn is_near_penalty(spot: Point) -> Bool {
  pitch.is_in_box(spot) or spot.x > 41.5 or distance(spot, pitch.penalty_spot) < 9.1
}

test "no restart is taken with one of the other side too near the ball" (
  seed: Int,
  home: Tactic,
  away: Tactic,
) {
  set_time_limit(120s)
  var game = even_match(seed, home, away)
  while game.tick < half_ticks - 1 {
    before = copy game.play
    game.step()
    if before is :set_piece(set_piece) and game.play is not :set_piece(_) {
      picture = game.picture(game.possession)
      expect reach.clearance(picture.them, picture.ball)
        > if set_piece.kind is :throw_in { 1.99 } else { 9.14 }
    }
  }
}

test "a crowd round a free kick stands back, and stays on the pitch" (along: u8, across: u8) {
  ball = point(-52.5 * fraction(along).abs(), each(34.0, -34.0, 34.0 * fraction(across)))
  var game = plain_match()
  game.award(:home, :free_kick, ball)
  for slot in 0..side_size {
    offset = point(F64(slot % 3 - 1), F64(slot / 3 - 1))
    game.runner(:away, slot).body.position = pitch.inside(ball + offset, 0.0)
  }

  game.take_set_piece(SetPiece { kind: :free_kick, taker: 9, due: 0 })
  expect game.picture(:home).them
    .all(body => distance(body.position, ball) > 9.14 and pitch.is_in_play(body.position))
}

// A shot of this side's is blocked at `spot`, as that side sees it.
fn block_shot(edit game: Match, side: Side, spot: Point) {
  (game.possession, game.ball) = (side, side.view(spot))
  game.fly(Shot { shooter: 9, target: game.ball, outcome: :blocked })
}

test "a shot that's blocked over the goal line is a corner" {
  var game = plain_match()
  clear_the_way(edit game)
  block_shot(edit game, :home, point(52.0, 10.0))
  game.ball_velocity = point(3.0, 0.0)
  while game.play is :loose(_) { game.step() }
  expect game.possession is :home and game.play is :set_piece(SetPiece { kind: :corner, .. })
}

test "a ball that goes out is given against the side that touched it last, however it did" (
  seed: Int,
  side: Side,
  along: u8,
) {
  var game = plain_match(seed)
  clear_the_way(edit game)
  (spot, outward) = each(
    (point(52.0 * fraction(along), 33.5), point(0.0, 1.0)),
    (point(52.0, 19.0 + 14.0 * fraction(along)), point(1.0, 0.0)),
  )
  (game.possession, game.ball) = (side, side.view(spot))
  how = each("pass", "poor touch", "block")
  match how {
    "pass" => game.pass(
      9,
      Option { action: :to_feet(8), target: spot + outward, chance: 50, gain: 0, risk: 0 },
      game.picture(side),
      :open_play,
    )
    "poor touch" => game.spill(9, pitch.center, :poor_touch, nobody_offside)
    else => block_shot(edit game, side, spot)
  }

  game.ball_velocity = side.view(outward * 10.0)
  game.step()

  is_ours = how == "block"
  kind: Restart = if outward.y > 0.0 { :throw_in } else if is_ours { :corner } else { :goal_kick }
  expect game.possession == if is_ours { side } else { side.other() }
  expect game.play is :set_piece(set_piece) and set_piece.kind == kind
  expect game.team(side).tally.losses.size == if is_ours { 0 } else { 1 }
}

// The home side's number 10 slot is alone behind the defense, and everybody else is on the center
// spot.
fn with_man_offside() -> Match {
  var game = plain_match()
  clear_the_way(edit game)
  game.runner(:home, 10).body.position = point(40.0, 0.0)
  game
}

// Whether he's given offside if the loose ball comes to him.
fn is_flagged(take game: Match) -> Bool {
  :loose(flight) = game.play else panic("the ball is loose")
  _ = game.touch(:home, 10, point(40.0, 0.0), flight)
  game.incidents.any(incident => incident.what == :offside(game.team(:home).id_at(10)))
}

test "a man can be offside from a keeper's ball, but not from a goal kick, throw-in or corner" {
  kind = each(Restart.keepers_ball, :free_kick, :goal_kick, :throw_in, :corner)
  var game = with_man_offside()
  game.award(:home, kind, point(-45.0, 0.0))
  game.take_set_piece(SetPiece { kind, taker: keeper, due: 0 })
  expect is_flagged(game) == (kind is :keepers_ball | :free_kick)
}

test "a man who was offside when a shot was struck can't take the rebound" {
  var game = with_man_offside()
  game.shoot(9, 0.0)
  game.runner(:home, 10).body.position = pitch.center
  if edit game.play is :shot(shot) { shot.outcome = :blocked }
  while game.play is :shot(_) { game.step() }
  expect is_flagged(game)
}

// Those of the side in possession who are in the other half, and ahead of the ball and of all but
// one opponent.
fn standing_offside(game: Match, but: Slot) -> List<PlayerId> {
  picture = game.picture(game.possession)
  List
    .filled_by(side_size, slot => slot)
    .filter(slot => {
      x = picture.us[slot].position.x
      slot != but
        and x > 0.0
        and x > picture.ball.x
        and picture.them.count(body => body.position.x >= x) < 2
    })
    .map(slot => game.team(game.possession).id_at(slot))
}

test "the flag goes up for a man who was offside when a team-mate played it, and nobody else" (
  seed: Int,
  home: Style,
  away: Style,
) {
  set_time_limit(120s)
  var game = even_match(seed, home.tactic(), away.tactic()), offenders = List<PlayerId>()
  while game.tick < half_ticks - 1 {
    (before, side, reported) = (copy game.play, game.possession, game.incidents.size)
    game.step()
    for incident in game.incidents[reported..] {
      if incident.what is :offside(id) { expect offenders.has(id) }
      if incident.what is :poor_touch(id) { expect not offenders.has(id) }
    }

    is_exempt = before is :set_piece(SetPiece { kind: :throw_in | :goal_kick | :corner, .. })
    match game.play {
      :at_feet(dribble) => if before is :loose(_) and game.possession == side {
        expect not offenders.has(game.team(side).id_at(dribble.slot))
      }
      :shot(shot) => if before is not :shot(_) { offenders = standing_offside(game, shot.shooter) }
      :loose(flight) if flight.kicked_at == game.tick and before is not :shot(_) => {
        kicker = game.team(side).sheet.eleven.slot_of(game.kicker_or(0)) else panic("he's playing")
        offenders = if is_exempt { [] } else { standing_offside(game, kicker) }
        for slot in 0..side_size {
          expect flight.offside[slot] == offenders.has(game.team(side).id_at(slot))
        }
      }
      else => {}
    }
  }
}

// The slot of the man who has the ball, or is about to.
fn on_the_ball(game: Match) -> Slot {
  match game.play {
    :set_piece(set_piece) => set_piece.taker
    :at_feet(dribble) => dribble.slot
    :loose(flight) => flight.meant_for
    :shot(shot) => shot.shooter
    :celebration(_) | :full_time => keeper
  }
}

test "a swap that's undone at once changes nothing, at any moment of a match" (
  seed: Int,
  home: Style,
  away: Style,
) {
  set_time_limit(120s)
  var game = even_match(seed, home.tactic(), away.tactic()), rng = random.new(seed)
  while game.tick < half_ticks {
    game.step()
    var meddled = copy game
    side = Side.all[rng.below(2)]
    first = if rng.below(2) == 0 { on_the_ball(game) } else { rng.below(side_size) }
    second = rng.below(side_size)
    for _ in 0..2 { swap_roles(edit meddled, side, first, second) }
    is_unchanged = meddled == game
    expect is_unchanged
  }
}

test "a man who was offside still is after a swap, and the other still isn't" {
  var game = with_man_offside()
  game.spill(9, pitch.center, :poor_touch, game.offside_for(9))
  swap_roles(edit game, :home, 10, 4)
  expect game.play is :loose(flight) and flight.offside[4] and not flight.offside[10]
}

test "a keeper and a forward who swap roles run to their new zones, and don't leap there" {
  var game = even_match(1, Style.long_ball.tactic(), Style.two_banks.tactic())
  while game.play is not :at_feet(_) or game.picture(:home).us[9].position.x < 20.0 { game.step() }
  before = game.picture(:home).us
  swap_roles(edit game, :home, keeper, 9)
  expect game.picture(:home).us[keeper] == before[9] and game.picture(:home).us[9] == before[keeper]

  for _ in 0..20 {
    was = game.picture(:home).us
    game.step()
    expect [keeper, 9].all(
      slot => distance(game.picture(:home).us[slot].position, was[slot].position) < 2.0
    )
  }

  expect game.picture(:home).us[keeper].position.x < before[9].position.x - 10.0
  expect game.picture(:home).us[9].position.x > before[keeper].position.x + 10.0
}

// If the next tick ends a shot with a save, how far the keeper then is from the ball.
fn gap_at_save(game: Match) -> F64? {
  if game.play is not :shot(_) { return none }

  // This copy has no half time, whose kick-off would move everybody before they could be seen.
  var next = copy game
  next.is_second_half = true
  next.step()
  if not next.incidents[game.incidents.size..].any(incident => incident.what is :saved(_)) {
    return none
  }

  distance(next.runner(game.possession.other(), keeper).body.position, next.ball)
}

test "in Cinder Vale's first match on 200 seeds, the keeper is at the ball for every save" {
  set_time_limit(300s)
  var games = first_matches(), saves = [0, 0]
  for edit game in games {
    while not game.is_over() {
      if gap_at_save(game) is some(gap) {
        expect gap <= 3.0
        saves[Int(game.possession)] += 1
      }

      game.step()
    }
  }

  // Keepers still make most of the saves that they did, which was about seven a match.
  expect saves.sum() > 1200 and saves.all(count => count > 400)
}

test "whatever the tactics, and however the teams are changed, the keeper is at every save" (
  seed: Int,
  home: Tactic,
  away: Tactic,
  meddles: Bool,
) {
  set_time_limit(120s)
  var game = even_match(seed, home, away), rng = random.new(seed)
  while not game.is_over() {
    if meddles and rng.below(if game.play is :shot(_) { 2 } else { 50 }) == 0 {
      meddle(edit game, edit rng)
    }

    expect (gap_at_save(game) else 0.0) <= 3.0
    game.step()
  }
}

// The home side shoots from a spot with nobody but the keeper in the way. Returns the match as the
// ball is struck.
fn shot_from(seed: Int, spot: Point, keeper_at: Point, chance: F64) -> Match {
  var game = plain_match(seed)
  clear_the_way(edit game)
  game.runner(:away, keeper).body.position = keeper_at
  game.ball = spot
  game.shoot(9, chance)
  game
}

// Plays a shot out, and returns all that was reported of it.
fn verdicts(take game: Match) -> List<Happening> {
  while game.play is :shot(_) {
    expect (gap_at_save(game) else 0.0) <= 3.0
    game.step()
  }

  game.incidents.map(incident => incident.what)
}

test "wherever the keeper stands, he saves only within reach, and a shot's odds are the same" (
  seed: Int,
  ball: (u8, u8),
  keeper_at: (u8, u8),
) {
  spot = point(35.0 + 17.0 * fraction(ball.0), 20.0 * fraction(ball.1))
  anywhere = point(32.0 + 20.0 * fraction(keeper_at.0), 12.0 * fraction(keeper_at.1))
  chance = each(0.0, 0.3, 1.0)
  at_home = verdicts(shot_from(seed, spot, pitch.target_goal, chance))
  astray = verdicts(shot_from(seed, spot, anywhere, chance))

  is_goal = astray.any(what => what.is_goal())
  expect is_goal == at_home.any(what => what.is_goal())
  expect chance == 0.3 or is_goal == (chance == 1.0)
  expect astray.count(what => what is :goal(_) | :saved(_) | :missed(_) | :blocked(_)) == 1
}

test "a forward who's made keeper with a shot on its way doesn't save it from the other half" {
  var saves = 0
  for seed in 0..20 {
    var game = shot_from(seed, point(35.0, 0.0), point(50.0, 0.0), 0.0)
    game.runner(:away, 9).body.position = point(-20.0, 0.0)
    saves += verdicts(game).count(what => what is :saved(_))
    swap_roles(edit game, :away, keeper, 9)
    expect verdicts(game) == [:missed(game.team(:home).id_at(9))]
  }

  expect saves >= 5
}

// Plays a shot out, and expects it to be a goal just if a spectator saw it cross the line between
// the posts. Returns whether it was one.
fn watch_shot(edit game: Match) -> Bool {
  var crossing: F64? = none, is_stopped = false
  while game.play is :shot(shot) {
    (from, course) = (game.ball, game.aimed(shot))
    game.step()

    // A restart takes the ball away in the tick that it arrives, so that last stretch isn't seen.
    to = if game.play is :shot(_) | :celebration(_) { game.ball } else { course.target }
    is_stopped = course.outcome is :held | :blocked
    if to.x.abs() <= 52.5 { continue }
    if crossing is none {
      crossing = from.mix(to, (52.5 - from.x.abs()) / (to.x.abs() - from.x.abs())).y
    }

    // Nor does it go in or out through the side of the net.
    expect crossing is some(y) and (y.abs() < 3.66) == (to.y.abs() < 3.66)
  }

  is_goal = game.play is :celebration(_)
  expect is_stopped == (crossing is none)
  expect is_goal == (crossing is some(y) and y.abs() < 3.66)
  is_goal
}

test "Ashini's miss from near the corner goes out wide, and Jorez's goal goes in between the posts" {
  (seed, choices, name, is_goal) = each((126, 29, "Ashini", false), (111, 212, "Jorez", true))
  var user = driver.coaching((200, 70), u64(seed), driver.cinder_vale)
  user.press("k " + "n".repeat(choices))
  var game = user.game()
  expect game.play is :shot(shot)
    and game.team(game.possession).player_at(shot.shooter).name == name
  expect watch_shot(edit game) == is_goal
}

test "in Cinder Vale's first match on 200 seeds, no shot crosses on the wrong side of a post" {
  set_time_limit(300s)
  var games = first_matches(), goals = 0
  for edit game in games {
    while not game.is_over() {
      if game.play is not :shot(_) { game.step() } else if watch_shot(edit game) { goals += 1 }
    }
  }

  // As many score as when some of them went in beside the goal.
  expect goals == 788
}

// As the attack sees it, and anywhere that a dribble can take the ball in their half. Small numbers
// are near the goal line, where the angles are tight.
fn shooting_spot(back: u8, across: u8) -> Point {
  point(52.3 - 52.0 * (F64(back) / 255.0).powi(3), 33.8 * fraction(across))
}

test "from any angle, a shot is a goal just if it crosses the line between the posts" (
  seed: Int,
  side: Side,
  ball: (u8, u8),
  keeper_at: (u8, u8),
  loses_keeper: Bool,
) {
  var game = plain_match(seed)
  clear_the_way(edit game)
  (game.possession, game.ball) = (side, side.view(shooting_spot(ball.0, ball.1)))
  game.runner(side.other(), keeper).body.position =
    side.view(point(52.5 - F64(keeper_at.0) / 40.0, 6.0 * fraction(keeper_at.1)))

  // The dice go on, so these are held, tipped and missed on both sides.
  for chance in [1.0, 1.0, 0.0, 0.0, 0.0, 0.0, 0.0, 0.0] {
    game.shoot(9, chance)
    var played = copy game
    if loses_keeper { swap_roles(edit played, side.other(), keeper, 9) }
    expect watch_shot(edit played) == (chance == 1.0)
  }
}

// Older releases aimed at these spots from anywhere, and a season may have been saved since.
test "a shot that an older release left in the air crosses on the right side of the post too" (
  side: Side,
  ball: (u8, u8),
) {
  (outcome, y) = each((Outcome.scored, 2.562), (:off_target, 6.588), (:going_behind, 6.588))
  var game = plain_match()
  (game.possession, game.ball) = (side, side.view(shooting_spot(ball.0, ball.1)))
  game.play =
    :shot(Shot { shooter: 9, target: side.view(point(53.55, y * each(1.0, -1.0))), outcome })
  expect watch_shot(edit game) == (outcome is :scored)
}
