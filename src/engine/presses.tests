// A press starts on the triggers that a coach chose, and on nothing else.
import /src/balance { even_match }

// What a spectator saw in the last tick that the side without the ball might press on. He goes by
// the ball and by who has it, and not by what the match says about triggers.
fn seen(game: Match, had_ball: Side) -> List<Trigger> {
  var events = List<Trigger>()
  match game.play {
    :loose(flight) if flight.kicked_at == game.tick => {
      if flight.mistake == :poor_touch { events.push(:poor_touch) }
      if flight.mistake == :bad_pass {
        own_goal_line = if game.possession is :home { -100.0 } else { 100.0 }
        retreat = (game.ball.x - own_goal_line).abs() - (flight.target.x - own_goal_line).abs()
        if retreat > 4.0 { events.push(:back_pass) }
        if game.ball.y.abs() < 22.0 and flight.target.y.abs() >= 22.0 { events.push(:touchline) }
        if flight.meant_for == keeper
            and game.thought?.player != game.team(game.possession).id_at(keeper) {
          events.push(:keeper_has_it)
        }
      }
    }
    :at_feet(dribble) if dribble.received_at == game.tick => {
      if game.possession != had_ball { events.push(:lost_ball) }
      if dribble.slot == keeper { events.push(:keeper_has_it) }
    }
    :set_piece(SetPiece { kind, due, .. }) if due == game.tick + kind.wait => {
      if kind is :goal_kick | :keepers_ball { events.push(:keeper_has_it) }
    }
    else => {}
  }

  events
}

// Plays a match, and expects a press to start when a side that isn't pressing sees one of its
// triggers, and at no other time. Returns how many started.
fn check_presses(take game: Match) -> Int {
  var started = 0
  while not game.is_over() {
    (had_ball, was_second_half, reported) =
      (game.possession, game.is_second_half, game.incidents.size)
    was_pressing = fixed.map(game.teams, side => side.is_pressing(game.tick + 1))
    game.step()

    // The whistle takes the ball away before anybody can see where it was going.
    if game.is_over() or game.is_second_half != was_second_half { continue }

    defense = game.possession.other()
    due = seen(game, had_ball).filter(
      trigger => game.team(defense).tactic.presses_on(trigger) and not was_pressing[Int(defense)]
    )
    called = game.incidents[reported..].filter(incident => incident.what is :press(_))
    expect called.size == min(due.size, 1)
    expect called.all(
      incident => incident.side == defense and due.any(trigger => incident.what == :press(trigger))
    )
    expect not game.team(game.possession).is_pressing(game.tick)
    if not was_pressing[Int(defense)] {
      expect game.team(defense).is_pressing(game.tick) == (due.size > 0)
    }

    started += called.size
  }

  started
}

test "only the trigger that the coach chose sets off his press" {
  chosen = each(Trigger.all)
  var tactic = Tactic { ..Style.high_press.tactic(), triggers: [false; 5] }
  tactic.toggle(chosen)
  var game = even_match(3, tactic, Tactic { ..Style.low_block.tactic(), triggers: [false; 5] })
  game.play_to_end()

  expect Trigger.all.all(
    trigger => (game.team(:home).tally.presses[Int(trigger)] > 0) == (trigger == chosen)
  )
  expect game.team(:away).tally.presses == [0; 5]
}

test "a press starts when its trigger really happens, and at no other time" {
  set_time_limit(120s)
  var triggers = [false; 5]
  triggers[Int(each(Trigger.all))] = true
  (home, away) = each((Style.high_press, Style.long_ball), (Style.low_block, Style.possession))
  game = even_match(3, Tactic { ..home.tactic(), triggers }, Tactic { ..away.tactic(), triggers })
  expect check_presses(game) >= 5
}

test "any two tactics press on their own triggers" (seed: Int, home: Tactic, away: Tactic) {
  set_time_limit(120s)
  _ = check_presses(even_match(seed, home, away))
}

test "a keeper who picks up a loose ball has it, whoever touched it last" {
  tactic = Tactic { ..Style.two_banks.tactic(), triggers: [false, false, false, false, true] }
  var game = even_match(1, tactic, tactic)
  game.award(each(Side.all), :free_kick, point(-30.0, 0.0))
  game.gain_ball(:home, keeper, none)
  expect game.play is :at_feet(_) and game.team(:away).is_pressing(game.tick)
}
