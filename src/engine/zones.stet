// Where everybody runs: to his zone, unless the ball gives him something more urgent to do.
part of engine

// Decides where everybody runs. Those near the ball are then given more urgent things to do.
fn Match.plan_runs(edit self) {
  (attack, defense) = (@possession, @possession.other())
  (carrier, focus) = match @play {
    :set_piece(set_piece) => (set_piece.taker, @ball)
    :at_feet(dribble) => (dribble.slot, @ball)
    :loose(flight) => (flight.meant_for, flight.target)
    :shot(_) | :celebration(_) | :full_time => return
  }

  // Attackers look around about once a second, each in his turn, and dart now and then.
  ahead = Picture { ..@picture(attack), ball: attack.view(focus) }
  for slot in 0..side_size {
    if (@tick + slot) % 4 != 0 { continue }
    is_darting = @play is :at_feet(_) and (@tick + 7 * slot) % 20 < 10
    @send(attack, slot, movement.support(ahead, @team(attack).tactic, slot, is_darting))
  }

  // Defenders are a step behind a pass, since they have to see it first.
  has_just_been_kicked = @play is :loose(flight) and @tick <= flight.kicked_at + 1
  if not has_just_been_kicked and @tick % 2 == 0 {
    behind = Picture { ..@picture(defense), ball: defense.view(focus) }
    runs =
      movement.defend(behind, @team(defense).tactic, carrier, @team(defense).is_pressing(@tick))
    for slot, run in runs { @send(defense, slot, run) }
  }

  match @play {
    :set_piece(set_piece) => @line_up(set_piece)
    :at_feet(dribble) => @runner(attack, dribble.slot).run = Run {
      target: dribble.target,
      effort: if ahead.is_through(dribble.slot) { breakaway_effort } else { dribble_effort },
    }
    :loose(flight) => {
      @chase(attack, flight)
      if not has_just_been_kicked { @chase(defense, flight) }
    }
    :shot(_) | :celebration(_) | :full_time => {}
  }
}

// Gives a player a run whose target is as his side sees it.
fn Match.send(edit self, side: Side, slot: Slot, run: Run) {
  @runner(side, slot).run = Run { ..run, target: side.view(run.target) }
}
