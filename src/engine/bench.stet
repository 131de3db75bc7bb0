// Changes from the touchline, whether they come from the user or from a coach that the program
// plays.
part of engine

// Who makes a side's changes. An assistant only makes substitutions.
pub type Bench = user | assistant | coach(coach.Temperament)

// The match never changes the user's own tactic, nor his team unless he has asked the assistant to.
spec fn keeps_to_his_job(at: Int, before: Match, after: Match) -> Bool {
  keeps_tactic = after.own_tactic(at) == before.own_tactic(at)
  match before.benches[at] {
    :user => keeps_tactic and identical(after.teams[at].sheet, before.teams[at].sheet)
    :assistant | :coach(:stubborn) => keeps_tactic
    :coach(_) => true
  }
}

const ticks_between_reviews = 5 * ticks_per_minute

pub fn Match.set_tactic(edit self, side: Side, tactic: Tactic) { @teams[Int(side)].tactic = tactic }

pub fn Match.set_bench(edit self, side: Side, bench: Bench) { @benches[Int(side)] = bench }

spec type Part = takes_restart | has_ball | awaits_ball | has_shot | bystander

// What the man in this slot has to do with the ball, and whether he's offside.
spec fn Match.part_of(self, at: Int, slot: Slot) -> (Part, Bool) {
  if at != Int(@possession) { return (:bystander, false) }
  (part, man, offside): (Part, Slot, Offside) = match @play {
    :set_piece(set_piece) => (:takes_restart, set_piece.taker, nobody_offside)
    :at_feet(dribble) => (:has_ball, dribble.slot, nobody_offside)
    :loose(flight) => (:awaits_ball, flight.meant_for, flight.offside)
    :shot(shot) => (:has_shot, shot.shooter, shot.offside)
    :celebration(_) | :full_time => return (:bystander, false)
  }

  (if man == slot { part } else { :bystander }, offside[slot])
}

// The ball and every player are where they were, and each has the same part in the play. A
// substitute has those of the man whose slot he took.
pub spec fn Match.stands_as(self, before: Match) -> Bool {
  identical((@ball, @ball_velocity), (before.ball, before.ball_velocity))
    and @possession == before.possession
    and every at in 0..2, slot in 0..side_size, was in 0..side_size {
      (player, eleven) = (@teams[at].id_at(slot), before.teams[at].sheet.eleven.players)
      if eleven[was] == player or (was == slot and not eleven.has(player)) {
        identical(@teams[at].runners[slot].body, before.teams[at].runners[was].body)
          and @teams[at].runners[slot].recovers_at == before.teams[at].runners[was].recovers_at
          and @part_of(at, slot) == before.part_of(at, was)
      }
    }
}

// What the ball is doing, apart from which slots it's about.
spec fn Play.without_slots(self) -> Play {
  match self {
    :set_piece(set_piece) => :set_piece(SetPiece { ..set_piece, taker: keeper })
    :at_feet(dribble) => :at_feet(Dribble { ..dribble, slot: keeper })
    :loose(flight) => :loose(Flight { ..flight, meant_for: keeper, offside: nobody_offside })
    :shot(shot) => :shot(Shot { ..shot, shooter: keeper, offside: nobody_offside })
    :celebration(_) | :full_time => self
  }
}

// The same men are on the pitch, and nothing has changed but which of a side's has which role.
pub spec fn Match.differs_in_roles(self, before: Match, side: Side) -> Bool {
  (now, was) = (@teams[Int(side)], before.teams[Int(side)])
  @stands_as(before)
    and identical(Match { ..self, teams: before.teams, play: before.play }, before)
    and identical(@play.without_slots(), before.play.without_slots())
    and identical(@teams[1 - Int(side)], before.teams[1 - Int(side)])
    and identical(Team { ..now, sheet: was.sheet, runners: was.runners }, was)
    and identical(now.sheet.withdrawn, was.sheet.withdrawn)
    and every slot in 0..side_size {
      identical(now.runners[slot].run, was.runners[slot].run)
        and was.sheet.eleven.players.has(now.id_at(slot))
        and now.sheet.eleven.players.has(was.id_at(slot))
    }
}

proof fn roles_add_up(first: Match, second: Match, third: Match, side: Side) {
  require second.differs_in_roles(first, side), third.differs_in_roles(second, side)
  claim third.differs_in_roles(first, side)

  prove every at in 0..2, slot in 0..side_size, was in 0..side_size {
    if third.teams[at].id_at(slot) == first.teams[at].id_at(was) {
      identical(third.teams[at].runners[slot].body, first.teams[at].runners[was].body)
        and third.teams[at].runners[slot].recovers_at == first.teams[at].runners[was].recovers_at
        and third.part_of(at, slot) == first.part_of(at, was)
    }
  } by {
    spec between = second.teams[at].sheet.eleven.slot_of(third.teams[at].id_at(slot))
    prove between is some(middle)
      and second.teams[at].id_at(middle) == third.teams[at].id_at(slot)
      and third.part_of(at, slot) == second.part_of(at, middle)
  }

  prove every at in 0..2, slot in 0..side_size {
    first.teams[at].sheet.eleven.players.has(third.teams[at].id_at(slot))
  }
}

// Once every man has his role back, the match is the same in every way.
pub proof fn roles_leave_no_trace(first: Match, second: Match, third: Match, side: Side) {
  require second.differs_in_roles(first, side), third.differs_in_roles(second, side)
  require third.team(side).sheet.eleven == first.team(side).sheet.eleven
  claim identical(third, first)

  roles_add_up(first, second, third, side)
}

// Brings a substitute on at once, where the other player stood, or has two players change roles
// where they stand.
pub fn Match.put_player(edit self, side: Side, slot: Slot, player: PlayerId) {
  claim @stands_as(old self)
  claim if succeeds {
    @team(side).id_at(slot) == player and every other in 0..side_size {
      was = (old self).team(side).id_at(other)
      other == slot or was == player or @team(side).id_at(other) == was
    }
  }

  claim if (old self).team(side).sheet.eleven.players.has(player) {
    @differs_in_roles(old self, side)
  }

  leaving = @team(side).id_at(slot)
  former_slot = @team(side).sheet.eleven.slot_of(player)
  @teams[Int(side)].sheet.put(slot, player)
  if former_slot is some(other) {
    @teams[Int(side)].swap_bodies(slot, other)
    if side == @possession { @play.swap_slots(slot, other) }
  } else {
    @report(side, :substitution(player, leaving))
  }
}

// Gives the players of a change their roles back, where they stand.
pub fn Match.take_back(edit self, side: Side, change: Change) {
  spec playing = (old self).team(side).sheet.eleven
  claim fails == (change.obstacle(playing) is not none)
  claim if fails { identical(self, old self) }
  claim @differs_in_roles(old self, side)
  claim if succeeds {
    every slot in 0..side_size {
      @team(side).id_at(slot)
        == if change.touches(slot) { change.before.players[slot] } else { playing.players[slot] }
    }
  }

  if change.obstacle(@team(side).sheet.eleven) is some(obstacle) { fail obstacle }
  for slot in 0..side_size {
    invariant @differs_in_roles(old self, side)
    invariant every other in 0..side_size {
      if not change.touches(other) {
        @team(side).id_at(other) == playing.players[other]
      } else if other < slot {
        @team(side).id_at(other) == change.before.players[other]
      }
    }

    if not change.touches(slot) { continue }
    spec earlier = self

    // The man who's due here is on the pitch, in another slot that the change touched.
    prove change.after.players.has(change.before.players[slot])
    prove every other in 0..side_size {
      if change.after.players[other] == change.before.players[slot] {
        change.touches(other) and playing.players[other] == change.before.players[slot]
      }
    }

    @put_player(side, slot, change.before.players[slot]) catch _ { panic("he's on the pitch") }
    proof roles_add_up(old self, earlier, self, side)
  }
}

// Two men have changed slots, and the play goes on being about the same men.
fn Play.swap_slots(edit self, a: Slot, b: Slot) {
  match edit self {
    :set_piece(set_piece) => set_piece.taker = swapped(set_piece.taker, a, b)
    :at_feet(dribble) => dribble.slot = swapped(dribble.slot, a, b)
    :loose(flight) => {
      flight.meant_for = swapped(flight.meant_for, a, b)
      flight.offside.swap(a, b)
    }
    :shot(shot) => {
      shot.shooter = swapped(shot.shooter, a, b)
      shot.offside.swap(a, b)
    }
    :celebration(_) | :full_time => {}
  }
}

fn swapped(slot: Slot, a: Slot, b: Slot) -> Slot {
  if slot == a { b } else if slot == b { a } else { slot }
}

// Every few minutes, each bench that the program runs takes stock.
fn Match.review(edit self) {
  claim @benches == old @benches and @keeps_to_the_book(old self)
  claim every at in 0..2 {
    keeps_to_his_job(at, old self, self) and @teams[at].press == (old @teams)[at].press
  }

  if @tick % ticks_between_reviews != 0 or @is_over() { return }
  for side in Side.all {
    bench = @benches[Int(side)]
    if bench is :user { continue }

    if bench is :coach(temperament)
        and coach.reaction(temperament, @minute(), @lead(side)) is some(style)
        and style.tactic() != @team(side).tactic {
      @set_tactic(side, style.tactic())
      @report(side, :new_style(style))
    }

    if coach.substitution(@team(side), @minute()) is some((slot, player)) {
      @put_player(side, slot, player) catch _ { panic("a coach only picks from his bench") }
    }
  }
}
