// Open play: dribbles, tackles, passes, and races for the ball.
part of engine

// A man who's through on goal can push the ball ahead of him, so he's harder to catch. That's the
// price of a high line.
const dribble_effort = 0.8
const breakaway_effort = 0.9

const dribble_ticks = 4
const ticks_to_bring_down = 2
const tackle_range = 1.7

// `target` is where he's taking the ball, and `think_at` is when he next weighs his options.
pub data Dribble { slot: Slot, target: Point, received_at: Tick, think_at: Tick }

pub data Flight {
  kicked_at: Tick,
  // Until this tick the ball is in the air.
  lands_at: Tick,
  target: Point,
  meant_for: Slot,
  // What it counts as if the other side ends up with the ball. A rebound from a shot is no mistake.
  mistake: Mistake?,
  offside: Offside = nobody_offside,
  // The restart that it has come straight from, if any.
  restart: Restart? = none,
}

// Whether it has come off a defender, who blocked a shot.
fn Flight.is_rebound(self) -> Bool { @mistake is none }

pub fn Match.is_ball_in_air(self) -> Bool { @play is :loose(flight) and @tick < flight.lands_at }

// The play is what the player in this slot chose: a dribble, a shot, or a ball to that man and
// spot.
spec fn carries_out(play: Play, thought: Thought, slot: Slot) -> Bool {
  choice = thought.decision.options[thought.decision.chosen]
  match choice.action {
    :carry => play is :at_feet(dribble) and dribble.slot == slot
    :shoot => play is :shot(shot) and shot.shooter == slot
    :clear => play is :loose(flight) and identical(flight.target, thought.side.view(choice.target))
    :to_feet(mate) | :into_space(mate) | :lofted(mate) | :over_the_top(mate) => play
        is :loose(flight)
      and identical(flight.target, thought.side.view(choice.target))
      and flight.meant_for == mate
  }
}

// The player on the ball weighs his options, and does what he decided.
fn Match.think(edit self, slot: Slot, allowance: Allowance, received_at: Tick) {
  // The decision that's kept for the screen is this player's, and is the one that he acts on.
  claim @thought is some(thought)
    and thought.tick == @tick
    and thought.side == @possession
    and thought.player == @team(@possession).id_at(slot)
    and carries_out(@play, thought, slot)

  var rng = @throw_dice()
  side = @possession
  picture = @picture(side)
  passing = @team(side).tactic.passing
  situation = Situation {
    picture,
    slot,
    player: @teams[Int(side)].player_at(slot),
    passing,
    allowance,
    spell: F64(@tick - @spell_began) * tick_seconds,
    held_for: F64(@tick - received_at) * tick_seconds,
  }

  decision = situation.weigh(edit rng)
  choice = decision.choice()
  @thought = Thought {
    tick: @tick,
    side,
    player: @team(side).id_at(slot),
    team_mates: @team(side).sheet.eleven.players,
    from: picture.ball,
    decision,
  }

  match choice.action {
    :carry => {
      onward = choice.target + (choice.target - picture.ball) * 0.5
      @play = :at_feet(Dribble {
        slot,
        target: side.view(pitch.inside(onward, 1.0)),
        received_at,
        think_at: @tick + dribble_ticks,
      })
    }
    :shoot => @shoot(slot, options.shot_chance(picture, @team(side).player_at(slot)))
    :to_feet(_) | :into_space(_) | :lofted(_) | :over_the_top(_) | :clear =>
      @pass(slot, choice, picture, allowance)
  }
}

fn Match.pass(edit self, slot: Slot, choice: Option, picture: Picture, allowance: Allowance) {
  side = @possession
  meant = options.kick_for(choice.action, picture.ball, choice.target)
  spray = options.spray(meant, @team(side).player_at(slot), options.pressure(picture))
    * @team(side).tactic.passing.error(meant.is_lofted)
  kick = options.kick_for(choice.action, picture.ball, choice.target + @scatter(spray))
  flight_ticks = if kick.is_lofted {
    (kick.time_to_cover(kick.length) / tick_seconds).round().to_int_clamped(1, 100)
  } else {
    0
  }

  speed = if kick.is_lofted { kick.length / (F64(flight_ticks) * tick_seconds) } else { kick.speed }

  @ball_velocity = side.view(pitch.direction(kick.from, kick.to) * speed)
  @runner(side, slot).recovers_at = @tick + 3
  @kicker = @team(side).id_at(slot)
  @teams[Int(side)].tally.passes += 1
  @play = :loose(Flight {
    kicked_at: @tick,
    lands_at: @tick + flight_ticks,
    target: side.view(choice.target),
    meant_for: choice.action.receiver() else slot,
    mistake: :bad_pass,
    offside: if allowance.has_offside { @offside_for(slot) } else { nobody_offside },
  })

  if choice.action.receiver() == keeper { @cue(:keeper_has_it) }
  if choice.target.x < picture.ball.x - 4.0 { @cue(:back_pass) }
  if picture.ball.y.abs() < wide_channel <= choice.target.y.abs() { @cue(:touchline) }
}

// A pass from inside to beyond this many meters from the middle is a pass out wide.
const wide_channel = 22.0

fn Match.dribble(edit self, dribble: Dribble) {
  @ball = pitch.inside(@runner(@possession, dribble.slot).body.position, 0.2)
  defense = @possession.other()
  for slot in 0..side_size {
    is_close = distance(@runner(defense, slot).body.position, @ball) < tackle_range
    if is_close and @tick >= @runner(defense, slot).recovers_at and @happens(0.4) {
      if @challenge(dribble.slot, slot) { return }
    }
  }

  if @tick >= dribble.think_at { @think(dribble.slot, :open_play, dribble.received_at) }
}

// A defender goes in for the ball. Returns false if he's beaten, and the dribble goes on.
fn Match.challenge(edit self, carrier: Slot, tackler: Slot) -> Bool {
  (attack, defense) = (@possession, @possession.other())
  is_in_box = pitch.is_in_box(attack.view(@ball))
  if @happens(if is_in_box { 0.02 } else { 0.09 }) {
    if is_in_box {
      @award(attack, :penalty, attack.view(pitch.penalty_spot))
    } else {
      @award(attack, :free_kick, @ball)
    }

    return true
  }

  advantage = @team(defense).form(tackler, :tackling) - @team(attack).form(carrier, :touch)
  if not @happens(0.5 + 0.15 * advantage) {
    @runner(defense, tackler).recovers_at = @tick + 6
    return false
  }

  @runner(attack, carrier).recovers_at = @tick + 6
  @report(defense, :tackle(@team(defense).id_at(tackler)))
  @gain_ball(defense, tackler, :tackled)
  true
}

// A player has the ball under control, and takes a moment to look up.
fn Match.gain_ball(edit self, side: Side, slot: Slot, mistake: Mistake?) {
  is_turnover = side != @possession
  @turn_over(side, mistake)
  if is_turnover and slot == keeper and pitch.is_in_box(-side.view(@ball)) {
    return @award(side, :keepers_ball, @ball)
  }

  look_up = if not is_turnover and pitch.is_in_box(side.view(@ball)) { 1 } else { 2 }
  heading = pitch.inside(@runner(side, slot).body.heading_for(), 1.0)
  @play = :at_feet(Dribble { slot, target: heading, received_at: @tick, think_at: @tick + look_up })
  if is_turnover { @cue(:lost_ball) }
  if slot == keeper { @cue(:keeper_has_it) }
}

// Returns the ball's position and velocity a tick later. It loses most of its speed as it lands.
fn ball_after(position: Point, velocity: Point, now: Int, lands_at: Tick) -> (Point, Point) {
  if now <= lands_at {
    return (
      position + velocity * tick_seconds,
      if now == lands_at { velocity * 0.4 } else { velocity },
    )
  }

  slowed = toward(velocity, pitch.center, reach.drag * tick_seconds)
  (position + (velocity + slowed) * (0.5 * tick_seconds), slowed)
}

// Sends whichever of a side's players can meet the ball first to where he'd meet it.
fn Match.chase(edit self, side: Side, flight: Flight) {
  var spot = @ball, velocity = @ball_velocity
  for ahead in 0..60 {
    (spot, velocity) = ball_after(spot, velocity, @tick + ahead, flight.lands_at)
    if @tick + ahead < flight.lands_at { continue }

    var chaser: Slot? = none, best = F64(ahead + 1) * tick_seconds + 0.1
    for slot, runner in @team(side).runners {
      if @tick + ahead < runner.recovers_at
          or (side == @possession and flight.offside[slot] and slot != flight.meant_for) {
        continue
      }

      // A pass is left to the man it's meant for, unless somebody is much better placed.
      deference = if side == @possession and slot != flight.meant_for { 0.5 } else { 0.0 }
      time = runner.body.time_to_reach(spot) + deference
      if time < best { (chaser, best) = (slot, time) }
    }

    if chaser is some(slot) {
      @runner(side, slot).run = Run { target: pitch.inside(spot, 0.0), effort: movement.sprint }
      return
    }
  }
}

// Moves a loose ball, and sees whether anybody gets to it.
fn Match.roll(edit self, flight: Flight) {
  from = @ball
  (@ball, @ball_velocity) = ball_after(@ball, @ball_velocity, @tick, flight.lands_at)
  is_landing = @tick == flight.lands_at
  if @tick >= flight.lands_at
      and @first_to_ball(if is_landing { @ball } else { from }, is_landing) is some((side, slot)) {
    meeting = pitch.nearest_on_path(from, @ball, @runner(side, slot).body.position)
    if pitch.is_in_play(meeting) and @touch(side, slot, meeting, flight) { return }
  }

  if not pitch.is_in_play(@ball) {
    @ball = pitch.exit(from, @ball)
    @cross_line(flight)
  }
}

// A loose ball has left the pitch. One that's still in the air clears the bar.
fn Match.cross_line(edit self, flight: Flight) {
  side = @possession
  is_in_net = @ball.y.abs() < pitch.half_goal_width and @tick > flight.lands_at
  is_own_net = side.view(@ball).x < 0.0
  if not is_in_net or not can_score(flight.restart, is_own_net) {
    return @put_out(if flight.is_rebound() { side.other() } else { side }, flight.mistake)
  }

  scorer = @kicker_or(flight.meant_for)
  if is_own_net { @turn_over(side.other(), flight.mistake) }
  @score(scorer, is_own_goal: is_own_net)
}

// Who gets to a ball that has just come from `from`. If several can, it's usually the one whom it
// reaches first, but a duel can go either way.
fn Match.first_to_ball(edit self, from: Point, is_landing: Bool) -> (Side, Slot)? {
  var first: (Side, Slot)? = none, best = F64.infinity()
  for side in Side.all {
    for slot in 0..side_size {
      position = @runner(side, slot).body.position
      if (position - @ball).length_squared() > 64.0 or @tick < @runner(side, slot).recovers_at {
        continue
      }

      can_handle = slot == keeper and pitch.is_in_box(-side.view(@ball))
      span = reach.leg + (if is_landing { 0.9 } else { 0.0 }) + (if can_handle { 1.0 } else { 0.0 })
      if distance(position, pitch.nearest_on_path(from, @ball, position)) > span { continue }
      lateness = distance(position, from) + @uniform() * (if is_landing { 3.0 } else { 1.0 })
      if lateness < best { (first, best) = ((side, slot), lateness) }
    }
  }

  first
}

// A player tries to play a loose ball. Returns false if it runs past him.
fn Match.touch(edit self, side: Side, slot: Slot, spot: Point, flight: Flight) -> Bool {
  id = @team(side).id_at(slot)
  speed = @ball_velocity.length_squared().sqrt()
  if side != @possession {
    if speed > 8.0 and slot != keeper and not @happens(options.interception_chance) {
      @runner(side, slot).recovers_at = @tick + 2
      return false
    }

    @ball = spot
    if flight.mistake == :bad_pass { @report(side, :interception(id)) }
    @gain_ball(side, slot, flight.mistake)
    return true
  }

  @ball = spot
  if flight.offside[slot] {
    @report(side, :offside(id))
    @turn_over(side.other(), flight.mistake)
    @award(side.other(), :free_kick, spot)
    return true
  }

  if flight.mistake == :bad_pass { @teams[Int(side)].tally.passes_completed += 1 }
  was_lofted = flight.lands_at > flight.kicked_at
  awkwardness = options.awkwardness(was_lofted, options.pressure(@picture(side)))
    * @team(side).tactic.passing.error(was_lofted)
  if flight.mistake == :bad_pass
      and @happens(awkwardness * (1.0 - 0.5 * @team(side).form(slot, :touch))) {
    @report(side, :poor_touch(id))
    @kicker = id
    @runner(side, slot).recovers_at = @tick + 3
    @spill(slot, @ball_velocity * 0.3 + @scatter(4.0), :poor_touch, @offside_for(slot))
    @cue(:poor_touch)
  } else {
    @gain_ball(side, slot, none)
    if was_lofted and edit @play is :at_feet(dribble) { dribble.think_at += ticks_to_bring_down }
  }

  true
}

// The ball runs loose from a player, to nobody in particular.
fn Match.spill(edit self, slot: Slot, velocity: Point, mistake: Mistake?, offside: Offside) {
  @ball_velocity = velocity
  target = pitch.inside(@ball + velocity * 0.7, 0.0)
  @play =
    :loose(Flight { kicked_at: @tick, lands_at: @tick, target, meant_for: slot, mistake, offside })
}
