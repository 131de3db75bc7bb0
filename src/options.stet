// How the player on the ball finds his options, and weighs each by who can get to the ball and what
// it would gain.
import random { Rng }
import ./danger
import ./decision { Action, Decision, Option, Stake }
import ./pitch { Point, distance, point }
import ./reach { Body, Kick, Picture, ramp }
import ./squad { Player }
import ./tactics { Passing, Slot, side_size }

// How long the other side takes to react to a pass, in seconds.
const reaction = reach.tick_seconds

// How likely a defender is to stop a pass that comes within his reach.
pub const interception_chance = 0.8

const carry_meters = 6.0

// Straight ahead, the two diagonals, sideways and back.
const carry_directions: [Point; 6] = [
  point(1.0, 0.0),
  point(0.7, -0.7),
  point(0.7, 0.7),
  point(0.0, -1.0),
  point(0.0, 1.0),
  point(-1.0, 0.0),
]

// What the laws let the player do with the ball, and how far he can send it.
pub table Allowance | can_carry: Bool | can_shoot: Bool | has_offside: Bool | range: F64 {
  open_play         | true            | true            | true              | 55.0
  free_kick         | false           | true            | true              | 55.0
  from_the_hands    | false           | false           | true              | 60.0
  from_the_line     | false           | false           | false             | 60.0
  throw             | false           | false           | false             | 25.0
}

pub data Situation {
  picture: Picture,
  slot: Slot,
  player: read Player,
  passing: Passing,
  allowance: Allowance = :open_play,

  // How many seconds his side has had the ball, and how many he has.
  spell: F64 = 0.0,
  held_for: F64 = 0.0,
}

fn Situation.keeping(self) -> F64 {
  @passing.keeping * max(1.0 - @spell / @passing.patience, 0.0)
}

// How the ball is struck for an action that sends it somewhere.
pub fn kick_for(action: Action, from: Point, to: Point) -> Kick {
  match action {
    :to_feet(_) | :carry | :shoot => reach.rolled(from, to, 12.0)
    :into_space(_) => reach.rolled(from, to, 7.0)
    :lofted(_) | :over_the_top(_) | :clear => reach.lofted(from, to)
  }
}

// How closely the ball is being pressed, from 0 to 1.
pub fn pressure(picture: Picture) -> F64 {
  ramp(reach.clearance(picture.them, picture.ball), 5.0, 1.0)
}

// How far a kick typically lands from its target, in meters.
pub fn spray(kick: Kick, player: Player, pressed: F64) -> F64 {
  per_meter = if kick.is_lofted { 0.03 + 0.0016 * kick.length } else { 0.035 }
  kick.length * per_meter * (1.0 - 0.3 * player.edge(:passing)) * (1.0 + pressed)
}

// The chance that an average player miscontrols a pass.
pub fn awkwardness(is_lofted: Bool, pressed: F64) -> F64 {
  if is_lofted { 0.1 + 0.35 * pressed } else { 0.02 + 0.1 * pressed }
}

pub fn shot_chance(picture: Picture, player: Player) -> F64 {
  chance = danger.shot(picture.them, picture.ball)
  chance + chance * (1.0 - chance) * 0.3 * player.edge(:shooting)
}

// An option as it really is, before the player's own misjudgment.
data Prospect { action: Action, target: Point, chance: F64, gain: F64, risk: F64 }

// The chance that nobody cuts out a rolling ball on its way.
fn chance_of_getting_through(them: [Body], kick: Kick) -> F64 {
  var chance = 1.0
  for body in them {
    crossing = pitch.nearest_on_path(kick.from, kick.to, body.heading_for())
    travelled = distance(kick.from, crossing)
    if travelled < 0.5 { continue }
    late_by = body.time_to_reach(crossing) + reaction - kick.time_to_cover(travelled)
    chance *= 1.0 - interception_chance * ramp(late_by, 0.45, -0.25)
  }

  chance
}

fn Situation.pass(self, action: Action, receiver: Body, target: Point) -> Prospect {
  kick = kick_for(action, @picture.ball, target)
  arrival = kick.time_to_cover(kick.length)
  ours = receiver.time_to_reach(target)
  theirs = reach.soonest(@picture.them, target) + reaction
  spare = theirs - max(ours, arrival)

  // If both sides are waiting under a high ball, it's a duel.
  reaches_him = if not kick.is_lofted {
    chance_of_getting_through(@picture.them, kick)
      * ramp(theirs - max(ours, arrival - 0.3), -0.4, 0.6)
  } else {
    max(ramp(spare, -0.3, 1.0), 0.3 * ramp(arrival - ours, -0.4, 0.2))
  }

  pressed = ramp(spare, 0.9, -0.2)
  keeps_it = (1.0 - 0.12 * pressed)
    * (1.0 - 0.7 * awkwardness(kick.is_lofted, pressed) * @passing.error(kick.is_lofted))
  missed_by = spray(kick, @player, pressure(@picture)) * @passing.error(kick.is_lofted)
  room_for_error = 2.0 + pitch.half_width - target.y.abs()
  accuracy = (1.0 - 0.03 * missed_by) * (1.0 - 0.5 * ramp(missed_by / room_for_error, 0.2, 1.0))
  Prospect {
    action,
    target,
    chance: reaches_him * accuracy * keeps_it * ramp(ours - arrival, 0.8, -0.1),
    gain: danger.gain(@picture, target, spare, @keeping()),
    risk: danger.risk(if kick.is_lofted { target } else { kick.from.mix(target, 0.6) }),
  }
}

fn Situation.add_passes(self, edit prospects: List<Prospect>, mate: Slot, offside_line: F64) {
  body = @picture.us[mate]
  feet = pitch.inside(body.heading_for(), 1.0)
  length = distance(@picture.ball, feet)
  if length < 4.0 or length > @allowance.range { return }
  if @allowance.has_offside and body.position.x > offside_line { return }

  if length < 38.0 { prospects.push(@pass(:to_feet(mate), body, feet)) }
  if length > 16.0 and mate != tactics.keeper { prospects.push(@pass(:lofted(mate), body, feet)) }

  // A ball for him to run onto is only worth a look if he's up with play.
  if body.position.x < max(offside_line - 14.0, @picture.ball.x - 4.0) { return }
  beyond_goal = point(pitch.half_length + 15.0, body.position.y * 0.3)
  near_space = pitch.inside(pitch.toward(feet, beyond_goal, 6.0), 3.0)
  far_space = pitch.inside(pitch.toward(feet, beyond_goal, 13.0), 3.0)
  if length < 32.0 { prospects.push(@pass(:into_space(mate), body, near_space)) }
  if 16.0 < distance(@picture.ball, far_space) < @allowance.range {
    prospects.push(@pass(:over_the_top(mate), body, far_space))
  }
}

fn Situation.carry(self, target: Point) -> Prospect {
  me = @picture.us[@slot]
  halfway = @picture.ball.mix(target, 0.5)
  loss_in_a_duel = 0.3 - 0.08 * @player.edge(:touch)
  var chance = 0.99
  for body in @picture.them {
    late_by = min(
      body.time_to_reach(halfway) - me.time_to_reach(halfway),
      body.time_to_reach(target) - me.time_to_reach(target),
    )
    chance *= 1.0 - loss_in_a_duel * ramp(late_by, 0.4, -0.2)
  }

  spare = reach.soonest(@picture.them, target) - me.time_to_reach(target)

  // Running with the ball gives the defense time to settle, and the more so the longer he does it.
  gain = danger.gain(@picture, target, spare, @keeping()) * (0.95 - 0.3 * ramp(@held_for, 0.0, 6.0))
  Prospect { action: :carry, target, chance, gain, risk: danger.risk(halfway) }
}

// A ball upfield for anyone to fight over. It's always possible, so there's always an option.
fn Situation.clearance(self) -> Prospect {
  ahead = @picture.ball + point(min(@allowance.range, 42.0), 0.0)
  target = pitch.inside(ahead, 8.0)
  chance = 0.05 + 0.4 * ramp(@picture.head_start(target), -1.5, 1.0)
  gain = danger.territory(target, @keeping()) * 0.75
  Prospect { action: :clear, target, chance, gain, risk: danger.risk(target) }
}

fn stake(goals: F64) -> Stake { (goals * 1000.0).round().to_int_clamped(0, 1000) }

// A player with poor vision misjudges the odds and the prize by more.
fn Prospect.as_judged_by(self, player: Player, edit rng: Rng) -> Option {
  blur = 1.0 - 0.6 * player.edge(:vision)
  chance = @chance + @chance * (1.0 - @chance) * 0.5 * blur * (rng.float() - rng.float())
  prize_blur = if @action is :shoot { 0.0 } else { 0.15 * blur }
  gain = @gain * (1.0 + prize_blur * (rng.float() - rng.float()))
  Option {
    action: @action,
    target: @target,
    chance: (chance * 100.0).round().to_int_clamped(0, 100),
    gain: stake(gain),
    risk: stake(@risk),
  }
}

pub fn Situation.weigh(self, edit rng: Rng) -> Decision {
  var prospects: List<Prospect> = [@clearance()]
  ball = @picture.ball

  // He can't be sure of the line to within a step, which is how players get caught offside.
  offside_line = @picture.offside_line() + rng.float() * (1.0 - 0.5 * @player.edge(:vision))
  for mate in 0..side_size {
    if mate != @slot { @add_passes(edit prospects, mate, offside_line) }
  }

  if @allowance.can_carry and @slot != tactics.keeper {
    for way in carry_directions {
      target = ball + way * carry_meters
      if pitch.inside(target, 1.0) == target { prospects.push(@carry(target)) }
    }
  }

  if @allowance.can_shoot and distance(ball, pitch.target_goal) < 35.0 {
    chance = shot_chance(@picture, @player)
    prospects.push(Prospect {
      action: :shoot,
      target: pitch.target_goal,
      chance,
      gain: 1.0,
      risk: 0.0,
    })
  }

  decision.decide(prospects.map(prospect => prospect.as_judged_by(@player, edit rng)))
}
