// How players and the ball move, and so who can get where first.
//
// The passer's judgment, the race for a loose ball and the shading of the grass all use
// `Body.time_to_reach`. Like the rest of the simulation, this uses only arithmetic and square
// roots, which give the same bits on every machine.
import ./pitch { Point, distance }
import ./tactics { Slot, side_size }

pub const tick_seconds = 0.2

// How far from his body a player can touch the ball, in meters.
pub const leg = 1.1

// About how long a player takes to change speed or direction, in seconds.
const lag = 0.6

// How quickly grass slows a ball, in meters a second each second.
pub const drag = 3.5

pub data Body { position: Point, velocity: Point = pitch.center, top_speed: F64 = 7.0 }

pub fn Body.flipped(self) -> Body {
  Body { position: -@position, velocity: -@velocity, top_speed: @top_speed }
}

// Where his momentum is taking him.
pub fn Body.heading_for(self) -> Point { @position + @velocity * 0.4 }

pub fn Body.time_to_reach(self, spot: Point) -> F64 {
  at_full_speed = max(distance(@heading_for(), spot) - leg, 0.0) / @top_speed
  (at_full_speed * (at_full_speed + 2.0 * lag)).sqrt()
}

// Runs for one tick at a share of top speed, slowing in time to stop at the target.
pub fn Body.run(edit self, target: Point, effort: F64) {
  wanted = pitch.toward(pitch.center, (target - @heading_for()) * 3.0, @top_speed * effort)
  @velocity = @velocity.mix(wanted, tick_seconds / lag)
  @position = @position + @velocity * tick_seconds
}

pub fn soonest(bodies: [Body], spot: Point) -> F64 {
  var best = F64.infinity()
  for body in bodies { best = min(best, body.time_to_reach(spot)) }
  best
}

// The distance from a spot to the nearest of some players.
pub fn clearance(bodies: [Body], spot: Point) -> F64 {
  var best = F64.infinity()
  for body in bodies { best = min(best, (body.position - spot).length_squared()) }
  best.sqrt()
}

// The whole pitch as one side sees it, attacking toward positive x.
pub data Picture { us: [Body; side_size], them: [Body; side_size], ball: Point }

// How many seconds before any of them one of us would reach a spot. It's negative if they're first.
pub fn Picture.head_start(self, spot: Point) -> F64 { soonest(@them, spot) - soonest(@us, spot) }

// One of us who is beyond this x when the ball is passed is offside.
pub fn Picture.offside_line(self) -> F64 {
  var last = -pitch.half_length, second_last = -pitch.half_length
  for body in @them {
    second_last = max(second_last, min(last, body.position.x))
    last = max(last, body.position.x)
  }

  max(second_last, max(@ball.x, 0.0))
}

// Whether one of us has only their keeper left to beat.
pub fn Picture.is_through(self, slot: Slot) -> Bool {
  @them[1..].all(body => body.position.x <= @us[slot].position.x)
}

// A rolling ball slows steadily. A lofted one keeps its speed, and nobody can touch it until it
// lands.
pub data Kick { from: Point, to: Point, length: F64, speed: F64, is_lofted: Bool }

pub fn rolled(from: Point, to: Point, arrival_speed: F64) -> Kick {
  length = distance(from, to)
  speed = (arrival_speed * arrival_speed + 2.0 * drag * length).sqrt()
  Kick { from, to, length, speed, is_lofted: false }
}

pub fn lofted(from: Point, to: Point) -> Kick {
  length = distance(from, to)
  Kick { from, to, length, speed: length / (0.8 + length / 28.0), is_lofted: true }
}

// When the ball will have gone this far, which is no further than its target.
pub fn Kick.time_to_cover(self, meters: F64) -> F64 {
  if @is_lofted { return meters / @speed }
  (@speed - max(@speed * @speed - 2.0 * drag * meters, 0.0).sqrt()) / drag
}

// Rises smoothly from 0 at `low` to 1 at `high`.
pub fn ramp(value: F64, low: F64, high: F64) -> F64 {
  share = max(0.0, min((value - low) / (high - low), 1.0))
  share * share * (3.0 - 2.0 * share)
}
