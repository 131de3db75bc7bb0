// The geometry of the pitch, in meters from the center spot.
//
// A side sees the pitch with its own goal at negative x and its right wing at positive y, so
// negating a point gives the other side's view of it.
import vectors { Vec2, vec2 }

pub type Point = Vec2<F64>

pub const half_length = 52.5
pub const half_width = 34.0
pub const half_goal_width = 3.66
pub const box_depth = 16.5
pub const half_box_width = 20.16

pub const center: Point = point(0.0, 0.0)
pub const target_goal: Point = point(half_length, 0.0)
pub const own_goal: Point = point(-half_length, 0.0)
pub const penalty_spot: Point = point(half_length - 11.0, 0.0)

pub fn point(x: F64, y: F64) -> Point { vec2(x, y) }

pub fn distance(a: Point, b: Point) -> F64 { (a - b).length_squared().sqrt() }

// Returns a vector of length 1, or of length 0 if the points are the same.
pub fn direction(from: Point, to: Point) -> Point {
  length = distance(from, to)
  if length < 0.000001 { center } else { (to - from) / length }
}

// Returns the point that's this far from `from` on the way to `to`, without passing `to`.
pub fn toward(from: Point, to: Point, meters: F64) -> Point {
  length = distance(from, to)
  if length <= meters { to } else { from + (to - from) * (meters / length) }
}

// Returns the point of the segment from `start` to `end` that's nearest to `spot`.
pub fn nearest_on_path(start: Point, end: Point, spot: Point) -> Point {
  path = end - start
  share = (spot - start).dot(path) / max(path.length_squared(), 0.000001)
  start + path * share.clamp(0.0, 1.0)
}

pub fn is_in_play(spot: Point) -> Bool {
  spot.x.abs() <= half_length and spot.y.abs() <= half_width
}

// Returns where a ball goes out, on its way from a spot that's in play to one that isn't. That's a
// millimeter over the first line that it meets.
pub fn exit(from: Point, to: Point) -> Point {
  from.mix(
    to,
    min(
      share_within(from.x, to.x, half_length + 0.001),
      share_within(from.y, to.y, half_width + 0.001),
    ),
  )
}

// The share of a move that's made before it's further than `limit` from 0.
fn share_within(from: F64, to: F64, limit: F64) -> F64 {
  if to.abs() <= limit { 1.0 } else { (limit.copysign(to) - from) / (to - from) }
}

// Whether a point is in the penalty area that's being attacked.
pub fn is_in_box(spot: Point) -> Bool {
  spot.x >= half_length - box_depth and spot.y.abs() <= half_box_width
}

// Returns the nearest point that's at least `margin` inside the lines.
pub fn inside(spot: Point, margin: F64) -> Point {
  point(
    max(margin - half_length, min(spot.x, half_length - margin)),
    max(margin - half_width, min(spot.y, half_width - margin)),
  )
}

expect toward(center, point(3.0, 4.0), 2.5) == point(1.5, 2.0)
expect toward(center, point(3.0, 4.0), 9.0) == point(3.0, 4.0)
expect direction(center, center) == center
expect nearest_on_path(center, point(10.0, 0.0), point(5.0, 3.0)) == point(5.0, 0.0)
expect nearest_on_path(center, point(10.0, 0.0), point(-4.0, 3.0)) == center
expect is_in_box(penalty_spot) and not is_in_box(-penalty_spot)
expect inside(point(60.0, -40.0), 1.0) == point(51.5, -33.0)
