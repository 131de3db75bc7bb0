// What it's worth to have the ball in a place, in goals.
import ./pitch { Point, distance, target_goal }
import ./reach { Body, Picture, ramp }

// The chance that an average player scores from here, with only the keeper to beat.
pub fn open_shot(spot: Point) -> F64 {
  to_goal = target_goal - spot
  width_seen = 2.0 * pitch.half_goal_width * (to_goal.x + 1.0) / (to_goal.length_squared() + 12.0)
  cube = width_seen * width_seen * width_seen
  0.62 * cube / (cube + 0.13)
}

// The same, allowing for the defenders in the way and for where the keeper is.
pub fn shot(them: [Body], spot: Point) -> F64 {
  keeper = them[0].position
  off_his_line = distance(keeper, pitch.nearest_on_path(spot, target_goal, keeper))
  (wrong_footed, stranded) = (ramp(off_his_line, 0.3, 2.0), ramp(off_his_line, 3.0, 9.0))
  var chance = max(open_shot(spot), 0.4 * stranded * ramp(distance(spot, target_goal), 45.0, 10.0))
  has_come_out = ramp(distance(keeper, target_goal), 1.0, 4.0)
  chance *= 1.0 - 0.5 * has_come_out * (1.0 - stranded) * ramp(distance(keeper, spot), 10.0, 2.0)
  chance *= 1.0 + 0.6 * wrong_footed * (1.0 - chance)
  for body in them[1..] {
    blocking_point = pitch.nearest_on_path(spot, target_goal, body.position)
    chance *= 1.0 - 0.4 * ramp(distance(body.position, blocking_point), 3.5, 0.5)
  }

  chance
}

// The part of a place's worth that doesn't depend on where anybody is. `keeping` is what the
// team would give just to have the ball.
pub fn territory(spot: Point, keeping: F64) -> F64 {
  progress = (spot.x + pitch.half_length) / (2.0 * pitch.half_length)
  keeping + 0.006 + 0.08 * progress * progress
}

// What we'd have if one of us got the ball here, `spare` seconds before any of them could.
pub fn gain(picture: Picture, spot: Point, spare: F64, keeping: F64) -> F64 {
  range = distance(spot, target_goal)
  var covering = 0.0
  for body in picture.them[1..] {
    covering += ramp(range - distance(body.position, target_goal), -3.0, 3.0)
  }

  room = ramp(spare, -0.5, 1.5)
  facing_goal = (target_goal.x - spot.x) / (range + 1.0)
  breakaway =
    0.24 * ramp(range, 90.0, 10.0) * facing_goal * room / ((1.0 + covering) * (1.0 + covering))
  shooting = if range < 32.0 { shot(picture.them, spot) } else { 0.0 }
  territory(spot, keeping) * (0.85 + 0.15 * room) + max(breakaway, shooting * (0.5 + 0.3 * room))
}

// What they'd have if we lost the ball here.
pub fn risk(spot: Point) -> F64 { 0.6 * territory(-spot, 0.0) + 0.5 * open_shot(-spot) }

test "a shot is better from near, from the middle and with nobody in the way" {
  spot = pitch.penalty_spot
  expect open_shot(spot) > 3.0 * open_shot(pitch.point(30.0, 0.0))
  expect open_shot(spot) > 3.0 * open_shot(pitch.point(spot.x, 15.0))

  keeper = Body { position: target_goal }
  blocker = Body { position: pitch.point(45.0, 0.0) }
  expect shot([keeper], spot) == open_shot(spot) and shot([keeper, blocker], spot) < open_shot(spot)
}
