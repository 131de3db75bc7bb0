// Where the players without the ball go. Each reads the space inside his own zone, and the zones
// slide with the ball.
import ./danger
import ./pitch { Point, distance, half_length, own_goal, point, toward }
import ./reach { Picture, ramp }
import ./tactics { Phase, Slot, Tactic, keeper, side_size }

// `effort` is a share of top speed.
pub data Run { target: Point, effort: F64 }

pub const jog = 0.7
pub const stride = 0.9
pub const sprint = 1.0

// Within this many meters of his goal, the nearest player goes to the ball whatever his zone.
pub const last_ditch = 28.0

const keeper_range = 18.0

// How many players leave their zones when a press is set off, and how far they'll go to join it.
const press_size = 4
const press_range = 22.0

// The rest of the team steps up this far behind a press, which leaves room at its back.
const press_step = 5.0

// Where the middle of a player's zone is, now that the ball is here. In its own half a team is
// squeezed toward its goal, and in the other half it moves up as one.
pub fn anchor(tactic: Tactic, phase: Phase, slot: Slot, ball: Point) -> Point {
  middle = tactic.zone(phase, slot).middle()
  if slot == keeper {
    on_his_line = toward(own_goal, ball, 2.0)
    return on_his_line.mix(middle, ramp(distance(ball, own_goal), 20.0, 60.0))
  }

  (squeeze, push, width, slide) = match phase {
    :with_ball => (0.5, 0.55, 1.0, 0.15)
    :without_ball => (0.8, 0.45, 0.6 + 0.3 * ramp(ball.x, -50.0, -10.0), 0.3)
  }

  x = if ball.x < 0.0 {
    (middle.x + half_length) * (1.0 + squeeze * ball.x / half_length) - half_length
  } else {
    middle.x + push * ball.x
  }

  pitch.inside(point(x, middle.y * width + slide * ball.y), 2.0)
}

// The spots that a player looks at, as shares of his zone's radius.
const glances: [Point; 7] = [
  point(0.0, 0.0),
  point(1.0, 0.0),
  point(0.5, 0.86),
  point(0.5, -0.86),
  point(-0.5, 0.86),
  point(-0.5, -0.86),
  point(-1.0, 0.0),
]

// A good spot is away from opponents, open to a pass, clear of team-mates and near goal.
fn appeal(picture: Picture, slot: Slot, spot: Point) -> F64 {
  var lane_squared = 25.0, crowding = 0.0
  for body in picture.them {
    gap = body.position - pitch.nearest_on_path(picture.ball, spot, body.position)
    lane_squared = min(lane_squared, gap.length_squared())
  }

  for other, mate in picture.us {
    if other != slot {
      crowding += max(64.0 - (mate.position - spot).length_squared(), 0.0) / 16.0
    }
  }

  room = min(reach.clearance(picture.them, spot), 8.0)
  trek = distance(picture.us[slot].position, spot)
  room + lane_squared.sqrt() - crowding - 0.15 * trek + 0.1 * spot.x + 14.0 * danger.open_shot(spot)
}

// Where a player goes while his side has the ball. If he's `darting`, and is up with the last
// defender, he runs in behind.
pub fn support(picture: Picture, tactic: Tactic, slot: Slot, is_darting: Bool) -> Run {
  middle = anchor(tactic, :with_ball, slot, picture.ball)
  if slot == keeper { return Run { target: middle, effort: jog } }

  radius = tactic.zone(:with_ball, slot).freedom.radius
  line = picture.offside_line()
  here = picture.us[slot].position
  if is_darting and middle.x + radius > line and line - 7.0 < here.x < line {
    return Run { target: pitch.inside(point(line + 6.0, here.y * 0.85), 4.0), effort: sprint }
  }

  // Once the attack is under way, those who stay back look after any forward who was left up.
  stays_back = tactic.zone(:with_ball, slot).column <= tactic.back_line(:with_ball) + 1
  if stays_back and nearest_free(picture.them, [false; side_size], middle, 20.0) is some(forward) {
    lurker = picture.them[forward].position
    if lurker.x < min(middle.x + 6.0, picture.ball.x - 10.0) {
      var cover = toward(middle, toward(lurker, own_goal, 4.0), radius)
      cover.x = min(cover.x, line - 1.5)
      return Run { target: cover, effort: jog }
    }
  }

  var best = middle, best_appeal = -F64.infinity()
  for glance in glances {
    var spot = pitch.inside(middle + glance * radius, 2.0)
    spot.x = min(spot.x, line - 1.5)
    score = appeal(picture, slot, spot)
    if score > best_appeal { (best, best_appeal) = (spot, score) }
  }

  Run { target: best, effort: if distance(here, best) > 12.0 { stride } else { jog } }
}

type Taken = [Bool; side_size]

// The outfield player who isn't taken and is nearest to a spot, if he's within `range` of it.
fn nearest_free(bodies: [reach.Body; side_size], taken: Taken, spot: Point, range: F64) -> Slot? {
  var nearest: Slot? = none, best = range * range
  for slot in 1..side_size {
    gap = (bodies[slot].position - spot).length_squared()
    if not taken[slot] and gap < best { (nearest, best) = (slot, gap) }
  }

  nearest
}

// Each player picks up an opponent in his zone, or else holds its middle.
fn hold_shape(picture: Picture, tactic: Tactic, carrier: Slot, step_up: F64) -> [Run; side_size] {
  back_line = tactic.back_line()
  var runs =
    [Run { target: anchor(tactic, :without_ball, keeper, picture.ball), effort: stride }; side_size]
  var marked: Taken = [false; side_size]
  marked[carrier] = true
  for slot in 1..side_size {
    var middle = anchor(tactic, :without_ball, slot, picture.ball)
    middle.x += step_up
    zone = tactic.zone(:without_ball, slot)
    is_last_line = zone.column == back_line
    if is_last_line {
      middle.x = max(min(middle.x, picture.ball.x - 5.0), 4.0 - half_length)
    }

    var target = middle
    if nearest_free(picture.them, marked, middle, zone.freedom.radius + 3.0) is some(opponent) {
      marked[opponent] = true
      goal_side = toward(picture.them[opponent].heading_for(), own_goal, 1.5)
      target = toward(middle, goal_side, zone.freedom.radius)
    }

    is_caught_upfield = picture.us[slot].position.x > target.x + 4.0
    effort = if not is_caught_upfield { jog } else if is_last_line { sprint } else { stride }
    runs[slot] = Run { target, effort }
  }

  runs
}

// Where a side's players go while the other side has the ball, which is with `carrier` or on its
// way to him.
pub fn defend(
  picture: Picture,
  tactic: Tactic,
  carrier: Slot,
  is_pressing: Bool,
) -> [Run; side_size] {
  var marked: Taken = [false; side_size], busy: Taken = [false; side_size]
  marked[carrier] = true
  var runs = hold_shape(picture, tactic, carrier, if is_pressing { press_step } else { 0.0 })

  in_his_way = toward(picture.ball + picture.them[carrier].velocity * 0.4, own_goal, 1.0)
  first = nearest_free(picture.us, busy, toward(picture.ball, own_goal, 3.0), F64.infinity())
    else return runs
  if is_pressing or distance(picture.ball, own_goal) < last_ditch {
    runs[first] = Run { target: in_his_way, effort: sprint }
  } else {
    middle = anchor(tactic, :without_ball, first, picture.ball)
    radius = tactic.zone(:without_ball, first).freedom.radius
    runs[first] = Run { target: toward(middle, in_his_way, radius), effort: stride }
  }

  // The keeper comes out to a man who's through on goal.
  range = distance(picture.ball, own_goal)
  if range < keeper_range and reach.clearance(picture.us[1..], own_goal) > range - 2.0 {
    runs[keeper] = Run { target: toward(picture.ball, own_goal, 1.0), effort: sprint }
  }

  if not is_pressing { return runs }

  // The rest of the press shuts off the nearest passes.
  busy[first] = true
  for _ in 1..press_size {
    outlet = nearest_free(picture.them, marked, picture.ball, 30.0) else break
    marked[outlet] = true
    cover = toward(picture.them[outlet].heading_for(), picture.ball, 1.5)
    presser = nearest_free(picture.us, busy, cover, press_range) else continue
    busy[presser] = true
    runs[presser] = Run { target: cover, effort: sprint }
  }

  runs
}
