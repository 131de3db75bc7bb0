import ./fixed
import ./reach { Body }
import ./styles { Style }

// Both sides stand in the middle of their zones.
fn lined_up(ours: Tactic, phase: Phase, theirs: Tactic, ball: Point) -> Picture {
  Picture {
    us: fixed.filled_by(slot => Body { position: anchor(ours, phase, slot, ball) }),
    them: fixed.filled_by(slot => Body { position: -anchor(theirs, phase.other(), slot, -ball) }),
    ball,
  }
}

fn spot_of(x: u8, y: u8) -> Point { point(F64(x) / 2.55 - 50.0, F64(y) / 4.0 - 32.0) }

test "with the ball on the center spot, a zone is where the coach put it" (tactic: Tactic) {
  for slot in 1..side_size {
    expect distance(
      anchor(tactic, :with_ball, slot, pitch.center),
      tactic.zone(:with_ball, slot).middle(),
    ) < 0.001
  }
}

test "without the ball it's there too, and a tenth nearer the middle" (tactic: Tactic) {
  for slot in 1..side_size {
    drawn = tactic.zone(:without_ball, slot).middle()
    expect distance(
      anchor(tactic, :without_ball, slot, pitch.center),
      point(drawn.x, 0.9 * drawn.y),
    ) < 0.001
  }
}

test "an attacker stays in his zone, unless that would leave him offside" (
  ours: Tactic,
  theirs: Tactic,
  x: u8,
  y: u8,
) {
  picture = lined_up(ours, :with_ball, theirs, spot_of(x, y))
  for slot in 1..side_size {
    target = support(picture, ours, slot, false).target
    strayed = distance(target, picture.us[slot].position)
    expect target.x < picture.offside_line()
    expect strayed <= ours.zone(:with_ball, slot).freedom.radius + 0.001
      or target.x == picture.offside_line() - 1.5
  }
}

test "an attacker moves away from his marker" {
  tactic = Style.two_banks.tactic()
  var picture = lined_up(tactic, :with_ball, Style.low_block.tactic(), pitch.center)
  picture.them[9].position = picture.us[5].position
  expect distance(support(picture, tactic, 5, false).target, picture.them[9].position) > 6.0
}

// How many players are sent outside their zones, which all step up during a press.
fn strays(picture: Picture, tactic: Tactic, is_pressing: Bool) -> Int {
  runs = defend(picture, tactic, 2, is_pressing)
  var count = 0
  for slot in 1..side_size {
    radius = tactic.zone(:without_ball, slot).freedom.radius
    middle = picture.us[slot].position + point(if is_pressing { press_step } else { 0.0 }, 0.0)
    if distance(runs[slot].target, middle) > radius + 0.001 { count += 1 }
  }

  count
}

test "defenders leave their zones only to press" {
  tactic = each(Style.two_banks, Style.low_block).tactic()
  var picture = lined_up(tactic, :without_ball, Style.possession.tactic(), point(30.0, 5.0))
  picture.them[2].position = picture.ball
  expect strays(picture, tactic, false) == 0
  expect 1 <= strays(picture, tactic, true) <= press_size
}
