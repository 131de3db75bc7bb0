// Restarts, simplified: the ball is placed, the teams have a few seconds to take up their zones,
// and the taker then weighs his options as he would in open play.
part of engine

const penalty_chance = 0.76

// `distance` is how far the other side has to stand from the ball.
pub table Restart | wait: Tick | allowance: Allowance | distance: F64 {
  kick_off        | 8          | :from_the_line       | 9.15
  throw_in        | 8          | :throw               | 2.0
  goal_kick       | 16         | :from_the_line       | 14.0
  keepers_ball    | 10         | :from_the_hands      | 9.15
  corner          | 20         | :from_the_line       | 9.15
  free_kick       | 12         | :free_kick           | 9.15
  penalty         | 20         | :free_kick           | 9.15
}

// Nobody scores straight from a throw-in, or against himself straight from a dead ball.
fn can_score(restart: Restart?, is_own_goal: Bool) -> Bool {
  kind = restart else return true
  if is_own_goal { kind is :keepers_ball } else { kind is not :throw_in }
}

pub data SetPiece { kind: Restart, taker: Slot, due: Tick }

// Each side lines up in its defensive shape, pressed into its own half.
fn Match.kick_off(edit self, kicking: Side) {
  claim every side in @teams { side.press is none }

  for side in Side.all {
    @teams[Int(side)].press = none
    for slot in 0..side_size {
      middle = @team(side).tactic.zone(:without_ball, slot).middle()
      spot = side.view(
        point(min((middle.x + pitch.half_length) * 0.72 - pitch.half_length, -2.0), middle.y)
      )
      @runner(side, slot).body = Body { position: spot }
      @runner(side, slot).run = Run { target: spot, effort: 0.0 }
    }
  }

  @thought = none
  @award(kicking, :kick_off, pitch.center)
}

fn Match.award(edit self, side: Side, kind: Restart, spot: Point) {
  @turn_over(side, none)
  @ball = pitch.inside(spot, 0.0)
  outfield = @team(side).runners[1..]
  taker = match kind {
    :goal_kick | :keepers_ball => keeper
    :penalty => 1
      + (@team(side).sheet.eleven.players[1..]
          .find_max_by(id => @team(side).players[id].rating(:shooting))
        else 0)
    :kick_off | :throw_in | :corner | :free_kick =>
      1 + (outfield.find_min_by(runner => distance(runner.body.position, @ball)) else 0)
  }

  @play = :set_piece(SetPiece { kind, taker, due: @tick + kind.wait })
  if kind is :corner | :free_kick | :penalty { @report(side, :awarded(kind)) }
  if taker == keeper { @cue(:keeper_has_it, kind.wait) }
}

fn Match.award_corner(edit self, side: Side) {
  flag = point(pitch.half_length, pitch.half_width.copysign(side.view(@ball).y))
  @award(side, :corner, side.view(flag))
}

// The ball has crossed a line, and `culprit` touched it last.
fn Match.put_out(edit self, culprit: Side, mistake: Mistake?) {
  side = culprit.other()
  @turn_over(side, mistake)
  spot = side.view(@ball)
  if spot.x.abs() <= pitch.half_length {
    @award(side, :throw_in, @ball)
  } else if spot.x > 0.0 {
    @award_corner(side)
  } else {
    @award(side, :goal_kick, side.view(point(5.5 - pitch.half_length, 0.0)))
  }
}

// Sends the taker to the ball, and the others only where the laws let them stand.
fn Match.line_up(edit self, set_piece: SetPiece) {
  for side in Side.all {
    for slot in 0..side_size {
      runner = @runner(side, slot)
      wanted = if set_piece.kind is :kick_off { runner.body.position } else { runner.run.target }
      target = @lawful_spot(set_piece.kind, side, slot, wanted)
      @runner(side, slot).run = Run { target, effort: movement.jog }
    }
  }

  @runner(@possession, set_piece.taker).run = Run { target: @ball, effort: movement.stride }
}

// Where a player who wants to be at `wanted` may stand for a restart that he isn't taking.
fn Match.lawful_spot(self, kind: Restart, side: Side, slot: Slot, wanted: Point) -> Point {
  if kind is :penalty {
    if side != @possession and slot == keeper { return @possession.view(pitch.target_goal) }
    seen = @possession.view(wanted)
    outside_box =
      @possession.view(point(min(seen.x, pitch.half_length - pitch.box_depth - 1.0), seen.y))
    return @stand_off(kind, outside_box, outside_box)
  }

  if side == @possession { return wanted }
  @stand_off(kind, @runner(side, slot).body.position, wanted)
}

// If `wanted` is too near the ball, a player backs straight off from `here`, or toward his goal if
// there's no room for that.
fn Match.stand_off(self, kind: Restart, here: Point, wanted: Point) -> Point {
  if distance(wanted, @ball) >= kind.distance { return wanted }
  backed_off = @ball + pitch.direction(@ball, here) * kind.distance
  if backed_off != @ball and pitch.is_in_play(backed_off) { return backed_off }
  toward(@ball, @possession.view(pitch.target_goal), kind.distance)
}

// Play doesn't wait for stragglers, so the taker and anybody who's in the way are put in place.
fn Match.take_set_piece(edit self, set_piece: SetPiece) {
  for side in Side.all {
    for slot in 0..side_size {
      spot = @lawful_spot(set_piece.kind, side, slot, @runner(side, slot).body.position)
      @runner(side, slot).body.position = spot
    }
  }

  @runner(@possession, set_piece.taker).body.position = @ball
  if set_piece.kind is :penalty {
    @thought = none
    @shoot(set_piece.taker, penalty_chance)
  } else {
    @think(set_piece.taker, set_piece.kind.allowance, @tick)
    if edit @play is :loose(flight) { flight.restart = set_piece.kind }
  }
}
