// Shots. The dice are thrown as the ball is struck, and it then flies to where they say.
part of engine

const shot_speed = 26.0
const celebration_ticks = 20

// How far from the middle of the goal a shot crosses the line, if it scores and if it doesn't.
const inside_post = pitch.half_goal_width * 0.7
const outside_post = pitch.half_goal_width * 1.8

// How far from the halfway line a shot from straight in front stops. That's 2% beyond the goal
// line, or 1.05 m.
const back_of_net = pitch.half_length * 1.02

// A shot that's to be `tipped_wide` is `going_behind` once the keeper has touched it.
pub type Outcome = scored | held | tipped_wide | off_target | blocked | going_behind

// `offside` is for the rebound, if there is one.
pub data Shot { shooter: Slot, target: Point, outcome: Outcome, offside: Offside = nobody_offside }

// `chance` is the chance of scoring past an average keeper.
fn Match.shoot(edit self, slot: Slot, chance: F64) {
  (attack, defense) = (@possession, @possession.other())
  @kicker = @team(attack).id_at(slot)
  @teams[Int(attack)].tally.shots += 1
  @teams[Int(attack)].tally.expected_goals += chance

  keeping = @team(defense).player_at(keeper).edge(:keeping)
  is_goal = @happens(chance - chance * (1.0 - chance) * 0.35 * keeping)
  goal = attack.view(pitch.target_goal)
  blocker = @team(defense).runners[1..]
    .map(runner => runner.body.position)
    .first_where(position => {
      distance(position, pitch.nearest_on_path(@ball, goal, position)) < 1.5
    })

  post = point(0.0, if @happens(0.5) { pitch.half_goal_width } else { -pitch.half_goal_width })

  // A shot that the keeper may save heads for here, a meter in front of the goal.
  goal_mouth = goal * 0.98 + post * 0.5
  (outcome, target): (Outcome, Point) = if is_goal {
    (:scored, @end_of_shot(:scored, post.y))
  } else if blocker is some(position) and @happens(0.5) {
    (:blocked, pitch.inside(position, 0.5))
  } else if not @happens(0.45) and @keeper_meets(goal_mouth) is some(spot) {
    (if @happens(0.6) { :held } else { :tipped_wide }, spot)
  } else {
    (:off_target, @end_of_shot(:off_target, post.y))
  }

  dive = if outcome is :held | :tipped_wide { target } else { goal_mouth }
  @runner(attack, slot).recovers_at = @tick + 4
  @runner(defense, keeper).run = Run { target: dive, effort: movement.sprint }
  @play = :shot(Shot { shooter: slot, target, outcome, offside: @offside_for(slot) })
}

// Where a shot stops if nobody gets in its way. It's on the same side of the goal as `y`.
//
// Its direction is through a spot on the goal line, inside the post if it scores and outside if it
// doesn't. Aiming at a spot behind the line won't do, since from a tight angle the way there
// crosses the line meters off.
//
// Its length is the distance to the spot that's straight behind that one, at `back_of_net`, so it
// stops at most 1.05 m after it crosses. The length decides on which tick the shot ends, and the
// rest of the match follows from that. So any other would change the scores that a seed gives.
fn Match.end_of_shot(self, outcome: Outcome, y: F64) -> Point {
  goal = @possession.view(pitch.target_goal)
  across = if outcome is :scored { inside_post } else { outside_post }
  crossing = point(goal.x, across.copysign(y))
  behind = point(back_of_net.copysign(goal.x), crossing.y)

  // A ball that has reached the line has no crossing left to aim at.
  if @ball.x.abs() >= pitch.half_length { return behind }
  @ball.mix(crossing, distance(@ball, behind) / distance(@ball, crossing))
}

// Older releases aimed straight at the spot behind the line, and may have saved a shot on its way
// there. This is called when a save is opened, and turns only a shot that has that target, give or
// take rounding.
pub fn Match.aim_old_shot(edit self) {
  if @play is :shot(shot) and (shot.target.x.abs() - back_of_net).abs() < 1e-12 {
    @play = :shot(Shot { ..shot, target: @end_of_shot(shot.outcome, shot.target.y) })
  }
}

// The shot goes on from where the ball is, and out beyond the nearer post.
fn Match.send_wide(edit self, shot: Shot, outcome: Outcome) {
  @play = :shot(Shot { ..shot, target: @end_of_shot(outcome, @ball.y), outcome })
}

fn Match.fly(edit self, shot: Shot) {
  @ball = toward(@ball, shot.target, shot_speed * tick_seconds)
  if distance(@ball, shot.target) > 0.0 { return }

  (attack, defense) = (@possession, @possession.other())
  shooter = @kicker_or(shot.shooter)
  is_in_reach = distance(@runner(defense, keeper).body.position, @ball) <= keeper_reach
  match shot.outcome {
    :scored => @score(shooter)
    :held if is_in_reach => {
      @report(attack, :saved(shooter))
      @award(defense, :keepers_ball, @ball)
    }
    :tipped_wide if is_in_reach => {
      @report(attack, :saved(shooter))
      @send_wide(shot, :going_behind)
    }
    // He hasn't got there after all, as when another man has been made keeper since it was struck.
    :held | :tipped_wide => @send_wide(shot, :off_target)
    :going_behind => @award_corner(attack)
    :off_target => {
      @report(attack, :missed(shooter))
      @put_out(attack, none)
    }
    :blocked => {
      @report(attack, :blocked(shooter))
      @spill(shot.shooter, attack.view(point(-7.0, 0.0)) + @scatter(6.0), none, shot.offside)
    }
  }
}

// An older release's save doesn't say who the kicker was, so there it's the man in this slot.
fn Match.kicker_or(self, slot: Slot) -> PlayerId { @kicker else @team(@possession).id_at(slot) }

// Gives a goal to the side that has possession.
fn Match.score(edit self, scorer: PlayerId, is_own_goal: Bool = false) {
  side = @possession
  @teams[Int(side)].tally.goals.push(tally.Goal { minute: @minute(), scorer, is_own_goal })
  @report(side, if is_own_goal { :own_goal(scorer) } else { :goal(scorer) })
  @play = :celebration(@tick + celebration_ticks)
}
