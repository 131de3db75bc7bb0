// Shots. The dice are thrown as the ball is struck, and it then flies to where they say.
part of engine

const shot_speed = 26.0
const celebration_ticks = 20

// How far from the middle of the goal a shot crosses the line, if it scores and if it doesn't.
const inside_post = pitch.half_goal_width * 0.7
const outside_post = pitch.half_goal_width * 1.8

// A shot that's to be `tipped_wide` is `going_behind` once the keeper has touched it.
pub type Outcome = scored | held | tipped_wide | off_target | blocked | going_behind

// `offside` is for the rebound, if there is one.
pub data Shot { shooter: Slot, target: Point, outcome: Outcome, offside: Offside = nobody_offside }

// `chance` is the chance of scoring past an average keeper.
fn Match.shoot(edit self, slot: Slot, chance: F64) {
  (attack, defense) = (@possession, @possession.other())
  @kicker = @team(attack).id_at(slot)
  @teams[Int(attack)].tally.shots += 1
  @teams[Int(attack)].tally.expected_goals += chance

  keeping = @team(defense).player_at(keeper).edge(:keeping)
  is_goal = @happens(chance - chance * (1.0 - chance) * 0.35 * keeping)
  goal = attack.view(pitch.target_goal)
  blocker = @team(defense).runners[1..]
    .map(runner => runner.body.position)
    .first_where(position => {
      distance(position, pitch.nearest_on_path(@ball, goal, position)) < 1.5
    })

  post = point(0.0, if @happens(0.5) { pitch.half_goal_width } else { -pitch.half_goal_width })
  goal_mouth = goal * 0.98 + post * 0.5
  (outcome, target): (Outcome, Point) = if is_goal {
    (:scored, @behind_line(inside_post, post.y))
  } else if blocker is some(position) and @happens(0.5) {
    (:blocked, pitch.inside(position, 0.5))
  } else if not @happens(0.45) and @keeper_meets(goal_mouth) is some(spot) {
    (if @happens(0.6) { :held } else { :tipped_wide }, spot)
  } else {
    (:off_target, @behind_line(outside_post, post.y))
  }

  dive = if outcome is :held | :tipped_wide { target } else { goal_mouth }
  @runner(attack, slot).recovers_at = @tick + 4
  @runner(defense, keeper).run = Run { target: dive, effort: movement.sprint }
  @play = :shot(@aimed(Shot { shooter: slot, target, outcome, offside: @offside_for(slot) }))
}

// A spot behind the goal line that's being attacked, this far across on the same side as `y`.
fn Match.behind_line(self, across: F64, y: F64) -> Point {
  @possession.view(pitch.target_goal) * 1.02 + point(0.0, across.copysign(y))
}

// Turns a shot that's going behind, so that it crosses the line on the side of the post that its
// outcome calls for. It flies just as far, so from any angle it stops within about a meter of
// there.
fn Match.aimed(self, shot: Shot) -> Shot {
  across = match shot.outcome {
    :scored => inside_post
    :off_target | :going_behind => outside_post
    :held | :tipped_wide | :blocked => return shot
  }

  if @ball.x.abs() >= pitch.half_length { return shot }
  crossing = @possession.view(pitch.target_goal) + point(0.0, across.copysign(shot.target.y))
  Shot {
    ..shot,
    target: @ball.mix(crossing, distance(@ball, shot.target) / distance(@ball, crossing)),
  }
}

// The shot goes on from where the ball is, and out beyond the nearer post.
fn Match.send_wide(edit self, shot: Shot, outcome: Outcome) {
  @play = :shot(@aimed(Shot { ..shot, target: @behind_line(outside_post, @ball.y), outcome }))
}

fn Match.fly(edit self, in_flight: Shot) {
  // An older release may have saved it on its way to the wrong side of a post.
  shot = @aimed(in_flight)
  @play = :shot(shot)
  @ball = toward(@ball, shot.target, shot_speed * tick_seconds)
  if distance(@ball, shot.target) > 0.0 { return }

  (attack, defense) = (@possession, @possession.other())
  shooter = @kicker_or(shot.shooter)
  is_in_reach = distance(@runner(defense, keeper).body.position, @ball) <= keeper_reach
  match shot.outcome {
    :scored => @score(shooter)
    :held if is_in_reach => {
      @report(attack, :saved(shooter))
      @award(defense, :keepers_ball, @ball)
    }
    :tipped_wide if is_in_reach => {
      @report(attack, :saved(shooter))
      @send_wide(shot, :going_behind)
    }
    // He hasn't got there after all, as when another man has been made keeper since it was struck.
    :held | :tipped_wide => @send_wide(shot, :off_target)
    :going_behind => @award_corner(attack)
    :off_target => {
      @report(attack, :missed(shooter))
      @put_out(attack, none)
    }
    :blocked => {
      @report(attack, :blocked(shooter))
      @spill(shot.shooter, attack.view(point(-7.0, 0.0)) + @scatter(6.0), none, shot.offside)
    }
  }
}

// An older release's save doesn't say who the kicker was, so there it's the man in this slot.
fn Match.kicker_or(self, slot: Slot) -> PlayerId { @kicker else @team(@possession).id_at(slot) }

// Gives a goal to the side that has possession.
fn Match.score(edit self, scorer: PlayerId, is_own_goal: Bool = false) {
  side = @possession
  @teams[Int(side)].tally.goals.push(tally.Goal { minute: @minute(), scorer, is_own_goal })
  @report(side, if is_own_goal { :own_goal(scorer) } else { :goal(scorer) })
  @play = :celebration(@tick + celebration_ticks)
}
