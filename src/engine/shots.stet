// Shots. The dice are thrown as the ball is struck, and it then flies to where they say.
part of engine

const shot_speed = 26.0
const celebration_ticks = 20

pub type Outcome = scored | held | tipped_wide | off_target | blocked

// `offside` is for the rebound, if there is one.
pub data Shot { shooter: Slot, target: Point, outcome: Outcome, offside: Offside = nobody_offside }

// `chance` is the chance of scoring past an average keeper.
fn Match.shoot(edit self, slot: Slot, chance: F64) {
  (attack, defense) = (@possession, @possession.other())
  @kicker = @team(attack).id_at(slot)
  @teams[Int(attack)].tally.shots += 1
  @teams[Int(attack)].tally.expected_goals += chance

  keeping = @team(defense).player_at(keeper).edge(:keeping)
  is_goal = @happens(chance - chance * (1.0 - chance) * 0.35 * keeping)
  goal = attack.view(pitch.target_goal)
  blocker = @team(defense).runners[1..]
    .map(runner => runner.body.position)
    .first_where(position => {
      distance(position, pitch.nearest_on_path(@ball, goal, position)) < 1.5
    })

  post = point(0.0, if @happens(0.5) { pitch.half_goal_width } else { -pitch.half_goal_width })
  behind = goal * 1.02
  (outcome, target): (Outcome, Point) = if is_goal {
    (:scored, behind + post * 0.7)
  } else if blocker is some(position) and @happens(0.5) {
    (:blocked, pitch.inside(position, 0.5))
  } else if @happens(0.45) {
    (:off_target, behind + post * 1.8)
  } else {
    (if @happens(0.6) { :held } else { :tipped_wide }, goal * 0.98 + post * 0.5)
  }

  @runner(attack, slot).recovers_at = @tick + 4
  @runner(defense, keeper).run = Run { target: goal * 0.98 + post * 0.5, effort: movement.sprint }
  @play = :shot(Shot { shooter: slot, target, outcome, offside: @offside_for(slot) })
}

fn Match.fly(edit self, shot: Shot) {
  @ball = toward(@ball, shot.target, shot_speed * tick_seconds)
  if distance(@ball, shot.target) > 0.0 { return }

  (attack, defense) = (@possession, @possession.other())
  shooter = @kicker_or(shot.shooter)
  match shot.outcome {
    :scored => @score(shooter)
    :held => {
      @report(attack, :saved(shooter))
      @award(defense, :keepers_ball, @ball)
    }
    :tipped_wide => {
      @report(attack, :saved(shooter))
      @award_corner(attack)
    }
    :off_target => {
      @report(attack, :missed(shooter))
      @put_out(attack, none)
    }
    :blocked => {
      @report(attack, :blocked(shooter))
      @spill(shot.shooter, attack.view(point(-7.0, 0.0)) + @scatter(6.0), none, shot.offside)
    }
  }
}

// An older release's save doesn't say who the kicker was, so there it's the man in this slot.
fn Match.kicker_or(self, slot: Slot) -> PlayerId { @kicker else @team(@possession).id_at(slot) }

// Gives a goal to the side that has possession.
fn Match.score(edit self, scorer: PlayerId, is_own_goal: Bool = false) {
  side = @possession
  @teams[Int(side)].tally.goals.push(tally.Goal { minute: @minute(), scorer, is_own_goal })
  @report(side, if is_own_goal { :own_goal(scorer) } else { :goal(scorer) })
  @play = :celebration(@tick + celebration_ticks)
}
