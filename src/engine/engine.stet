// The match simulation. `Match.step` is the only thing that plays soccer: a watched match calls it
// on a timer, and a skipped one in a loop. It uses no clock, and no dice but the match's own.
//
// Positions are stored as the home side sees them.
part ball, bench, keeping, offside, presses, restarts, shots, sideline, zones

import bytes { Bytes }
import random { Rng }
import /src/coach
import /src/decision { Decision, Option }
import /src/fixed
import /src/lineup { Change }
import /src/movement { Run }
import /src/options { Allowance, Situation }
import /src/pitch { Point, distance, point, toward }
import /src/playbook { Name, Playbook }
import /src/reach { Body, Picture, ramp, tick_seconds }
import /src/squad { PlayerId }
import /src/styles { Style }
import /src/tactics { Slot, Tactic, Trigger, keeper, side_size }
import /src/tally { Mistake }
import /src/team { Team, Tick }

// The match clock runs five times as fast as the players do.
pub const ticks_per_minute = 60
const half_ticks = 45 * ticks_per_minute

pub type Side = home | away

pub fn Side.other(self) -> Side {
  if self is :home { :away } else { :home }
}

// Converts a point between the home side's view and this side's, in either direction.
pub fn Side.view(self, spot: Point) -> Point {
  if self is :home { spot } else { -spot }
}

// What the ball is doing. Each slot is in the side that has possession.
pub type Play =
  | set_piece(SetPiece)
  | at_feet(Dribble)
  | loose(Flight)
  | shot(Shot)
  | celebration(until: Tick)
  | full_time

pub type Happening =
  | goal(PlayerId)
  | own_goal(PlayerId)  // by a player of the other side
  | saved(PlayerId)
  | missed(PlayerId)
  | blocked(PlayerId)
  | tackle(PlayerId)
  | interception(PlayerId)
  | poor_touch(PlayerId)
  | offside(PlayerId)
  | awarded(Restart)
  | press(Trigger)
  | substitution(on: PlayerId, off: PlayerId)
  | new_style(Style)
  | half_time

pub fn Happening.is_goal(self) -> Bool { self is :goal(_) | :own_goal(_) }

pub data Incident { tick: Tick, side: Side, what: Happening }

// A decision, and who made it. Its targets are as his side sees them, and so is `from`.
pub data Thought {
  tick: Tick,
  side: Side,
  player: PlayerId,
  team_mates: [PlayerId; side_size],
  from: Point,
  decision: Decision,
}

// Converts one of its spots or steps to another side's view, or leaves it alone for his own side.
pub fn Thought.seen_by(self, viewer: Side, spot: Point) -> Point { viewer.view(@side.view(spot)) }

pub type Match {
  pub readonly teams: [Team; 2],
  pub readonly benches: [Bench; 2] = [:user, :user],
  pub readonly tick: Tick = 0,
  pub readonly is_second_half: Bool = false,
  pub readonly possession: Side = :home,
  pub readonly play: Play = :celebration(0),
  pub readonly ball: Point = pitch.center,
  pub readonly thought: Thought? = none,
  pub readonly incidents: List<Incident> = [],

  // Only the user has a playbook.
  pub readonly sideline: Sideline? = none,
  spell_began: Tick = 0,
  ball_velocity: Point = pitch.center,

  // Who last sent the ball on its way. His slot may be another man's by the time that it arrives.
  kicker: PlayerId? = none,

  // The seed of the next throw of the dice. Any number will do, so any saved value reads back.
  dice: u64,
}
  // Nothing in a match gives a substitution back, or lets a player who came off be forgotten.
  claim every method except [runner] {
    every at in 0..2 { (old @teams)[at].sheet.leads_to(@teams[at].sheet) }
  }
  // The play itself changes nobody's tactic or team, and presses only as it's been told to.
  claim every method except [
    runner,
    set_tactic,
    set_bench,
    put_player,
    take_back,
    review,
    follow_orders,
    start_play,
    check_watch,
    step,
    play_to_end,
  ] {
    @benches == old @benches and every at in 0..2 {
      @teams[at].tactic == (old @teams)[at].tactic
        and identical(@teams[at].sheet, (old @teams)[at].sheet)
        and presses_as_told((old @teams)[at], @teams[at])
    }
  }
  // No change by hand reaches the playbook, or the tactic that's set aside while a plan is played.
  claim every method except [
    runner,
    set_playbook,
    follow_orders,
    count_usage,
    start_play,
    check_watch,
    step,
    play_to_end,
  ] { identical(@sideline, old @sideline) }

pub Match is Bytes

pub fn Match.new(home: Team, away: Team, seed: u64, user: (Side, Playbook)? = none) -> Match {
  var game = Match { teams: [home, away], dice: seed }
  if user is some((side, book)) { game.set_playbook(side, book) }
  game.start_play(:home)
  game
}

pub fn Match.team(self, side: Side) -> read Team { @teams[Int(side)] }

pub fn Match.goals(self, side: Side) -> Size { @team(side).tally.goals.size }

fn Match.lead(self, side: Side) -> Int { @goals(side) - @goals(side.other()) }

pub fn Match.is_over(self) -> Bool { @play is :full_time }

// The minute that's being played. Added time counts as the last minute of its half.
pub fn Match.minute(self) -> u8 {
  u8(min(@tick / ticks_per_minute + 1, if @is_second_half { 90 } else { 45 }))
}

pub fn Match.picture(self, side: Side) -> Picture {
  Picture { us: @bodies(side, side), them: @bodies(side.other(), side), ball: side.view(@ball) }
}

fn Match.bodies(self, side: Side, seen_by: Side) -> [Body; side_size] {
  fixed.map(@team(side).runners, runner => if seen_by is :home {
    runner.body
  } else {
    runner.body.flipped()
  })
}

fn Match.runner(self, side: Side, slot: Slot) -> edit team.Runner {
  @teams[Int(side)].runners[slot]
}

fn Match.report(edit self, side: Side, what: Happening) {
  // Nothing is called a save unless the ball is within 3 m of the keeper whom it was shot at.
  proved require what is not :saved(_)
    or distance(@teams[1 - Int(side)].runners[keeper].body.position, @ball) <= 3.0

  @incidents.push(Incident { tick: @tick, side, what })
}

// Plays one tick, unless the match is over.
pub fn Match.step(edit self) {
  // Nothing that happens after the final whistle can change the score.
  claim if (old self).is_over() { identical(self, old self) } else { @tick == old @tick + 1 }
  claim (old self).is_over() or @is_as_ordered()
  claim every at in 0..2 {
    (old self).is_over()
      or ((old self).tactic_due(at) is some(tactic)
        and presses_as_told(Team { ..(old @teams)[at], tactic }, @teams[at]))
  }

  claim @benches == old @benches
  claim every at in 0..2 { keeps_to_his_job(at, old self, self) }
  claim @keeps_to_the_book(old self)

  if @is_over() { return }

  // The orders may have been edited since the last tick.
  @follow_orders()
  @tick += 1
  @count_usage()
  @plan_runs()
  for edit side in @teams { side.run(@tick) }
  @teams[Int(@possession)].tally.ticks_in_possession += 1

  match @play {
    :set_piece(set_piece) => if @tick >= set_piece.due { @take_set_piece(set_piece) }
    :at_feet(dribble) => @dribble(dribble)
    :loose(flight) => @roll(flight)
    :shot(shot) => @fly(shot)
    :celebration(until) => if @tick >= until { @start_play(@possession.other()) }
    :full_time => {}
  }

  @check_watch()
  @follow_orders()
  @review()
}

// Only claims use this. To them it's none if the tick would panic.
pub fn Match.a_tick_later(self) -> Match? {
  var next = copy self
  next.step()
  next
}

// The match at the final whistle, if it's played a tick at a time with no more changes by hand.
pub spec fn Match.ending(self) -> Match? {
  decreases 60_000 - @tick

  if @is_over() { return self }
  next = try @a_tick_later()
  next.ending()
}

pub fn Match.play_to_end(edit self) {
  claim @is_over()
  claim @benches == old @benches
  claim every at in 0..2 { keeps_to_his_job(at, old self, self) }
  claim @keeps_to_the_book(old self)
  claim (old self).ending() is some(end) and identical(self, end)

  while not @is_over() {
    invariant identical(@ending(), (old self).ending())

    @step()
  }
}

// The referee lets a shot or a penalty finish before he ends a half.
fn Match.check_watch(edit self) {
  claim @benches == old @benches and @keeps_to_the_book(old self)
  claim every at in 0..2 {
    @own_tactic(at) == (old self).own_tactic(at)
      and identical(@teams[at].sheet, (old @teams)[at].sheet)
      and (@teams[at].press is none or @teams[at].press == (old @teams)[at].press)
  }

  if @play is :shot(_) | :celebration(_) | :set_piece(SetPiece { kind: :penalty, .. }) { return }
  if @is_second_half {
    if @tick >= 2 * half_ticks { @play = :full_time }
  } else if @tick >= half_ticks {
    @is_second_half = true
    @start_play(:away)
    @report(:away, :half_time)
  }
}

// Hands the ball to a side. If the other had it, that's marked on its map of losses.
fn Match.turn_over(edit self, winner: Side, mistake: Mistake?) {
  if winner == @possession { return }
  loser = @possession
  if mistake is some(cause) {
    @teams[Int(loser)].tally.losses.push(tally.loss_at(loser.view(@ball), cause))
  }

  @teams[Int(winner)].end_press(@tick)
  @possession = winner
  @spell_began = @tick
}

fn Match.throw_dice(edit self) -> Rng {
  var rng = random.new(@dice)
  @dice = rng.next()
  rng
}

// A random number from 0 up to 1.
fn Match.uniform(edit self) -> F64 {
  var rng = @throw_dice()
  rng.float()
}

fn Match.happens(edit self, chance: F64) -> Bool { @uniform() < chance }

// A small random step, usually shorter than `spread`.
fn Match.scatter(edit self, spread: F64) -> Point {
  point(@uniform() - @uniform(), @uniform() - @uniform()) * (1.7 * spread)
}
