// A coach's tactic: where each player belongs, what sets off the press, and how boldly to pass.
import ./pitch { Point, half_length, half_width, point }

pub const side_size = 11
pub const column_count = 12
pub const lane_count = 9

// A place in the team. The keeper's is 0.
pub type Slot = Int where 0 <= it < side_size
pub const keeper: Slot = 0

// Zones are centered on a grid. Columns count from the team's own goal, and lanes from its left.
pub type Column = Int where 0 <= it < column_count
pub type Lane = Int where 0 <= it < lane_count

// How far a player may stray from the middle of his zone, in meters.
pub table Freedom | radius: F64 {
  tight           | 4.0
  normal          | 7.0
  free            | 11.0
}

fn Freedom.next(self) -> Freedom { Freedom.all[(Int(self) + 1) % Freedom.all.size] }

pub data Zone { column: Column, lane: Lane, freedom: Freedom = :normal }

pub table Phase | title: Str {
  with_ball     | "With the ball"
  without_ball  | "Without the ball"
}

pub table Trigger | title: Str {
  back_pass       | "Back pass"
  poor_touch      | "Poor touch"
  touchline       | "Pass out wide"
  lost_ball       | "Ball just lost"
  keeper_has_it   | "Keeper has it"
}

pub const trigger_count = 5

// `keeping` is what a team thinks the ball is worth wherever it is, in goals. That fades to nothing
// over `patience` seconds of possession, so that every team has a go in the end. A team is better
// at the kind of pass that it practices, and the last two columns multiply its errors in hitting
// and taking each.
pub table Passing | keeping: F64 | patience: F64 | short_error: F64 | long_error: F64 {
  patient         | 0.03         | 35.0          | 0.7              | 1.2
  mixed           | 0.015        | 20.0          | 1.0              | 1.0
  direct          | 0.0          | 10.0          | 1.5              | 0.8
}

pub fn Passing.error(self, is_lofted: Bool) -> F64 {
  if is_lofted { @long_error } else { @short_error }
}

pub data Tactic {
  // Indexed by phase, and then by slot.
  zones: [[Zone; side_size]; 2],
  triggers: [Bool; trigger_count],
  passing: Passing,
}

// Where the middle of a zone is while the ball is on the center spot.
pub fn Zone.middle(self) -> Point {
  point(
    (F64(@column) + 0.5) / F64(column_count) * 2.0 * half_length - half_length,
    (F64(@lane) + 0.5) / F64(lane_count) * 2.0 * half_width - half_width,
  )
}

pub fn Phase.other(self) -> Phase {
  if self is :with_ball { :without_ball } else { :with_ball }
}

pub fn Tactic.zone(self, phase: Phase, slot: Slot) -> Zone { @zones[Int(phase)][slot] }

// How many columns one player's zone is ahead of another's.
pub fn Tactic.steps_ahead(self, phase: Phase, slot: Slot, other: Slot) -> Int {
  @zone(phase, slot).column - @zone(phase, other).column
}

pub fn Tactic.presses_on(self, trigger: Trigger) -> Bool { @triggers[Int(trigger)] }

// The keeper's zone stays in front of his goal.
fn is_allowed(slot: Slot, column: Int, lane: Int) -> Bool {
  if slot == keeper { return 0 <= column <= 2 and 3 <= lane <= 5 }
  0 <= column < column_count and 0 <= lane < lane_count
}

// Moves one zone by a step on the grid, unless that would take it where it isn't allowed.
pub fn Tactic.move_zone(edit self, phase: Phase, slot: Slot, forward: i8, right: i8) {
  edit zone = @zones[Int(phase)][slot]
  (column, lane) = (zone.column + Int(forward), zone.lane + Int(right))
  if is_allowed(slot, column, lane) { zone = Zone { ..zone, column, lane } }
}

// Moves all the outfield zones by a step, unless one of them would leave the pitch.
pub fn Tactic.move_team(edit self, phase: Phase, forward: i8, right: i8) {
  for slot in 1..side_size {
    zone = @zone(phase, slot)
    if not is_allowed(slot, zone.column + Int(forward), zone.lane + Int(right)) { return }
  }

  for slot in 1..side_size { @move_zone(phase, slot, forward, right) }
}

pub fn Tactic.cycle_freedom(edit self, phase: Phase, slot: Slot) {
  edit zone = @zones[Int(phase)][slot]
  zone.freedom = zone.freedom.next()
}

// The size of the outfield zones, or none if they differ.
pub fn Tactic.team_freedom(self, phase: Phase) -> Freedom? {
  freedom = @zone(phase, 1).freedom
  if @zones[Int(phase)][1..].all(zone => zone.freedom == freedom) { freedom } else { none }
}

// Gives all the outfield zones the next size, or makes them tight if they differ.
pub fn Tactic.cycle_team_freedom(edit self, phase: Phase) {
  freedom = @team_freedom(phase)?.next() else Freedom.tight
  for slot in 1..side_size { @zones[Int(phase)][slot].freedom = freedom }
}

pub fn Tactic.toggle(edit self, trigger: Trigger) {
  @triggers[Int(trigger)] = not @presses_on(trigger)
}

pub fn Tactic.cycle_passing(edit self) {
  @passing = Passing.all[(Int(@passing) + 1) % Passing.all.size]
}

// The column of the deepest outfield zone.
pub fn Tactic.back_line(self, phase: Phase = :without_ball) -> Column {
  var deepest: Column = column_count - 1
  for slot in 1..side_size { deepest = min(deepest, @zone(phase, slot).column) }
  deepest
}
