// Ready-made tactics. Rival coaches choose among them, and the user starts from one.
import ./fixed
import ./tactics { Column, Freedom, Lane, Passing, Tactic, Trigger, Zone, side_size }

pub table Style | title: Str {
  two_banks     | "4-4-2 mid block"
  high_press    | "4-3-3 high press"
  possession    | "3-2-5 possession"
  low_block     | "5-4-1 low block"
  long_ball     | "4-2-4 long ball"
  wing_backs    | "3-5-2 wing traps"
}

pub fn build(with_ball: Str, without_ball: Str, triggers: [Trigger], passing: Passing) -> Tactic {
  Tactic {
    zones: [zones_of(with_ball), zones_of(without_ball)],
    triggers: fixed.filled_by(at => triggers.has(Trigger.all[at])),
    passing,
  }
}

// Reads a zone for each slot. "4:1f" is column 4 and lane 1, and free. n is normal, and t is tight.
fn zones_of(shape: Str) -> [Zone; side_size] {
  words = shape.words().list()
  fixed.filled_by(slot => parse_zone(words[slot]) else panic("{words[slot]} isn't a zone"))
}

fn parse_zone(word: Str) -> Zone? {
  (column, some(rest)) = word.cut(':') else return none
  Zone {
    column: try Column.of(try column.to_int()),
    lane: try Lane.of(try rest.first_bytes(1).to_int()),
    freedom: try Freedom.all.first_where(freedom => freedom.name.starts_with(rest.last_bytes(1))),
  }
}

// These are worked out when the program is built, so a slip in a shape can't reach the user.
const all_tactics = Style.all.map(style => define(style))

pub fn Style.tactic(self) -> Tactic { all_tactics[Int(self)] }

fn define(style: Style) -> Tactic {
  match style {
    :two_banks => build(
      "2:4n 3:1n 2:3t 2:5t 3:7n 5:2f 6:4t 5:4t 5:6f 10:3n 8:5f",
      "2:4t 3:2n 3:3n 3:5n 3:6n 5:1f 5:3t 5:5t 5:7f 7:3n 7:5t",
      [:back_pass, :touchline, :lost_ball],
      :mixed,
    )
    :high_press => build(
      "1:4n 5:0n 4:3n 4:5n 5:8n 7:3n 5:4n 7:5n 8:1n 9:4n 8:7n",
      "2:4n 4:1n 4:3n 4:5n 4:7n 6:2n 5:4n 6:6n 7:2n 8:4n 7:6n",
      Trigger.all,
      :mixed,
    )
    :possession => build(
      "2:4n 3:3f 3:4n 3:6n 6:4f 8:3f 5:3n 8:5f 8:2f 8:4n 8:6f",
      "2:4n 4:2f 4:3n 4:5n 4:6f 5:2f 4:4n 5:6f 5:1n 9:4f 5:7n",
      [:poor_touch, :lost_ball],
      :patient,
    )
    :low_block => build(
      "0:4n 4:1f 3:3f 3:4f 3:5f 4:7f 4:2f 4:6f 6:3t 10:3f 6:5t",
      "1:4f 2:0f 2:3n 2:4n 2:5n 2:8f 3:3f 3:5f 4:3f 9:4f 4:5f",
      [],
      :direct,
    )
    :long_ball => build(
      "0:4f 4:1n 3:3n 3:5n 4:7n 7:1n 4:3f 4:5f 7:7n 10:2t 10:6t",
      "2:4f 3:1f 3:3f 3:5f 3:7f 6:1n 4:3n 4:5n 6:7n 8:2f 8:6f",
      [:poor_touch, :lost_ball],
      :direct,
    )
    :wing_backs => build(
      "0:4n 6:1n 3:3n 4:4n 3:5n 6:7n 5:4f 6:3n 6:5n 9:2t 9:6t",
      "2:4n 5:0f 3:2n 3:4f 3:6n 5:8f 4:4n 6:3n 6:5n 7:3f 7:5f",
      [:touchline, :lost_ball],
      :patient,
    )
  }
}

// The style that has the best of it against this one, and why. The simulation knows nothing of this
// table, which only records how matches come out. balance.tests checks it.
pub table nemesis(style: Style) -> (Style, Str) {
  :two_banks  => (:low_block, "A deep block smothers its two forwards.")
  :high_press => (:long_ball, "Long balls skip the press and drop in behind it.")
  :possession => (:high_press, "A high press catches its short passes near goal.")
  :low_block  => (:possession, "Patient passing pins it back, and a quick press stops the break.")
  :long_ball  => (:low_block, "A deep block leaves long balls nowhere to land.")
  :wing_backs => (:two_banks, "A flat four keeps a spare man against its front two.")
}

// The ready-made style that a tactic is, if it hasn't been changed.
pub fn exactly(tactic: Tactic) -> Style? {
  Style.all.first_where(style => style.tactic() == tactic)
}

// The style that a tactic most resembles in its line, its passing and its triggers.
pub fn most_like(tactic: Tactic) -> Style {
  Style.all.min_by(style => {
    model = style.tactic()
    3 * (model.back_line() - tactic.back_line()).abs()
      + 2 * (Int(model.passing) - Int(tactic.passing)).abs()
      + Trigger.all.count(trigger => model.presses_on(trigger) != tactic.presses_on(trigger))
  }) else panic("there are styles")
}

pub fn Style.next(self) -> Style { Style.all[(Int(self) + 1) % Style.all.size] }

test "no style puts two players in one zone" {
  zones = each(Style.all).tactic().zones[each(0, 1)]
  expect zones.all(zone => zones.count(other => other == zone) == 1)
}

test "every style has room for the whole team to take a step either way" {
  (drawn, phase) = (each(Style.all).tactic(), each(tactics.Phase.all))
  var moved = copy drawn
  moved.move_team(phase, each(-1, 1), 0)
  expect moved != drawn
}

test "a style is most like itself, even after a zone is moved" {
  style = each(Style.all)
  var tactic = style.tactic()
  tactic.move_zone(:with_ball, 7, -1, 0)
  expect exactly(tactic) is none and most_like(tactic) == style
}
