// Ready-made tactics. Rival coaches choose among them, and the user starts from one.
import arrays
import ./tactics { Column, Lane, Passing, Tactic, Trigger, Zone, side_size }

pub table Style | title: Str {
  two_banks     | "4-4-2 mid block"
  high_press    | "4-3-3 high press"
  possession    | "3-2-5 possession"
  low_block     | "5-4-1 low block"
  long_ball     | "4-2-4 long ball"
  wing_backs    | "3-5-2 wing traps"
}

// The column and lane of each slot's zone.
type Shape = [(Column, Lane); side_size]

fn build(with_ball: Shape, without_ball: Shape, triggers: [Trigger], passing: Passing) -> Tactic {
  Tactic {
    zones: [zones_of(with_ball), zones_of(without_ball)],
    triggers: arrays.filled_by(at => triggers.has(Trigger.all[at])),
    passing,
  }
}

fn zones_of(shape: Shape) -> [Zone; side_size] {
  arrays.map(shape, ((column, lane)) => Zone { column, lane })
}

pub fn Style.tactic(self) -> Tactic {
  match self {
    :two_banks => build(
      [(1, 4), (4, 1), (3, 3), (3, 5), (4, 7), (7, 1), (6, 3), (5, 5), (7, 7), (8, 3), (9, 5)],
      [(2, 4), (3, 1), (3, 3), (3, 5), (3, 7), (5, 1), (4, 3), (4, 5), (5, 7), (6, 3), (8, 5)],
      [:poor_touch, :lost_ball],
      :mixed,
    )
    :high_press => build(
      [(1, 4), (5, 0), (4, 3), (4, 5), (5, 8), (7, 3), (5, 4), (7, 5), (8, 1), (9, 4), (8, 7)],
      [(2, 4), (4, 1), (4, 3), (4, 5), (4, 7), (6, 2), (5, 4), (6, 6), (7, 2), (8, 4), (7, 6)],
      Trigger.all,
      :mixed,
    )
    :possession => build(
      [(2, 4), (4, 2), (4, 4), (4, 6), (6, 5), (8, 2), (6, 3), (8, 6), (8, 0), (9, 4), (8, 8)],
      [(2, 4), (4, 1), (4, 3), (4, 5), (4, 7), (5, 3), (5, 4), (5, 5), (6, 1), (8, 4), (6, 7)],
      [:lost_ball, :poor_touch],
      :patient,
    )
    :low_block => build(
      [(0, 4), (4, 1), (3, 2), (3, 4), (3, 6), (4, 7), (5, 3), (5, 5), (8, 2), (10, 4), (8, 6)],
      [(1, 4), (2, 1), (2, 3), (2, 4), (2, 5), (2, 7), (3, 3), (3, 5), (5, 2), (8, 4), (5, 6)],
      [],
      :direct,
    )
    :long_ball => build(
      [(0, 4), (4, 1), (3, 3), (3, 5), (4, 7), (8, 1), (5, 3), (5, 5), (8, 7), (10, 3), (10, 5)],
      [(2, 4), (3, 1), (3, 3), (3, 5), (3, 7), (6, 1), (4, 3), (4, 5), (6, 7), (8, 3), (8, 5)],
      [:lost_ball, :keeper_has_it],
      :direct,
    )
    :wing_backs => build(
      [(1, 4), (7, 0), (3, 2), (3, 4), (3, 6), (7, 8), (5, 4), (6, 2), (6, 6), (9, 3), (9, 5)],
      [(2, 4), (4, 0), (3, 2), (3, 4), (3, 6), (4, 8), (4, 4), (5, 3), (5, 5), (8, 3), (8, 5)],
      [:touchline, :back_pass],
      :patient,
    )
  }
}

pub fn Style.next(self) -> Style { Style.all[(Int(self) + 1) % Style.all.size] }

test "no style puts two players in one zone" {
  zones = each(Style.all).tactic().zones[each(0, 1)]
  expect zones.all(zone => zones.count(other => other == zone) == 1)
}
