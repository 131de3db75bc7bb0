// What's counted for one side during a match.
import ./pitch { Point }
import ./squad { PlayerId }
import ./tactics { trigger_count }

// The scorer of an own goal is in the other side's squad.
pub data Goal { minute: u8, scorer: PlayerId, is_own_goal: Bool = false }

pub table Mistake | title: Str {
  bad_pass        | "lost passes"
  tackled         | "tackles"
  poor_touch      | "poor touches"
}

// Where the ball was lost, to the nearest meter, as the side that lost it sees the pitch.
pub data Loss { x: i8, y: i8, mistake: Mistake }

pub fn loss_at(spot: Point, mistake: Mistake) -> Loss {
  on_pitch = pitch.inside(spot, 0.5)
  Loss {
    x: i8(on_pitch.x.round().to_int_clamped(-52, 52)),
    y: i8(on_pitch.y.round().to_int_clamped(-34, 34)),
    mistake,
  }
}

pub fn Loss.spot(self) -> Point { pitch.point(F64(@x), F64(@y)) }

pub data Tally {
  goals: List<Goal> = [],
  shots: u16 = 0,
  expected_goals: F64 = 0.0,
  passes: u16 = 0,
  passes_completed: u16 = 0,
  ticks_in_possession: u16 = 0,
  losses: List<Loss> = [],

  // By trigger: how often it set off the press, and how often that won the ball.
  presses: [u16; trigger_count] = [0; trigger_count],
  presses_won: [u16; trigger_count] = [0; trigger_count],
}

// This side's percentage of the possession so far.
pub fn Tally.share_of_ball(self, other: Tally) -> Int {
  total = Int(@ticks_in_possession) + other.ticks_in_possession

  // Rounding halves to even makes the two shares add up to 100.
  if total == 0 { return 50 }
  Int(@ticks_in_possession).mul_div(100, total, :half_even) else panic("a percentage fits")
}

expect loss_at(pitch.point(55.0, -3.4), :bad_pass).spot() == pitch.point(52.0, -3.0)

test "the two shares of the ball add up" (ours: u16, theirs: u16) {
  (us, them) = (Tally { ticks_in_possession: ours }, Tally { ticks_in_possession: theirs })
  expect us.share_of_ball(them) + them.share_of_ball(us) == 100
}
