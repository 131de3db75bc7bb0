// Turns arrow keys into steps.
import extra/tui { Key }

// Moves through a list that wraps around.
pub fn cycle(at: Int, step: Int, count: Int) -> Int { (at + step).floor_mod(count) }

pub fn vertical(key: Key) -> i8 {
  match key {
    :up => -1
    :down => 1
    else => 0
  }
}

pub fn horizontal(key: Key) -> i8 {
  match key {
    :left => -1
    :right => 1
    else => 0
  }
}
