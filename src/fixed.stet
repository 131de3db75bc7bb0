// Makes arrays, whose sizes are fixed, as `List.filled_by` and `map` make lists.

// Calls `make` once for each index, in order.
pub inline fn filled_by<T: Copy, n>(make: fn(Int) -> T) -> [T; n] {
  require n > 0

  var items = [make(0); n]
  for at in 1..n { items[at] = make(at) }
  items
}

pub inline fn map<T, U: Copy, n>(items: [T; n], convert: fn(T) -> U) -> [U; n] {
  require n > 0

  filled_by(at => convert(items[at]))
}

expect map([1, 2, 3], number => number * 2) == [2, 4, 6]
