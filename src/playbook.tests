import ./styles { Style }

const park = Style.low_block.tactic()
const chase = Style.long_ball.tactic()

test "a name loses its outer spaces, and has to be new, short and printable" {
  var book = empty
  book.add("  quick x y ", park)
  book.add(" 0123456789abcde~ ", park)
  book.add("Quick x y", chase)
  expect book.plans.map(plan => plan.name) == ["quick x y", "0123456789abcde~", "Quick x y"]

  before = copy book
  expect book.add(each("quick x y", " quick x y "), chase) fails :name_taken
  expect book.add(
    each("", "   ", "0123456789abcdefg", "café", "a\tb", "a\x7f"),
    chase,
  ) fails :bad_name
  expect book == before
}

test "a seventh plan is refused until one is deleted" {
  var book = empty
  for number in 1..=6 { book.add("{number}", park) }
  expect book.add("7", chase) fails :full

  book.delete(1)
  book.add("7", chase)
  expect book.plans.map(plan => plan.name) == ["1", "3", "4", "5", "6", "7"]
}

test "replacing a plan keeps its name, and leaves the others alone" {
  var book = empty
  for name in ["a", "b"] { book.add(name, park) }
  book.replace(1, chase)
  expect book.plans == [Plan { name: "a", tactic: park }, Plan { name: "b", tactic: chase }]
}
