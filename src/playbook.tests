import ./styles { Style }

const park = Style.low_block.tactic()
const chase = Style.long_ball.tactic()

test "a name loses its outer spaces, and has to be new, short and printable" {
  var book = empty
  book.add("  quick x y ", park)
  book.add(" 0123456789abcde~ ", park)
  book.add("Quick x y", chase)
  expect book.plans.map(plan => plan.name) == ["quick x y", "0123456789abcde~", "Quick x y"]

  before = copy book
  expect book.add(each("quick x y", " quick x y "), chase) fails :name_taken
  expect book.add(
    each("", "   ", "0123456789abcdefg", "café", "a\tb", "a\x7f"),
    chase,
  ) fails :bad_name
  expect book == before
}

test "a seventh plan is refused until one is deleted" {
  var book = empty
  for number in 1..=6 { book.add("{number}", park) }
  expect book.add("7", chase) fails :full

  book.delete(1)
  book.add("7", chase)
  expect book.plans.map(plan => plan.name) == ["1", "3", "4", "5", "6", "7"]
}

test "replacing a plan keeps its name, and leaves the others alone" {
  var book = empty
  for name in ["a", "b"] { book.add(name, park) }
  book.replace(1, chase)
  expect book.plans == [Plan { name: "a", tactic: park }, Plan { name: "b", tactic: chase }]
}

test "an order fits from its own minute on, at just the scores that it names" {
  (score, leads): (Scoreline, List<Int>) = each(
    (Scoreline.any_score, [-3, -2, -1, 0, 1, 2, 3]),
    (Scoreline.level, [0]),
    (Scoreline.behind, [-3, -2, -1]),
    (Scoreline.ahead, [1, 2, 3]),
    (Scoreline.two_behind, [-3, -2]),
    (Scoreline.two_ahead, [2, 3]),
  )
  var book = empty
  book.add("Park", park)
  book.set_order(each(0, 3), Order { from: 60, score, plan: "Park" })
  for lead in -3..=3 {
    expect book.called_for(59, lead) is none
    for minute in [60, 90] {
      expect (book.called_for(minute, lead) == "Park") == leads.has(lead)
    }
  }
}

test "a plan can't be deleted while an order names it, and the orders outlast other plans" {
  var book = empty
  book.add("Chase", chase)
  book.add("Park", park)
  book.set_order(2, Order { from: 1, score: :any_score, plan: "Park" })
  expect book.delete(1) fails :in_use

  book.delete(0)
  expect book.called_for(1, 0) == "Park"

  book.set_order(2, none)
  book.delete(0)
  expect book == empty
}
