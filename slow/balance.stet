// Checks that no single tactic beats every opponent, with more matches than the tests have time
// for. It takes a few minutes. Run it after any change to the simulation or to the styles.
import io
import parallel
import random { Rng }
import /src/balance { Near, series, trial }
import /src/styles { Style }
import /src/tactics { Phase, Tactic, Trigger, side_size }

fn say(line: Str) { io.write_stdout(line + "\n") }

// Returns whether every style loses more often than it wins against its nemesis.
fn check_styles() -> Bool {
  var is_balanced = true
  for style in Style.all {
    nemesis = styles.nemesis(style).0
    record = trial(style.tactic(), nemesis.tactic())
    say("{style.title} against {nemesis.title}: won {record.won}, lost {record.lost}")
    if record.won >= record.lost { is_balanced = false }
  }

  is_balanced
}

// Returns whether a style's matches against all of the styles average two to four goals.
fn check_goals(style: Style) -> Bool {
  goals = Style.all.sum(
    other => series(style.tactic(), other.tactic(), 100, Int(other) * 100).goals
  ) / F64(Style.all.size)
  say("{style.title}: {goals.to_fixed(2)} goals a match")
  2.0 <= goals <= 4.0
}

// Returns whether a change to a style beats an opponent, and by more than the style itself does.
fn check_worthwhile(change: Str, near: Near, opponent: Style) -> Bool {
  before = trial(near.style.tactic(), opponent.tactic())
  after = trial(near.tactic(), opponent.tactic())
  records = "from {before.won}-{before.lost} to {after.won}-{after.lost}"
  say("{change} takes the {near.style.title} {records} against the {opponent.title}")
  after.won - after.lost > max(before.won - before.lost, 0)
}

// A few of the changes that a user could make at the tactics board.
fn tinker(take tactic: Tactic, edit rng: Rng) -> Tactic {
  for _ in 0..6 {
    (phase, slot) = (Phase.all[rng.below(2)], rng.below(side_size))
    match rng.below(12) {
      0 => tactic.toggle(Trigger.all[rng.below(Trigger.all.size)])
      1 => tactic.cycle_passing()
      2 | 3 => tactic.cycle_freedom(phase, slot)
      4 => tactic.move_team(phase, i8(rng.between(-1, 1)), 0)
      else => tactic.move_zone(phase, slot, i8(rng.between(-2, 2)), i8(rng.between(-1, 1)))
    }
  }

  tactic
}

// Breeds a tactic to do as well as it can against all of the styles.
fn breed(start: Style) -> Tactic {
  var rng = random.new(Int(start)), best = [start].map(style => style.tactic())
  for generation in 0..25 {
    brood = best + List.filled_by(24, at => tinker(best[at % best.size], edit rng))
    edges = parallel.map(
      brood,
      tactic => Style.all.sum(
        style => series(tactic, style.tactic(), 4, generation * 100 + Int(style) * 4).edge
      ),
    )
    best = List
      .filled_by(brood.size, at => at)
      .sorted_by(at => -edges[at])
      .first_items(6)
      .map(at => brood[at])
  }

  best[0]
}

// Returns whether some style holds a bred tactic, by winning about as often as it does.
fn check_bred(start: Style) -> Bool {
  tactic = breed(start)
  records = Style.all.map(style => (style, series(tactic, style.tactic(), 200, first_seed: 9000)))
  (style, record) =
    records.min_by(((_, each)) => each.won - each.lost) else panic("there are styles")
  say(
    "Bred from {start.title}, and worst against {style.title}: won {record.won}, lost {record.lost}"
  )
  record.won * 4 <= record.lost * 5
}

fn main() -> u8 {
  high_line = Near { style: :long_ball, passing: :direct, with_ball: 0, without_ball: 1 }
  direct = Near { style: :wing_backs, passing: :direct, with_ball: 0, without_ball: 0 }
  var verdicts: List<Bool> = [
    check_styles(),
    check_worthwhile("A higher line", high_line, :possession),
    check_worthwhile("Direct passing", direct, :high_press),
  ]
  for style in Style.all { verdicts.push(check_goals(style)) }
  for start in [Style.high_press, :possession, :low_block] { verdicts.push(check_bred(start)) }

  if verdicts.has(false) { 1 } else { 0 }
}
