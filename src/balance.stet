// Measures one tactic against another, over many matches between copies of one squad.
import parallel
import random
import ./engine/engine { Match }
import ./selection
import ./squad
import ./styles { Style }
import ./tactics { Passing, Tactic, Trigger }
import ./team { Team }

pub fn even_match(seed: Int, home: Tactic, away: Tactic) -> Match {
  var rng = random.new(seed)
  players = squad.invent(edit rng, 11)
  Match.new(
    Team.new(players, selection.best_eleven(players, home), home),
    Team.new(players, selection.best_eleven(players, away), away),
    rng.next(),
  )
}

// From the first tactic's side. `edge` is how many more goals a match its chances were worth, which
// is steadier than the scores. `goals` is both sides' together, for an average match.
pub data Record { won: Int, lost: Int, edge: F64, goals: F64 }

// The tactics take turns to be at home.
pub fn series(first: Tactic, second: Tactic, matches: Size, first_seed: Int = 0) -> Record {
  results = parallel.filled_by(matches, number => {
    is_home = number % 2 == 0
    seed = first_seed + number
    var game = if is_home {
      even_match(seed, first, second)
    } else {
      even_match(seed, second, first)
    }

    game.play_to_end()
    (ours, theirs) = (game.teams[number % 2].tally, game.teams[1 - number % 2].tally)
    (ours.goals.size, theirs.goals.size, ours.expected_goals - theirs.expected_goals)
  })

  Record {
    won: results.count(((scored, conceded, _)) => scored > conceded),
    lost: results.count(((scored, conceded, _)) => scored < conceded),
    edge: results.sum(((_, _, edge)) => edge) / F64(matches),
    goals: F64(results.sum(((scored, conceded, _)) => scored + conceded)) / F64(matches),
  }
}

// How many matches a promise about balance is measured over.
const trial_size = 600

// Tune on seeds below this one, so that a trial isn't passed by luck that was tuned for.
const first_trial_seed = 1_000_000

pub fn trial(first: Tactic, second: Tactic) -> Record {
  series(first, second, trial_size, first_trial_seed)
}

// The studious coaches' answers. Rivals play these whichever club the user takes.
const counters = Style.all.filter(style => Style.all.any(other => styles.nemesis(other).0 == style))

// Finds a counter against which a tactic wins at most `wins` for every `defeats` that it loses, and
// returns it with the tactic's record. To save time, the likeliest two are tried first.
pub fn holder(tactic: Tactic, wins: Int = 11, defeats: Int = 10) -> (Style, Record)? {
  advised = styles.nemesis(styles.most_like(tactic)).0
  for style in counters.sorted_by(style => (style is not :low_block, style != advised)) {
    record = trial(tactic, style.tactic())
    if record.won * defeats <= record.lost * wins { return (style, record) }
  }

  none
}

// A style with any kind of passing, and the whole team moved by at most a step forward or back with
// the ball, and at most one without it.
pub data Near { style: Style, passing: Passing, with_ball: Step, without_ball: Step }

pub type Step = i8 where -1 <= it <= 1

pub fn Near.tactic(self) -> Tactic {
  var tactic = Tactic { ..@style.tactic(), passing: @passing }
  tactic.move_team(:with_ball, @with_ball, 0)
  tactic.move_team(:without_ball, @without_ball, 0)
  tactic
}

pub fn all_near(style: Style) -> List<Near> {
  steps: [Step; 3] = [1, 0, -1]
  Passing.all.flat_map(passing => steps.flat_map(with_ball => {
    steps.map(without_ball => Near { style, passing, with_ball, without_ball })
  }))
}

// The tactics that differ from a style in this many of its triggers, and in nothing else.
pub fn with_triggers_switched(style: Style, count: Int) -> List<Tactic> {
  var found: List<Tactic> = [style.tactic()]
  for trigger in Trigger.all { found += found.map(tactic => switched(tactic, trigger)) }

  found.filter(
    tactic => Trigger.all.count(
      trigger => tactic.presses_on(trigger) != style.tactic().presses_on(trigger)
    ) == count
  )
}

fn switched(take tactic: Tactic, trigger: Trigger) -> Tactic {
  tactic.toggle(trigger)
  tactic
}
