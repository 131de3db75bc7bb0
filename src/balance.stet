// Measures one tactic against another, over many matches between copies of one squad.
import parallel
import random
import ./engine/engine { Match }
import ./selection
import ./squad
import ./tactics { Tactic }
import ./team { Team }

pub fn even_match(seed: Int, home: Tactic, away: Tactic) -> Match {
  var rng = random.new(seed)
  players = squad.invent(edit rng, 11)
  Match.new(
    Team.new(players, selection.best_eleven(players, home), home),
    Team.new(players, selection.best_eleven(players, away), away),
    rng.next(),
  )
}

// From the first tactic's side. `edge` is how many more goals a match its chances were worth, which
// is steadier than the scores.
pub data Record { won: Int, lost: Int, edge: F64 }

// The tactics take turns to be at home.
pub fn series(first: Tactic, second: Tactic, matches: Size, first_seed: Int = 0) -> Record {
  margins = parallel.filled_by(matches, number => {
    is_home = number % 2 == 0
    seed = first_seed + number
    var game = if is_home {
      even_match(seed, first, second)
    } else {
      even_match(seed, second, first)
    }

    game.play_to_end()
    (ours, theirs) = (game.teams[number % 2].tally, game.teams[1 - number % 2].tally)
    (ours.goals.size - theirs.goals.size, ours.expected_goals - theirs.expected_goals)
  })

  Record {
    won: margins.count(margin => margin.0 > 0),
    lost: margins.count(margin => margin.0 < 0),
    edge: margins.sum(margin => margin.1) / F64(matches),
  }
}
