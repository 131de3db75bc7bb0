// Matches for other modules' tests.
import random
import ./engine/engine { Match }
import ./selection
import ./squad
import ./tactics { Tactic }
import ./team { Team }

// A match between two copies of one squad.
pub fn new_match(seed: Int, home: Tactic, away: Tactic) -> Match {
  var rng = random.new(seed)
  players = squad.invent(edit rng, 11)
  Match.new(
    Team.new(players, selection.best_eleven(players, home), home),
    Team.new(players, selection.best_eleven(players, away), away),
    rng.next(),
  )
}
