// The coaches that the program plays: how they set up, and what they change during a match.
import ./selection
import ./squad { PlayerId }
import ./styles { Style }
import ./tactics { Slot, Tactic, side_size }
import ./team { Team }

pub table Temperament | habit: Str {
  stubborn            | "never changes his plan"
  restless            | "throws men forward when behind, and shuts up shop when ahead"
  studious            | "sets up to beat your last tactic, and steals any new idea that wins"
}

// How a studious coach answers the tactic that his opponent last played. He has a counter for
// every style, but none for a home-made tactic that keeps winning, so he copies that one. Against
// its own mirror image, no tactic has an edge.
pub fn answer(tactic: Tactic, keeps_winning: Bool) -> Tactic {
  if keeps_winning and styles.exactly(tactic) is none { return tactic }
  styles.nemesis(styles.most_like(tactic)).0.tactic()
}

// The style that a coach switches to at this point of a match, if any. `lead` is in goals.
pub fn reaction(temperament: Temperament, minute: Int, lead: Int) -> Style? {
  if temperament is :stubborn { return none }
  from_minute = if temperament is :restless { 55 } else { 75 }
  if minute < from_minute or lead == 0 { return none }
  if lead > 0 { :low_block } else if minute < 80 { :high_press } else { :long_ball }
}

const first_substitution_minute = 55

// The substitution that would help a team most, if any would.
pub fn substitution(side: Team, minute: Int) -> (Slot, PlayerId)? {
  if minute < first_substitution_minute or side.sheet.substitutions_left() == 0 { return none }

  var best: (Slot, PlayerId)? = none, best_gain = 1.0
  for slot in 1..side_size {
    position = selection.position_for(side.tactic, slot)
    fresh =
      selection.best_for(side.players, position, id => side.sheet.is_on_bench(id)) else continue
    gain = selection.suitability(side.players[fresh], side.fitness(fresh), position)
      - selection.suitability(side.player_at(slot), side.fitness(side.id_at(slot)), position)
    if gain > best_gain { (best, best_gain) = ((slot, fresh), gain) }
  }

  best
}

test reaction {
  :stubborn, 85, -1 => none
  :restless, 30, -1 => none
  :restless, 60, 0  => none
  :restless, 60, -1 => :high_press
  :restless, 85, -1 => :long_ball
  :studious, 60, 1  => none
  :studious, 80, 1  => :low_block
}
