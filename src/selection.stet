// How a coach who isn't the user picks a team. The user can ask for the same advice.
import ./fixed
import ./lineup { Eleven }
import ./squad { Percent, Player, PlayerId, Position, Squad, squad_size }
import ./tactics { Phase, Slot, Tactic, side_size }

const fewest_defenders = 3

// How many steps a forward is ahead of the average outfielder, when both his zones are added up.
const forwards_lead = 3

// The kind of player that a slot's two zones call for. It goes by where they are among the other
// outfielders' zones, and not by where they are on the pitch.
pub fn position_for(tactic: Tactic, slot: Slot) -> Position {
  if slot == tactics.keeper { return :keeper }

  var deeper = 0, total_lead = 0
  for other in 1..side_size {
    if tactic.steps_ahead(:without_ball, slot, other) > 0 { deeper += 1 }
    total_lead += tactic.steps_ahead(:with_ball, slot, other)
      + tactic.steps_ahead(:without_ball, slot, other)
  }

  if deeper < fewest_defenders { return :defender }
  if total_lead >= forwards_lead * (side_size - 1) { :forward } else { :midfielder }
}

pub fn suitability(player: Player, fitness: Percent, position: Position) -> F64 {
  natural = if player.position == position { 1.0 } else { 0.0 }
  (player.quality_as(position) + natural) * (0.2 + 0.8 * F64(fitness) / 100.0)
}

// Returns the best of the players that `is_available` allows, or none if it allows nobody.
pub fn best_for(
  players: Squad,
  position: Position,
  is_available: fn(PlayerId) -> Bool,
) -> PlayerId? {
  var best: (PlayerId, F64)? = none
  for id in 0..squad_size {
    if not is_available(id) { continue }
    score = suitability(players[id], players[id].fitness, position)
    if best is some((_, top)) and top >= score { continue }
    best = (id, score)
  }

  (try best).0
}

pub fn best_eleven(players: Squad, tactic: Tactic) -> Eleven { fill(players, positions(tactic)) }

fn positions(tactic: Tactic) -> [Position; side_size] {
  fixed.filled_by(slot => position_for(tactic, slot))
}

fn fill(players: Squad, wanted: [Position; side_size]) -> Eleven {
  var eleven = Eleven.new(), picked = List<PlayerId>()
  for position in [Position.keeper, :forward, :defender, :midfielder] {
    for slot in 0..side_size {
      if wanted[slot] != position { continue }
      player = best_for(players, position, id => not picked.has(id))
        else panic("a squad has more than eleven players")
      eleven.pick(slot, player)
      picked.push(player)
    }
  }

  eleven
}

// Only claims use this. Moving the whole team changes nobody's role, and nobody who's picked.
pub fn moving_the_team_changes_nobody(
  players: Squad,
  tactic: Tactic,
  phase: Phase,
  forward: i8,
  right: i8,
) -> ProofOnly<Bool> {
  claim result

  var moved = copy tactic
  moved.move_team(phase, forward, right)
  prove every slot in 1..side_size, other in 1..side_size {
    moved.steps_ahead(:with_ball, slot, other) == tactic.steps_ahead(:with_ball, slot, other)
      and moved.steps_ahead(:without_ball, slot, other)
        == tactic.steps_ahead(:without_ball, slot, other)
  }

  prove every slot in 0..side_size { position_for(moved, slot) == position_for(tactic, slot) }
  prove positions(moved) == positions(tactic)
  (before, after) = (best_eleven(players, tactic), best_eleven(players, moved))
  proof_only(
    after == before
      and every slot in 0..side_size { position_for(moved, slot) == position_for(tactic, slot) }
  )
}
