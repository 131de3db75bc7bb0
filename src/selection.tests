import random
import ./styles { Style }

test "a keeper goes in goal, and an exhausted player is rested" (seed: Int, style: Style) {
  var rng = random.new(seed)
  var players = squad.invent(edit rng, 11)
  fresh = best_eleven(players, style.tactic())
  expect players[fresh.players[0]].position is :keeper

  tired = fresh.players[7]
  players[tired].fitness = 10
  expect best_eleven(players, style.tactic()).slot_of(tired) is none
}
