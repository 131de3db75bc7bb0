import random
import ./styles { Style }

test "a keeper goes in goal, and an exhausted player is rested" (seed: Int, style: Style) {
  var rng = random.new(seed)
  var players = squad.invent(edit rng, 11)
  fresh = best_eleven(players, style.tactic())
  expect players[fresh.players[0]].position is :keeper

  tired = fresh.players[7]
  players[tired].fitness = 10
  expect best_eleven(players, style.tactic()).slot_of(tired) is none
}

fn roles(tactic: Tactic) -> List<Str> {
  List.filled_by(side_size, slot => position_for(tactic, slot).short)
}

fn roles_in(style: Style) -> Text { roles(style.tactic()).join(" ") }

test roles_in {
  :two_banks  => "GK DF DF DF DF MF MF MF MF FW FW"
  :high_press => "GK DF DF DF DF MF MF MF FW FW FW"
  :possession => "GK DF DF DF DF MF DF MF MF FW MF"
  :low_block  => "GK DF DF DF DF DF MF MF MF FW MF"
  :long_ball  => "GK DF DF DF DF MF MF MF MF FW FW"
  :wing_backs => "GK MF DF DF DF MF MF MF MF FW FW"
}

test "from a ready-made style, moving one zone a step back changes nobody else's role" {
  (drawn, phase, slot) = (each(Style.all).tactic(), each(Phase.all), each(0..side_size))
  var tactic = copy drawn
  tactic.move_zone(phase, slot, -1, 0)
  for other in 0..side_size {
    expect other == slot or position_for(tactic, other) == position_for(drawn, other)
  }
}

test "however far the whole team is moved, everybody has the same role" {
  (drawn, way) = (each(Style.all).tactic(), each(i8(-1), 1))
  var tactic = copy drawn
  for phase in Phase.all {
    for _ in 0..tactics.column_count {
      tactic.move_team(phase, way, 0)
      expect roles(tactic) == roles(drawn)
    }
  }
}

// The scout counts on there being a defender.
test "any tactic has one keeper and a defender" (tactic: Tactic) {
  expect roles(tactic).count(role => role == "GK") == 1 and roles(tactic).has("DF")
}
