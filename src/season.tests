import crc
import ./styles { Style }

test "a match ends the same whether it's skipped, watched in part or watched to the end" (
  seed: u64,
  user: ClubId,
  ticks: u16,
) {
  set_time_limit(120s)
  var skipped = Season.new(seed, user)
  var watched = copy skipped
  skipped.finish_round()

  watched.kick_off()
  for _ in 0..ticks { watched.step() }
  watched.finish_round()
  expect watched == skipped
}

test "the score that I watched is the one in the table" {
  var season = Season.new(7, each(0, 5))
  us = season.user_side()
  season.kick_off()
  for _ in 0..6000 { season.step() }
  game = season.live else panic("the match is still on the screen")
  season.finish_round()

  row = season.standings()[season.place_of(season.user) - 1]
  expect game.is_over() and (row.scored, row.conceded) == (game.goals(us), game.goals(us.other()))
}

test "a match between two rivals doesn't depend on which other club I coach" {
  var first = Season.new(3, league.fixture(0, 0).home)
  var second = Season.new(3, league.fixture(0, 1).away)
  first.finish_round()
  second.finish_round()
  expect first.rounds[0][2] == second.rounds[0][2] and first.rounds[0][3] == second.rounds[0][3]
}

test "a whole season is played, and players who never rest get tired" {
  set_time_limit(120s)
  var season = Season.new(11, 1)
  for _ in 0..round_count + 2 { season.finish_round() }
  season.kick_off()
  expect season.round() is none and season.live is none
  expect season.standings().all(row => row.played() == round_count)

  starters = season.eleven().players[1..]
  expect starters.sum(id => season.fitness(id)) < 10 * 80
  for id in 0..squad.squad_size {
    expect season.eleven().slot_of(id) is not none or season.fitness(id) == 100
  }
}

test "a tactic that's set during a match is kept, and a substitution isn't" {
  var season = Season.new(1, 0)
  starters = season.eleven()
  reserve = List
      .filled_by(squad.squad_size, id => id)
      .first_where(id => starters.slot_of(id) is none)
    else panic("there's a bench")
  season.kick_off()
  season.set_tactic(Style.low_block.tactic())
  season.put_player(4, reserve)
  expect season.live is some(game)
    and game.team(season.user_side()).tactic == Style.low_block.tactic()
  expect season.eleven().players[4] == reserve

  for _ in 0..6000 { season.step() }
  at_full_time = season.fitness(reserve)
  expect at_full_time < 90 and season.fitness(starters.players[4]) == 100

  season.finish_round()
  expect season.tactic() == Style.low_block.tactic() and season.eleven() == starters
  expect season.fitness(reserve)
    == squad.fitness_after_rest(at_full_time, season.camps[0].players[reserve].rating(:stamina))
}

test "a studious coach counters my last tactic, and copies a home-made one that keeps winning" {
  studious = 2
  user = league.fixture(2, league.game_of(2, studious)).opponent_of(studious)
  (is_home_made, is_winning) = (each(false, true), each(false, true))
  var season = Season.new(1, user), tactic = Style.high_press.tactic()
  if is_home_made { tactic.move_zone(:with_ball, 9, 1, 0) }
  season.set_tactic(tactic)
  for round in 0..2 {
    season.finish_round()
    edit report = season.rounds[round][league.game_of(round, user)]
    winner = if is_winning {
      side_of(report.fixture, user)
    } else {
      side_of(report.fixture, user).other()
    }

    report.tallies[Int(winner)].goals.grow_by(20, tally.Goal { minute: 1, scorer: 9 })
  }

  season.set_tactic(Style.low_block.tactic())
  season.prepare_rivals()
  expect season.camps[studious].tactic
    == if is_home_made and is_winning { tactic } else { Style.long_ball.tactic() }
}

test "a studious coach goes by the tactic that a rival ended his match with, as he does by mine" {
  (studious, restless) = (2, 4)
  round = List
      .filled_by(round_count - 1, at => at)
      .first_where(
        at => league.fixture(at + 1, league.game_of(at + 1, studious)).involves(restless)
      )
    else panic("they meet")
  user = league.fixture(round, league.game_of(round, restless)).opponent_of(restless)
  var season = Season.new(1, user)
  for _ in 0..round { season.finish_round() }

  // He starts in a 4-4-2, and ends in a deep block, as he would with a lead.
  season.kick_off()
  theirs = season.user_side().other()
  if edit season.live is some(game) {
    game.play_to_end()
    game.set_tactic(theirs, Style.low_block.tactic())
  }

  season.finish_round()
  expect season.camps[studious].tactic == Style.possession.tactic()
}

test "an own goal counts in the table, and for none of the club's players" {
  var season = Season.new(1, 0)
  season.finish_round()
  season.rounds[0][0].tallies[0].goals = [tally.Goal { minute: 1, scorer: 3, is_own_goal: true }]
  expect season.standings()[season.place_of(0) - 1].scored == 1
  expect season.goals_by_player(0).sum() == 0
}

// The checksums are from the release before the playbook. A change to the simulation changes them.
test "with no standing orders, a whole season plays out as it did before there were any" {
  set_time_limit(120s)
  (seed, user, has_assistant, checksum) = each((3, 2, false, 3583406616), (4, 7, true, 2474776674))
  var season = Season.new(u64(seed), user), text = ""
  if has_assistant { season.toggle_assistant() }
  for _ in 0..round_count { season.finish_round() }
  for reports in season.rounds {
    for report in reports { text.add("{report.tallies} {report.tactics}") }
  }

  expect crc.crc32(0, text) == checksum
}
