fn result_of(home: ClubId, away: ClubId, home_goals: u16, away_goals: u16) -> Score {
  Score { fixture: Fixture { home, away }, home_goals, away_goals }
}

test "ties are broken by goal difference, and then by goals scored" {
  rows = standings([
    result_of(0, 1, 1, 0),
    result_of(3, 2, 1, 2),
    result_of(4, 5, 2, 0),
    result_of(6, 7, 1, 1),
  ])
  expect rows.map(row => row.club) == [4, 2, 0, 6, 7, 3, 1, 5]
  expect rows[1] == Standing { club: 2, won: 1, scored: 2, conceded: 1 }
}

test "every win is somebody's defeat, and every goal is conceded" (goals: List<(u8, u8)>) {
  var scores = List<Score>()
  for at, (home_goals, away_goals) in goals.first_items(round_count * games_per_round) {
    scores.push(Score {
      fixture: fixture(at / games_per_round, at % games_per_round),
      home_goals,
      away_goals,
    })
  }

  rows = standings(scores)
  expect rows.sum(row => row.won) == rows.sum(row => row.lost)
  expect rows.sum(row => row.goal_difference()) == 0
  expect rows.sum(row => row.played()) == 2 * scores.size
}

test "nobody plays more than three in a row at home or away" {
  club = each(0..club_count)
  venues = List
    .filled_by(round_count, round => if fixture(round, game_of(round, club)).home == club {
      "H"
    } else {
      "A"
    })
    .join("")
  expect not venues.contains("HHHH") and not venues.contains("AAAA")
}
