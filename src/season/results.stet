// The finished matches, and the table and figures that come from them.
part of season

// A finished match, and the tactics that a studious coach will go by. Each pair has the home side
// first.
pub data Report {
  fixture: Fixture,
  tallies: [Tally; 2],
  tactics: [Tactic; 2],

  // The user's, if he played in it.
  switches: List<Switch> = [],
}

spec fn is_score_of(score: Score, report: Report) -> Bool {
  score.fixture == report.fixture
    and score.home_goals == report.tallies[0].goals.size
    and score.away_goals == report.tallies[1].goals.size
}

pub fn Report.score(self) -> Score {
  claim is_score_of(result, self)

  Score {
    fixture: @fixture,
    home_goals: u16(@tallies[0].goals.size),
    away_goals: u16(@tallies[1].goals.size),
  }
}

pub fn Report.tally_of(self, club: ClubId) -> read Tally { @tallies[Int(side_of(@fixture, club))] }

// The score of every finished match, once each.
fn Season.scores(self) -> List<Score> {
  claim result.size == @rounds.size * games_per_round
  claim every round in 0..@rounds.size, game in 0..games_per_round {
    is_score_of(result[round * games_per_round + game], @rounds[round][game])
  }

  List.filled_by(
    @rounds.size * games_per_round,
    at => @rounds[at / games_per_round][at % games_per_round].score(),
  )
}

pub fn Season.standings(self) -> List<Standing> {
  claim result.size == club_count
  claim every row in result { league.is_true_row(row, @scores()) }
  claim every lower in 0..club_count, upper in 0..lower {
    league.outranks(result[upper], result[lower])
  }

  league.standings(@scores())
}

pub fn Season.place_of(self, club: ClubId) -> Int {
  1 + (@standings().find_where(row => row.club == club) else panic("every club is in the table"))
}

// A club's matches, from the first to the latest.
pub fn Season.reports_of(self, club: ClubId) -> List<Report> {
  @rounds.flat_map(reports => reports.filter(report => report.fixture.involves(club)))
}

pub fn Season.goals_by_player(self, club: ClubId) -> [Int; squad.squad_size] {
  var goals = [0; squad.squad_size]
  for report in @reports_of(club) {
    for goal in report.tally_of(club).goals {
      if not goal.is_own_goal { goals[goal.scorer] += 1 }
    }
  }

  goals
}

// The user's figures for the match in progress, or else for the last one.
pub fn Season.latest_tally(self) -> Tally? {
  if @live is some(game) { return game.team(@user_side()).tally }
  reports = @reports_of(@user)
  (try reports.last()).tally_of(@user)
}
