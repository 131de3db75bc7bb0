// The fixture list and the table.

pub const club_count = 8
pub const games_per_round = club_count / 2
pub const round_count = 2 * (club_count - 1)

pub type ClubId = Int where 0 <= it < club_count
pub type Round = Int where 0 <= it < round_count
pub type Game = Int where 0 <= it < games_per_round

pub data Fixture { home: ClubId, away: ClubId }

pub fn Fixture.involves(self, club: ClubId) -> Bool { @home == club or @away == club }

pub fn Fixture.opponent_of(self, club: ClubId) -> ClubId {
  if @home == club { @away } else { @home }
}

// The last club stays put while the others go round a circle. The second half of the season repeats
// the first, with home and away swapped.
pub fn fixture(round: Round, game: Game) -> Fixture {
  claim result.home != result.away

  circle = club_count - 1
  first = (round + game) % circle
  second = if game == 0 { circle } else { (round + circle - game) % circle }
  is_swapped = (if game == 0 { round % circle } else { game }) % 2 == 1
  if is_swapped == (round < circle) {
    Fixture { home: second, away: first }
  } else {
    Fixture { home: first, away: second }
  }
}

// Which of a round's games a club plays in.
pub fn game_of(round: Round, club: ClubId) -> Game {
  claim never panics
  claim every game in 0..games_per_round { fixture(round, game).involves(club) == (game == result) }

  for game in 0..games_per_round - 1 {
    if fixture(round, game).involves(club) { return game }
  }

  games_per_round - 1
}

// Each club is at home to each other club exactly once.
pub proof fn hosts_everyone_once(home: ClubId, away: ClubId) {
  require home != away
  claim any round in 0..round_count, game in 0..games_per_round {
    fixture(round, game) == Fixture { home, away }
  }
}

pub proof fn no_fixture_repeats(round: Round, game: Game, other_round: Round, other_game: Game) {
  require fixture(round, game) == fixture(other_round, other_game)
  claim round == other_round and game == other_game
}

pub data Score { fixture: Fixture, home_goals: u16, away_goals: u16 }

// A club's own goals and then its opponent's.
pub fn Score.seen_by(self, club: ClubId) -> (Int, Int) {
  if @fixture.home == club { (@home_goals, @away_goals) } else { (@away_goals, @home_goals) }
}

pub data Standing {
  club: ClubId,
  won: Int = 0,
  drawn: Int = 0,
  lost: Int = 0,
  scored: Int = 0,
  conceded: Int = 0,
}

pub fn Standing.played(self) -> Int { @won + @drawn + @lost }

pub fn Standing.points(self) -> Int { 3 * @won + @drawn }

pub fn Standing.goal_difference(self) -> Int { @scored - @conceded }

spec fn points_from(score: Score, club: ClubId) -> Int {
  margin = Int(score.home_goals) - Int(score.away_goals)
  if score.fixture.home == club {
    if margin > 0 { 3 } else if margin == 0 { 1 } else { 0 }
  } else if score.fixture.away == club {
    if margin < 0 { 3 } else if margin == 0 { 1 } else { 0 }
  } else {
    0
  }
}

spec fn plays_in(score: Score, club: ClubId) -> Bool {
  score.fixture.home == club or score.fixture.away == club
}

spec fn goals_for(score: Score, club: ClubId) -> Int {
  if score.fixture.home == club {
    score.home_goals
  } else if score.fixture.away == club {
    score.away_goals
  } else {
    0
  }
}

spec fn goals_against(score: Score, club: ClubId) -> Int {
  if score.fixture.home == club {
    score.away_goals
  } else if score.fixture.away == club {
    score.home_goals
  } else {
    0
  }
}

// Every column of a club's row is what the scores say.
pub spec fn is_true_row(row: Standing, scores: [Score]) -> Bool {
  row.won == scores.count(score => points_from(score, row.club) == 3)
    and row.drawn == scores.count(score => points_from(score, row.club) == 1)
    and row.lost
      == scores.count(score => plays_in(score, row.club) and points_from(score, row.club) == 0)
    and row.scored == scores.sum(score => goals_for(score, row.club))
    and row.conceded == scores.sum(score => goals_against(score, row.club))
    and row.played() == scores.count(score => plays_in(score, row.club))
    and row.goal_difference() == row.scored - row.conceded
    and row.points() == scores.sum(score => points_from(score, row.club))
}

// Clubs are ranked by points, then goal difference, then goals scored, and then their ids, which
// are in the order of their names.
pub spec fn outranks(upper: Standing, lower: Standing) -> Bool {
  if upper.points() != lower.points() { return upper.points() > lower.points() }
  margin = (upper.scored - upper.conceded) - (lower.scored - lower.conceded)
  if margin != 0 { return margin > 0 }
  if upper.scored != lower.scored { upper.scored > lower.scored } else { upper.club < lower.club }
}

pub fn standing(scores: [Score], club: ClubId) -> Standing {
  claim result.club == club
  claim is_true_row(result, scores)

  var row = Standing { club }
  for score in scores {
    if not score.fixture.involves(club) { continue }
    (ours, theirs) = score.seen_by(club)
    row.scored += ours
    row.conceded += theirs
    if ours > theirs {
      row.won += 1
    } else if ours == theirs {
      row.drawn += 1
    } else {
      row.lost += 1
    }
  }

  row
}

pub fn standings(scores: [Score]) -> List<Standing> {
  claim result.size == club_count
  claim every club in 0..club_count {
    any row in result { row.club == club }
  }

  claim every row in result { is_true_row(row, scores) }
  claim every lower in 0..club_count, upper in 0..lower { outranks(result[upper], result[lower]) }

  // The table adds up: every win is somebody's defeat, and every goal is conceded.
  claim if every score in scores { score.fixture.home != score.fixture.away } {
    result.sum(row => row.won) == result.sum(row => row.lost)
      and result.sum(row => row.scored) == result.sum(row => row.conceded)
  }

  var rows = List.filled_by(club_count, club => standing(scores, club))
  proof adds_up(rows, scores)
  rows.sort_by(row => (-row.points(), -row.goal_difference(), -row.scored, row.club))
  rows
}

// Each match gives one club what it takes from another, so the columns can be added match by match.
proof fn adds_up(rows: [Standing], scores: [Score]) {
  require rows.size == club_count
  require every at, row in rows { row.club == at and is_true_row(row, scores) }
  claim if every score in scores { score.fixture.home != score.fixture.away } {
    rows.sum(row => row.won) == rows.sum(row => row.lost)
      and rows.sum(row => row.scored) == rows.sum(row => row.conceded)
  }

  if every score in scores { score.fixture.home != score.fixture.away } {
    prove every score in scores {
      rows.sum(row => lead(score, row.club)) == 0
        and rows.sum(row => lead(score, row.club).sign()) == 0
    } by {
      cancels_out(rows, score)
    }

    prove every row in rows {
      row.scored - row.conceded == scores.sum(score => lead(score, row.club))
    }

    prove every row in rows {
      row.won - row.lost == scores.sum(score => lead(score, row.club).sign())
    }

    sum_by_rows_or_columns(
      rows,
      scores,
      (row, score) => lead(score, row.club).sign(),
      row => row.won - row.lost,
      _ => 0,
    )
    sum_by_rows_or_columns(
      rows,
      scores,
      (row, score) => lead(score, row.club),
      row => row.scored - row.conceded,
      _ => 0,
    )
  }
}

spec fn lead(score: Score, club: ClubId) -> Int {
  goals_for(score, club) - goals_against(score, club)
}

proof fn cancels_out(rows: [Standing], score: Score) {
  require rows.size == club_count, score.fixture.home != score.fixture.away
  require every at, row in rows { row.club == at }
  claim rows.sum(row => lead(score, row.club)) == 0
  claim rows.sum(row => lead(score, row.club).sign()) == 0

  prove rows == [rows[0], rows[1], rows[2], rows[3], rows[4], rows[5], rows[6], rows[7]]
}
