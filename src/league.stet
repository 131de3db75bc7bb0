// The fixture list and the table.

pub const club_count = 8
pub const games_per_round = club_count / 2
pub const round_count = 2 * (club_count - 1)

pub type ClubId = Int where 0 <= it < club_count
pub type Round = Int where 0 <= it < round_count
pub type Game = Int where 0 <= it < games_per_round

pub data Fixture { home: ClubId, away: ClubId }

pub fn Fixture.involves(self, club: ClubId) -> Bool { @home == club or @away == club }

pub fn Fixture.opponent_of(self, club: ClubId) -> ClubId {
  if @home == club { @away } else { @home }
}

// The last club stays put while the others go round a circle. The second half of the season repeats
// the first, with home and away swapped.
pub fn fixture(round: Round, game: Game) -> Fixture {
  claim result.home != result.away

  circle = club_count - 1
  first = (round + game) % circle
  second = if game == 0 { circle } else { (round + circle - game) % circle }
  is_swapped = (if game == 0 { round % circle } else { game }) % 2 == 1
  if is_swapped == (round < circle) {
    Fixture { home: second, away: first }
  } else {
    Fixture { home: first, away: second }
  }
}

// Which of a round's games a club plays in.
pub fn game_of(round: Round, club: ClubId) -> Game {
  claim never panics
  claim every game in 0..games_per_round { fixture(round, game).involves(club) == (game == result) }

  for game in 0..games_per_round - 1 {
    if fixture(round, game).involves(club) { return game }
  }

  games_per_round - 1
}

// Each club is at home to each other club exactly once.
pub proof fn hosts_everyone_once(home: ClubId, away: ClubId) {
  require home != away
  claim any round in 0..round_count, game in 0..games_per_round {
    fixture(round, game) == Fixture { home, away }
  }
}

pub proof fn no_fixture_repeats(round: Round, game: Game, other_round: Round, other_game: Game) {
  require fixture(round, game) == fixture(other_round, other_game)
  claim round == other_round and game == other_game
}

pub data Score { fixture: Fixture, home_goals: u16, away_goals: u16 }

// A club's own goals and then its opponent's.
pub fn Score.seen_by(self, club: ClubId) -> (Int, Int) {
  if @fixture.home == club { (@home_goals, @away_goals) } else { (@away_goals, @home_goals) }
}

pub data Standing {
  club: ClubId,
  won: Int = 0,
  drawn: Int = 0,
  lost: Int = 0,
  scored: Int = 0,
  conceded: Int = 0,
}

pub fn Standing.played(self) -> Int { @won + @drawn + @lost }

pub fn Standing.points(self) -> Int { 3 * @won + @drawn }

pub fn Standing.goal_difference(self) -> Int { @scored - @conceded }

spec fn points_from(score: Score, club: ClubId) -> Int {
  margin = Int(score.home_goals) - Int(score.away_goals)
  if score.fixture.home == club {
    if margin > 0 { 3 } else if margin == 0 { 1 } else { 0 }
  } else if score.fixture.away == club {
    if margin < 0 { 3 } else if margin == 0 { 1 } else { 0 }
  } else {
    0
  }
}

pub fn standing(scores: [Score], club: ClubId) -> Standing {
  claim result.club == club
  claim result.points() == scores.sum(score => points_from(score, club))
  claim result.won + result.drawn + result.lost
    == scores.count(score => score.fixture.home == club or score.fixture.away == club)

  var row = Standing { club }
  for score in scores {
    if not score.fixture.involves(club) { continue }
    (ours, theirs) = score.seen_by(club)
    row.scored += ours
    row.conceded += theirs
    if ours > theirs {
      row.won += 1
    } else if ours == theirs {
      row.drawn += 1
    } else {
      row.lost += 1
    }
  }

  row
}

// Clubs are ranked by points, then goal difference, then goals scored, and then their ids.
pub fn standings(scores: [Score]) -> List<Standing> {
  claim result.size == club_count
  claim every row in result {
    row.points() == scores.sum(score => points_from(score, row.club))
  }

  claim every club in 0..club_count {
    any row in result { row.club == club }
  }

  // No club is above one that has more points.
  claim every lower in 0..club_count, upper in 0..lower {
    result[upper].points() >= result[lower].points()
  }

  var rows = List.filled_by(club_count, club => standing(scores, club))
  rows.sort_by(row => (-row.points(), -row.goal_difference(), -row.scored))
  rows
}
