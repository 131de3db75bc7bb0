// A league season: the clubs as they stand, the matches so far, and the one that's under way.
import bytes { Bytes }
import random
import ./fixed
import ./clubs
import ./coach
import ./engine/engine { Bench, Match, Side, Switch }
import ./league {
  ClubId, Fixture, Game, Round, Score, Standing, club_count, games_per_round, round_count,
}
import ./lineup { Change, Eleven }
import ./playbook { Name, Playbook }
import ./selection
import ./squad { Percent, PlayerId, Squad }
import ./tactics { Slot, Tactic }
import ./tally { Tally }
import ./team { Team }

// A club between matches.
pub data Camp { players: Squad, eleven: Eleven, tactic: Tactic }

// A finished match, and the tactics that a studious coach will go by. Each pair has the home side
// first.
pub data Report {
  fixture: Fixture,
  tallies: [Tally; 2],
  tactics: [Tactic; 2],

  // The user's, if he played in it.
  switches: List<Switch> = [],
}

spec fn is_score_of(score: Score, report: Report) -> Bool {
  score.fixture == report.fixture
    and score.home_goals == report.tallies[0].goals.size
    and score.away_goals == report.tallies[1].goals.size
}

pub fn Report.score(self) -> Score {
  claim is_score_of(result, self)

  Score {
    fixture: @fixture,
    home_goals: u16(@tallies[0].goals.size),
    away_goals: u16(@tallies[1].goals.size),
  }
}

pub fn Report.tally_of(self, club: ClubId) -> read Tally { @tallies[Int(side_of(@fixture, club))] }

pub fn side_of(fixture: Fixture, club: ClubId) -> Side {
  if fixture.home == club { :home } else { :away }
}

pub type Season {
  seed: u64,
  pub readonly user: ClubId,
  pub readonly camps: [Camp; club_count],
  pub readonly rounds: List<[Report; games_per_round]> = [],

  // The user's match, from kick-off until the round is finished.
  pub readonly live: Match? = none,
  pub readonly has_assistant: Bool = false,
  pub readonly playbook: Playbook = playbook.empty,
}
  claim @rounds.size <= round_count
  claim @live is none or @rounds.size < round_count

  // Each round's results are for its own fixtures, and once they're in they stand.
  claim every round, reports in @rounds {
    every game in 0..games_per_round { reports[game].fixture == league.fixture(round, game) }
  }
  claim every method {
    @rounds.size >= old @rounds.size and identical(@rounds[..old @rounds.size], (old @rounds)[..])
  }
  // Until the round ends, nothing restarts my match or gives a substitution back.
  claim every method except [finish_round, record, prepare_rivals] {
    if old @live is some(before) {
      @live is some(game)
        and game.tick >= before.tick
        and every at in 0..2 { before.teams[at].sheet.leads_to(game.teams[at].sheet) }
    }
  }
  // No match, and nothing on the board, alters a saved plan or a standing order.
  claim every method except [set_playbook] { identical(@playbook, old @playbook) }
  // My own tactic changes only by my hand.
  claim every method except [set_tactic] { @camps[@user].tactic == old @camps[@user].tactic }

pub Season is Bytes

pub fn Season.new(seed: u64, user: ClubId, take book: Playbook = playbook.empty) -> Season {
  var rng = random.new(seed)
  camps = fixed.map(clubs.all, club => {
    var players = squad.invent(edit rng, club.level)
    for edit player in players {
      player.ratings[Int(club.forte)] = min(player.rating(club.forte) + 2, 20)
    }

    tactic = club.favorite.tactic()
    Camp { players, eleven: selection.best_eleven(players, tactic), tactic }
  })

  Season { seed, user, camps, playbook: book }
}

// A seed for the season after this one.
pub fn Season.next_seed(self) -> u64 { @seed_for(round_count * games_per_round) }

// A seed for each match. Stream 0 made the squads.
fn Season.seed_for(self, number: Int) -> u64 {
  var rng = random.stream(@seed, 1 + number)
  rng.next()
}

// The round that's under way or comes next, or none once the season is over.
pub fn Season.round(self) -> Round? { Round.of(@rounds.size) }

pub fn Season.next_fixture(self) -> Fixture? {
  round = try @round()
  league.fixture(round, league.game_of(round, @user))
}

// The user's side in the current or next match.
pub fn Season.user_side(self) -> Side {
  claim if @next_fixture() is some(fixture) {
    @user == if result is :home { fixture.home } else { fixture.away }
  }

  if @next_fixture() is some(fixture) { side_of(fixture, @user) } else { :home }
}

// The score of every finished match, once each.
fn Season.scores(self) -> List<Score> {
  claim result.size == @rounds.size * games_per_round
  claim every round in 0..@rounds.size, game in 0..games_per_round {
    is_score_of(result[round * games_per_round + game], @rounds[round][game])
  }

  List.filled_by(
    @rounds.size * games_per_round,
    at => @rounds[at / games_per_round][at % games_per_round].score(),
  )
}

pub fn Season.standings(self) -> List<Standing> {
  claim result.size == club_count
  claim every row in result { league.is_true_row(row, @scores()) }
  claim every lower in 0..club_count, upper in 0..lower {
    league.outranks(result[upper], result[lower])
  }

  league.standings(@scores())
}

pub fn Season.place_of(self, club: ClubId) -> Int {
  1 + (@standings().find_where(row => row.club == club) else panic("every club is in the table"))
}

// A club's matches, from the first to the latest.
pub fn Season.reports_of(self, club: ClubId) -> List<Report> {
  @rounds.flat_map(reports => reports.filter(report => report.fixture.involves(club)))
}

pub fn Season.goals_by_player(self, club: ClubId) -> [Int; squad.squad_size] {
  var goals = [0; squad.squad_size]
  for report in @reports_of(club) {
    for goal in report.tally_of(club).goals {
      if not goal.is_own_goal { goals[goal.scorer] += 1 }
    }
  }

  goals
}

// A club as it is now. If it's in the user's match, that's its tactic, men and legs on the pitch.
pub fn Season.camp_now(self, club: ClubId) -> Camp {
  var camp = copy @camps[club]
  if @live is some(game) and @next_fixture() is some(fixture) and fixture.involves(club) {
    side = game.team(side_of(fixture, club))
    (camp.eleven, camp.tactic) = (side.sheet.eleven, side.tactic)
    for id in 0..squad.squad_size { camp.players[id].fitness = side.fitness(id) }
  }

  camp
}

fn Season.bench_of(self, club: ClubId) -> Bench {
  if club != @user { return :coach(clubs.all[club].temperament) }
  if @has_assistant { :assistant } else { :user }
}

// A side is a club's own players, eleven and tactic, with no goals and all of its substitutions.
spec fn is_sent_out(game: Match, at: Int, camp: Camp) -> Bool {
  side = game.teams[at]
  side.players == camp.players
    and side.sheet.eleven == camp.eleven
    and game.own_tactic(at) == camp.tactic
    and side.sheet.withdrawn.is_empty()
    and side.tally.goals.is_empty()
}

spec fn Season.is_users_bench(self, bench: Bench) -> Bool {
  if @has_assistant { bench is :assistant } else { bench is :user }
}

// Every match of the league starts here. Its dice depend only on the seed and on which match it is,
// so nothing that the user looks at, and no other match, can change them.
fn Season.new_match(self, round: Round, game: Game) -> Match {
  claim is_sent_out(result, 0, @camps[league.fixture(round, game).home])
  claim is_sent_out(result, 1, @camps[league.fixture(round, game).away])
  claim if league.fixture(round, game).home == @user { @is_users_bench(result.benches[0]) }
  claim if league.fixture(round, game).away == @user { @is_users_bench(result.benches[1]) }

  // My side has my playbook, and follows it from the start. No rival has one.
  claim result.is_as_ordered()
  claim if result.sideline is some(sideline) {
    identical(sideline.book, @playbook)
      and @user
        == if sideline.side is :home {
          league.fixture(round, game).home
        } else {
          league.fixture(round, game).away
        }
  } else {
    league.fixture(round, game).home != @user and league.fixture(round, game).away != @user
  }

  fixture = league.fixture(round, game)
  (home, away) = (@camps[fixture.home], @camps[fixture.away])
  var started = Match.new(
    Team.new(home.players, home.eleven, home.tactic),
    Team.new(away.players, away.eleven, away.tactic),
    @seed_for(round * games_per_round + game),
    if fixture.involves(@user) { (side_of(fixture, @user), @playbook) } else { none },
  )
  started.set_bench(:home, @bench_of(fixture.home))
  started.set_bench(:away, @bench_of(fixture.away))
  started
}

// One of this round's matches as it stands. Only the user's can have got beyond its kick-off.
fn Season.match_of(self, round: Round, game: Game) -> Match {
  if game == league.game_of(round, @user) and @live is some(live) { return live }
  @new_match(round, game)
}

// Where a season is heading: all that's in it but the user's match, and how that match would end.
// Watching moves the match along, and leaves this as it was.
pub spec fn Season.course(self) -> (Season, Match?) {
  round = @round() else return (self, none)
  (Season { ..self, live: none }, @match_of(round, league.game_of(round, @user)).ending())
}

// Only claims use this. It's the season after the round is skipped from here.
pub fn Season.skipped(self) -> Season? {
  var next = copy self
  next.finish_round()
  next
}

// Two seasons that are on the same course are the same in every way once the round is over.
pub proof fn the_course_decides(a: Season, b: Season) {
  require identical(a.course(), b.course())
  claim if a.skipped() returns some(after_a) and b.skipped() returns some(after_b) {
    identical(after_a, after_b)
  }

  if a.round() is some(round) {
    prove every game in 0..games_per_round {
      identical(a.match_of(round, game).ending(), b.match_of(round, game).ending())
    }
  }
}

// Starts the user's next match, unless it has started or the season is over.
pub fn Season.kick_off(edit self) {
  claim identical(@course(), (old self).course())
  claim (@live is none) == (@round() is none)
  claim old @live is none or identical(self, old self)

  round = @round() else return
  if @live is none { @live = @new_match(round, league.game_of(round, @user)) }
}

pub fn Season.aim_old_shot(edit self) {
  if edit @live is some(game) { game.aim_old_shot() }
}

// Plays one tick of the user's match.
pub fn Season.step(edit self) {
  claim identical(@course(), (old self).course())
  claim if old @live is some(before) { identical(@live, before.a_tick_later()) }

  if edit @live is some(game) { game.step() }
}

// A report has the goals, figures, switches and main tactics that a match ends with, the right way
// round.
spec fn is_report_of(report: Report, game: Match) -> Bool {
  game.ending() is some(end)
    and identical(report.tallies[0], end.teams[0].tally)
    and identical(report.tallies[1], end.teams[1].tally)
    and report.tactics[0] == end.main_tactic(:home)
    and report.tactics[1] == end.main_tactic(:away)
    and report.switches == end.switches()
}

// Plays whatever is left of the user's match, and the round's other matches, and lets a week pass.
pub fn Season.finish_round(edit self) {
  spec played = old @rounds.size
  claim @live is none and @rounds.size == min(played + 1, round_count)

  // Earlier results stand, and the new ones are for this round's fixtures.
  claim every before in 0..played { identical(@rounds[before], (old @rounds)[before]) }
  claim if played < round_count {
    every game in 0..games_per_round {
      @rounds[played][game].fixture == league.fixture(played, game)
    }
  }

  // Each result is how that match ends, whether or not anybody was watching.
  claim if played < round_count {
    every game in 0..games_per_round {
      is_report_of(@rounds[played][game], (old self).match_of(played, game))
    }
  }

  // Mine is the end of the very match that was on the screen, with all the changes that I made in
  // it.
  claim if old @live is some(watched) {
    is_report_of(@rounds[played][league.game_of(played, @user)], watched)
  }

  round = @round() else return
  games = @play_out(round)
  @live = none
  @record(round, games)
}

fn Season.play_out(self, round: Round) -> [Match; games_per_round] {
  claim every game in 0..games_per_round {
    @match_of(round, game).ending() is some(end) and identical(result[game], end)
  }

  fixed.filled_by(game => {
    var played = @match_of(round, game)
    played.play_to_end()
    played
  })
}

fn Season.record(edit self, round: Round, games: [Match; games_per_round]) {
  proved require round == @rounds.size and @live is none

  reports: [Report; games_per_round] = fixed.filled_by(game => Report {
    fixture: league.fixture(round, game),
    tallies: fixed.map(games[game].teams, side => side.tally),
    tactics: [games[game].main_tactic(:home), games[game].main_tactic(:away)],
    switches: games[game].switches(),
  })

  for game, report in reports {
    rest(edit @camps[report.fixture.home], games[game].team(:home))
    rest(edit @camps[report.fixture.away], games[game].team(:away))
  }

  @rounds.push(reports)
  @prepare_rivals()
}

fn rest(edit camp: Camp, side: Team) {
  for id in 0..squad.squad_size {
    edit player = camp.players[id]
    player.fitness = squad.fitness_after_rest(side.fitness(id), player.rating(:stamina))
  }
}

// Each rival coach picks his tactic and his team for the next round.
fn Season.prepare_rivals(edit self) {
  round = @round() else return
  for club in 0..club_count {
    if club == @user { continue }
    if clubs.all[club].temperament is :studious {
      opponent = league.fixture(round, league.game_of(round, club)).opponent_of(club)
      @camps[club].tactic = @answer_to(opponent)
    } else {
      // A season that an older release saved may have his style as it used to be drawn.
      @camps[club].tactic = clubs.all[club].favorite.tactic()
    }

    edit camp = @camps[club]
    camp.eleven = selection.best_eleven(camp.players, camp.tactic)
  }
}

// A studious coach goes by a club's last two matches, and never sees its plans for the next.
fn Season.answer_to(self, club: ClubId) -> Tactic {
  reports = @reports_of(club)
  latest = reports.last() else panic("a round has been played")
  keeps_winning = reports.size >= 2 and reports.last_items(2).all(report => {
    (scored, conceded) = report.score().seen_by(club)
    scored > conceded
  })

  coach.answer(latest.tactics[Int(side_of(latest.fixture, club))], keeps_winning)
}

// The user's changes by hand. These apply at once during a match, and otherwise to the next one.

// What's on the tactics board: what we're playing, or between matches the user's own tactic.
pub fn Season.tactic(self) -> read Tactic {
  if @live is some(game) { game.team(@user_side()).tactic } else { @camps[@user].tactic }
}

// The plan that we're playing, if an order called for one.
pub fn Season.plan(self) -> Name? { (try @live).plan() }

pub fn Season.switch_count(self) -> Size {
  if @live is some(game) { game.switches().size } else { 0 }
}

// The user's figures for the match in progress, or else for the last one.
pub fn Season.latest_tally(self) -> Tally? {
  if @live is some(game) { return game.team(@user_side()).tally }
  reports = @reports_of(@user)
  (try reports.last()).tally_of(@user)
}

// A change to the user's own tactic outlasts the match. One to a plan that he's playing doesn't.
pub fn Season.set_tactic(edit self, tactic: Tactic) {
  spec ours = Int((old self).user_side())
  claim @camps[@user].tactic
    == if (old self).plan() is none { tactic } else { old @camps[@user].tactic }

  claim @camps[@user].eleven == old @camps[@user].eleven and @eleven() == (old self).eleven()

  // In a match it's my side that gets the tactic, and the other side is left alone.
  claim if old @live is some(before) {
    @live is some(game)
      and game.teams[ours].tactic == tactic
      and identical(game.teams[1 - ours], before.teams[1 - ours])
  }

  side = @user_side()
  if @plan() is none { @camps[@user].tactic = tactic }
  if edit @live is some(game) { game.set_tactic(side, tactic) }
}

pub fn Season.set_playbook(edit self, book: Playbook) {
  claim identical(@playbook, book)

  // It's my side that gets it, if the match is from before there was a playbook.
  claim if old @live is some(before) {
    @live is some(game)
      and game.sideline?.side == (before.sideline?.side else (old self).user_side())
  }

  claim if @live is some(game) {
    game.sideline is some(sideline) and identical(sideline.book, book)
  }

  side = @user_side()
  @playbook = book
  if edit @live is some(game) { game.set_playbook(side, book) }
}

pub fn Season.eleven(self) -> Eleven {
  if @live is some(game) { game.team(@user_side()).sheet.eleven } else { @camps[@user].eleven }
}

pub fn Season.fitness(self, player: PlayerId) -> Percent {
  if @live is some(game) {
    game.team(@user_side()).fitness(player)
  } else {
    @camps[@user].players[player].fitness
  }
}

// Nothing has changed but the eleven that the user starts with, and the match that's under way.
pub spec fn Season.differs_in_team(self, before: Season) -> Bool {
  var camps = copy before.camps
  camps[@user].eleven = @camps[@user].eleven
  identical((@seed, @user, @camps, @rounds), (before.seed, before.user, camps, before.rounds))
    and identical((@has_assistant, @playbook), (before.has_assistant, before.playbook))
    and (@live is none) == (before.live is none)
}

// A substitution doesn't change who starts the next match.
pub fn Season.put_player(edit self, slot: Slot, player: PlayerId) {
  claim if succeeds { @eleven().players[slot] == player }
  claim old @live is none or identical(@camps, old @camps)
  claim if old @live is some(before) and (old self).eleven().players.has(player) {
    @live is some(game) and game.differs_in_roles(before, (old self).user_side())
  }

  side = @user_side()
  if edit @live is some(game) {
    game.put_player(side, slot, player)
  } else {
    @camps[@user].eleven.pick(slot, player)
  }
}

pub fn Season.pick_best_eleven(edit self) {
  edit camp = @camps[@user]
  camp.eleven = selection.best_eleven(camp.players, camp.tactic)
}

// Takes back the latest of the user's changes in this round. In a match, its players get their
// roles back where they stand.
pub fn Season.take_back(edit self, change: Change) {
  claim @differs_in_team(old self)
  claim fails == (@live is not none and change.obstacle((old self).eleven()) is not none)
  claim @camps[@user].eleven
    == if fails or change.is_in_match { old @camps[@user].eleven } else { change.before }
  claim if fails { identical(self, old self) }
  claim if succeeds
      and (old self).eleven() == change.after
      and (@live is not none or not change.is_in_match) {
    @eleven() == change.before
  }

  // In a match it brings nobody on or off, and moves nobody.
  claim if old @live is some(before) {
    @live is some(game) and game.differs_in_roles(before, (old self).user_side())
  }

  side = @user_side()
  if edit @live is some(game) { game.take_back(side, change) }
  if not change.is_in_match { @camps[@user].eleven = change.before }
}

pub fn Season.toggle_assistant(edit self) {
  claim @has_assistant != old @has_assistant
  claim if @live is some(game) { @is_users_bench(game.benches[Int(@user_side())]) }

  @has_assistant = not @has_assistant
  (side, bench) = (@user_side(), @bench_of(@user))
  if edit @live is some(game) { game.set_bench(side, bench) }
}
