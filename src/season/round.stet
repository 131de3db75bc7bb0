// Playing a round: starting its matches, moving the user's along, and recording how they end.
part of season

fn Season.bench_of(self, club: ClubId) -> Bench {
  if club != @user { return :coach(clubs.all[club].temperament) }
  if @has_assistant { :assistant } else { :user }
}

// A side is a club's own players, eleven and tactic, with no goals and all of its substitutions.
spec fn is_sent_out(game: Match, at: Int, camp: Camp) -> Bool {
  side = game.teams[at]
  side.players == camp.players
    and side.sheet.eleven == camp.eleven
    and game.own_tactic(at) == camp.tactic
    and side.sheet.withdrawn.is_empty()
    and side.tally.goals.is_empty()
}

spec fn Season.is_users_bench(self, bench: Bench) -> Bool {
  if @has_assistant { bench is :assistant } else { bench is :user }
}

// Every match of the league starts here. Its dice depend only on the seed and on which match it is,
// so nothing that the user looks at, and no other match, can change them.
fn Season.new_match(self, round: Round, game: Game) -> Match {
  claim is_sent_out(result, 0, @camps[league.fixture(round, game).home])
  claim is_sent_out(result, 1, @camps[league.fixture(round, game).away])
  claim if league.fixture(round, game).home == @user { @is_users_bench(result.benches[0]) }
  claim if league.fixture(round, game).away == @user { @is_users_bench(result.benches[1]) }

  // My side has my playbook, and follows it from the start. No rival has one.
  claim result.is_as_ordered()
  claim if result.sideline is some(sideline) {
    identical(sideline.book, @playbook)
      and @user
        == if sideline.side is :home {
          league.fixture(round, game).home
        } else {
          league.fixture(round, game).away
        }
  } else {
    league.fixture(round, game).home != @user and league.fixture(round, game).away != @user
  }

  fixture = league.fixture(round, game)
  (home, away) = (@camps[fixture.home], @camps[fixture.away])
  var started = Match.new(
    Team.new(home.players, home.eleven, home.tactic),
    Team.new(away.players, away.eleven, away.tactic),
    @seed_for(round * games_per_round + game),
    if fixture.involves(@user) { (side_of(fixture, @user), @playbook) } else { none },
  )
  started.set_bench(:home, @bench_of(fixture.home))
  started.set_bench(:away, @bench_of(fixture.away))
  started
}

// One of this round's matches as it stands. Only the user's can have got beyond its kick-off.
fn Season.match_of(self, round: Round, game: Game) -> Match {
  if game == league.game_of(round, @user) and @live is some(live) { return live }
  @new_match(round, game)
}

// Where a season is heading: all that's in it but the user's match, and how that match would end.
// Watching moves the match along, and leaves this as it was.
pub spec fn Season.course(self) -> (Season, Match?) {
  round = @round() else return (self, none)
  (Season { ..self, live: none }, @match_of(round, league.game_of(round, @user)).ending())
}

// Only claims use this. It's the season after the round is skipped from here.
pub fn Season.skipped(self) -> Season? {
  var next = copy self
  next.finish_round()
  next
}

// Two seasons that are on the same course are the same in every way once the round is over.
pub proof fn the_course_decides(a: Season, b: Season) {
  require identical(a.course(), b.course())
  claim if a.skipped() returns some(after_a) and b.skipped() returns some(after_b) {
    identical(after_a, after_b)
  }

  if a.round() is some(round) {
    prove every game in 0..games_per_round {
      identical(a.match_of(round, game).ending(), b.match_of(round, game).ending())
    }
  }
}

// Starts the user's next match, unless it has started or the season is over.
pub fn Season.kick_off(edit self) {
  claim identical(@course(), (old self).course())
  claim (@live is none) == (@round() is none)
  claim old @live is none or identical(self, old self)

  round = @round() else return
  if @live is none { @live = @new_match(round, league.game_of(round, @user)) }
}

pub fn Season.aim_old_shot(edit self) {
  if edit @live is some(game) { game.aim_old_shot() }
}

// Plays one tick of the user's match.
pub fn Season.step(edit self) {
  claim identical(@course(), (old self).course())
  claim if old @live is some(before) { identical(@live, before.a_tick_later()) }

  if edit @live is some(game) { game.step() }
}

// A report has the goals, figures, switches and main tactics that a match ends with, the right way
// round.
spec fn is_report_of(report: Report, game: Match) -> Bool {
  game.ending() is some(end)
    and identical(report.tallies[0], end.teams[0].tally)
    and identical(report.tallies[1], end.teams[1].tally)
    and report.tactics[0] == end.main_tactic(:home)
    and report.tactics[1] == end.main_tactic(:away)
    and report.switches == end.switches()
}

// Plays whatever is left of the user's match, and the round's other matches, and lets a week pass.
pub fn Season.finish_round(edit self) {
  spec played = old @rounds.size
  claim @live is none and @rounds.size == min(played + 1, round_count)

  // Each result is how that match ends, whether or not anybody was watching.
  claim if played < round_count {
    every game in 0..games_per_round {
      is_report_of(@rounds[played][game], (old self).match_of(played, game))
    }
  }

  // Mine is the end of the very match that was on the screen, with all the changes that I made in
  // it.
  claim if old @live is some(watched) {
    is_report_of(@rounds[played][league.game_of(played, @user)], watched)
  }

  round = @round() else return
  games = @play_out(round)
  @live = none
  @record(round, games)
}

fn Season.play_out(self, round: Round) -> [Match; games_per_round] {
  claim every game in 0..games_per_round {
    @match_of(round, game).ending() is some(end) and identical(result[game], end)
  }

  fixed.filled_by(game => {
    var played = @match_of(round, game)
    played.play_to_end()
    played
  })
}

fn Season.record(edit self, round: Round, games: [Match; games_per_round]) {
  proved require round == @rounds.size and @live is none

  reports: [Report; games_per_round] = fixed.filled_by(game => Report {
    fixture: league.fixture(round, game),
    tallies: fixed.map(games[game].teams, side => side.tally),
    tactics: [games[game].main_tactic(:home), games[game].main_tactic(:away)],
    switches: games[game].switches(),
  })

  for game, report in reports {
    rest(edit @camps[report.fixture.home], games[game].team(:home))
    rest(edit @camps[report.fixture.away], games[game].team(:away))
  }

  @rounds.push(reports)
  @prepare_rivals()
}

fn rest(edit camp: Camp, side: Team) {
  for id in 0..squad.squad_size {
    edit player = camp.players[id]
    player.fitness = squad.fitness_after_rest(side.fitness(id), player.rating(:stamina))
  }
}
