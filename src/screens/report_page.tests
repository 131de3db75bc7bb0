import /src/engine/engine { Incident }
import /src/tactics { Tactic, Zone }
import /src/tally { Goal }
import ./commentary

// The first match of the season, in which only the home side scored.
fn home_win(season: Season, goals: List<Goal>) -> Report {
  Report {
    fixture: league.fixture(0, 0),
    tallies: [Tally { goals }, Tally {}],
    tactics: [season.tactic(); 2],
  }
}

test "the report and the commentary put an own goal down to the other side's man" {
  var season = Season.new(1, 0)
  season.kick_off()
  game = season.live else panic("it has kicked off")
  report = home_win(season, [Goal { minute: 7, scorer: 3, is_own_goal: true }])
  name = season.camps[report.fixture.away].players[3].name
  expect scorers(season, report, report.fixture.home) == "{name} 7' og"

  incident = Incident { tick: 0, side: :home, what: :own_goal(3) }
  expect commentary.describe(game, report.fixture, incident).contains("{name} puts it in his own")
}

test "after a rout, the report doesn't pass off some of the scorers as all of them" {
  var season = Season.new(1, 0), frame = Frame.new((80, 22))
  season.set_tactic(Tactic { ..season.tactic(), zones: [[Zone { column: 11, lane: 0 }; 11]; 2] })
  season.finish_round()
  draw(edit frame, paint.whole(frame), season)

  (scored, conceded) = season.reports_of(0)[0].score().seen_by(0)
  expect conceded > 6
  listed = frame.text().count("' ") + frame.text().count("',") + frame.text().count("'\n")
  expect listed == scored + conceded or frame.text().contains("…")
}
