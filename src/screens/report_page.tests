import /src/driver
import /src/engine/engine { Incident }
import /src/sample_plans { coach_with, order, wing_traps }
import /src/tactics { Tactic, Zone }
import /src/tally { Goal }
import ./commentary

test "there's no report before the first match" {
  var user = driver.coaching(seed: 3, club: driver.cinder_vale)
  user.press("r")
  expect user.screen().contains("There'll be a report here after your first match.")
}

test "the report follows a match, with its scorers and figures" {
  var user = driver.coaching()
  user.press("xy")
  season = user.career().season
  tally = season.reports_of(0)[0].tally_of(0)
  expect user.screen().contains("{tally.passes} (") and user.screen().contains("Round 1 of 14")
  expect tally.goals.all(goal => user.screen().contains(season.camps[0].players[goal.scorer].name))
}

test "the report says how many of our presses won the ball" {
  var user = driver.coaching(seed: 3, club: driver.cinder_vale)
  user.press("xy")
  expect user.words().contains("Presses won 40 of 82 ")
}

// The first match of the season, in which only the home side scored.
fn home_win(season: Season, goals: List<Goal>) -> Report {
  Report {
    fixture: league.fixture(0, 0),
    tallies: [Tally { goals }, Tally {}],
    tactics: [season.tactic(); 2],
  }
}

test "the report and the commentary put an own goal down to the other side's man" {
  var season = Season.new(1, 0)
  season.kick_off()
  game = season.live else panic("it has kicked off")
  report = home_win(season, [Goal { minute: 7, scorer: 3, is_own_goal: true }])
  name = season.camps[report.fixture.away].players[3].name
  expect scorers(season, report, report.fixture.home) == "{name} 7' og"

  incident = Incident { tick: 0, side: :home, what: :own_goal(3) }
  expect commentary.describe(game, report.fixture, incident).contains("{name} puts it in his own")
}

test "after a rout, the report doesn't pass off some of the scorers as all of them" {
  var season = Season.new(1, 0), frame = Frame.new((80, 22))
  season.set_tactic(Tactic { ..season.tactic(), zones: [[Zone { column: 11, lane: 0 }; 11]; 2] })
  season.finish_round()
  draw(edit frame, paint.whole(frame), season)

  (scored, conceded) = season.reports_of(0)[0].score().seen_by(0)
  expect conceded > 6
  listed = frame.text().count("' ") + frame.text().count("',") + frame.text().count("'\n")
  expect listed == scored + conceded or frame.text().contains("…")
}

test "with no orders, the report lists no switch" {
  var user = coach_with(3, [])
  user.press("xy")
  expect user.screen().contains("Cinder Vale   0 - 1   Foxhollow Town")
  expect user.screen().contains("Novara 67'") and not user.screen().contains("Switches")
}

test "the report lists my switches, and is the same if I watch, or quit while a plan is played" {
  set_time_limit(120s)
  orders = [order(60, :behind, "Chase")]
  var skipper = coach_with(3, orders), watcher = coach_with(3, orders)
  skipper.press("xy")
  expect skipper.screen().contains("Switches") and skipper.screen().contains("67' Chase")

  watcher.play_until(69)
  if each(false, true) { watcher.quit_and_come_back() }
  watcher.press("+++")
  while not watcher.game().is_over() { watcher.wait(1s) }
  watcher.press("\r")
  is_same = watcher.career().season == skipper.career().season
  expect is_same and watcher.screen() == skipper.screen()
  expect watcher.career().season.tactic() == wing_traps
}

test "if my switches don't all fit, the report has the latest, and everything else" {
  (rows, room) = each((24, 6), (26, 12))
  var user = driver.coaching((80, rows))
  user.press("ga0123456789abcdef\r" + driver.down + "\r1" + driver.right + "--kn")
  for minute in 2..=15 {
    user.play_until(minute)
    user.press(if minute % 2 == 0 { "gdkn" } else { "g\r1" + driver.right + "--kn" })
  }

  user.press("xy")
  text = user.screen()
  expect text.contains("Switches, the last {room} of 15") and text.contains("in the league")
  expect text.count("' own tactic") == room / 2 and text.count("' 0123456789abcdef") == room / 2
  expect text.contains("14' own tactic") and text.contains("15' 0123456789abcdef")
}
