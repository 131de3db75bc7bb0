import /src/driver

// The table is proved as far as its rows. This checks that each figure is drawn in its own column.
test "the screen has each club's row in order, and each match's score" {
  var user = driver.coaching()
  user.press("xyxyxyl")
  season = user.career().season
  lines = user.screen().lines().map(line => line.words().list().join(" "))
  top = lines.find("Club P W D L For Ag. Diff Pts Form") else panic("the table has a heading")
  for at, row in season.standings() {
    record = "3 {row.won} {row.drawn} {row.lost}"
    goals = "{row.scored} {row.conceded} {row.scored - row.conceded}"
    points = 3 * row.won + row.drawn
    expect lines[top + 1 + at].starts_with(
      "{at + 1} {clubs.all[row.club].name} {record} {goals} {points} "
    )
  }

  for report in season.rounds[2] {
    (home, away) = (clubs.all[report.fixture.home].name, clubs.all[report.fixture.away].name)
    expect lines.has(
      "{home} {report.tallies[0].goals.size} - {report.tallies[1].goals.size} {away}"
    )
  }
}

// The League page after all 14 rounds have been skipped.
fn after_a_season(club: Int) -> driver.Driver {
  var user = driver.coaching(seed: 3, club: club)
  user.press("xy".repeat(14) + "l")
  user
}

test "the last table has my points and form, and there's nothing more to play" {
  set_time_limit(120s)
  var user = after_a_season(driver.cinder_vale)
  expect user.line_of("Cinder Vale").ends_with(" 13   DLDLD")
  expect user.words()
    .contains("Foxhollow Town are champions. You finished 7th, and the board is not impressed.")
  expect not user.screen().contains("Kick off")

  before = copy user.app
  for key in ["k", "x"] {
    user.press(key)
    is_same = user.app == before
    expect is_same
  }
}

test "the board is satisfied with the place that it expected, and delighted with a better one" {
  set_time_limit(120s)
  (gullhaven_quay, harrow_mill) = (6, 7)
  (club, ending) = each(
    (gullhaven_quay, "You finished 8th, and the board is satisfied."),
    (harrow_mill, "You finished 5th, and the board is delighted."),
  )
  var user = after_a_season(club)
  expect user.words().contains(ending)
}
