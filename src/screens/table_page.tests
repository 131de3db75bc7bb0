import /src/driver

// The table is proved as far as its rows. This checks that each figure is drawn in its own column.
test "the screen has each club's row in order, and each match's score" {
  var user = driver.coaching()
  user.press("xyxyxyl")
  season = user.career().season
  lines = user.screen().lines().map(line => line.words().list().join(" "))
  top = lines.find("Club P W D L For Ag. Diff Pts Form") else panic("the table has a heading")
  for at, row in season.standings() {
    record = "3 {row.won} {row.drawn} {row.lost}"
    goals = "{row.scored} {row.conceded} {row.scored - row.conceded}"
    points = 3 * row.won + row.drawn
    expect lines[top + 1 + at].starts_with(
      "{at + 1} {clubs.all[row.club].name} {record} {goals} {points} "
    )
  }

  for report in season.rounds[2] {
    (home, away) = (clubs.all[report.fixture.home].name, clubs.all[report.fixture.away].name)
    expect lines.has(
      "{home} {report.tallies[0].goals.size} - {report.tallies[1].goals.size} {away}"
    )
  }
}
