import /src/driver { right }

test "the maps count the last match or the season, for either side" {
  var user = driver.coaching()
  user.press("m")
  expect user.screen().contains("Nothing to map yet")

  user.press("xyxym")
  reports = user.career().season.reports_of(0)
  lost = reports.map(report => report.tally_of(0).losses.size)
  won = reports.map(report => report.tally_of(report.fixture.opponent_of(0)).losses.size)
  for count in [lost[1], won[1], lost.sum(), won.sum()] {
    expect user.screen().contains(" {count} in all")
    user.press(right)
  }
}

test "a ball that they lost near their goal is one that we won in the final third" {
  var user = driver.coaching()
  user.press("xy")
  season = user.career().season
  report = season.reports_of(0)[0]
  theirs = report.tally_of(report.fixture.opponent_of(0)).losses
    .count(loss => loss_map.third_of(loss) is :own)
  expect theirs > 0
    and loss_map.losses(season, :match_won).count(loss => loss_map.third_of(loss) is :final)
      == theirs
}
