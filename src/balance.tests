import ./styles { Style }

// slow/balance.stet plays enough matches to check this by wins and defeats.
test "every style is outplayed by another" {
  set_time_limit(300s)
  style = each(Style.all)
  expect series(styles.nemesis(style).0.tactic(), style.tactic(), 80).edge > 0.1
}

test "the list of near tactics leaves none out" (near: Near) {
  expect all_near(near.style).has(near)
}
