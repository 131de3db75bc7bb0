import ./styles { Style }

// slow/balance.stet plays enough matches to check this by wins and defeats.
test "every style is outplayed by another" {
  set_time_limit(300s)
  style = each(Style.all)
  expect series(styles.nemesis(style).0.tactic(), style.tactic(), 80).edge > 0.1
}

test "the list of near tactics leaves none out" (near: Near) {
  expect all_near(near.style).has(near)
}

test "the lists of switched triggers leave none out" (style: Style, triggers: [Bool; 5]) {
  count = Trigger.all.count(trigger => triggers[Int(trigger)] != style.tactic().presses_on(trigger))
  found = with_triggers_switched(style, count)
  expect found.has(Tactic { ..style.tactic(), triggers })
    and found.size == [1, 5, 10, 10, 5, 1][count]
}
