import /src/driver { right }

test "the scout starts with the next opponents, and visits every rival but not us" {
  var user = driver.coaching()
  user.press("o")
  expect user.screen().contains("Harrow Mill, your opponents")
    and user.screen().contains("4-4-2 mid block")

  var seen = Set<ClubId>()
  for _ in 0..7 {
    user.press(right)
    seen.add(user.career().scouted)
  }

  expect seen.size == 7 and not seen.has(0)
}

test "all of the notes fit on a small screen, all season long" {
  set_time_limit(120s)
  var user = driver.coaching()
  for _ in 0..3 {
    user.press("xyxyo")
    for _ in 0..7 {
      user.press(right)
      notes = scouting.notes(user.career().season, user.career().scouted)
      last_word = notes[notes.size - 1].text.words().last() else panic("a note has words")
      expect notes.all(note => user.screen().contains(note.topic))
        and user.screen().contains(last_word)
    }
  }
}

// Cinder Vale's first match, against Foxhollow, just after they've gone to a low block.
fn after_their_switch() -> driver.Driver {
  for seed in 0..20 {
    var user = driver.coaching(seed: u64(seed), club: driver.cinder_vale)
    user.press("k ")
    while not user.game().is_over() {
      user.play(60)
      if user.game().incidents.any(incident => incident.what == :new_style(:low_block)) {
        return user
      }
    }
  }

  panic("they lead late in some match")
}

test "the scout follows my opponents' change of shape" {
  set_time_limit(120s)
  var user = after_their_switch()
  user.press("o")
  page = user.screen()
  expect page.contains("Foxhollow Town, your opponents")
  expect page.contains("Plan   5-4-1 low block") and page.contains("Press  Never.")
  expect page.contains("Try    3-2-5 possession")
}
