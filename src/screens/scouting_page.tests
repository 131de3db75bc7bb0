import /src/driver { right }
import /src/styles
import /src/team { Team }

test "the scout starts with the next opponents, and visits every rival but not us" {
  var user = driver.coaching()
  user.press("o")
  expect user.screen().contains("Harrow Mill, your opponents")
    and user.screen().contains("4-4-2 mid block")

  var seen = Set<ClubId>()
  for _ in 0..7 {
    user.press(right)
    seen.add(user.career().scouted)
  }

  expect seen.size == 7 and not seen.has(0)
}

test "all of the notes fit on a small screen, all season long" {
  set_time_limit(120s)
  var user = driver.coaching()
  for _ in 0..3 {
    user.press("xyxyo")
    for _ in 0..7 {
      user.press(right)
      notes = scouting.notes(user.career().season, user.career().scouted)
      last_word = notes[notes.size - 1].text.words().last() else panic("a note has words")
      expect notes.all(note => user.screen().contains(note.topic))
        and user.screen().contains(last_word)
    }
  }
}

// Cinder Vale's first match, against Foxhollow, just after they've gone to a low block.
fn after_their_switch() -> driver.Driver {
  for seed in 0..20 {
    var user = driver.coaching(seed: u64(seed), club: driver.cinder_vale)
    user.press("k ")
    while not user.game().is_over() {
      user.play_ticks(60)
      if user.game().incidents.any(incident => incident.what == :new_style(:low_block)) {
        return user
      }
    }
  }

  panic("they lead late in some match")
}

test "the scout follows my opponents' change of shape" {
  set_time_limit(120s)
  var user = after_their_switch()
  user.press("o")
  page = user.screen()
  expect page.contains("Foxhollow Town, your opponents")
  expect page.contains("Plan   5-4-1 low block") and page.contains("Press  Never.")
  expect page.contains("Try    3-2-5 possession")
}

// Some columns of some rows of an 80 by 24 screen.
fn cut_out(screen: Str, top: Int, left: Int, width: Int) -> List<Text> {
  screen.lines()[top..23].map(line => {
    line.pad_end(80).char_list()[left..left + width].map(glyph => "{glyph}").join("")
  })
}

fn pitch_of(screen: Str) -> List<Text> { cut_out(screen, 2, 0, 38) }

fn notes_of(screen: Str) -> Text {
  cut_out(screen, 1, 38, 42).join(" ").words().list().join(" ")
}

test "after a round, the scout has the next opponents' place, form, scorer and losses" {
  var user = driver.coaching(seed: 3, club: driver.cinder_vale)
  user.press("xyo")
  expect user.screen().contains("Alderport Royal, your opponents")
  expect user.screen().contains("6th in the league, form L")

  notes = notes_of(user.screen())
  expect notes.contains("Danger No. 10 Lomton, with 1 goal.")
  expect notes.contains("Losses 41 a match, 8 in their own third.")
}

// The pitch with a side's men in their zones.
fn drawn(side: Team, phase: Phase) -> List<Text> {
  var frame = Frame.new((80, 24)), turf = Turf.new(Area { left: 0, top: 2, columns: 38, rows: 21 })
  for slot in 0..tactics.side_size {
    turf.label(-side.tactic.zone(phase, slot).middle(), arena.shirt_number(side.id_at(slot)), faint)
  }

  turf.draw(edit frame)
  pitch_of(frame.text() + "\n.")
}

test "at any moment of a match, the page shows my opponents as they are, and no other club changes" (
  seed: u64,
  club: ClubId,
  minutes_left: u8,
) {
  set_time_limit(120s)
  var user = driver.coaching(seed: seed, club: club)
  var before = driver.coaching(seed: seed, club: club)
  user.press("k ")
  user.play_ticks(60 * (89 - minutes_left % 90))
  user.press("o")
  before.press("o")

  them = user.game().team(user.career().season.user_side().other())
  style = styles.exactly(them.tactic) else panic("rivals play styles in the first round")
  text = notes_of(user.screen())
  (answer, reason) = styles.nemesis(style)
  expect text.contains("Plan {style.title},") and text.ends_with("Try {answer.title}. {reason}")
  expect text.contains("Press Never.") == not them.tactic.triggers.has(true)

  tired = them.sheet.eleven.players.count(id => them.fitness(id) < 85)
  expect if tired == 0 { not text.contains("tired") } else { text.contains("have {tired} tired") }
  expect text.count("No. ") == 2
  for mention in text.split_text("No. ").list()[1..] {
    shirt = mention.cut(' ').0.to_int() else panic("a number follows")
    expect them.sheet.eleven.players.has(shirt - 1)
  }

  expect pitch_of(user.screen()) == drawn(them, :without_ball)
  user.press("b")
  before.press("b")
  expect pitch_of(user.screen()) == drawn(them, :with_ball)

  // The first row has the tabs, which say whether a match is on.
  for _ in 0..6 {
    user.press(right)
    before.press(right)
    expect user.screen().lines()[1..] == before.screen().lines()[1..]
  }
}
