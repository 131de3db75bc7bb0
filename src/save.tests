import system { FakeDisk }
import ./clubs
import ./league
import ./driver { right }
import ./playbook
import ./sample_plans { book_with, order, studied, wing_traps }
import ./season { Season }
import ./styles
import ./tally { Tally }

test "a match that's saved at any moment goes on as if it hadn't been" (seed: u64, ticks: u16) {
  set_time_limit(120s)
  var user = driver.coaching(seed: seed)
  user.press("t" + right + "1sak")
  user.play_ticks(ticks % 5500)

  var resumed = driver.resuming(encode(user.app))
  expect resumed.screen() == user.screen()

  user.press("xy")
  resumed.press("xy")
  expect user.career().season.rounds.size == 1 and encode(resumed.app) == encode(user.app)
}

test "a save that's cut short or has a wrong byte is refused" (at: u16, flip: u8) {
  var contents = encode(driver.coaching().app)
  expect decode(contents[..at % contents.size]) is none

  contents[at % contents.size] ^= max(flip, 1)
  expect decode(contents) is none
}

// A save can fail after it has replaced the file, if the folder can't be synced.
test "going back to what was last saved is saved, whatever became of the save in between"
    with Fs, Disk, FileInfo, FileControl = FakeDisk.new() {
  (first, second) = (App.new(1), App.new(2))
  var last_saved = List<u8>()
  store("season", first, edit last_saved)
  simulate(() => {
    store("season", second, edit last_saved) catch _ {}
  })

  store("season", first, edit last_saved)
  expect load("season") == first
}

// The first release wrote this. It began from seed 7 as Alderport, skipped three matches, moved the
// striker's zone a step forward, and quit in the middle of the fourth.
const first_release: [u8] = embed "first_release.season"

// A checksum of the clubs, the results and the match. Unlike the save's own bytes, it stays the
// same when a type gains a field.
fn fingerprint(season: Season) -> u32 {
  var text = ""
  for camp in season.camps {
    text.add("{camp.players} {camp.eleven.players} {camp.tactic}")
  }

  for reports in season.rounds {
    for report in reports {
      text.add("{report.tallies.map(counts => figures(counts))} {report.tactics}")
    }
  }

  if season.live is some(game) {
    text.add(
      "{game.tick} {game.ball} {game.possession} {game.play} {game.benches} {game.incidents}"
    )
    for side in game.teams {
      text.add("{side.sheet.eleven.players} {side.sheet.withdrawn} {side.tactic}")
      text.add("{side.runners} {side.energy} {figures(side.tally)}")
    }
  }

  crc.crc32(0, text)
}

fn figures(counts: Tally) -> Text {
  goals = counts.goals.map(goal => (goal.minute, goal.scorer))
  "{goals} {Tally { ..counts, goals: [] }}"
}

test "a season from the first release opens as it was left, and plays to the end" {
  set_time_limit(120s)
  var user = driver.resuming(first_release)
  expect user.words().starts_with("76' Alderport Royal 0 - 0 Gullhaven Quay")

  rows = user.career().season.standings().map(row => (row.club, row.points(), row.scored))
  expect rows
    == [(0, 9, 3), (3, 7, 7), (6, 4, 7), (2, 4, 3), (1, 3, 4), (5, 2, 3), (4, 2, 2), (7, 1, 3)]

  mine = styles.build(
    "2:4n 3:3f 3:4n 3:6n 5:4f 8:3f 5:3n 8:5f 7:1f 9:4n 7:7f",
    "2:4n 4:2f 4:3n 4:5n 4:6f 5:3f 4:4n 5:5f 5:1n 9:4f 5:7n",
    [:poor_touch, :lost_ball],
    :patient,
  )
  expect user.career().season.tactic() == mine
  expect fingerprint(user.career().season) == 2100348826 and decode(encode(user.app)) == user.app

  user.press("xy".repeat(league.round_count - 3))
  expect user.career().season.round() is none and user.career().season.tactic() == mine
}

test "after a round of an old season, rivals play their styles as they're drawn today" {
  var season = copy driver.resuming(first_release).career().season
  gullhaven = 6
  expect styles.exactly(season.camps[gullhaven].tactic) is none

  season.finish_round()
  for id, club in clubs.all {
    if id == season.user or club.temperament is :studious { continue }
    expect styles.exactly(season.camps[id].tactic) == club.favorite
  }
}

// The release before the playbook wrote this, from seed 3 as Cinder Vale, 0-1 down after 70 minutes
// of the first match.
const before_playbook: [u8] = embed "before_playbook.season"

test "a match that was saved before there was a playbook ends as it would have" {
  var user = driver.resuming(before_playbook)
  expect user.game().minute() == 71 and user.career().season.playbook == playbook.empty

  user.press("xy")
  tallies = user.career().season.rounds[0].map(report => report.tallies)
  expect crc.crc32(0, "{tallies}") == 3776845455
}

test "orders can be given in a match from before the playbook, and its first 70 minutes count" {
  var season = copy driver.resuming(before_playbook).career().season
  season.set_playbook(book_with([order(1, :any_score, "Park")]))
  season.step()
  expect season.plan() == "Park"
  expect studied(edit season) == wing_traps and season.tactic() == wing_traps
}
