import /src/balance { even_match }
import /src/driver
import /src/league
import /src/sample_plans { book_with, coach_with, order }
import /src/tactics { Tactic, Zone }

test "a match plays at the chosen speed, and waits while it's paused or out of sight" {
  var user = driver.coaching()
  user.press("k")
  user.wait(1s)
  expect user.game().tick == 10

  user.press(each(" ", "l", "x", "lk"))
  user.wait(1s)
  expect user.game().tick == 10
}

test "the speed goes from 1x to 48x, and stops at each end" {
  var user = driver.coaching(seed: 3, club: driver.cinder_vale)
  user.press("k--")
  expect user.screen().contains("Speed 1x")
  for speed in [2, 4, 12, 48, 48] {
    user.press("=")
    expect user.screen().contains("Speed {speed}x")
  }
}

test "all 22 players and the ball are on the screen" {
  var user = driver.coaching(each((80, 24), (200, 60)))
  user.press("k")
  field =
    user.screen().lines()[1..].filter(line => line.contains("│") or line.contains("─")).join("\n")
  expect field.count("●") == 1
    and field.bytes.chunks_by(byte => byte.is_digit()).count(run => run[0].is_digit()) == 22
}

test "watching, with pauses, shading and changes of speed, gives the same league as skipping" {
  set_time_limit(120s)
  var skipper = driver.coaching(), watcher = driver.coaching()
  skipper.press("xy")

  watcher.press("kc")
  watcher.wait(1s)
  watcher.press(" lk c+++")
  while not watcher.game().is_over() {
    watcher.wait(1s)
    if watcher.career().playback.is_paused {
      expect watcher.screen().contains("half time")
      watcher.press(" ")
    }
  }

  expect watcher.screen().contains("Full time")
  watcher.press("\r")
  expect watcher.career().season == skipper.career().season
}

test "the grass is shaded for whoever would reach it first" {
  var user = driver.coaching()
  user.press("kc")
  rows = user.frame().runs()
  expect rows[4][0].style.background is :rgb(red, _, blue) and blue > red
  expect rows[4][rows[4].size - 1].style.background is :rgb(red, _, blue) and red > blue
}

test "a switch is announced beside the goal that brought it, and the match plays on" {
  var user = coach_with(3, [order(60, :behind, "Chase")])
  user.play_until(67)
  while user.game().switches().is_empty() {
    expect not user.screen().contains("We switch")
    user.wait(100ms)
  }

  expect user.screen().contains("GOAL! Novara scores for Foxhollow Town!")
  expect user.screen().contains("We switch to Chase.")

  user.wait(8s)
  expect user.career().is_playing() and user.screen().contains("Shots")
}

test "two switches in one tick are both announced, even at top speed" {
  var user = coach_with(3, [])
  user.press("k+++")
  user.play_ticks(59)
  book = book_with([order(2, :any_score, "Chase"), order(1, :any_score, "Park")])
  user.career().season.set_playbook(book)
  for name in ["Park", "Chase"] {
    user.wait(50ms)
    expect user.screen().contains("We switch to {name}.")
  }
}

test "a switch at kick-off or half time, or back to my own tactic, is announced too" {
  var user = coach_with(3, [order(46, :any_score, "Chase"), order(1, :level, "Park")])
  user.press("k")
  expect user.screen().contains("We switch to Park.") and user.screen().contains("You're in blue")

  user.play_until(8)
  expect user.screen().contains("We switch to your own tactic.")

  user.play_until(46)
  expect user.screen().contains("half time") and user.screen().contains("We switch to Chase.")
}

// The columns and rows of the screen that have a ball in them.
fn balls(screen: Str) -> List<(Int, Int)> {
  var found = List<(Int, Int)>()
  for row, line in screen.lines() {
    if not line.contains("●") and not line.contains("○") { continue }
    for column, glyph in line.char_list() {
      if glyph is '●' | '○' { found.push((column, row)) }
    }
  }

  found
}

test "Ashini's miss is never drawn in the goal, and Jorez's goal ends up in the net" {
  (seed, choices, verdict) = each((126, 29, "Ashini shoots wide"), (111, 212, "GOAL! Jorez"))
  var user = driver.coaching((200, 70), u64(seed), driver.cinder_vale)
  user.press("k " + "n".repeat(choices) + "- ")
  while not user.screen().contains(verdict) {
    // The goal line is column 1, and the posts are on rows 30 and 38.
    [(column, row)] = balls(user.screen()) else panic("there's one ball")
    expect column > 1 or row < 30 or row > 38
    user.wait(200ms)
  }

  expect seed == 126 or (balls(user.screen()) is [(0, row)] and 30 < row < 38)
}

// The page has all of the terminal but its last row.
data View { columns: Columns, rows: Rows, us: Side, is_paused: Bool }

type Columns = Int where 80 <= it <= 250
type Rows = Int where 23 <= it <= 70

fn View.screen(self, game: Match) -> Text {
  var frame = Frame.new((@columns, @rows))
  playback = Playback { is_paused: @is_paused }
  draw(edit frame, paint.whole(frame), game, league.fixture(0, 0), @us, playback)
  frame.text()
}

// The cell that a spot is in. The goal lines run down the second column from each end of the grass.
fn View.cell(self, spot: pitch.Point) -> (Int, Int) {
  width = @columns - if @is_paused { options_panel.columns } else { 0 }
  (
    (1.5 + (spot.x + 52.5) / 105.0 * F64(width - 3)).to_int_clamped(0, width - 1),
    (1.5 + (spot.y + 34.0) / 68.0 * F64(@rows - 3)).to_int_clamped(1, @rows - 2),
  )
}

// Whether a cell is part of a goal: its line, its posts or its net.
fn View.is_goal(self, cell: (Int, Int)) -> Bool {
  ((left, top), (right, bottom)) =
    (@cell(pitch.point(-52.5, -3.66)), @cell(pitch.point(52.5, 3.66)))
  top <= cell.1 <= bottom and not left < cell.0 < right
}

test "at any size, a shot is drawn in the goal just when it has gone in" (
  seed: Int,
  home: Tactic,
  away: Tactic,
  view: View,
) {
  set_time_limit(120s)
  var game = even_match(seed, home, away)
  while game.tick < 2000 {
    game.step()
    if game.play is not :shot(_) | :celebration(_) or game.ball.x.abs() < 50.0 { continue }
    has_gone_in = game.ball.x.abs() > 52.5 and game.ball.y.abs() < 3.66
    for cell in balls(view.screen(game)) { expect view.is_goal(cell) == has_gone_in }
  }
}

// Watches the match up to a tick or the final whistle, and returns the commentary of every frame.
fn listen(edit user: driver.Driver, until: Int) -> Text {
  var heard = ""
  while user.game().tick < until and not user.game().is_over() {
    if user.career().playback.is_paused { user.press(" ") }
    user.session.advance(user.career().playback.speed.period)
    heard.add(user.screen().lines()[22])
  }

  heard
}

test "both sides' substitutions are announced when they come together, and so is every goal" {
  set_time_limit(300s)
  var user = driver.coaching(seed: 3, club: driver.cinder_vale)
  user.press("saxyk" + each("", "+++"))
  heard = listen(edit user, 6000)
  game = user.game()
  for (side, club) in [(Side.home, "Alderport Royal"), (:away, "Cinder Vale")] {
    team = game.team(side)
    substitutes = team.sheet.eleven.players.filter(
      id => game.incidents.any(
        incident => incident.side == side and incident.what is :substitution(on, _) and on == id
      )
    )
    expect substitutes.size == 5
    for id in substitutes {
      expect heard.contains("{club} bring on {team.players[id].name} for")
    }

    for goal in team.tally.goals {
      expect heard.contains("GOAL! {team.players[goal.scorer].name} scores for {club}!")
    }
  }
}

test "three substitutions in one pause are all announced, in the next two minutes" {
  var user = driver.coaching(seed: 3, club: driver.cinder_vale)
  user.play_until(20)
  user.press(each("s", "+++s"))
  changes = [("Ington", "Corer"), ("Kelton", "Lomanu"), ("Rosez", "Maraku")]
  for (on, off) in changes { user.exchange(on, off) }
  user.press("k")
  heard = listen(edit user, 21 * 60)
  for (on, off) in changes {
    expect heard.contains("Cinder Vale bring on {on} for {off}.")
  }
}

test "the ball is on the screen when Kelov has it in a crowd, and at every other pause" {
  set_time_limit(120s)
  var user = driver.coaching(seed: 4, club: driver.cinder_vale)
  user.press("k " + "n".repeat(23))
  expect user.screen().contains("Kelov weighed")
  while not user.game().is_over() {
    expect balls(user.screen()).size == 1
    user.press("n")
  }
}

test "the ball is on the screen in every frame of that match" {
  set_time_limit(300s)
  var user = driver.coaching(seed: 4, club: driver.cinder_vale)
  user.press("k")
  while not user.game().is_over() {
    if user.career().playback.is_paused { user.press(" ") }
    user.play_ticks(1)
    expect balls(user.screen()).size == 1
  }
}

// Every zone is on one spot, so that both sides crowd round the ball.
fn heaped(zone: Zone) -> Tactic {
  Tactic { zones: [[zone; 11]; 2], triggers: [true; 5], passing: :patient }
}

test "in any crowd and at any size, the ball is drawn where it is" (
  seed: Int,
  zone: Zone,
  view: View,
) {
  set_time_limit(120s)
  facing = Zone { ..zone, column: 11 - zone.column, lane: 8 - zone.lane }
  var game = even_match(seed, heaped(zone), heaped(facing))
  for _ in 0..30 {
    for _ in 0..7 { game.step() }
    (drawn, cell) = (balls(view.screen(game)), view.cell(view.us.view(game.ball)))

    // In the goal's own cells, it's a cell to whichever side of the line and the post it's on.
    expect drawn is [(column, row)]
      and (column - cell.0).abs() + (row - cell.1).abs() <= if view.is_goal(cell) { 1 } else { 0 }
  }
}
