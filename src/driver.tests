// Runs the real view with no terminal. Any test that needs keys or a screen starts here.
import extra/term_ui as ui
import extra/tui { Frame }
import ./app { App, Career }
import ./engine/engine { Match }
import ./roster
import ./save
import ./squad { PlayerId, squad_size }
import ./view

pub const up = "\x1b[A"
pub const down = "\x1b[B"
pub const right = "\x1b[C"
pub const left = "\x1b[D"

pub const cinder_vale = 2

pub data Driver { app: App, session: ui.Session }

// Starting and quitting.

// Starts at the list of clubs.
pub fn start(size: (Int, Int) = (80, 24), seed: u64 = 1) -> Driver {
  Driver { app: App.new(seed), session: ui.Session.new(size) }
}

// Starts as the coach of a club, which is the first unless another is named.
pub fn coaching(size: (Int, Int) = (80, 24), seed: u64 = 1, club: Int = 0) -> Driver {
  var driver = start(size, seed)
  driver.press(down.repeat(club) + "\r")
  driver
}

// Starts from a saved game, at 80 by 24.
pub fn resuming(saved: [u8]) -> Driver {
  var app = save.decode(saved) else panic("the save opens")
  app.mend_old_save()
  Driver { ..start(), app }
}

pub fn Driver.quit_and_come_back(edit self) { self = resuming(save.encode(@app)) }

// Looking.

pub fn Driver.frame(edit self) -> Frame {
  @session.render((edit provider) => with ui.View = edit provider { view.show(edit @app) })
}

pub fn Driver.screen(edit self) -> Text { @frame().text() }

// The screen as one line, with one space between words, for text that's wrapped or padded.
pub fn Driver.words(edit self) -> Text { @screen().words().list().join(" ") }

// The first row of the screen that has this text.
pub fn Driver.line_of(edit self, text: Str) -> Text {
  screen = @screen()
  screen.lines().first_where(line => line.contains(text)) else panic("it's on the screen")
}

// A test may also edit this, to set something up without keys.
pub fn Driver.career(self) -> edit Career {
  :coaching(career) = edit @app else panic("no club has been chosen")
  career
}

pub fn Driver.game(self) -> Match { @career().season.live else panic("no match is on") }

pub fn Driver.name(self, id: PlayerId) -> Text {
  season = @career().season
  season.camps[season.user].players[id].name
}

// Acting.

pub fn Driver.press(edit self, keys: Str) {
  @session.send_keys(keys)
  _ = @frame()
}

pub fn Driver.resize(edit self, size: (Int, Int)) {
  @session.resize(size)
  _ = @frame()
}

// On the Squad page, moves to a player and presses Enter.
pub fn Driver.mark(edit self, name: Str) {
  row = roster.rows(@career().season).find_where(id => @name(id) == name)
    else panic("he's in the squad")
  @press(down.repeat((row - @career().roster.row).floor_mod(squad_size)) + "\r")
}

// Opens the Squad page if need be, and exchanges two players.
pub fn Driver.exchange(edit self, first: Str, second: Str) {
  @press("s")
  @mark(first)
  @mark(second)
}

// Moving the match on. Use `wait` if the timer or the drawing is what's being tested. The other two
// leave those out, so they're much quicker, and they play even if the match is paused.

// Lets time pass, a beat at a time, as it would on a terminal.
pub fn Driver.wait(edit self, time: Duration) {
  for _ in 0..time.ms() / 50 {
    @session.advance(50ms)
    _ = @frame()
  }
}

pub fn Driver.play_ticks(edit self, ticks: Int) {
  for _ in 0..ticks { @career().season.step() }
}

// Kicks off or goes back to the match, and plays until this minute begins or the match is over.
pub fn Driver.play_until(edit self, minute: Int) {
  @press("k")
  while @career().season.live is some(game) and game.minute() < minute and not game.is_over() {
    @play_ticks(1)
  }
}
