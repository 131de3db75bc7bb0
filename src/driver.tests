// Runs the real view with no terminal, for the tests of each page.
import extra/term_ui as ui
import extra/tui { Frame }
import ./app { App, Career }
import ./engine/engine { Match }
import ./roster
import ./squad { PlayerId, squad_size }
import ./view

pub const up = "\x1b[A"
pub const down = "\x1b[B"
pub const right = "\x1b[C"
pub const left = "\x1b[D"

pub data Driver { app: App, session: ui.Session }

pub fn start(size: (Int, Int) = (80, 24), seed: u64 = 1) -> Driver {
  Driver { app: App.new(seed), session: ui.Session.new(size) }
}

pub const cinder_vale = 2

// Starts as the coach of a club, which is the first unless another is named.
pub fn coaching(size: (Int, Int) = (80, 24), seed: u64 = 1, club: Int = 0) -> Driver {
  var driver = start(size, seed)
  driver.press(down.repeat(club) + "\r")
  driver
}

pub fn Driver.frame(edit self) -> Frame {
  @session.render((edit provider) => with ui.View = edit provider { view.show(edit @app) })
}

pub fn Driver.screen(edit self) -> Text { @frame().text() }

pub fn Driver.press(edit self, keys: Str) {
  @session.send_keys(keys)
  _ = @frame()
}

pub fn Driver.career(self) -> Career {
  :coaching(career) = @app else panic("no club has been chosen")
  career
}

// Lets time pass, a beat at a time, as it would on a terminal.
pub fn Driver.wait(edit self, time: Duration) {
  for _ in 0..time.ms() / 50 {
    @session.advance(50ms)
    _ = @frame()
  }
}

pub fn Driver.game(self) -> Match { @career().season.live else panic("no match is on") }

// Plays some ticks of the match, without the timer or the drawing.
pub fn Driver.play(edit self, ticks: Int) {
  :coaching(career) = edit @app else panic("no club has been chosen")
  for _ in 0..ticks { career.season.step() }
}

pub fn Driver.resize(edit self, size: (Int, Int)) {
  @session.resize(size)
  _ = @frame()
}

pub fn Driver.name(self, id: PlayerId) -> Text {
  season = @career().season
  season.camps[season.user].players[id].name
}

// On the Squad page, moves to a player and presses Enter.
pub fn Driver.mark(edit self, name: Str) {
  row = roster.order(@career().season).find_where(id => @name(id) == name)
    else panic("he's in the squad")
  @press(down.repeat((row - @career().roster.row).floor_mod(squad_size)) + "\r")
}

pub fn Driver.exchange(edit self, first: Str, second: Str) {
  @mark(first)
  @mark(second)
}
