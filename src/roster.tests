// Undo on the Squad page, through the keys.
import ./driver { Driver, down }
import ./save

const starters = "Velard Joranu Asho Eskard Belo Okara Fener Maraku Novard Corer Lomanu"
const with_ington = starters.replace("Corer", "Ington")

fn on_squad_page() -> Driver {
  var user = driver.coaching(seed: 3, club: driver.cinder_vale)
  user.press("s")
  user
}

fn Driver.name(self, id: PlayerId) -> Text {
  @career().season.camps[driver.cinder_vale].players[id].name
}

// The names of the eleven, from the top row.
fn Driver.eleven(self) -> Text {
  @career().season.eleven().players.map(id => @name(id)).join(" ")
}

fn Driver.mark(edit self, name: Str) {
  row = order(@career().season).find_where(id => @name(id) == name) else panic("he's in the squad")
  @press(down.repeat((row - @career().roster.row).floor_mod(squad_size)) + "\r")
}

fn Driver.exchange(edit self, first: Str, second: Str) {
  @mark(first)
  @mark(second)
}

fn Driver.quit_and_come_back(edit self) {
  saved = save.encode(@app)
  self = driver.start()
  @app = save.decode(saved) else panic("a save reads back")
}

// Presses u, and expects the page to say that a change was undone.
fn Driver.undo(edit self) {
  @press("u")
  expect @screen().contains("was undone")
}

// Presses u, and expects the season to be left alone for this reason.
fn Driver.fail_to_undo(edit self, reason: Str) {
  before = @career().season
  @press("u")
  is_same = @career().season == before
  expect is_same and @screen().contains(reason) and not @screen().contains("undone")
}

// Skips the first match, and expects the season to be as if nothing had ever been changed.
fn Driver.expect_no_trace(edit self) {
  var skipper = on_squad_page()
  @press("xy")
  skipper.press("xy")
  expect @screen().contains("Cinder Vale   0 - 1   Foxhollow Town")
    and @screen().contains("Novara 67'")
  is_same = @career().season == skipper.career().season
  expect is_same
}

test "u takes back one exchange at a time, and the match ends as if there had been none" {
  var user = on_squad_page()
  user.exchange("Corer", "Ington")
  user.exchange("Asho", "Okara")
  user.undo()
  expect user.eleven() == with_ington

  user.undo()
  expect user.eleven() == starters

  user.fail_to_undo("nothing to undo")
  user.expect_no_trace()
}

test "all that p did is one change, and a p that changes nothing is none" {
  var user = on_squad_page()
  user.press("xys")
  user.exchange("Velard", "Haler")
  user.press("pp")
  expect user.eleven()
    == "Velard Rosez Tavini Dalard Eskard Joranu Fener Okara Maraku Ington Kelton"

  user.undo()
  expect user.eleven() == starters.replace("Velard", "Haler")

  user.undo()
  expect user.eleven() == starters
}

test "u never takes back a change from an earlier round" {
  var user = on_squad_page()
  user.exchange("Corer", "Ington")
  if each(false, true) {
    user.press("k")
    user.play(6000)
    expect user.screen().contains("Cinder Vale   4 - 2")
  } else {
    user.press("xy")
    expect user.screen().contains("Cinder Vale   4 - 2")
  }

  user.press("s")
  user.fail_to_undo("nothing to undo")
  expect user.eleven() == with_ington and user.career().season.round() == 1
}

test "the team and the tactic each have their own undo, which outlasts a quit and another page" {
  var user = on_squad_page()
  user.press("t1s")
  user.exchange("Corer", "Ington")
  user.press("a")
  user.quit_and_come_back()
  user.undo()
  expect user.eleven() == starters and user.career().season.has_assistant
  expect user.career().season.tactic().presses_on(:back_pass)

  user.exchange("Corer", "Ington")
  user.press(each("t", "g") + "u")
  expect not user.career().season.tactic().presses_on(:back_pass) and user.eleven() == with_ington

  user.press("uluouru" + "mus")
  expect user.eleven() == with_ington

  user.undo()
  expect user.eleven() == starters
}

test "a refused exchange is no change, and with a player marked u only lets him go" {
  var user = on_squad_page()
  user.exchange("Corer", "Ington")
  user.exchange("Tavini", "Dalard")
  expect user.screen().contains("has to be in the team")

  user.exchange("Belo", "Belo")
  user.mark("Asho")
  expect user.screen().contains("⇄")

  user.fail_to_undo("only let go")
  expect not user.screen().contains("⇄") and user.eleven() == with_ington

  user.undo()
  expect user.eleven() == starters
}

// The release before undo wrote this, just after Corer was exchanged with Ington before round 1.
const before_undo: [u8] = embed "before_undo.season"

test "an older save opens with nothing to undo" {
  var user = driver.start()
  user.app = save.decode(before_undo) else panic("it opens")
  user.fail_to_undo("nothing to undo")
  expect user.eleven() == with_ington
}
