// Undo on the Squad page, through the keys.
import ./driver { Driver, down }
import ./tactics { Slot }

const starters = "Velard Joranu Asho Eskard Belo Okara Fener Maraku Novard Corer Lomanu"
const with_ington = starters.replace("Corer", "Ington")

fn on_squad_page() -> Driver {
  var user = driver.coaching(seed: 3, club: driver.cinder_vale)
  user.press("s")
  user
}

// The names of the eleven, from the top row.
fn Driver.eleven(self) -> Text {
  @career().season.eleven().players.map(id => @name(id)).join(" ")
}

// Presses u, and expects the page to say that a change was undone.
fn Driver.undo(edit self) {
  @press("u")
  expect @screen().contains("was undone")
}

// Presses u, and expects the season to be left alone for this reason.
fn Driver.fail_to_undo(edit self, reason: Str) {
  before = @career().season
  @press("u")
  is_same = @career().season == before
  expect is_same and @screen().contains(reason) and not @screen().contains("undone")
}

// Skips the first match, and expects the season to be as if nothing had ever been changed.
fn Driver.expect_no_trace(edit self) {
  var skipper = on_squad_page()
  @press("xy")
  skipper.press("xy")
  expect @screen().contains("Cinder Vale   0 - 1   Foxhollow Town")
    and @screen().contains("Novara 67'")
  is_same = @career().season == skipper.career().season
  expect is_same
}

test "u takes back one exchange at a time, and the match ends as if there had been none" {
  var user = on_squad_page()
  user.exchange("Corer", "Ington")
  user.exchange("Asho", "Okara")
  user.undo()
  expect user.eleven() == with_ington

  user.undo()
  expect user.eleven() == starters

  user.fail_to_undo("nothing to undo")
  user.expect_no_trace()
}

test "all that p did is one change, and a p that changes nothing is none" {
  var user = on_squad_page()
  user.press("xys")
  user.exchange("Velard", "Haler")
  user.press("pp")
  expect user.eleven()
    == "Velard Rosez Tavini Dalard Eskard Joranu Fener Okara Maraku Ington Kelton"

  user.undo()
  expect user.eleven() == starters.replace("Velard", "Haler")

  user.undo()
  expect user.eleven() == starters
}

test "u never takes back a change from an earlier round" {
  var user = on_squad_page()
  user.exchange("Corer", "Ington")
  if each(false, true) {
    user.press("k")
    user.play_ticks(6000)
    expect user.screen().contains("Cinder Vale   4 - 2")
  } else {
    user.press("xy")
    expect user.screen().contains("Cinder Vale   4 - 2")
  }

  user.press("s")
  user.fail_to_undo("nothing to undo")
  expect user.eleven() == with_ington and user.career().season.round() == 1
}

test "the team and the tactic each have their own undo, which outlasts a quit and another page" {
  var user = on_squad_page()
  user.press("t1s")
  user.exchange("Corer", "Ington")
  user.press("a")
  user.quit_and_come_back()
  user.undo()
  expect user.eleven() == starters and user.career().season.has_assistant
  expect user.career().season.tactic().presses_on(:back_pass)

  user.exchange("Corer", "Ington")
  user.press(each("t", "g") + "u")
  expect not user.career().season.tactic().presses_on(:back_pass) and user.eleven() == with_ington

  user.press("uluouru" + "mus")
  expect user.eleven() == with_ington

  user.undo()
  expect user.eleven() == starters
}

test "a refused exchange is no change, and with a player marked u only lets him go" {
  var user = on_squad_page()
  user.exchange("Corer", "Ington")
  user.exchange("Tavini", "Dalard")
  expect user.screen().contains("has to be in the team")

  user.exchange("Belo", "Belo")
  user.mark("Asho")
  expect user.screen().contains("⇄")

  user.fail_to_undo("only let go")
  expect not user.screen().contains("⇄") and user.eleven() == with_ington

  user.undo()
  expect user.eleven() == starters
}

// The release before undo wrote this, just after Corer was exchanged with Ington before round 1.
const before_undo: [u8] = embed "before_undo.season"

test "an older save opens with nothing to undo" {
  var user = driver.resuming(before_undo)
  user.fail_to_undo("nothing to undo")
  expect user.eleven() == with_ington
}

test "a swap in a match that's undone before play goes on leaves no trace" {
  var user = on_squad_page()
  user.play_until(11)
  before = user.game()
  user.exchange("Corer", "Asho")
  if each(false, true) { user.quit_and_come_back() }
  user.undo()
  is_same = user.game() == before
  expect is_same

  user.expect_no_trace()
}

test "after play has gone on, u gives two players their roles back where they stand" {
  var user = on_squad_page()
  user.play_until(11)
  user.exchange("Corer", "Asho")
  user.play_until(16)
  pitch = user.screen()
  user.press("s")
  user.undo()
  expect user.eleven() == starters
  expect user.line_of("Corer").contains("  FW") and user.line_of("Asho").contains("DF left")

  user.press("k")
  expect user.screen() == pitch
}

test "u doesn't take back a substitution or reach past it, but does undo a later swap" {
  var user = on_squad_page()
  user.play_until(11)
  user.exchange("Asho", "Okara")
  user.exchange("Corer", "Ington")
  after_substitution = user.eleven()
  if each(false, true) { user.play_until(12) }
  user.exchange("Ington", "Belo")
  user.undo()
  for _ in 0..2 { user.fail_to_undo("has come off stays off") }
  expect user.eleven() == after_substitution and user.line_of("Corer").contains("came off")

  user.press(down)
  expect user.screen().contains("4 substitutions left")
}

test "after kick-off, u doesn't change who started" {
  var user = on_squad_page()
  user.exchange("Corer", "Ington")
  user.play_until(each(1, 11))
  user.press("s")
  user.fail_to_undo("we've kicked off")
  expect user.eleven() == with_ington
}

test "roles that were changed before kick-off can be put back in the match, and stay so" {
  var user = on_squad_page()
  user.exchange("Asho", "Okara")
  user.exchange("Asho", "Corer")
  user.exchange("Velard", "Lomanu")
  shuffled = user.eleven()
  user.press("p")
  expect user.eleven() == starters

  user.play_until(11)
  user.press("s")
  user.undo()
  expect user.eleven() == shuffled

  undos = each(0, 3)
  for _ in 0..undos { user.undo() }
  user.press("xy")
  expect user.eleven() == if undos == 0 { shuffled } else { starters }
}

test "u leaves the assistant's substitutions alone, and a swap of a man whom he took off" {
  var user = on_squad_page()
  user.press("a")
  user.play_until(55)
  user.exchange("Asho", "Eskard")
  user.exchange("Okara", "Maraku")
  user.play_until(90)
  user.press("s")
  expect user.eleven() == "Velard Joranu Dalard Asho Tavini Maraku Fener Okara Rosez Kelton Ington"

  user.undo()
  user.fail_to_undo("has since come off")
  expect user.eleven() == "Velard Joranu Dalard Asho Tavini Okara Fener Maraku Rosez Kelton Ington"
  expect user.screen().count("came off") == 5 and user.line_of("Eskard").contains("came off")
}

type Step = exchange(Row, Row) | swap(Slot, Slot) | pick | undo | visit | quit | play(u8)
type Steps = List<Step> where it.size <= 20

// The model keeps the season from before each change. Those from `fresh_from` on have seen no play.
test "u agrees with a list of the seasons before each change" (steps: Steps, is_in_match: Bool) {
  set_time_limit(120s)
  var user = on_squad_page(), past = List<Season>(), fresh_from = 0
  if is_in_match {
    user.play_until(2)
    user.press("s")
  }

  // The last steps take back all that can be.
  for step in steps + List.filled(steps.size, Step.undo) {
    before = user.career().season
    names = rows(before).map(id => user.name(id))
    match step {
      :exchange(first, second) => user.exchange(names[first], names[second])
      :swap(first, second) => user.exchange(names[first], names[second])
      :pick => user.press("p")
      :visit => user.press("lus")
      :quit => user.quit_and_come_back()
      :play(ticks) => {
        user.press("k")
        user.play_ticks(Int(ticks))
        user.press("s")
        fresh_from = past.size
      }
      :undo => {
        wanted = past.last() else {
          user.fail_to_undo("nothing to undo")
          continue
        }

        has_other_men = wanted.eleven().players.sorted() != before.eleven().players.sorted()
        if before.live is not none and has_other_men {
          user.fail_to_undo("substitution")
          continue
        }

        user.undo()
        after = user.career().season
        is_right = after.eleven() == wanted.eleven() and after.camps == wanted.camps
        has_no_trace = after == wanted
        expect is_right and (has_no_trace or past.size <= fresh_from)

        _ = past.pop()
        fresh_from = min(fresh_from, past.size)
        continue
      }
    }

    if user.career().season.eleven() != before.eleven() { past.push(before) }
  }
}
