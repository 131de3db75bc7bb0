import extra/term_ui as ui
import /src/driver { down, up }

test "a pause before the first kick has no options to list" {
  var user = driver.coaching(seed: 3, club: driver.cinder_vale)
  user.press("k ")
  expect user.screen().lines()[1].ends_with("Nobody has a choice to make yet.")
}

test "a pause lists the decision that the match acted on, with his choice first" {
  var user = driver.coaching((100, 60))
  us = user.career().season.user_side()
  user.press("k")
  for _ in 0..12 {
    user.press("n")
    game = user.game()
    thought = game.thought else panic("n stops at a decision")
    expect thought.tick == game.tick

    rows =
      user.screen().lines()[1..].filter(line => line.contains("% ") and not line.contains("Ball "))
    expect rows.size == thought.decision.options.size
    expect rows[0].contains(title(thought, thought.decision.choice(), us))
    for option in thought.decision.options {
      figures = "{figure(option.chance, 3)}%{figure(option.gain, 5)}{figure(option.risk, 5)}"
      expect rows.any(row => row.contains(title(thought, option, us).pad_end(13) + figures))
    }

    worths = rows.map(row => row.words().last()?.to_float() else panic("a row ends with its worth"))
    expect worths.reversed().is_sorted()
  }
}

test "the list scrolls to every option on a small screen" {
  var user = driver.coaching()
  us = user.career().season.user_side()
  user.press("knnn")
  thought = user.game().thought else panic("n stops at a decision")
  ranked = thought.decision.ranked()
  for option in ranked {
    expect ui.highlighted_text(user.frame()).contains(title(thought, option, us))
    user.press(down)
  }

  user.press(up)
  expect user.career().playback.option == ranked.size - 1
}
