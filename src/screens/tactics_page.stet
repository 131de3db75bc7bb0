// The tactics board: the zones on a pitch, and the rest of the tactic in a panel beside it.
import extra/tui { Frame }
import /src/board { Board }
import /src/season { Season }
import /src/squad { Ability }
import /src/styles
import /src/tactics { Tactic, Trigger }
import /src/tally { Tally }
import ./chalkboard
import ./paint { Area, faint, heading }
import ./turf { Turf }

pub const keys = "←↑↓→ zone  Tab player  a all  b with/without ball  u undo"

pub fn draw(edit frame: Frame, area: Area, season: Season, board: Board) {
  (field, panel) = area.split_at_column(area.columns - chalkboard.panel_columns)
  draw_zones(edit frame, field, season, board)
  draw_panel(edit frame, panel, season, board)
}

fn draw_zones(edit frame: Frame, area: Area, season: Season, board: Board) {
  tactic = season.tactic()
  var turf = Turf.new(area)
  chalkboard.mark_zones(edit turf, tactic, board.phase, season.eleven(), slot => board.holds(slot))
  if not board.moves_whole_team {
    here = tactic.zone(board.phase, board.slot).middle()
    there = tactic.zone(board.phase.other(), board.slot).middle()
    turf.line(here, there, paint.gold)
    turf.mark(there, "×", paint.gold)
  }

  turf.draw(edit frame)
}

// A row that starts with the key that changes it.
fn setting(edit frame: Frame, edit area: Area, key: Str, text: Str) {
  row = area.top
  area.write(edit frame, "  {text}")
  frame.put(area.left, row, key, heading)
}

fn zone_size(tactic: Tactic, board: Board) -> Text {
  if not board.moves_whole_team { return tactic.zone(board.phase, board.slot).freedom.name }
  "{tactic.team_freedom(board.phase)?.name else "mixed"} (all ten)"
}

// Each trigger has its key before it, and after it how many of its presses won the ball.
fn draw_triggers(edit frame: Frame, edit area: Area, tactic: Tactic, tally: Tally?) {
  area.write(edit frame, "Press on           won/set", faint)
  top = area.top
  chalkboard.write_triggers(edit frame, edit area, tactic, (trigger, label) => {
    "  {label.pad_end(17)}{press_record(tally, trigger).pad_start(7)}"
  })

  for at in 0..Trigger.all.size { frame.put(area.left, top + at, "{at + 1}", heading) }
}

fn press_record(tally: Tally?, trigger: Trigger) -> Text {
  counts = tally else return ""
  (won, set) = (counts.presses_won[Int(trigger)], counts.presses[Int(trigger)])
  if set > 0 { "{won}/{set}" } else { "" }
}

fn draw_panel(edit frame: Frame, whole: Area, season: Season, board: Board) {
  var area = whole.padded()
  tactic = season.tactic()
  id = season.eleven().players[board.slot]
  player = season.camps[season.user].players[id]
  chalkboard.write_phase(edit frame, edit area, board.phase)
  area.write(
    edit frame,
    "× is his zone {if board.phase is :with_ball { "without it" } else { "with it" }}",
    faint,
  )
  area.skip_row()
  area.write(
    edit frame,
    "{squad.shirt(id)} {player.name}, {player.position.short}, legs {season.fitness(id)}%",
    heading,
  )
  for abilities in Ability.all.chunks(3) {
    area.write(
      edit frame,
      abilities
        .map(ability => "{ability.short}{paint.figure(player.rating(ability), 3)}")
        .join(" "),
      faint,
    )
  }

  setting(edit frame, edit area, "z", "Zone: {zone_size(tactic, board)}")
  area.skip_row()
  draw_triggers(edit frame, edit area, tactic, season.latest_tally())
  area.skip_row()
  setting(edit frame, edit area, "p", "Passing: {tactic.passing.name}")
  home_made = if season.plan() is none { "Your own tactic" } else { "Home-made" }
  setting(edit frame, edit area, "f", styles.exactly(tactic)?.title else home_made)
  area.skip_row()
  if season.plan() is some(name) {
    area.write(edit frame, "Playing {name}", heading)
    area.paragraph(edit frame, "An order called for it. Changes to it aren't kept.", faint)
  } else {
    area.paragraph(
      edit frame,
      "Zones slide with the ball. A press pulls four men out of theirs, and tires them.",
      faint,
    )
  }
}
