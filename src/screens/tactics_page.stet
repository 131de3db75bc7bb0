// The tactics board: the zones on a pitch, and the rest of the tactic in a panel beside it.
import extra/tui { Frame }
import /src/board { Board }
import /src/lineup { Eleven }
import /src/pitch
import /src/season { Season }
import /src/squad { Ability }
import /src/styles
import /src/tactics { Phase, Slot, Tactic, Trigger, side_size }
import ./arena
import ./paint { Area, faint, heading, ink, plain }
import ./turf { Turf }

pub const keys = "←↑↓→ zone  Tab player  a all  b with/without ball  u undo"

pub const panel_columns = 28
const held_zone = paint.rgb(210, 170, 0)
const other_zone = paint.rgb(0, 120, 150)

pub fn draw(edit frame: Frame, area: Area, season: Season, board: Board) {
  (field, panel) = area.split_at_column(area.columns - panel_columns)
  draw_zones(edit frame, field, season, board)
  draw_panel(edit frame, panel, season, board)
}

// Shades each zone, and puts its player's number on it.
pub fn mark_zones(
  edit turf: Turf,
  tactic: Tactic,
  phase: Phase,
  eleven: Eleven,
  holds: fn(Slot) -> Bool,
) {
  // Grass that no zone covers stays green, which shows up the gaps.
  turf.shade((spot, grass) => {
    var color = copy grass
    for slot in 0..side_size {
      zone = tactic.zone(phase, slot)
      if pitch.distance(spot, zone.middle()) > zone.freedom.radius { continue }
      is_held = holds(slot)
      color = color.mix(if is_held { held_zone } else { other_zone }, 0.55)
    }

    color
  })

  for slot, player in eleven.players {
    is_held = holds(slot)
    turf.label(
      tactic.zone(phase, slot).middle(),
      arena.shirt_number(player),
      if is_held { paint.selected } else { arena.our_shirt() },
    )
  }
}

fn draw_zones(edit frame: Frame, area: Area, season: Season, board: Board) {
  tactic = season.tactic()
  var turf = Turf.new(area)
  mark_zones(edit turf, tactic, board.phase, season.eleven(), slot => board.holds(slot))
  if not board.moves_whole_team {
    here = tactic.zone(board.phase, board.slot).middle()
    there = tactic.zone(board.phase.other(), board.slot).middle()
    turf.line(here, there, paint.gold)
    turf.mark(there, "×", paint.gold)
  }

  turf.draw(edit frame)
}

// A row that starts with the key that changes it.
fn setting(edit frame: Frame, edit area: Area, key: Str, text: Str, is_on: Bool = true) {
  row = area.top
  area.write(edit frame, "  {text}", if is_on { plain } else { faint })
  frame.put(area.left, row, key, heading)
}

pub fn write_phase(edit frame: Frame, edit area: Area, phase: Phase) {
  color = if phase is :with_ball { paint.mint } else { paint.pink }
  area.write(edit frame, phase.title.upper_ascii(), ink(color, bold: true))
}

fn zone_size(tactic: Tactic, board: Board) -> Text {
  if not board.moves_whole_team { return tactic.zone(board.phase, board.slot).freedom.name }
  "{tactic.team_freedom(board.phase)?.name else "mixed"} (all ten)"
}

fn draw_panel(edit frame: Frame, whole: Area, season: Season, board: Board) {
  var area = whole.padded()
  tactic = season.tactic()
  id = season.eleven().players[board.slot]
  player = season.camps[season.user].players[id]
  write_phase(edit frame, edit area, board.phase)
  area.write(
    edit frame,
    "× is his zone {if board.phase is :with_ball { "without it" } else { "with it" }}",
    faint,
  )
  area.skip_row()
  area.write(
    edit frame,
    "{squad.shirt(id)} {player.name}, {player.position.short}, legs {season.fitness(id)}%",
    heading,
  )
  for abilities in Ability.all.chunks(3) {
    area.write(
      edit frame,
      abilities
        .map(ability => "{ability.short}{paint.figure(player.rating(ability), 3)}")
        .join(" "),
      faint,
    )
  }

  setting(edit frame, edit area, "z", "Zone: {zone_size(tactic, board)}")
  area.skip_row()
  area.write(edit frame, "Press on           won/set", faint)
  tally = season.latest_tally()
  for at, trigger in Trigger.all {
    is_on = tactic.presses_on(trigger)
    record = if tally is some(counts) and counts.presses[at] > 0 {
      "{counts.presses_won[at]}/{counts.presses[at]}"
    } else {
      ""
    }

    setting(
      edit frame,
      edit area,
      "{at + 1}",
      "{if is_on { "■" } else { "□" }} {trigger.title.pad_end(15)}{record.pad_start(7)}",
      is_on,
    )
  }

  area.skip_row()
  setting(edit frame, edit area, "p", "Passing: {tactic.passing.name}")
  home_made = if season.plan() is none { "Your own tactic" } else { "Home-made" }
  setting(edit frame, edit area, "f", styles.exactly(tactic)?.title else home_made)
  area.skip_row()
  if season.plan() is some(name) {
    area.write(edit frame, "Playing {name}", heading)
    area.paragraph(edit frame, "An order called for it. Changes to it aren't kept.", faint)
  } else {
    area.paragraph(
      edit frame,
      "Zones slide with the ball. A press pulls four men out of theirs, and tires them.",
      faint,
    )
  }
}
