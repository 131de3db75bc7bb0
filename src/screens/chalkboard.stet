// How the Tactics and Playbook pages both draw a tactic: zones on a pitch, and a panel beside it.
import extra/tui { Frame }
import /src/lineup { Eleven }
import /src/pitch
import /src/tactics { Phase, Slot, Tactic, Trigger, side_size }
import ./arena
import ./paint { Area, faint, ink, plain }
import ./turf { Turf }

pub const panel_columns = 28
const held_zone = paint.rgb(210, 170, 0)
const other_zone = paint.rgb(0, 120, 150)

// Shades each zone, and puts its player's number on it.
pub fn mark_zones(
  edit turf: Turf,
  tactic: Tactic,
  phase: Phase,
  eleven: Eleven,
  holds: fn(Slot) -> Bool,
) {
  // Grass that no zone covers stays green, which shows up the gaps.
  turf.shade((spot, grass) => {
    var color = copy grass
    for slot in 0..side_size {
      zone = tactic.zone(phase, slot)
      if pitch.distance(spot, zone.middle()) > zone.freedom.radius { continue }
      is_held = holds(slot)
      color = color.mix(if is_held { held_zone } else { other_zone }, 0.55)
    }

    color
  })

  for slot, player in eleven.players {
    is_held = holds(slot)
    turf.label(
      tactic.zone(phase, slot).middle(),
      arena.shirt_number(player),
      if is_held { paint.selected } else { arena.our_shirt() },
    )
  }
}

pub fn write_phase(edit frame: Frame, edit area: Area, phase: Phase) {
  color = if phase is :with_ball { paint.mint } else { paint.pink }
  area.write(edit frame, phase.title.upper_ascii(), ink(color, bold: true))
}

// Lists the triggers, with those that are on ticked and lit. `row` lays out a trigger's label.
pub fn write_triggers(
  edit frame: Frame,
  edit area: Area,
  tactic: Tactic,
  row: fn(Trigger, Str) -> Text,
) {
  for trigger in Trigger.all {
    (box, style) = if tactic.presses_on(trigger) { ("■", plain) } else { ("□", faint) }
    area.write(edit frame, row(trigger, "{box} {trigger.title}"), style)
  }
}
