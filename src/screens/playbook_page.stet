// The playbook: the saved plans, and the chosen one on a pitch.
import extra/tui { Frame }
import /src/planner { Planner }
import /src/playbook { Playbook, max_name_size, max_plans }
import /src/season { Season }
import /src/styles
import /src/tactics { Tactic, Trigger }
import ./paint { Area, faint, heading, ink, plain }
import ./tactics_page
import ./turf { Turf }

pub const typing_keys = "Enter save the board under this name  Backspace rub out  Esc cancel"

pub fn keys(book: Playbook, cursor: Planner) -> Str {
  if cursor.plan(book) is none { return "a add a plan" }
  "↑↓ row  Enter use  a add  w replace  d delete  b ball  u undo"
}

pub fn draw(edit frame: Frame, whole: Area, season: Season, cursor: Planner) {
  (above, below) = whole.split_at_row(whole.rows - 1)
  (field, side) = above.split_at_column(above.columns - tactics_page.panel_columns)
  var panel = side.padded(), turf = Turf.new(field)
  draw_plans(edit frame, edit panel, season.playbook, cursor)
  panel.skip_row()

  // While a name is typed, the pitch shows what's about to be saved.
  shown: Tactic? = if cursor.typed is none {
    cursor.plan(season.playbook)?.tactic
  } else {
    season.tactic()
  }

  if shown is some(tactic) {
    tactics_page.mark_zones(edit turf, tactic, cursor.phase, season.eleven(), _ => false)
    tactics_page.write_phase(edit frame, edit panel, cursor.phase)
    draw_settings(edit frame, edit panel, tactic)
  } else if season.playbook.plans.is_empty() {
    panel.paragraph(edit frame, "Press a to save what's on the tactics board as a plan.", faint)
  }

  turf.draw(edit frame)
  var status = below.padded()
  if cursor.notice.is_empty() {
    status.write(edit frame, "On the tactics board: {board_title(season)}", faint)
  } else {
    status.write(edit frame, cursor.notice, ink(paint.pink, bold: true))
  }
}

fn board_title(season: Season) -> Text {
  if season.playbook.plans.first_where(plan => plan.tactic == season.tactic()) is some(plan) {
    return plan.name
  }

  styles.exactly(season.tactic())?.title else "a home-made tactic that isn't saved"
}

fn draw_plans(edit frame: Frame, edit area: Area, book: Playbook, cursor: Planner) {
  area.write(edit frame, "Plans", heading)
  for row in 0..max_plans {
    if book.plans.get(row) is some(plan) {
      is_chosen = row == cursor.row and cursor.typed is none
      area.write(
        edit frame,
        " {plan.name.pad_end(max_name_size)} ",
        if is_chosen { paint.selected } else { plain },
      )
    } else if row == book.plans.size and cursor.typed is some(name) {
      area.write(edit frame, " Name: {"{name}▏".pad_end(max_name_size + 1)}", paint.selected)
    } else {
      area.write(edit frame, " ·", faint)
    }
  }
}

fn draw_settings(edit frame: Frame, edit area: Area, tactic: Tactic) {
  for trigger in Trigger.all {
    is_on = tactic.presses_on(trigger)
    area.write(
      edit frame,
      " {if is_on { "■" } else { "□" }} {trigger.title}",
      if is_on { plain } else { faint },
    )
  }

  area.write(edit frame, " Passing: {tactic.passing.name}")
}
