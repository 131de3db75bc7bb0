// The playbook: the saved plans, the chosen one on a pitch, and the standing orders.
import extra/tui { Frame }
import /src/planner { Part, Planner }
import /src/playbook { Playbook, max_name_size, max_plans, order_count }
import /src/season { Season }
import /src/styles
import /src/tactics { Tactic }
import ./chalkboard
import ./paint { Area, faint, heading, ink, plain }
import ./turf { Turf }

pub const typing_keys = "Enter save the board under this name  Backspace rub out  Esc cancel"

pub fn keys(book: Playbook, cursor: Planner) -> Str {
  id = cursor.order_id(book)
    else return "↑↓ row  Enter use  a add  w replace  d delete  b ball  u undo"
  if book.orders[id] is none { return "↑↓ row  Enter write this order  a add a plan" }
  "↑↓ row  ←→ part  +/- change  0-9 minute  d empty  a add plan"
}

pub fn draw(edit frame: Frame, whole: Area, season: Season, cursor: Planner) {
  (above, below) = whole.split_at_row(whole.rows - order_count - 2)
  (field, side) = above.split_at_column(above.columns - chalkboard.panel_columns)
  var panel = side.padded(), turf = Turf.new(field)
  draw_plans(edit frame, edit panel, season.playbook, cursor)
  panel.skip_row()

  if tactic_to_draw(season, cursor) is some(tactic) {
    chalkboard.mark_zones(edit turf, tactic, cursor.phase, season.eleven(), _ => false)
    chalkboard.write_phase(edit frame, edit panel, cursor.phase)
    chalkboard.write_triggers(edit frame, edit panel, tactic, (_, label) => " {label}")
    panel.write(edit frame, " Passing: {tactic.passing.name}")
  } else if season.playbook.plans.is_empty() {
    panel.paragraph(edit frame, "Press a to save what's on the tactics board as a plan.", faint)
  }

  turf.draw(edit frame)
  var status = below.padded()
  draw_orders(edit frame, edit status, season.playbook, cursor)
  if cursor.notice.is_empty() {
    status.write(edit frame, "On the tactics board: {board_title(season)}", faint)
  } else {
    status.write(edit frame, cursor.notice, ink(paint.pink, bold: true))
  }
}

// The tactic that's about to be saved, or else the plan that the chosen row is or names.
fn tactic_to_draw(season: Season, cursor: Planner) -> Tactic? {
  if cursor.typed is not none { return season.tactic() }
  book = season.playbook
  id = cursor.order_id(book) else return cursor.plan(book)?.tactic
  book.plan((try book.orders[id]).plan)?.tactic
}

fn board_title(season: Season) -> Text {
  if season.playbook.plans.first_where(plan => plan.tactic == season.tactic()) is some(plan) {
    return plan.name
  }

  styles.exactly(season.tactic())?.title else "a home-made tactic that isn't saved"
}

fn draw_plans(edit frame: Frame, edit area: Area, book: Playbook, cursor: Planner) {
  area.write(edit frame, "Plans", heading)
  for row in 0..max_plans {
    if book.plans.get(row) is some(plan) {
      is_chosen = row == cursor.row and cursor.typed is none
      area.write(
        edit frame,
        " {plan.name.pad_end(max_name_size)} ",
        if is_chosen { paint.selected } else { plain },
      )
    } else if row == book.plans.size and cursor.typed is some(name) {
      area.write(edit frame, " Name: {"{name}▏".pad_end(max_name_size + 1)}", paint.selected)
    } else {
      area.write(edit frame, " ·", faint)
    }
  }
}

fn draw_orders(edit frame: Frame, edit area: Area, book: Playbook, cursor: Planner) {
  top = area.top
  area.write(
    edit frame,
    "Standing orders  The first that fits is followed, or else your own tactic.",
    faint,
  )
  frame.put(area.left, top, "Standing orders", heading)
  for id, slot in book.orders {
    is_chosen = cursor.order_id(book) == id and cursor.typed is none
    order = slot else {
      area.write(edit frame, " {id + 1} Empty ", if is_chosen { paint.selected } else { faint })
      continue
    }

    var column = area.left
    for part in Part.all {
      (lead_in, value) = match part {
        :minute => (" {id + 1} From ", "{order.from}'")
        :score => (", ", "{order.score.title}")
        :plan => (", play ", "{order.plan}")
      }

      style = if is_chosen { heading } else { plain }
      frame.put(column, area.top, lead_in, style)
      frame.put(
        column + lead_in.size,
        area.top,
        value,
        if is_chosen and part == cursor.part { paint.selected } else { style },
      )
      column += lead_in.size + value.size
    }

    area.skip_row()
  }
}
