// What the screen shows, and what each key does.
import extra/term_ui as ui
import extra/tui { Frame }
import ./screens/paint
import ./screens/turf { Turf }

const min_columns = 80
const min_rows = 24

fn draw(edit frame: Frame) {
  if frame.columns < min_columns or frame.rows < min_rows {
    frame.put(0, 0, "Touchline needs {min_columns} by {min_rows}.", paint.plain)
    frame.put(0, 1, "Enlarge it, or press q.", paint.plain)
    return
  }

  Turf.new(paint.whole(frame)).draw(edit frame)
}

// This runs again after every key or timer, so it changes the state only inside a handler.
pub fn show() {
  if ui.is_pressed(:char('q')) { ui.quit() }
  ui.canvas((edit frame) => draw(edit frame))
}
