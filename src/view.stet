// Connects the keyboard to the App, and lays out the screen.
import extra/term_ui as ui
import extra/tui { Frame }
import ./app { App, Career, Page }
import ./clubs
import ./screens/help_page
import ./screens/maps_page
import ./screens/match_page
import ./screens/paint { Area, ink }
import ./screens/playbook_page
import ./screens/report_page
import ./screens/scouting_page
import ./screens/squad_page
import ./screens/table_page
import ./screens/tactics_page
import ./screens/welcome

const min_columns = 80
const min_rows = 24
const bar_color = paint.rgb(38, 46, 58)
const bar = ink(paint.white, bar_color)

fn is_too_small(columns: Int, rows: Int) -> Bool { columns < min_columns or rows < min_rows }

// This runs again after every key, timer or resize. So apart from pausing, which can be repeated,
// it changes the state only inside a handler.
pub fn show(edit app: App, warning: Text? = none) {
  ui.with_size((columns, rows) => {
    is_hidden = is_too_small(columns, rows)
    if is_hidden { app.pause() }

    ui.intercept_keys(event => {
      key: tui.Key = match event {
        :key(plain_key, :plain) => plain_key
        :key(:tab, :shift) if not app.is_typing() => :char(',')  // Both go back a player.
        :key(:char('h'), :ctrl) => :backspace                    // Some terminals send this for it.
        // This suspends the program, unless it's taken.
        :key(:char('z'), :ctrl) => return is_hidden
        else => return false
      }

      is_letter = app.is_typing() and not is_hidden
      if key == :char('q') and not is_letter { ui.quit() } else if not is_hidden { app.press(key) }
      true
    })

    if edit app is :coaching(career) and career.is_playing() {
      if ui.every("play", career.playback.speed.period) { career.advance() }
    }

    ui.canvas((edit frame) => {
      draw(edit frame, app)
      if warning is some(text) {
        frame.put(0, frame.rows - 2, text, ink(paint.night, paint.pink, bold: true))
      }
    })
  })
}

fn draw(edit frame: Frame, app: App) {
  whole = paint.whole(frame)
  whole.fill(edit frame, paint.plain)
  if is_too_small(frame.columns, frame.rows) {
    frame.put(0, 0, "Touchline needs {min_columns} by {min_rows}.", paint.plain)
    frame.put(0, 1, "Enlarge it, or press q.", paint.plain)
    return
  }

  (above, footer) = whole.split_at_row(whole.rows - 1)
  match app {
    :choosing(_, club) | :moving_on(_, club, _) => {
      welcome.draw(edit frame, above, club)
      draw_keys(edit frame, footer, welcome.keys)
    }
    :coaching(career) if career.shows_help => {
      help_page.draw(edit frame, above)
      draw_keys(edit frame, footer, help_page.keys)
    }
    :coaching(career) => {
      keys = draw_page(edit frame, above, career)
      if career.question is some(question) {
        footer.fill(edit frame, paint.selected)
        frame.put(1, footer.top, "{question.prompt} (y/n)", paint.selected)
      } else if app.is_typing() {
        draw_keys(edit frame, footer, playbook_page.typing_keys)
      } else {
        draw_keys(edit frame, footer, "{keys}  ? help  q quit")
      }
    }
  }
}

// Draws the page that's open, and returns its keys.
fn draw_page(edit frame: Frame, area: Area, career: Career) -> Text {
  (header, body) = area.split_at_row(1)
  if career.page is not :live { draw_tabs(edit frame, header, career) }
  season = career.season
  match career.page {
    :live => {
      (some(game), some(fixture)) = (season.live, season.next_fixture())
        else panic("the match page is open only during a match")
      match_page.draw(edit frame, area, game, fixture, season.user_side(), career.playback)
      match_page.keys(game, career.playback)
    }
    :squad => {
      squad_page.draw(edit frame, body, season, career.roster)
      squad_page.keys(season, career.roster)
    }
    :opponents => {
      scouting_page.draw(edit frame, body, season, career.scouted, career.scouted_phase)
      scouting_page.keys
    }
    :report => {
      report_page.draw(edit frame, body, season)
      report_page.keys
    }
    :maps => {
      maps_page.draw(edit frame, body, season, career.map)
      maps_page.keys
    }
    :tactics => {
      tactics_page.draw(edit frame, body, season, career.board)
      tactics_page.keys
    }
    :playbook => {
      playbook_page.draw(edit frame, body, season, career.planner)
      playbook_page.keys(season.playbook, career.planner)
    }
    :league => {
      table_page.draw(edit frame, body, career.season, career.round_shown)
      table_page.keys(career.season)
    }
  }
}

// Below this width there's no room for margins, and neighboring tabs share the space between them.
const roomy_columns = 89

fn draw_tabs(edit frame: Frame, area: Area, career: Career) {
  area.fill(edit frame, bar)
  margin = if area.columns >= roomy_columns { 1 } else { 0 }
  name = clubs.all[career.season.user].short
  frame.put(
    area.right() - name.size - margin,
    area.top,
    name,
    ink(paint.sky, bar_color, bold: true),
  )

  var column = area.left + margin
  for page in Page.all {
    if page is :live and career.season.round() is none { continue }
    title = if page is :live and career.season.live is not none { "Match" } else { page.title }
    if page == career.page {
      frame.put(column - 1, area.top, " {page.key} {title} ", paint.selected)
    } else {
      frame.put(column, area.top, "{page.key} {title}", bar)
      frame.put(column, area.top, "{page.key}", ink(paint.gold, bar_color, bold: true))
    }

    column += title.size + 3 + margin
  }
}

// Two spaces separate the hints, and the first word of each is its key.
fn draw_keys(edit frame: Frame, area: Area, hints: Str) {
  area.fill(edit frame, bar)
  var column = area.left + 1
  for hint in hints.split_text("  ") {
    frame.put(column, area.top, hint, bar)
    frame.put(column, area.top, hint.cut(' ').0, ink(paint.gold, bar_color, bold: true))
    column += hint.char_count() + 2
  }
}
