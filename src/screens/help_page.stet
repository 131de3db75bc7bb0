// Every key, on one screen.
import extra/tui { Frame }
import ./paint { Area, heading, ink }

pub const keys = "Any key goes back"

const key_columns = 9

// A row with no key is a title.
const everywhere: List<(Text, Text)> = [
  ("", "Anywhere"),
  ("l s t", "league, squad, tactics"),
  ("o r m", "opponents, report, maps"),
  ("g", "playbook and standing orders"),
  ("k", "kick off, or go to the match"),
  ("x", "skip to the final whistle"),
  ("N", "start a new season"),
  ("q", "save and quit"),
  ("", ""),
  ("", "In a match"),
  ("Space", "pause, and see the options"),
  ("n", "play on to the next choice"),
  ("↑ ↓", "trace an option on the grass"),
  ("c", "shade by who's there first"),
  ("+ -", "faster, slower"),
  ("● ○", "ball on the grass, in the air"),
  ("gold 7", "his side is pressing"),
  ("", ""),
  ("", "In the squad"),
  ("Enter", "on two players swaps them"),
  ("p", "pick the best eleven for me"),
  ("a", "let the assistant make subs"),
  ("u", "undo a change to the team"),
]

const planning: List<(Text, Text)> = [
  ("", "On the tactics board"),
  ("Tab , .", "choose a player"),
  ("a", "choose all ten outfielders"),
  ("arrows", "move the zone"),
  ("b", "with or without the ball"),
  ("z", "a tight, normal or free zone"),
  ("1 to 5", "switch a pressing trigger"),
  ("p", "patient, mixed or direct"),
  ("f", "the next ready-made style"),
  ("u", "undo"),
  ("", ""),
  ("", "In the playbook"),
  ("↑ ↓", "choose a row"),
  ("Enter u", "put a plan on the board, undo"),
  ("a w", "save the board: add, replace"),
  ("d", "delete the plan"),
  ("b", "with or without the ball"),
  ("", ""),
  ("", "On a standing order"),
  ("Enter d", "write it, empty it"),
  ("← → + -", "choose a part, change it"),
  ("0 to 9", "type its minute"),
]

fn draw_list(edit frame: Frame, whole: Area, rows: [(Text, Text)]) {
  var area = copy whole
  for (key, text) in rows {
    if key.is_empty() {
      area.write(edit frame, text, ink(paint.sky, bold: true))
    } else {
      top = area.top
      area.write(edit frame, " ".repeat(key_columns) + text)
      frame.put(area.left, top, key, heading)
    }
  }
}

pub fn draw(edit frame: Frame, whole: Area) {
  (_, area) = whole.centered(80).padded().split_at_row((whole.rows - everywhere.size + 2) / 3)
  (left, right) = area.split_at_column(40)
  draw_list(edit frame, left, everywhere)
  draw_list(edit frame, right, planning)
}
