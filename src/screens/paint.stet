// The colors that every screen shares, and rectangles of cells to draw in.
import extra/tui { Color, Frame, Style }

pub data Rgb { red: u8, green: u8, blue: u8 }

pub fn rgb(red: u8, green: u8, blue: u8) -> Rgb { Rgb { red, green, blue } }

pub fn Rgb.color(self) -> Color { :rgb(@red, @green, @blue) }

// Returns this color with a share of another, from 0 to 1, mixed in.
pub fn Rgb.mix(self, other: Rgb, share: F64) -> Rgb {
  rgb(
    mix_channel(@red, other.red, share),
    mix_channel(@green, other.green, share),
    mix_channel(@blue, other.blue, share),
  )
}

fn mix_channel(from: u8, to: u8, share: F64) -> u8 {
  u8((F64(from) + (F64(to) - F64(from)) * share).round().to_int_clamped(0, 255))
}

pub const night = rgb(16, 20, 26)
pub const white = rgb(240, 240, 240)
pub const gray = rgb(145, 155, 165)
pub const gold = rgb(255, 214, 80)
pub const mint = rgb(110, 240, 190)
pub const pink = rgb(255, 125, 115)
pub const sky = rgb(130, 190, 255)

pub fn ink(color: Rgb, background: Rgb = night, bold: Bool = false) -> Style {
  Style { color: color.color(), background: background.color(), bold }
}

pub const plain = ink(white)
pub const faint = ink(gray)
pub const selected = Style { ..ink(gold, bold: true), reverse: true }
pub const heading = ink(gold, bold: true)

pub data Area { left: Int, top: Int, columns: Int, rows: Int }

pub fn whole(frame: Frame) -> Area {
  Area { left: 0, top: 0, columns: frame.columns, rows: frame.rows }
}

pub fn Area.fill(self, edit frame: Frame, style: Style) {
  blanks = " ".repeat(max(@columns, 0))
  for row in @top..@top + @rows { frame.put(@left, row, blanks, style) }
}

pub fn Area.right(self) -> Int { @left + @columns }

// Returns the first `columns` columns, and the rest.
pub fn Area.split_at_column(self, columns: Int) -> (Area, Area) {
  (Area { ..self, columns }, Area { ..self, left: @left + columns, columns: @columns - columns })
}

// Returns the first `rows` rows, and the rest.
pub fn Area.split_at_row(self, rows: Int) -> (Area, Area) {
  (Area { ..self, rows }, Area { ..self, top: @top + rows, rows: @rows - rows })
}

// The middle of the area, at most this wide, for text that shouldn't spread out on a large screen.
pub fn Area.centered(self, max_columns: Int) -> Area {
  columns = min(@columns, max_columns)
  Area { ..self, left: @left + (@columns - columns) / 2, columns }
}

pub fn Area.padded(self) -> Area { Area { ..self, left: @left + 1, columns: @columns - 2 } }

// Writes on the area's first row, and then leaves that row out of the area. What doesn't fit is
// cut.
pub fn Area.write(edit self, edit frame: Frame, text: Str, style: Style = plain) {
  if @rows <= 0 { return }
  frame.put(@left, @top, tui.truncate(text, max(@columns, 0)), style)
  @skip_row()
}

pub fn Area.skip_row(edit self) { (@top, @rows) = (@top + 1, @rows - 1) }

// Like `write`, but wraps the text over as many rows as it needs. If there are too few, the last
// ends in an ellipsis.
pub fn Area.paragraph(edit self, edit frame: Frame, text: Str, style: Style = plain) {
  lines =
    tui.wrap([tui.Run { text }], max(@columns, 1)).map(row => row.map(run => run.text).join(""))
  for at, line in lines {
    shown = if @rows == 1 { lines[at..].join("") } else { line }
    @write(edit frame, shown.trim_end(), style)
  }
}

// Right-aligns a number in a column of a table.
pub fn figure(number: Int, width: Size) -> Text { "{number}".pad_start(width) }

pub fn ordinal(place: Int) -> Text {
  match place {
    1 => "1st"
    2 => "2nd"
    3 => "3rd"
    else => "{place}th"
  }
}

expect rgb(0, 100, 200).mix(rgb(100, 100, 100), 0.25) == rgb(25, 100, 175)

test "a paragraph is shown whole, or ends in an ellipsis" (words: u8, width: u8, height: u8) {
  (columns, rows) = (8 + Int(width) % 40, 1 + Int(height) % 6)
  text = List.filled_by(words % 40, at => "w{at * at}").join(" ")
  var frame = Frame.new((columns, rows))
  var area = whole(frame)
  area.paragraph(edit frame, text)

  shown = frame.text().words().list().join(" ")
  expect shown == text
    or (shown.strip_suffix("…") is some(start) and text.starts_with(start.trim_end()))
}
