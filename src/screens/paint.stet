// The colors that every screen shares, and rectangles of cells to draw in.
import extra/tui { Color, Frame, Style }

pub data Rgb { red: u8, green: u8, blue: u8 }

pub fn rgb(red: u8, green: u8, blue: u8) -> Rgb { Rgb { red, green, blue } }

pub fn Rgb.color(self) -> Color { :rgb(@red, @green, @blue) }

// Returns this color with a share of another, from 0 to 1, mixed in.
pub fn Rgb.mix(self, other: Rgb, share: F64) -> Rgb {
  rgb(
    mix_channel(@red, other.red, share),
    mix_channel(@green, other.green, share),
    mix_channel(@blue, other.blue, share),
  )
}

fn mix_channel(from: u8, to: u8, share: F64) -> u8 {
  u8((F64(from) + (F64(to) - F64(from)) * share).round().to_int_clamped(0, 255))
}

pub const night = rgb(16, 20, 26)
pub const white = rgb(240, 240, 240)
pub const gray = rgb(145, 155, 165)
pub const gold = rgb(255, 214, 80)

pub fn ink(color: Rgb, background: Rgb = night, bold: Bool = false) -> Style {
  Style { color: color.color(), background: background.color(), bold }
}

pub const plain = ink(white)
pub const faint = ink(gray)
pub const heading = ink(gold, bold: true)

pub data Area { left: Int, top: Int, columns: Int, rows: Int }

pub fn whole(frame: Frame) -> Area {
  Area { left: 0, top: 0, columns: frame.columns, rows: frame.rows }
}

pub fn Area.fill(self, edit frame: Frame, style: Style) {
  blanks = " ".repeat(max(@columns, 0))
  for row in @top..@top + @rows { frame.put(@left, row, blanks, style) }
}

expect rgb(0, 100, 200).mix(rgb(100, 100, 100), 0.25) == rgb(25, 100, 175)
