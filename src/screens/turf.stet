// A picture of the pitch, stretched to fill an area of the screen.
//
// Straight markings use box-drawing characters. Curves and arrows use Braille patterns, which have
// two by four dots in each cell.
import math { tau }
import extra/tui { Frame, Style }
import /src/pitch { Point, half_length, half_width, point }
import ./paint { Area, Rgb, ink, rgb }

// These are saturated enough to stay green on a terminal with only 256 colors.
const light_grass = rgb(16, 102, 30)
const dark_grass = rgb(12, 92, 26)
const chalk = rgb(118, 168, 126)
const stripe_count = 12

// A chalk line can leave a cell in four directions, whose bits index `chalk_glyphs`.
const north: u8 = 1
const east: u8 = 2
const south: u8 = 4
const west: u8 = 8
const chalk_glyphs = " ╵╶└╷│┌├╴┘─┴┐┤┬┼".char_list()

// The bit of each Braille dot, by its row and then its column.
const dot_bits: [[u8; 2]; 4] = [[0x01, 0x08], [0x02, 0x10], [0x04, 0x20], [0x40, 0x80]]

data Cell {
  grass: Rgb = paint.night,
  chalk_lines: u8 = 0,
  dots: u8 = 0,
  dot_color: Rgb = chalk,
  label: (Char, Style)? = none,

  // Nothing covers this.
  ball: Char? = none,
}

pub type Turf { area: Area, cells: List<Cell> }

pub fn Turf.new(area: Area) -> Turf {
  require area.columns >= 8 and area.rows >= 4

  var turf = Turf { area, cells: List.filled(area.columns * area.rows, Cell {}) }
  turf.shade((spot, _) => {
    stripe = ((spot.x + half_length) / (2.0 * half_length) * F64(stripe_count)).floor()
    if stripe.floor_mod(2.0) == 0.0 { light_grass } else { dark_grass }
  })

  turf.mark_out()
  turf
}

// Returns a point's column and row as fractions. A column is left at each end for the goals.
fn Turf.project(self, spot: Point) -> Point {
  point(
    1.5 + (spot.x + half_length) / (2.0 * half_length) * F64(@area.columns - 3),
    0.5 + (spot.y + half_width) / (2.0 * half_width) * F64(@area.rows - 1),
  )
}

// Returns the column and row of the cell that's nearest to a point.
fn Turf.locate(self, spot: Point) -> (Int, Int) {
  at = @project(spot)
  (at.x.to_int_clamped(0, @area.columns - 1), at.y.to_int_clamped(0, @area.rows - 1))
}

fn Turf.index(self, column: Int, row: Int) -> Int { row * @area.columns + column }

// Recolors the grass. `color_at` is given the middle of each cell, and the color that's there now.
pub fn Turf.shade(edit self, color_at: fn(Point, Rgb) -> Rgb) {
  for row in 0..@area.rows {
    for column in 0..@area.columns {
      spot = point(
        F64(column - 1) / F64(@area.columns - 3) * 2.0 * half_length - half_length,
        F64(row) / F64(@area.rows - 1) * 2.0 * half_width - half_width,
      )
      edit cell = @cells[@index(column, row)]
      cell.grass = color_at(spot, cell.grass)
    }
  }
}

fn Turf.mark_out(edit self) {
  @chalk_box(point(-half_length, -half_width), point(0.0, half_width))
  @chalk_box(point(0.0, -half_width), point(half_length, half_width))
  for end in [-1.0, 1.0] {
    line = end * half_length
    box = pitch.half_box_width
    @chalk_box(point(line, -box), point(line - end * pitch.box_depth, box))
    @chalk_box(point(line, -9.16), point(line - end * 5.5, 9.16))
    @chalk_box(point(line, -pitch.half_goal_width), point(line * 2.0, pitch.half_goal_width))
    @dot(pitch.penalty_spot * end, chalk)
  }

  @circle(pitch.center, 9.15, chalk)
}

fn Turf.chalk_box(edit self, corner: Point, opposite: Point) {
  (left, top) = @locate(corner.min(opposite))
  (right, bottom) = @locate(corner.max(opposite))
  for row in [top, bottom] {
    for column in left..right {
      @cells[@index(column, row)].chalk_lines |= east
      @cells[@index(column + 1, row)].chalk_lines |= west
    }
  }

  for column in [left, right] {
    for row in top..bottom {
      @cells[@index(column, row)].chalk_lines |= south
      @cells[@index(column, row + 1)].chalk_lines |= north
    }
  }
}

// A cell's dots all have one color, so a dot replaces any of another color.
pub fn Turf.dot(edit self, spot: Point, color: Rgb) {
  at = @project(spot)
  x = (at.x * 2.0).to_int_clamped(0, @area.columns * 2 - 1)
  y = (at.y * 4.0).to_int_clamped(0, @area.rows * 4 - 1)
  edit cell = @cells[@index(x / 2, y / 4)]
  if cell.dot_color != color { (cell.dots, cell.dot_color) = (0, color) }
  cell.dots |= dot_bits[y % 4][x % 2]
}

pub fn Turf.line(edit self, from: Point, to: Point, color: Rgb) {
  span = @project(to) - @project(from)
  steps = max(span.x.abs() * 2.0, span.y.abs() * 4.0).ceil().to_int_clamped(1, 4096)
  for step in 0..=steps { @dot(from.mix(to, F64(step) / F64(steps)), color) }
}

pub fn Turf.circle(edit self, middle: Point, radius: F64, color: Rgb) {
  steps = @area.columns * 2
  for step in 0..steps {
    angle = tau * F64(step) / F64(steps)
    spot = middle + point(angle.cos(), angle.sin()) * radius
    if pitch.is_in_play(spot) { @dot(spot, color) }
  }
}

// Writes short text at a point. If the ball or other text is there already, it moves aside so that
// both show. If there's no room for that, it covers other text.
pub fn Turf.label(edit self, spot: Point, text: Str, style: Style) {
  (column, row) = @locate(spot)
  glyphs = text.char_list()
  last_start = @area.columns - glyphs.size
  wanted = max(0, min(column - glyphs.size / 2, last_start))
  starts = [0, 1, -1, 2, -2, 3, -3].map(shift => wanted + shift).filter(left => {
    0 <= left <= last_start and @span(left, row, glyphs.size).all(cell => cell.ball is none)
  })

  start = starts.first_where(left => @span(left, row, glyphs.size).all(cell => cell.label is none))
    else starts.first()
    else wanted
  for offset, glyph in glyphs { @cells[@index(start + offset, row)].label = (glyph, style) }
}

// Like `label`, but with the grass as its background.
pub fn Turf.mark(edit self, spot: Point, text: Str, color: Rgb) {
  @label(spot, text, Style { color: color.color(), bold: true })
}

pub fn Turf.place_ball(edit self, spot: Point, glyph: Char) {
  (column, row) = @locate_ball(spot)
  @cells[@index(column, row)].ball = glyph
}

// A goal's line and posts are a whole cell thick, so a ball that's in one of their cells is moved
// to the side that it's really on. That way it's drawn in the goal only if it has gone in.
fn Turf.locate_ball(self, spot: Point) -> (Int, Int) {
  (column, row) = @locate(spot)
  (left, top) = @locate(point(-half_length, -pitch.half_goal_width))
  (right, bottom) = @locate(point(half_length, pitch.half_goal_width))
  if left < column < right or not top <= row <= bottom { return (column, row) }
  if pitch.is_in_play(spot) {
    return (if spot.x < 0.0 { left + 1 } else { right - 1 }, row)
  }

  if spot.y.abs() >= pitch.half_goal_width {
    return (column, if spot.y < 0.0 { top - 1 } else { bottom + 1 })
  }

  (if spot.x < 0.0 { left - 1 } else { right + 1 }, row)
}

fn Turf.span(self, left: Int, row: Int, width: Int) -> [Cell] {
  start = @index(left, row)
  @cells[start..start + width]
}

fn Cell.look(self) -> (Char, Style) {
  if @ball is some(glyph) { return (glyph, ink(paint.white, @grass, bold: true)) }
  if @label is some((glyph, style)) {
    background = if style.background is :usual { @grass.color() } else { style.background }
    return (glyph, Style { ..style, background })
  }

  if @dots != 0 and (@chalk_lines == 0 or @dot_color != chalk) {
    braille = Char.of(0x2800 + u32(@dots)) else panic("every Braille pattern is a character")
    return (braille, ink(@dot_color, @grass))
  }

  (chalk_glyphs[@chalk_lines], ink(chalk, @grass))
}

pub fn Turf.draw(self, edit frame: Frame) {
  for at, cell in @cells {
    (glyph, style) = cell.look()
    frame.put(@area.left + at % @area.columns, @area.top + at / @area.columns, "{glyph}", style)
  }
}
