// A grid of colored characters, and where on it each bearing and slope falls.
import shading
import extra/tui { Frame, Style }
import ./land { Bearing, bearing_count }

// Each channel runs from 0 to 255.
pub data Rgb { red: F64, green: F64, blue: F64 }

pub fn rgb(red: F64, green: F64, blue: F64) -> Rgb { Rgb { red, green, blue } }

// Returns this color at a `share` of 0 or less, and the other at 1 or more.
pub fn Rgb.toward(self, other: Rgb, share: F64) -> Rgb {
  part = share.clamp(0.0, 1.0)
  Rgb {
    red: @red + (other.red - @red) * part,
    green: @green + (other.green - @green) * part,
    blue: @blue + (other.blue - @blue) * part,
  }
}

pub fn Rgb.scaled(self, by: F64) -> Rgb { rgb(@red * by, @green * by, @blue * by) }

pub fn Rgb.color(self) -> tui.Color { :rgb(channel(@red), channel(@green), channel(@blue)) }

fn channel(level: F64) -> u8 { u8(level.to_int_clamped(0, 255)) }

pub data Cell { glyph: Char = ' ', ink: Rgb, paper: Rgb }

// A crest is drawn to an eighth of a row, with the nearer ridge in ink.
pub const crest_glyphs = [' ', '▁', '▂', '▃', '▄', '▅', '▆', '▇']

pub fn Cell.is_crest(self) -> Bool { @glyph is '▁'..='▇' }

// The color that fills most of the cell.
pub fn Cell.color(self) -> Rgb {
  if @glyph is '▄'..='▇' { @ink } else { @paper }
}

// Shifts the color that fills most of the cell.
pub fn Cell.tint(edit self, color: Rgb, share: F64) {
  if @glyph is '▄'..='▇' {
    @ink = @ink.toward(color, share)
  } else {
    @paper = @paper.toward(color, share)
  }
}

// A number from 0 to 1 that looks random, and is the same in every frame.
pub fn scatter(x: Int, y: Int) -> F64 { F64(shading.random(x * 1009 + y)) }

// The slopes at the picture's top and bottom edges. A larger picture shows the same view.
const top_slope = 110.0
const bottom_slope = -180.0

// A coarse picture is for a terminal with few colors.
pub type Picture {
  pub readonly columns: Size,
  pub readonly rows: Size,
  pub readonly is_coarse: Bool,
  cells: List<Cell>,
}

pub fn Picture.new(columns: Size, rows: Size, is_coarse: Bool = false) -> Picture {
  black = rgb(0.0, 0.0, 0.0)
  Picture {
    columns,
    rows,
    is_coarse,
    cells: List.filled(columns * rows, Cell { ink: black, paper: black }),
  }
}

// Returns none for a place outside the picture.
pub fn Picture.cell(self, column: Int, row: Int) -> edit Cell? {
  if not (0 <= column < @columns and 0 <= row < @rows) { return none }
  @cells[row * @columns + column]
}

pub fn Picture.set(edit self, column: Int, row: Int, cell: Cell) {
  if edit @cell(column, row) is some(target) { target = cell }
}

// Writes a character on a darkened patch of whatever is there.
pub fn Picture.stamp(edit self, column: Int, row: Int, glyph: Char, ink: Rgb) {
  if edit @cell(column, row) is some(cell) {
    cell = Cell { glyph, ink, paper: cell.color().scaled(0.5) }
  }
}

// The bearing through the middle of a column.
pub fn Picture.bearing_at(self, column: Int) -> Bearing {
  (2 * column + 1) * bearing_count / (2 * @columns)
}

// `row` counts down from the top edge, so 0.5 is the middle of the first row.
pub fn Picture.slope_at(self, row: F64) -> F64 {
  top_slope + (bottom_slope - top_slope) * row / F64(@rows)
}

// The column and the row lie outside the picture for something that's out of view.
pub fn Picture.column_of(self, bearing: F64) -> Int {
  ((bearing + 0.5) * F64(@columns) / F64(bearing_count)).floor().to_int_clamped(-1, @columns)
}

pub fn Picture.row_of(self, slope: F64) -> Int {
  ((top_slope - slope) * F64(@rows) / (top_slope - bottom_slope)).floor().to_int_clamped(-1, @rows)
}

pub fn Picture.draw(self, edit frame: Frame) {
  for index, cell in @cells {
    style = Style { color: cell.ink.color(), background: cell.paper.color() }
    frame.put(index % @columns, index / @columns, "{cell.glyph}", style)
  }
}
