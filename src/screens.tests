// Reads a drawn screen cell by cell, and says where on it things belong. The geometry is written
// out again here, and not taken from picture.stet, so that a slip there can't move both.
import extra/tui { Frame, Style }
import ./land { Land, Ridge, Spot }
import ./wisps { Puff }

pub data Seen { glyph: Char, style: Style }

// The picture starts under the heading, and the scale of bearings is right under the picture.
pub data Screen {
  columns: Int,
  heading: Text,
  picture: List<List<Seen>>,
  scale: Text,
  below: List<Text>,
}

pub fn Screen.of(frame: Frame) -> Screen {
  lines = frame.text().lines().map(line => "{line}")
  scale = lines.find_where(line => line.contains("───")) else panic("there's no scale")
  Screen {
    columns: frame.columns,
    heading: lines[0],
    picture: frame.runs()[1..scale].map(runs => {
      runs.flat_map(run => run.text.char_list().map(glyph => Seen { glyph, style: run.style }))
    }),
    scale: lines[scale],
    below: copy lines[scale + 1..],
  }
}

// The columns of a line that hold one of these characters.
pub fn columns_with(line: Str, glyphs: Str) -> List<Int> {
  chars = line.char_list()
  List
    .filled_by(chars.size, column => column)
    .filter(column => glyphs.char_list().has(chars[column]))
}

pub fn Screen.marks(self) -> List<Int> { columns_with(@scale, "↑!ctgfCTGF") }

// What stands on the scale at this bearing and just right of it, such as "G" or "↑2".
pub fn Screen.mark_at(self, bearing: Int) -> Text {
  cells = @scale.char_list()[@column(bearing)..].first_items(2)
  cells.filter(cell => cell is not '─' | '┬').map(cell => "{cell}").join("")
}

// The column and row of each cell of the picture that holds one of these characters, from the top.
pub fn Screen.find(self, glyphs: Str) -> List<(Int, Int)> {
  wanted = glyphs.char_list()
  var found = List<(Int, Int)>()
  for row, cells in @picture {
    for column, cell in cells {
      if wanted.has(cell.glyph) { found.push((column, row)) }
    }
  }

  found
}

// A bolt leans or stands straight on its way down, and ends straight or in a star.
pub const star = '✶'
pub const upright = '┃'
pub const bolt_glyphs = "\u{2572}\u{2571}{upright}{star}"

// A piece of a bolt that has no end fails the test.
pub fn Screen.has_bolt(self) -> Bool {
  has_piece = not @find(bolt_glyphs).is_empty()
  if has_piece { expect not @find("{upright}{star}").is_empty() }
  has_piece
}

// The column and row of the bolt's lowest cell.
pub fn Screen.bolt_end(self) -> (Int, Int) {
  @find(bolt_glyphs).last() else panic("there's no bolt")
}

// The view is 240 bearings wide, and they grow to the right.
pub fn Screen.column(self, bearing: Int) -> Int { (2 * bearing + 1) * @columns / 480 }

pub fn Screen.bearing(self, column: Int) -> Int { (2 * column + 1) * 120 / @columns }

// It runs from a slope of 110 at the top to -180 at the bottom.
pub fn Screen.row(self, slope: F64) -> Int {
  ((110.0 - slope) * F64(@picture.size) / 290.0).floor().to_int() else panic("it's finite")
}

pub fn slope(spot: Spot, height: Int) -> F64 {
  F64(height - 1500) * 1000.0 / F64(4000 + 200 * spot.depth)
}

// The slope of the highest-looking ground from the tower out to this spot.
pub fn horizon(land: Land, spot: Spot) -> F64 {
  var highest = -1000.0
  for depth in 0..=spot.depth {
    nearer = Spot { ..spot, depth }
    highest = max(highest, slope(nearer, land.height(nearer)))
  }

  highest
}

pub fn Screen.crest_row(self, land: Land, bearing: Int, ridge: Ridge) -> Int {
  @row(horizon(land, Spot { bearing, depth: 8 * Int(ridge) + 7 }))
}

// Whether the picture's crests are those of this land.
pub fn Screen.shows_ridges(self, land: Land) -> Bool {
  crests = @find("▁▂▃▄▅▆▇")
  crests.size >= 2 * @columns and crests.all(((column, row)) => {
    Ridge.all.any(ridge => @crest_row(land, @bearing(column), ridge) == row)
  })
}

// How many eighths of a cell show this ridge, which is what lies between its crest and the one in
// front.
pub fn Screen.eighths_of(self, land: Land, ridge: Ridge, column: Int, row: Int) -> Int {
  crest = Spot { bearing: @bearing(column), depth: 8 * Int(ridge) + 7 }
  top = horizon(land, crest)
  bottom = if ridge is :cedar {
    -1000.0
  } else {
    horizon(land, Spot { ..crest, depth: crest.depth - 8 })
  }

  [0, 1, 2, 3, 4, 5, 6, 7].count(eighth => {
    bottom < 110.0 - 290.0 * (F64(row) + (F64(eighth) + 0.5) / 8.0) / F64(@picture.size) <= top
  })
}

// Whether the picture has a wisp wherever these puffs are, and nowhere else. One that has just
// cleared a crest may be a row higher, and a crest or a label may stay in front of one.
pub fn Screen.shows_just(self, puffs: [Puff], labels: Str) -> Bool {
  places =
    Set.of(puffs.map(puff => (@column(puff.spot.bearing), @row(slope(puff.spot, puff.height)))))
  drawn = @find("·~()")
  accounted = Set.of(drawn + @find("▁▂▃▄▅▆▇") + @find(labels))
  drawn.all(((column, row)) => places.has((column, row)) or places.has((column, row + 1)))
    and places.all(
      ((column, row)) => row < 0 or accounted.has((column, row)) or accounted.has((column, row - 1))
    )
}

// The smallest window, the usual one, and one whose columns don't divide the bearings evenly.
pub table Window | size: (Int, Int) {
  smallest       | (60, 16)
  usual          | (80, 24)
  odd            | (113, 31)
}
