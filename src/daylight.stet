// Paints a morning: the sunlit ridges, and the wisps over them.
import ./clock { Tick }
import ./land { Land, Ridge, slope_to }
import ./morning { Morning }
import ./picture { Cell, Picture, Rgb, rgb }
import ./scenery
import ./wisps { Puff }

const pale = rgb(238.0, 240.0, 244.0)
const soot = rgb(16.0, 8.0, 6.0)
const glow = rgb(255.0, 110.0, 20.0)

// Mist and smoke are painted together in one color, so only their behavior tells them apart.
pub fn paint(edit picture: Picture, morning: Morning) {
  paint_at(edit picture, morning, morning.now, smoke_color: none)
}

pub fn paint_at(edit picture: Picture, morning: Morning, at: Tick, smoke_color: Rgb?) {
  scenery.paint(edit picture, morning.land, :day(at))
  air = morning.air(at)
  paint_puffs(edit picture, morning.land, air.mist + air.smoke, pale, at)
  if smoke_color is some(color) {
    paint_puffs(edit picture, morning.land, air.smoke, color, at)
  }

  paint_blazes(edit picture, morning.land, air.blazes, at)
}

// A fire that has run sends up black smoke, which glows near the ground.
fn paint_blazes(edit picture: Picture, land: Land, puffs: [Puff], now: Tick) {
  paint_puffs(edit picture, land, puffs, soot, now, weight: 6)
  paint_puffs(edit picture, land, puffs.filter(puff => puff.density > 80), glow, now, weight: 3)
}

// The puffs in one cell.
type Haze { density: Int, nearest: Ridge }

// The density that makes a cell about two thirds opaque, times the number of cells in the picture.
const thick_haze = 2_400_000.0

fn paint_puffs(
  edit picture: Picture,
  land: Land,
  puffs: [Puff],
  color: Rgb,
  now: Tick,
  weight: Int = 1,
) {
  var hazes = Map<(Int, Int), Haze>()
  for puff in puffs {
    column = picture.column_of(F64(puff.spot.bearing))
    row = open_row(picture, land, column, puff)
    edit haze = hazes.get_or_insert((column, row), Haze { density: 0, nearest: puff.spot.ridge() })
    haze.density += puff.density * weight
    if Int(puff.spot.ridge()) < Int(haze.nearest) { haze.nearest = puff.spot.ridge() }
  }

  for (column, row), haze in hazes {
    opacity = 1.0 - (-F64(haze.density * picture.columns * picture.rows) / thick_haze).exp()
    ground = scenery.ground_drawn(picture, land, column, row, eighth: 0)
    edit cell = picture.cell(column, row) else continue
    if cell.is_crest() and ground is some(spot) and Int(spot.ridge()) < Int(haze.nearest) {
      // The crest stays in front of a wisp that's rising behind it.
      cell.paper = cell.paper.toward(color, 0.18 + 0.3 * opacity)
    } else {
      behind = cell.color()
      cell = Cell {
        glyph: wisp_glyph(opacity, row + now / 3),
        ink: if picture.is_coarse { color } else { behind.toward(color, 0.45 + 0.8 * opacity) },
        paper: behind.toward(color, 0.34 * opacity * opacity),
      }
    }
  }
}

// A column's ridges are drawn along its middle bearing, where a crest may stand a little higher
// than at the puff's. A puff that has just cleared it goes above it, so as not to seem to be in
// front.
fn open_row(picture: Picture, land: Land, column: Int, puff: Puff) -> Int {
  // In a crest's own cell a puff is only a tint, which is lost with few colors. So there it needs a
  // cell that's clear to the bottom.
  eighth = if picture.is_coarse { 0 } else { 7 }
  var row = picture.row_of(slope_to(puff.spot.depth, puff.height))
  while scenery.ground_drawn(picture, land, column, row, eighth) is some(ground)
      and Int(ground.ridge()) < Int(puff.spot.ridge()) {
    row -= 1
  }

  row
}

// A thick wisp curls from side to side as `phase` goes up.
fn wisp_glyph(opacity: F64, phase: Int) -> Char {
  if opacity < 0.15 { return '·' }
  if opacity < 0.4 { return '~' }
  if phase % 2 == 0 { '(' } else { ')' }
}
