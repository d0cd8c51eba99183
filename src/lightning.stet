// Paints the storm over the ridges: rain, and each bolt on its way to the ground.
import ./land { Land, Spot, depths_per_ridge, slope_to }
import ./picture { Cell, Picture, rgb, scatter }
import ./scenery
import ./storm { Flash, Storm }

const white_hot = rgb(255.0, 255.0, 255.0)
const ember = rgb(255.0, 150.0, 50.0)

// A piece of bolt that leans left, stands straight or leans right.
const bolt_glyphs = ['\u{2572}', '┃', '\u{2571}']

pub fn paint(edit picture: Picture, land: Land, storm: Storm) {
  flash = storm.flash()
  light = if flash is some(bolt) {
    scenery.Light.night(brightness(bolt), bolt.strike.spot.bearing)
  } else {
    :night(0.0, 0)
  }

  scenery.paint(edit picture, land, light)
  paint_rain(edit picture, storm.beat)
  if flash is some(bolt) { paint_bolt(edit picture, land, bolt) }
}

// A flash fades evenly, and doesn't strobe.
fn brightness(flash: Flash) -> F64 { 1.0 - F64(flash.age) / F64(flash.strike.length()) }

fn paint_rain(edit picture: Picture, beat: Int) {
  for column in 0..picture.columns {
    for row in 0..picture.rows {
      if scatter(column + beat, row - beat) > 0.025 { continue }
      if edit picture.cell(column, row) is some(cell) and not cell.is_crest() {
        cell.glyph = '/'
        cell.ink = cell.paper.toward(rgb(150.0, 170.0, 210.0), 0.3)
      }
    }
  }
}

// The bolt ends in a star where it meets the ground, or else goes down behind the crest in front.
fn paint_bolt(edit picture: Picture, land: Land, flash: Flash) {
  spot = flash.strike.spot
  has_star = not is_behind_crest(land, spot)
  ink = if flash.strike.lingers { white_hot.toward(ember, F64(flash.age) / 4.0) } else { white_hot }
  foot = foot_row(picture, land, spot)
  var column = picture.column_of(F64(spot.bearing))
  for row in reverse 0..=foot {
    lean = if row == foot { 0 } else { (scatter(spot.bearing, row) * 3.0).to_int_clamped(0, 2) - 1 }
    jog = if 0 <= column + lean < picture.columns { lean } else { 0 }
    glyph = if row == foot and has_star { '✶' } else { bolt_glyphs[jog + 1] }
    if edit picture.cell(column + jog, row) is some(cell) {
      cell = Cell { glyph, ink, paper: cell.color().toward(ink, 0.1 + 0.12 * brightness(flash)) }
    }

    column += jog
  }
}

// Whether the ridge in front hides this spot. A dip in its own ridge doesn't count.
fn is_behind_crest(land: Land, spot: Spot) -> Bool {
  if spot.ridge() is :cedar { return false }
  crest = Spot { ..spot, depth: Int(spot.ridge()) * depths_per_ridge - 1 }
  slope_to(spot.depth, land.height(spot)) < slope_to(crest.depth, land.height(crest))
}

// A player reads a bolt's ridge from its end, so this goes by the ridges as they're drawn in its
// column. They may stand a little higher or lower there than at the strike's own bearing. In a
// window under 24 rows a ridge may be too thin for any row to tell it, and the view names it
// instead.
fn foot_row(picture: Picture, land: Land, spot: Spot) -> Int {
  column = picture.column_of(F64(spot.bearing))
  shares = List.filled_by(picture.rows, row => {
    List
      .filled_by(8, eighth => scenery.ground_drawn(picture, land, column, row, eighth))
      .count(ground => ground?.ridge() == spot.ridge())
  })

  foot = if is_behind_crest(land, spot) {
    shares.find_last_where(share => share > 0)
  } else {
    // The nearest cell that's mostly this ridge, or failing that, the one that has most of it.
    struck = picture.row_of(slope_to(spot.depth, land.height(spot)))
    List
      .filled_by(picture.rows, row => (-min(shares[row], 5), (row - struck).abs()))
      .find_min_by(rank => rank)
  }

  foot else panic("every ridge shows in every column")
}
