// Paints the sky and the ridges.
import shading
import ./land { Land, Ridge, Spot, depths_per_ridge }
import ./picture { Cell, Picture, Rgb, rgb }

// A crest is drawn to an eighth of a row.
const crest_glyphs = [' ', '▁', '▂', '▃', '▄', '▅', '▆', '▇']

table forest_color(ridge: Ridge) -> Rgb {
  :cedar    => rgb(22.0, 58.0, 34.0)
  :tamarack => rgb(44.0, 88.0, 62.0)
  :granite  => rgb(58.0, 98.0, 108.0)
  :divide   => rgb(92.0, 108.0, 146.0)
}

// Trees look smaller with distance.
table tree_glyphs(ridge: Ridge) -> [Char; 4] {
  :cedar    => ['▲', '▲', '♠', '^']
  :tamarack => ['▴', '^', '▴', ' ']
  :granite  => ['^', '\'', ' ', ' ']
  :divide   => ['.', ' ', ' ', ' ']
}

pub fn paint(edit picture: Picture, land: Land) {
  for column in 0..picture.columns {
    for row in 0..picture.rows {
      picture.set(column, row, cell_at(picture, land, column, row))
    }
  }
}

fn cell_at(picture: Picture, land: Land, column: Int, row: Int) -> Cell {
  bearing = picture.bearing_at(column)
  sky = sky_color(F64(row) / F64(picture.rows))

  // What each eighth of the cell shows, from the bottom up.
  seen = List.filled_by(8, eighth => {
    land.ground_seen(bearing, picture.slope_at(F64(row + 1) - (F64(eighth) + 0.5) / 8.0))
  })

  lowest = seen[0] else return Cell { ink: sky, paper: sky }
  filled = seen.count(spot => spot?.ridge() == lowest.ridge())
  near = ground_color(seen[filled / 2] else lowest)
  if filled < 8 {
    far = if seen[7] is some(spot) { ground_color(spot) } else { sky }
    return Cell { glyph: crest_glyphs[filled], ink: near, paper: far }
  }

  pick = F64(shading.random(column * 1009 + row))
  glyph = tree_glyphs(lowest.ridge())[(pick * 4.0).to_int_clamped(0, 3)]
  Cell { glyph, ink: near.scaled(0.72), paper: near }
}

// `down` is 0 at the top of the picture, and 1 at the bottom.
fn sky_color(down: F64) -> Rgb {
  rgb(52.0, 96.0, 168.0).toward(rgb(132.0, 166.0, 204.0), down * 2.5)
}

// The ground darkens from a crest down into its valley.
fn ground_color(spot: Spot) -> Rgb {
  climbed = F64(spot.depth % depths_per_ridge) / F64(depths_per_ridge - 1)
  forest_color(spot.ridge()).scaled(0.62 + 0.42 * climbed)
}
