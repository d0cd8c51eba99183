// Paints the sky and the ridges.
import shading
import ./clock { Tick }
import ./land { Bearing, Land, Ridge, Spot, depths_per_ridge }
import ./picture { Cell, Picture, Rgb, crest_glyphs, rgb, scatter }

// At night the light comes from a flash, with a brightness from 0 to 1, at some bearing.
pub type Light = night(F64, Bearing) | day(Tick)

table forest_color(ridge: Ridge) -> Rgb {
  :cedar    => rgb(22.0, 58.0, 34.0)
  :tamarack => rgb(44.0, 88.0, 62.0)
  :granite  => rgb(58.0, 98.0, 108.0)
  :divide   => rgb(92.0, 108.0, 146.0)
}

// The colors in shade and in sun, for a coarse picture. Each is one of a terminal's 256.
table flat_colors(ridge: Ridge) -> (Rgb, Rgb) {
  :cedar    => (rgb(28.0, 28.0, 28.0), rgb(48.0, 48.0, 48.0))
  :tamarack => (rgb(0.0, 95.0, 0.0), rgb(0.0, 135.0, 0.0))
  :granite  => (rgb(0.0, 95.0, 95.0), rgb(0.0, 135.0, 135.0))
  :divide   => (rgb(95.0, 95.0, 95.0), rgb(135.0, 95.0, 95.0))
}

// Trees look smaller with distance.
table tree_glyphs(ridge: Ridge) -> [Char; 4] {
  :cedar    => ['▲', '▲', '♠', '^']
  :tamarack => ['▴', '^', '▴', ' ']
  :granite  => ['^', '\'', ' ', ' ']
  :divide   => ['.', ' ', ' ', ' ']
}

pub fn paint(edit picture: Picture, land: Land, light: Light) {
  for column in 0..picture.columns {
    for row in 0..picture.rows {
      picture.set(column, row, cell_at(picture, land, light, column, row))
    }
  }
}

// The ground that one eighth of a cell shows, counting from the bottom, or none for the sky.
pub fn ground_drawn(picture: Picture, land: Land, column: Int, row: Int, eighth: Int) -> Spot? {
  slope = picture.slope_at(F64(row + 1) - (F64(eighth) + 0.5) / 8.0)
  land.ground_seen(picture.bearing_at(column), slope)
}

fn cell_at(picture: Picture, land: Land, light: Light, column: Int, row: Int) -> Cell {
  bearing = picture.bearing_at(column)
  sky = if picture.is_coarse and light is :day(_) {
    rgb(0.0, 95.0, 175.0)
  } else {
    sky_color(light, bearing, F64(row) / F64(picture.rows))
  }

  ground_color = if picture.is_coarse { flat_ground_color } else { shaded_ground_color }

  seen = List.filled_by(8, eighth => ground_drawn(picture, land, column, row, eighth))
  lowest = seen[0] else return Cell { ink: sky, paper: sky }
  filled = seen.count(spot => spot?.ridge() == lowest.ridge())
  near = ground_color(land, light, seen[filled / 2] else lowest)
  if filled < 8 {
    far = if seen[7] is some(spot) { ground_color(land, light, spot) } else { sky }
    return Cell { glyph: crest_glyphs[filled], ink: near, paper: far }
  }

  glyph = tree_glyphs(lowest.ridge())[(scatter(column, row) * 4.0).to_int_clamped(0, 3)]
  Cell { glyph, ink: near.scaled(if picture.is_coarse { 0.3 } else { 0.72 }), paper: near }
}

// `down` is 0 at the top of the picture, and 1 at the bottom.
fn sky_color(light: Light, bearing: Bearing, down: F64) -> Rgb {
  match light {
    :night(brightness, source) => {
      cloud = F64(shading.noise(shading.vec2(F32(bearing) / 22.0, F32(down) * 14.0)))
      dark = rgb(12.0, 12.0, 28.0).toward(rgb(44.0, 42.0, 72.0), 0.4 * cloud + 1.6 * down)
      dark.toward(
        rgb(170.0, 160.0, 220.0),
        glare(brightness, source, bearing) * (0.4 + 0.4 * cloud),
      )
    }
    :day(now) => {
      dawn = rgb(40.0, 44.0, 96.0).toward(rgb(176.0, 122.0, 140.0), down * 2.5)
      blue = rgb(46.0, 92.0, 170.0).toward(rgb(116.0, 156.0, 204.0), down * 2.5)
      dawn.toward(blue, F64(now) / 200.0)
    }
  }
}

// The ground darkens from a crest down into its valley.
fn shaded_ground_color(land: Land, light: Light, spot: Spot) -> Rgb {
  climbed = F64(spot.depth % depths_per_ridge) / F64(depths_per_ridge - 1)
  forest = forest_color(spot.ridge()).scaled(0.62 + 0.42 * climbed)
  match light {
    :night(brightness, source) => {
      lit = forest.toward(rgb(110.0, 110.0, 190.0), 0.15)
      lit.scaled(0.32 + 0.8 * glare(brightness, source, spot.bearing))
    }
    :day(now) => {
      shade = forest.toward(rgb(40.0, 46.0, 96.0), 0.2).scaled(0.8)
      gold = rgb(forest.red * 1.35 + 22.0, forest.green * 1.05 + 6.0, forest.blue * 0.82)
      sunlit = gold.toward(forest.scaled(1.08), F64(now - 150) / 400.0)
      shade.toward(sunlit, 0.4 + F64(now - land.sun_arrives(spot)) / 90.0)
    }
  }
}

fn flat_ground_color(land: Land, light: Light, spot: Spot) -> Rgb {
  (shade, sunlit) = flat_colors(spot.ridge())
  match light {
    :night(brightness, _) if brightness > 0.0 => shade
    :night(_, _) => shaded_ground_color(land, light, spot)
    :day(now) => if now >= land.sun_arrives(spot) { sunlit } else { shade }
  }
}

// A flash is brightest near its bolt.
fn glare(brightness: F64, source: Bearing, bearing: Bearing) -> F64 {
  brightness * (0.3 + 0.7 / (1.0 + (F64(bearing - source) / 40.0).powi(2)))
}
