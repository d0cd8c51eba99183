import ./land { Spot }
import ./samples { land_from }
import ./screens
import ./storm { Strike }

fn bolt_rows(picture: Picture) -> List<Int> {
  var rows = List<Int>()
  for row in 0..picture.rows {
    for column in 0..picture.columns {
      if picture.cell(column, row) is some(cell) and screens.bolt_glyphs.contains("{cell.glyph}") {
        rows.push(row)
      }
    }
  }

  rows
}

test "a bolt runs unbroken from the top, and has a star unless a nearer ridge hides its foot" (
  seed: u32,
  spot: Spot,
) {
  country = land_from(seed)
  for (columns, rows) in [(40, 6), (80, 17), (200, 50)] {
    var canvas = Picture.new(columns, rows)
    paint_bolt(edit canvas, country, Flash { strike: Strike { spot, lingers: false }, age: 0 })
    drawn = bolt_rows(canvas)
    expect drawn.size >= 2 and drawn == List.filled_by(drawn.size, row => row)

    foot = canvas.cell(canvas.column_of(F64(spot.bearing)), drawn.size - 1)?.glyph
    met = country.ground_seen(spot.bearing, slope_to(spot.depth, country.height(spot)) + 1e-9)
    is_hidden = met is some(ground) and Int(ground.ridge()) < Int(spot.ridge())
    expect foot == if is_hidden { screens.upright } else { screens.star }
  }
}
