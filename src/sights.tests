import ./samples { dawn }
import ./scenery

test "the sight tints the ground that a scout would search, and no other" (
  seed: u32,
  sight: Target,
) {
  country = dawn(seed).land

  // With a column for each bearing, nothing is lost to rounding.
  var bare = Picture.new(240, 16)
  scenery.paint(edit bare, country, :day(0))
  var painted = copy bare
  _ = paint_sight(edit painted, country, sight)
  for column in 0..240 {
    for row in 0..16 {
      if painted.cell(column, row)?.glyph is some('[' | ']') { continue }
      ground = country.ground_seen(column, bare.slope_at(F64(row) + 0.5))
      is_searched = ground is some(spot) and sight.covers(spot)
      expect (painted.cell(column, row) != bare.cell(column, row)) == is_searched
    }
  }
}

test "whatever is drawn between the brackets is at a bearing that's searched" {
  country = dawn(1).land
  columns = each(60, 80, 113, 300)
  for aimed in 0..240 {
    var canvas = Picture.new(columns, 8)
    sight = Target { bearing: aimed, ridge: :granite }
    _ = paint_sight(edit canvas, country, sight)
    row = middle_row(canvas, country, sight)
    glyphs = List.filled_by(columns, column => canvas.cell(column, row)?.glyph)
    (some(left), some(right)) =
      (glyphs.find('['), glyphs.find(']')) else panic("a bracket is missing")
    expect left <= canvas.column_of(F64(aimed)) <= right
    for bearing in 0..240 {
      column = canvas.column_of(F64(bearing))
      if left < column < right { expect (bearing - aimed).abs() <= 6 }
      if (bearing - aimed).abs() <= 6 { expect left <= column <= right }
    }
  }
}
