import ./samples { dawn }
import ./scenery

test "the sight tints the ground that a scout would search, and no other" (
  seed: u32,
  sight: Target,
) {
  country = dawn(seed).land

  // With a column for each bearing, nothing is lost to rounding.
  var bare = Picture.new(240, 16)
  scenery.paint(edit bare, country, :day(0))
  var painted = copy bare
  paint_sight(edit painted, country, sight)
  for column in 0..240 {
    for row in 0..16 {
      if painted.cell(column, row)?.glyph is some('[' | ']') { continue }
      ground = country.ground_seen(column, bare.slope_at(F64(row) + 0.5))
      is_searched = ground is some(spot) and sight.covers(spot)
      expect (painted.cell(column, row) != bare.cell(column, row)) == is_searched
    }
  }
}
