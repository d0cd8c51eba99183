import extra/tui
import ./samples { land_from }

test "with few colors, no two ridges share one at any time of the morning" (now: Tick) {
  var canvas = Picture.new(80, 17, is_coarse: true)
  country = land_from(1)
  paint(edit canvas, country, :day(now))

  var owners = Map<tui.Color, Ridge?>()
  for column in 0..80 {
    for row in 0..17 {
      cell = canvas.cell(column, row) else panic("it's in the picture")
      if cell.is_crest() { continue }
      ridge =
        country.ground_seen(canvas.bearing_at(column), canvas.slope_at(F64(row) + 0.5))?.ridge()
      expect owners.get_or_insert(cell.paper.color(), ridge) == ridge
    }
  }

  expect 5 <= owners.size <= 9
}

test "the ground turns sunlit at the time that its mist starts to thin" (spot: Spot) {
  country = land_from(1)
  sun = country.sun_arrives(spot)
  (shade, sunlit) = flat_colors(spot.ridge())
  expect flat_ground_color(country, :day(sun - 1), spot) == shade
  expect flat_ground_color(country, :day(sun), spot) == sunlit

  // In true color it warms gradually, from 18 minutes before.
  red = [0, sun - 36, sun, sun + 30].map(now => shaded_ground_color(country, :day(now), spot).red)
  expect (red[0] - red[1]).abs() < 1e-6 and red[1] < red[2] < red[3]
}
