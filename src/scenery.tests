import random
import extra/tui

test "with few colors, no two ridges share one at any time of the morning" (now: Tick) {
  var rng = random.new(1), canvas = Picture.new(80, 17, is_coarse: true)
  country = Land.new(edit rng)
  paint(edit canvas, country, :day(now))

  var owners = Map<tui.Color, Ridge?>()
  for column in 0..80 {
    for row in 0..17 {
      cell = canvas.cell(column, row) else panic("it's in the picture")
      if cell.is_crest() { continue }
      ridge =
        country.ground_seen(canvas.bearing_at(column), canvas.slope_at(F64(row) + 0.5))?.ridge()
      expect owners.get_or_insert(cell.paper.color(), ridge) == ridge
    }
  }

  expect 5 <= owners.size <= 9
}
