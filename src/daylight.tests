import ./samples { dawn }

test "every puff in sight leaves a mark, and nothing else does" (seed: u32, now: Tick) {
  var day = dawn(seed)
  while day.now < now { day.advance() }
  var bare = Picture.new(80, 17), painted = Picture.new(80, 17)
  scenery.paint(edit bare, day.land, :day(now))
  paint(edit painted, day)

  air = day.air(now)
  places = Set.of((air.mist + air.smoke + air.blazes).map(puff => {
    (puff.spot.bearing / 3, bare.row_of(slope_to(puff.spot.depth, puff.height)))
  }))

  for column in 0..80 {
    for row in 0..17 {
      expect (painted.cell(column, row) != bare.cell(column, row)) == places.has((column, row))
    }
  }
}
