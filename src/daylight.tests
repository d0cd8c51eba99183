import ./samples { dawn }

test "every puff in sight leaves a mark, and nothing else does" (seed: u32, now: Tick) {
  var day = dawn(seed)
  while day.now < now { day.advance() }
  var bare = Picture.new(80, 17), painted = Picture.new(80, 17)
  scenery.paint(edit bare, day.land, :day(now))
  paint(edit painted, day)

  air = day.air(now)
  places = Set.of((air.mist + air.smoke + air.blazes).map(puff => {
    (column, row) = (puff.spot.bearing / 3, bare.row_of(slope_to(puff.spot.depth, puff.height)))
    is_covered = ridge_at_top(bare, day.land, column, row) is some(drawn)
      and Int(drawn) < Int(puff.spot.ridge())
    (column, if is_covered { row - 1 } else { row })
  }))

  for column in 0..80 {
    for row in 0..17 {
      expect (painted.cell(column, row) != bare.cell(column, row)) == places.has((column, row))
    }
  }
}

test "with few colors, any one puff in the picture is drawn as a character" (seed: u32, now: Tick) {
  day = dawn(seed)
  air = day.air(now)
  for (columns, rows) in [(60, 8), (80, 16)] {
    var bare = Picture.new(columns, rows, is_coarse: true)
    scenery.paint(edit bare, day.land, :day(now))
    for puff in air.mist + air.smoke + air.blazes {
      row = bare.row_of(slope_to(puff.spot.depth, puff.height))
      if row < 0 { continue }
      var painted = copy bare
      paint_puffs(edit painted, day.land, [puff], pale, now)

      // It may have been moved up over a crest.
      column = bare.column_of(F64(puff.spot.bearing))
      expect [row, row - 1, row - 2].any(
        at => painted.cell(column, at)?.glyph is some('·' | '~' | '(' | ')')
      )
    }
  }
}

// The ridge that scenery has drawn in the top eighth of a cell. If it's nearer than a puff's, it
// leaves no room for that puff.
fn ridge_at_top(canvas: Picture, land: Land, column: Int, row: Int) -> Ridge? {
  land.ground_seen(canvas.bearing_at(column), canvas.slope_at(F64(row) + 0.0625))?.ridge()
}

fn is_over_nearer_ridge(day: Morning, columns: Size, rows: Size, is_coarse: Bool = false) -> Bool {
  air = day.air(day.now)
  var bare = Picture.new(columns, rows, is_coarse)
  scenery.paint(edit bare, day.land, :day(day.now))
  (air.mist + air.smoke + air.blazes).group_by(puff => puff.spot.ridge()).any((ridge, puffs) => {
    var painted = copy bare
    paint_puffs(edit painted, day.land, puffs, pale, day.now)
    for column in 0..columns {
      for row in 0..rows {
        if painted.cell(column, row) == bare.cell(column, row) { continue }
        if ridge_at_top(bare, day.land, column, row) is some(drawn) and Int(drawn) < Int(ridge) {
          return true
        }

        // Where only the lower part of a cell is a nearer ridge, that part has to stay as it was.
        lowest = day.land.ground_seen(bare.bearing_at(column), bare.slope_at(F64(row) + 0.9375))
        if lowest is some(ground)
            and Int(ground.ridge()) < Int(ridge)
            and painted.cell(column, row)?.ink != bare.cell(column, row)?.ink {
          return true
        }
      }
    }

    false
  })
}

test "no wisp is painted on a ridge that stands in front of it" (
  seed: u32,
  now: Tick,
  is_coarse: Bool,
) {
  var day = dawn(seed)
  while day.now < now { day.advance() }
  expect not is_over_nearer_ridge(day, 60, 8, is_coarse)
    and not is_over_nearer_ridge(day, 80, 16, is_coarse)
}

test "a puff that has just cleared a crest isn't painted in front of it" {
  var day = dawn(0)
  for _ in 0..30 { day.advance() }
  expect not is_over_nearer_ridge(day, 60, 8)
}

test "until a fire runs, all that's in the air is painted in the one pale color" (
  seed: u32,
  now: Tick,
  is_coarse: Bool,
) {
  var day = dawn(seed)
  last = day.fires.map(fire => fire.runs_at - 1).min() else panic("there are fires")
  while day.now < min(now, last) { day.advance() }
  var bare = Picture.new(80, 17, is_coarse), painted = Picture.new(80, 17, is_coarse)
  scenery.paint(edit bare, day.land, :day(day.now))
  paint(edit painted, day)
  for column in 0..80 {
    for row in 0..17 {
      (some(was), some(cell)) =
        (bare.cell(column, row), painted.cell(column, row)) else panic("it's in the picture")
      if cell.glyph == was.glyph and cell.ink == was.ink {
        expect is_paled(cell.paper, was.paper)
      } else {
        expect is_paled(cell.ink, was.color()) and is_paled(cell.paper, was.color())
      }
    }
  }
}

// Whether a color lies on the way from `behind` to the color of mist.
fn is_paled(color: Rgb, behind: Rgb) -> Bool {
  blend =
    behind.toward(rgb(238.0, 240.0, 244.0), (color.blue - behind.blue) / (244.0 - behind.blue))
  (blend.red - color.red).abs()
      + (blend.green - color.green).abs()
      + (blend.blue - color.blue).abs()
    < 1e-6
}

test "the smoke of a fire that has run is black, with a glow at its root" {
  var day = morning.one_fire(), canvas = Picture.new(80, 17, is_coarse: true)
  while day.now < 500 { day.advance() }
  paint(edit canvas, day)
  var inks = List<Rgb>()
  for column in 0..80 {
    for row in 0..17 {
      if canvas.cell(column, row) is some(cell) and cell.glyph is '·' | '~' | '(' | ')' {
        inks.push_unique(cell.ink)
      }
    }
  }

  expect inks.size == 2 and inks.has(rgb(16.0, 8.0, 6.0)) and inks.has(rgb(255.0, 110.0, 20.0))
}
