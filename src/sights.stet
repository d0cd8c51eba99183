// Paints where the lookout is aiming, and where the scouts have been sent.
import ./crew { Target, search_width }
import ./land { Land, Spot, depths_per_ridge, slope_to }
import ./morning { Morning }
import ./picture { Picture, rgb }

const brass = rgb(255.0, 220.0, 90.0)
const scout_blue = rgb(120.0, 230.0, 255.0)

// Tints the ground that a scout would search, and puts brackets around it.
pub fn paint_sight(edit picture: Picture, land: Land, sight: Target) {
  (left, right) = searched_columns(picture, sight)
  for column in left..=right {
    for row in 0..picture.rows {
      ground = land.ground_seen(picture.bearing_at(column), picture.slope_at(F64(row) + 0.5))
      if ground?.ridge() != sight.ridge { continue }
      if edit picture.cell(column, row) is some(cell) { cell.tint(brass, 0.14) }
    }
  }

  row = middle_row(picture, land, sight)
  picture.stamp(max(left - 1, 0), row, '[', brass)
  picture.stamp(min(right + 1, picture.columns - 1), row, ']', brass)
}

// Puts a scout's initial on the ridge that they're walking to or searching. The initials make way
// for the labels that are already in the picture, so they're painted last.
pub fn paint_scouts(edit picture: Picture, morning: Morning, now: Int) {
  var displaced = List<(Char, Int, Int)>()
  for trip in morning.crew.trips {
    if not (trip.leaves <= now < trip.turns_back()) { continue }

    // It stands to one side, so as not to cover the wisp that they were sent to.
    (left, _) = searched_columns(picture, trip.target)
    column = max(min(left, picture.column_of(F64(trip.target.bearing)) - 1), 0)
    row = middle_row(picture, morning.land, trip.target)
    initial = Char(trip.scout.title[0])
    if has_initial_or_number(picture, column, row) {
      displaced.push((initial, column, row))
    } else {
      picture.stamp(column, row, initial, scout_blue)
    }
  }

  // These go after the rest, so that none takes a cell that another scout has to themselves.
  for (initial, column, row) in displaced {
    picture.stamp(free_column(picture, column, row), row, initial, scout_blue)
  }
}

fn has_initial_or_number(picture: Picture, column: Int, row: Int) -> Bool {
  picture.cell(column, row)?.glyph is some('A'..='Z' | '1'..='9')
}

// The nearest column on the left with no initial, number or bracket, or else on the right.
fn free_column(picture: Picture, lost: Int, row: Int) -> Int {
  free = List.filled_by(picture.columns, column => column).filter(column => {
    is_bracket = picture.cell(column, row)?.glyph is some('[' | ']')
    not (is_bracket or has_initial_or_number(picture, column, row))
  })

  free.last_where(column => column < lost) else free.first() else panic("a row has room for all")
}

// The first and last columns that are searched at every one of their bearings, so that a tree
// that's shown inside the sight is never missed.
fn searched_columns(picture: Picture, target: Target) -> (Int, Int) {
  (
    picture.column_of(F64(target.bearing - search_width - 1)) + 1,
    picture.column_of(F64(target.bearing + search_width + 1)) - 1,
  )
}

// The row halfway up the part of the ridge that shows.
fn middle_row(picture: Picture, land: Land, target: Target) -> Int {
  first = Int(target.ridge) * depths_per_ridge
  slopes = [max(first - 1, 0), first + depths_per_ridge - 1].map(depth => {
    slope_to(depth, land.height(Spot { bearing: target.bearing, depth }))
  })

  picture.row_of((slopes[0] + slopes[1]) / 2.0)
}
