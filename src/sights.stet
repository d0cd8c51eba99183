// Paints where the lookout is aiming, and where the scouts have been sent.
import ./crew { Target, search_width }
import ./land { Land, Spot, depths_per_ridge, slope_to }
import ./morning { Morning }
import ./picture { Picture, rgb }

const brass = rgb(255.0, 220.0, 90.0)
const scout_blue = rgb(120.0, 230.0, 255.0)

// Tints the ground that a scout would search, and puts brackets around it.
pub fn paint_sight(edit picture: Picture, land: Land, sight: Target) {
  (left, right) = searched_columns(picture, sight)
  for column in left..=right {
    for row in 0..picture.rows {
      ground = land.ground_seen(picture.bearing_at(column), picture.slope_at(F64(row) + 0.5))
      if ground?.ridge() != sight.ridge { continue }
      if edit picture.cell(column, row) is some(cell) { cell.tint(brass, 0.14) }
    }
  }

  row = middle_row(picture, land, sight)
  picture.stamp(max(left - 1, 0), row, '[', brass)
  picture.stamp(min(right + 1, picture.columns - 1), row, ']', brass)
}

// Puts a scout's initial on the ridge that they're walking to or searching.
pub fn paint_scouts(edit picture: Picture, morning: Morning, now: Int) {
  for trip in morning.crew.trips {
    if not (trip.leaves <= now < trip.turns_back()) { continue }

    // It stands to one side, so as not to cover the wisp that they were sent to.
    (left, _) = searched_columns(picture, trip.target)
    column = max(min(left, picture.column_of(F64(trip.target.bearing)) - 1), 0)
    row = middle_row(picture, morning.land, trip.target)
    picture.stamp(column, row, Char(trip.scout.title[0]), scout_blue)
  }
}

// The first and last columns that are searched at every one of their bearings, so that a tree
// that's shown inside the sight is never missed.
fn searched_columns(picture: Picture, target: Target) -> (Int, Int) {
  (
    picture.column_of(F64(target.bearing - search_width - 1)) + 1,
    picture.column_of(F64(target.bearing + search_width + 1)) - 1,
  )
}

// The row halfway up the part of the ridge that shows.
fn middle_row(picture: Picture, land: Land, target: Target) -> Int {
  first = Int(target.ridge) * depths_per_ridge
  slopes = [max(first - 1, 0), first + depths_per_ridge - 1].map(depth => {
    slope_to(depth, land.height(Spot { bearing: target.bearing, depth }))
  })

  picture.row_of((slopes[0] + slopes[1]) / 2.0)
}
