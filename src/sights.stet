// Paints where the lookout is aiming, and where the scouts have been sent.
import ./crew { Target, search_width }
import ./land { Land, Spot, depths_per_ridge, slope_to }
import ./morning { Morning }
import ./picture { Picture, rgb }

const brass = rgb(255.0, 220.0, 90.0)
const scout_blue = rgb(120.0, 230.0, 255.0)

// A cell of the picture, by its column and its row.
pub type Position = (Int, Int)

// Tints the ground that a scout would search, and puts brackets around it. Returns where they are.
pub fn paint_sight(edit picture: Picture, land: Land, sight: Target) -> List<Position> {
  (left, right) = searched_columns(picture, sight)
  for column in left..=right {
    for row in 0..picture.rows {
      ground = land.ground_seen(picture.bearing_at(column), picture.slope_at(F64(row) + 0.5))
      if ground?.ridge() != sight.ridge { continue }
      if edit picture.cell(column, row) is some(cell) { cell.tint(brass, 0.14) }
    }
  }

  row = middle_row(picture, land, sight)
  (opening, closing) = (max(left - 1, 0), min(right + 1, picture.columns - 1))
  picture.stamp(opening, row, '[', brass)
  picture.stamp(closing, row, ']', brass)
  [(opening, row), (closing, row)]
}

// Puts a scout's initial on the ridge that they're walking to or searching. An initial makes way
// for the trees' `numbers` and for a scout who was sent earlier, and then keeps off the `brackets`
// too.
pub fn paint_scouts(
  edit picture: Picture,
  morning: Morning,
  now: Int,
  numbers: [Position] = [],
  brackets: [Position] = [],
) {
  var taken = copy numbers, displaced = List<(Char, Position)>()
  for trip in morning.crew.trips {
    if not (trip.leaves <= now < trip.turns_back()) { continue }
    initial = Char(trip.scout.title[0])
    (column, row) = own_position(picture, morning.land, trip.target)
    if taken.has((column, row)) {
      displaced.push((initial, (column, row)))
    } else {
      picture.stamp(column, row, initial, scout_blue)
      taken.push((column, row))
    }
  }

  // These go after the rest, so that none takes a cell that another scout has to themselves.
  taken.extend(brackets)
  for (initial, (lost, row)) in displaced {
    column = free_column(picture.columns, taken, lost, row)
    picture.stamp(column, row, initial, scout_blue)
    taken.push((column, row))
  }
}

// An initial stands to one side, so as not to cover the wisp that its scout was sent to.
fn own_position(picture: Picture, land: Land, target: Target) -> Position {
  (left, _) = searched_columns(picture, target)
  column = max(min(left, picture.column_of(F64(target.bearing)) - 1), 0)
  (column, middle_row(picture, land, target))
}

// The nearest column on the left of the one that was lost that isn't taken, or else on its right.
fn free_column(columns: Size, taken: [Position], lost: Int, row: Int) -> Int {
  for column in reverse 0..lost {
    if not taken.has((column, row)) { return column }
  }

  for column in lost + 1..columns {
    if not taken.has((column, row)) { return column }
  }

  panic("a row has room for all")
}

// The first and last columns that are searched at every one of their bearings, so that a tree
// that's shown inside the sight is never missed.
fn searched_columns(picture: Picture, target: Target) -> (Int, Int) {
  (
    picture.column_of(F64(target.bearing - search_width - 1)) + 1,
    picture.column_of(F64(target.bearing + search_width + 1)) - 1,
  )
}

// The row halfway up the part of the ridge that shows.
fn middle_row(picture: Picture, land: Land, target: Target) -> Int {
  first = Int(target.ridge) * depths_per_ridge
  slopes = [max(first - 1, 0), first + depths_per_ridge - 1].map(depth => {
    slope_to(depth, land.height(Spot { bearing: target.bearing, depth }))
  })

  picture.row_of((slopes[0] + slopes[1]) / 2.0)
}
