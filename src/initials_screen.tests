// Every scout who is on a ridge has an initial there, in the morning and in the replay.
import ./clock { noon }
import ./crew { Scout, Target }
import ./morning { Morning }
import ./picture { Picture }
import ./players { Player, at_dawn }
import ./screens { Screen, Window }
import ./sights

// What stands in these columns of a line. Both count from 1.
fn Player.cells(edit self, line: Int, first: Int, last: Int) -> Text {
  @screen().picture[line - 2][first - 1..last].map(cell => "{cell.glyph}").join("")
}

test "the scout sent first keeps a shared cell, and the others go left past the bracket" {
  var player = at_dawn(12)
  _ = player.press(" ")
  player.send(:bo, 307, 2, :cedar)
  _ = player.press("1")
  expect player.cells(16, 64, 66) == "A[B"
  _ = player.press("3")
  expect player.cells(16, 63, 66) == "CA[B"
}

test "a tree's number keeps its cell in the replay, and the initial goes left" {
  var player = at_dawn(12, (60, 16))
  player.send(:ada, 307, 1, :cedar)
  expect player.skip(noon).contains("replay 06:00")
  expect player.cells(8, 48, 49) == "A1"
}

test "every tree's number keeps its cell, and not just the first" {
  var player = at_dawn(12, (60, 16))
  player.send(:ada, 313, 1, :cedar)
  expect player.look().contains("314° on Cedar Ridge")
  expect player.skip(noon).contains("replay 06:00")
  expect player.cells(8, 51, 52) == "A2"
}

// Where a scout's initial stands if nothing is in its way.
fn lone_cell(screen: Screen, day: Morning, target: Target) -> (Int, Int) {
  var canvas = Picture.new(screen.columns, screen.picture.size), alone = copy day
  alone.send(:ada, target)
  sights.paint_scouts(edit canvas, alone, 0)
  for column in 0..canvas.columns {
    for row in 0..canvas.rows {
      if canvas.cell(column, row)?.glyph == 'A' { return (column, row) }
    }
  }

  panic("there's no initial")
}

// `trips` are in the order sent, from this dawn.
fn expect_initials(screen: Screen, dawn: Morning, trips: [(Scout, Target)]) {
  homes = trips.map(((_, target)) => lone_cell(screen, dawn, target))
  labels = screen.find("ABC12345[]")
  for index, (scout, _) in trips {
    shown = screen.find(scout.title.first_bytes(1))
    expect shown.size == 1
    (column, row) = shown[0]
    home = homes[index]
    is_lost = homes[..index].has(home) or screen.find("12345").has(home)
    expect row == home.1 and (column != home.0) == is_lost

    // It passes no free cell, and only goes right if there's none on its left.
    for passed in (if column <= home.0 { column } else { 0 })..max(column, home.0) {
      expect labels.has((passed, row))
    }
  }
}

type Offset = Int where -6 <= it <= 6

test "however scouts crowd together, each has one initial, as near to its place as it can be" (
  seed: u32,
  first: Scout,
  offsets: [Offset; 3],
) {
  var player = at_dawn(seed, each(Window.all).size), trips = List<(Scout, Target)>()
  dawn = player.morning()
  root = dawn.fires[0].root

  // They crowd at the left edge, or just right of a tree, where their initials fall on its number.
  middle = each(0, root.bearing + 4)
  for turn, offset in offsets {
    scout = Scout.all[(Int(first) + turn) % 3]
    target = Target { bearing: max(middle + offset, 0), ridge: root.ridge() }
    player.aim_at(target.bearing, target.ridge)
    player.game.send(scout)
    trips.push((scout, target))
    expect_initials(player.screen(), dawn, trips)
  }

  _ = player.skip(noon)
  expect_initials(player.screen(), dawn, trips)
  expect player.screen().find("12345").size == dawn.fires.size
}

test "a displaced initial passes over that of a scout who was sent later" {
  var player = at_dawn(12)
  for (scout, bearing) in [(Scout.ada, 120), (Scout.bo, 120), (Scout.cruz, 117)] {
    player.aim_at(bearing, :cedar)
    player.game.send(scout)
  }

  player.aim_at(177, :cedar)
  [(column, row)] = player.screen().find("A") else panic("there isn't one A")
  expect player.cells(row + 2, column - 1, column + 1) == "BCA"
}

test "at the left edge, a displaced initial goes right" {
  var player = at_dawn(12)
  player.aim_at(0, :cedar)
  _ = player.press("123")
  [(_, row)] = player.screen().find("A") else panic("there isn't one A")
  expect player.cells(row + 2, 1, 4) == "AB]C"
}
