// Rule 1 on the screen: each bolt is shown where it struck, and its mark and its ridges stay put.
import ./clock { noon }
import ./land { Land, Ridge, Spot }
import ./players { Player }
import ./screens { Screen, Window, columns_with, horizon, slope, star, upright }
import ./storm { Flash }

fn Player.flash(self) -> Flash? {
  if @game.phase is :night(_, night) { night.flash() } else { none }
}

fn Player.land(self) -> Land {
  match @game.phase {
    :night(country, _) => country
    :morning(day) => day.land
    :replay(film) => film.morning.land
  }
}

test "each bolt comes down where it struck, over a mark that stays through the morning and the replay" (
  seed: u32,
  window: Window,
) {
  var player = Player.new(seed, window.size), feet = List<Int>()
  while player.is_storming() {
    if player.flash() is some(flash) and flash.age == 0 {
      spot = flash.strike.spot
      screen = player.screen()
      (column, _) = screen.bolt_end()
      expect column == screen.column(spot.bearing)
      feet.push(column)
      expect screen.marks() == feet.sorted()
    }

    player.game.advance()
  }

  expect feet.size == 13 and player.screen().marks() == feet.sorted()
  expect player.press("n").contains("Morning 1") and player.screen().marks() == feet.sorted()
  _ = player.skip(noon)
  expect player.screen().marks() == feet.sorted()
}

test "the end of each bolt tells which ridge it struck" (seed: u32, window: Window) {
  var player = Player.new(seed, window.size)
  country = player.land()
  while player.is_storming() {
    if player.flash() is some(flash) and flash.age == 0 {
      expect_end_at(player.screen(), country, flash.strike.spot)
    }

    player.game.advance()
  }
}

fn expect_end_at(screen: Screen, country: Land, spot: Spot) {
  (column, row) = screen.bolt_end()
  shares =
    List.filled_by(screen.picture.size, at => screen.eighths_of(country, spot.ridge(), column, at))
  ground = slope(spot, country.height(spot))
  if spot.depth >= 8 and ground < horizon(country, Spot { ..spot, depth: spot.depth / 8 * 8 - 1 }) {
    // It goes down its own ridge as far as the crest in front, and no further.
    expect screen.find("{star}").is_empty() and shares.find_last_where(share => share > 0) == row
    return
  }

  // The star's cell is mostly its own ridge, if any is, and no such cell is nearer to the strike.
  expect screen.find("{star}") == [(column, row)]
  enough = min(5, shares.max() else panic("there are rows"))
  expect shares[row] >= enough
  for at, share in shares {
    if share >= enough {
      expect (at - screen.row(ground)).abs() >= (row - screen.row(ground)).abs()
    }
  }
}

test "these bolts end on the ridge that they struck, and not on the one in front" {
  (seed, number, ridge, end) = each(
    (39, 2, Ridge.tamarack, star),
    (0, 6, Ridge.divide, upright),
    // This one is in a dip of the nearest ridge, where there's no crest to come down behind.
    (25, 5, Ridge.cedar, star),
  )

  var player = Player.new(u32(seed))
  player.wait_for_bolt(number)
  screen = player.screen()
  (column, row) = screen.bolt_end()
  expect player.flash()?.strike.spot.ridge() == ridge
  expect screen.picture[row][column].glyph == end
  expect screen.eighths_of(player.land(), ridge, column, row) > 0
}

test "a bolt is on the screen for all of its beats, even after an early n, and is orange only if it lingers" {
  var player = Player.new(2, Window.smallest.size), beats = List<Int>(), is_orange = List<Bool>()
  _ = player.press(each("", "f"))
  while player.is_storming() {
    screen = player.screen()
    beats.grow_to(screen.marks().size, 0)
    is_orange.grow_to(beats.size, false)
    if screen.has_bolt() {
      (column, row) = screen.bolt_end()

      // It's too soon to ask for the morning.
      if screen.marks().size is 5 | 13 { _ = player.press("n") }
      beats[beats.size - 1] += 1
      is_orange[beats.size - 1] = screen.picture[row][column].style.color == :rgb(255, 150, 50)
    }

    player.session.advance(player.session.next_timeout() else panic("time has stopped"))
    _ = player.frame()
  }

  for _ in 0..20 { expect player.wait().contains("The storm has passed.") }
  _ = player.press("n")
  strikes = player.morning().strikes
  expect beats == strikes.map(strike => if strike.lingers { 14 } else { 6 })
  expect is_orange == strikes.map(strike => strike.lingers)
}

test "a bolt waits for a player who opens the help or the book, pauses or shrinks the window" {
  var player = Player.new(1)
  player.wait_for_bolt(1)
  before = player.screen()

  key = each(some("?"), some("b"), some(" "), none)
  if key is some(keys) { _ = player.press(keys) } else { player.session.resize((59, 15)) }
  for _ in 0..20 { _ = player.wait() }
  if key is some(keys) { _ = player.press(keys) } else { player.session.resize((80, 24)) }
  expect player.screen() == before
}

test "the window can be given any height in the middle of a bolt" {
  var player = Player.new(1)
  while player.is_storming() {
    if player.flash()?.age == 0 {
      for rows in 0..=16 {
        player.session.resize((80, 24))
        _ = player.frame()
        player.session.resize((60, rows))
        expect player.look().contains("Night 1") == (rows == 16)
      }
    }

    player.game.advance()
  }
}

test "a flag is under the bolt that was flagged" (seed: u32, window: Window) {
  var player = Player.new(seed, window.size)
  player.wait_for_bolt(3)
  _ = player.press("\r")
  screen = player.screen()
  expect columns_with(screen.scale, "!") == [screen.bolt_end().0]
}

test "the scale's degrees stand at their bearings" {
  var player = Player.new(1, each(Window.all).size)
  screen = player.screen()
  ticks = columns_with(screen.scale, "┬")
  expect ticks == [30, 60, 90, 120, 150, 180, 210].map(bearing => screen.column(bearing)).list()
  expect columns_with(screen.below[0], "°") == ticks.map(column => column + 2)
  expect screen.below[0].words().list() == ["225°", "240°", "255°", "270°", "285°", "300°", "315°"]
}

fn shows_ridges(screen: Screen, country: Land) -> Bool {
  crests = screen.find("▁▂▃▄▅▆▇")
  crests.size >= 2 * screen.columns and crests.all(((column, row)) => {
    Ridge.all.any(ridge => screen.crest_row(country, screen.bearing(column), ridge) == row)
  })
}

test "the night, the morning and the replay all show the ridges that were struck" (
  seed: u32,
  window: Window,
) {
  var player = Player.new(seed, window.size)
  country = player.land()
  expect shows_ridges(player.screen(), country)
  player.go_to(:morning)
  expect shows_ridges(player.screen(), country)
  _ = player.skip(noon)
  expect shows_ridges(player.screen(), country)
}

test "an Enter that comes three seconds after the last bolt flags it, and sends nobody" {
  var player = Player.new(1)
  player.wait_for_bolt(13)
  for _ in 0..30 { _ = player.wait() }
  screen = player.press("\r")
  expect not screen.contains("Due at") and screen.count("!") == 1
}

test "the night waits after the storm, and n begins the morning at its usual pace" {
  var player = Player.new(1, each(Window.smallest, Window.usual).size)
  _ = player.press(each("", "f"))
  player.wait_for_bolt(13)
  marks = player.screen().marks()

  // That's a minute.
  night = player.skip(600)
  expect ["Night 1", "13 strikes", "The storm has passed.", "n morning"].all(
    words => night.contains(words)
  )
  expect not night.contains("…") and shows_ridges(player.screen(), player.land())
  expect player.screen().marks() == marks

  expect player.press("\r").count("!") == 1 and player.press("\r").count("!") == 0
  dawn = player.press("\r n")
  expect dawn.contains("Morning 1") and dawn.contains("06:00") and dawn.count("ready") == 3
  expect not dawn.contains("PAUSED") and not dawn.contains("FAST")
  expect columns_with(player.screen().scale, "!")
    == [player.screen().column(player.morning().strikes[12].spot.bearing)]

  _ = player.wait()
  expect player.morning().now == 1 and player.session.next_timeout() == 200ms
}

test "the morning is offered a second and a half after the last bolt, and no earlier n counts" {
  var player = Player.new(1)
  player.wait_for_bolt(13)
  while player.flash() is not none { player.game.advance() }
  for _ in 0..15 {
    screen = player.press("n")
    expect not screen.contains("The storm has passed.") and not screen.contains("morning")
    _ = player.wait()
  }

  expect player.look().contains("The storm has passed.")
  expect player.press("?n?").contains("Night 1") and player.wait().contains("Night 1")
  expect player.press("n").contains("Morning 1")
}

test "the help can be closed again in the middle of a bolt, in the smallest window" {
  var player = Player.new(0, Window.smallest.size)
  player.wait_for_bolt(13)
  before = player.screen()
  expect player.press("?").contains("LIGHTNING")
  expect player.press("?").contains("Night 1") and player.screen() == before
}

// The help's picture is lowest in the lowest windows, so these stay near the limit on both sides.
type Rows = Int where 14 <= it <= 20

test "every bolt comes back as it was, after the help or a window of another height" (
  seed: u32,
  away: Rows,
) {
  set_time_limit(120s)
  var player = Player.new(seed)
  while player.is_storming() {
    if player.flash()?.age == 0 {
      for rows in 16..=18 {
        player.session.resize((60, rows))
        before = player.screen()
        for (key, height) in [("?", rows), ("?", away), ("", away)] {
          _ = player.press(key)
          for next in [height, rows] {
            player.session.resize((60, next))
            _ = player.look()
          }

          _ = player.press(key)
          expect player.screen() == before
        }
      }
    }

    player.game.advance()
  }
}
