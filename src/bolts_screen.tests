// Rule 1 on the screen: each bolt is shown where it struck, for all of its time, and its mark and
// its ridges stay put.
import ./clock { noon }
import ./players { Player }
import ./screens { Window, columns_with }

test "each strike is on the screen when it enters the log, and its mark is there in the morning" {
  var player = Player.new(1), bolts = 0
  _ = player.press(each("", "f"))
  while player.is_storming() {
    logged = player.logged()
    _ = player.wait()
    if player.logged() > logged and player.screen().has_bolt() { bolts += 1 }
  }

  expect bolts == 13 and player.press("n").contains("Morning 1") and player.look().count("↑") == 13
}

test "each bolt comes down where it struck, over a mark that stays through the morning and the replay" (
  seed: u32,
  window: Window,
) {
  var player = Player.new(seed, window.size), feet = List<Int>()
  while player.is_storming() {
    if player.flash() is some(flash) and flash.age == 0 {
      spot = flash.strike.spot
      screen = player.screen()
      (column, _) = screen.bolt_end()
      expect column == screen.column(spot.bearing)
      feet.push(column)
      expect screen.marks() == feet.sorted()
    }

    player.game.advance()
  }

  expect feet.size == 13 and player.screen().marks() == feet.sorted()
  expect player.press("n").contains("Morning 1") and player.screen().marks() == feet.sorted()
  _ = player.skip(noon)
  expect player.screen().marks() == feet.sorted()
}

test "a bolt is on the screen for all of its beats, even after an early n, and is orange only if it lingers" {
  var player = Player.new(2, Window.smallest.size), beats = List<Int>(), is_orange = List<Bool>()
  _ = player.press(each("", "f"))
  while player.is_storming() {
    screen = player.screen()
    beats.grow_to(screen.marks().size, 0)
    is_orange.grow_to(beats.size, false)
    if screen.has_bolt() {
      (column, row) = screen.bolt_end()

      // It's too soon to ask for the morning.
      if screen.marks().size is 5 | 13 { _ = player.press("n") }
      beats[beats.size - 1] += 1
      is_orange[beats.size - 1] = screen.picture[row][column].style.color == :rgb(255, 150, 50)
    }

    player.session.advance(player.session.next_timeout() else panic("time has stopped"))
    _ = player.frame()
  }

  for _ in 0..20 { expect player.wait().contains("The storm has passed.") }
  _ = player.press("n")
  strikes = player.morning().strikes
  expect beats == strikes.map(strike => if strike.lingers { 14 } else { 6 })
  expect is_orange == strikes.map(strike => strike.lingers)
}

test "the scale's degrees stand at their bearings" {
  var player = Player.new(1, each(Window.all).size)
  screen = player.screen()
  ticks = columns_with(screen.scale, "┬")
  expect ticks == [30, 60, 90, 120, 150, 180, 210].map(bearing => screen.column(bearing)).list()
  expect columns_with(screen.below[0], "°") == ticks.map(column => column + 2)
  expect screen.below[0].words().list() == ["225°", "240°", "255°", "270°", "285°", "300°", "315°"]
}

test "the night, the morning and the replay all show the ridges that were struck" (
  seed: u32,
  window: Window,
) {
  var player = Player.new(seed, window.size)
  country = player.land()
  expect player.screen().shows_ridges(country)
  player.go_to(:morning)
  expect player.screen().shows_ridges(country)
  _ = player.skip(noon)
  expect player.screen().shows_ridges(country)
}

test "a bolt waits for a player who opens the help or the book, pauses or shrinks the window" {
  var player = Player.new(1)
  player.wait_for_bolt(1)
  before = player.screen()

  key = each(some("?"), some("b"), some(" "), none)
  if key is some(keys) { _ = player.press(keys) } else { player.session.resize((59, 15)) }
  for _ in 0..20 { _ = player.wait() }
  if key is some(keys) { _ = player.press(keys) } else { player.session.resize((80, 24)) }
  expect player.screen() == before
}

test "the storm waits while the window is too small to show it" {
  for size in [(0, 32), (59, 24), (80, 15)] {
    var player = Player.new(1, size)
    for _ in 0..50 { _ = player.wait() }
    expect player.logged() == 0

    player.session.resize((60, 16))
    for _ in 0..20 { _ = player.wait() }
    expect player.logged() == 1
  }
}

test "the window can be given any height in the middle of a bolt" {
  var player = Player.new(1)
  while player.is_storming() {
    if player.flash()?.age == 0 {
      for rows in 0..=16 {
        player.session.resize((80, 24))
        _ = player.frame()
        player.session.resize((60, rows))
        expect player.look().contains("Night 1") == (rows == 16)
      }
    }

    player.game.advance()
  }
}

test "the help can be closed again in the middle of a bolt, in the smallest window" {
  var player = Player.new(0, Window.smallest.size)
  player.wait_for_bolt(13)
  before = player.screen()
  expect player.press("?").contains("LIGHTNING")
  expect player.press("?").contains("Night 1") and player.screen() == before
}

// The help's picture is lowest in the lowest windows, so these stay near the limit on both sides.
type Rows = Int where 14 <= it <= 20

test "every bolt comes back as it was, after the help or a window of another height" (
  seed: u32,
  away: Rows,
) {
  set_time_limit(120s)
  var player = Player.new(seed)
  while player.is_storming() {
    if player.flash()?.age == 0 {
      for rows in 16..=18 {
        player.session.resize((60, rows))
        before = player.screen()
        for (key, height) in [("?", rows), ("?", away), ("", away)] {
          _ = player.press(key)
          for next in [height, rows] {
            player.session.resize((60, next))
            _ = player.look()
          }

          _ = player.press(key)
          expect player.screen() == before
        }
      }
    }

    player.game.advance()
  }
}
