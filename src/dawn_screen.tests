// Rule 9 on the screen: the night waits until the storm has passed and the player asks for the
// morning.
import ./players { Move, Player, escape, left }
import ./screens { Window, columns_with }

test "the night waits after the storm, and n begins the morning at its usual pace" {
  var player = Player.new(1, each(Window.smallest, Window.usual).size)
  _ = player.press(each("", "f"))
  player.wait_for_bolt(13)
  marks = player.screen().marks()

  // That's a minute.
  night = player.skip(600)
  expect ["Night 1", "13 strikes", "The storm has passed.", "n morning"].all(
    words => night.contains(words)
  )
  expect not night.contains("…") and player.screen().shows_ridges(player.land())
  expect player.screen().marks() == marks

  expect player.press("\r").count("!") == 1 and player.press("\r").count("!") == 0
  dawn = player.press("\r n")
  expect dawn.contains("Morning 1") and dawn.contains("06:00") and dawn.count("ready") == 3
  expect not dawn.contains("PAUSED") and not dawn.contains("FAST")
  expect columns_with(player.screen().scale, "!")
    == [player.screen().column(player.morning().strikes[12].spot.bearing)]

  _ = player.wait()
  expect player.morning().now == 1 and player.session.next_timeout() == 200ms
}

test "the morning is offered a second and a half after the last bolt, and no earlier n counts" {
  var player = Player.new(1)
  player.wait_for_bolt(13)
  while player.flash() is not none { player.game.advance() }
  for _ in 0..15 {
    screen = player.press("n")
    expect not screen.contains("The storm has passed.") and not screen.contains("morning")
    _ = player.wait()
  }

  expect player.look().contains("The storm has passed.")
  expect player.press("?n?").contains("Night 1") and player.wait().contains("Night 1")
  expect player.press("n").contains("Morning 1")
}

test "an Enter that comes three seconds after the last bolt flags it, and sends nobody" {
  var player = Player.new(1)
  player.wait_for_bolt(13)
  for _ in 0..30 { _ = player.wait() }
  screen = player.press("\r")
  expect not screen.contains("Due at") and screen.count("!") == 1
}

// The moves begin this many beats after the last bolt has appeared.
type Lateness = Int where 0 <= it <= 40

test "whatever else the player does, the night only ends at an n while the screen offers it" (
  seed: u32,
  late: Lateness,
  moves: List<Move>,
) {
  var player = Player.new(seed, Window.smallest.size)
  player.wait_for_bolt(13)
  _ = player.skip(late)
  keys = ["n", "\r", " ", "f", "?", "\t", "1", escape, left, "b"]
  for move in moves.first_items(20) {
    is_offered = player.look().contains("The storm has passed.")
    match move {
      :key(choice) => _ = player.press(keys[choice % keys.size])
      :idle(beats) => for _ in 0..beats % 8 { _ = player.wait() }
      :resize(columns, rows) => player.session.resize((50 + columns / 8, 14 + rows / 32))
    }

    is_asked = is_offered and move is :key(choice) and keys[choice % keys.size] == "n"
    expect (player.game.phase is :morning(_)) == is_asked
    if is_asked { return }
  }
}
