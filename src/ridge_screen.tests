// Rule 15: the screen tells each bolt's ridge, in words if the window is low.
import ./players { Player }

test "a low window names the latest bolt's ridge until the storm has passed, and pencils nothing" {
  (columns, rows) = each((80, 16), (60, 16), (80, 23))
  var player = Player.new(16, (columns, rows))
  while player.logged() == 0 {
    expect not player.look().contains("struck")
    player.game.advance()
  }

  // That's all of bolt 10, and the dark after it.
  player.wait_for_bolt(10)
  while player.logged() == 10 {
    expect player.screen().below[4] == " That bolt struck Far Divide."
    expect player.mark(216) == "↑"
    player.game.advance()
  }

  expect player.read_strikes().has("216°")
  while player.is_storming() {
    expect player.look().contains("That bolt struck")
    player.game.advance()
  }

  expect player.screen().below[4] == " The storm has passed. Press n for the morning."
  expect not player.look().contains("struck")
}

test "a window of 24 rows names no ridge" {
  var player = Player.new(16)
  while player.is_storming() { expect not player.wait().contains("struck") }
}

test "a low window names the ridge of a star that's drawn on another one's color" {
  (seed, title) = each((468, "Tamarack Ridge"), (43, "Granite Ridge"))
  var player = Player.new(u32(seed), (80, 16))
  player.wait_for_bolt(4)
  expect player.screen().below[4] == " That bolt struck {title}."
}
