// Writing in the logbook: the keys, the marks on the scale, and the sight's line.
import ./clock { noon }
import ./players { Player, after_pencilled_night }

test "at night 1 to 4 pencil the last strike's ridge, which another replaces and the same rubs out" {
  var player = Player.new(9)
  _ = player.press(each("", " "))
  before = player.look()
  expect player.press("1") == before

  for (bolt, degrees, keys, mark) in [
    (1, 307, "1", "c"),
    (2, 264, "2", "t"),
    (2, 264, "3", "g"),
    (2, 264, "\r", "G"),
    (3, 253, "3", "g"),
    (3, 253, "3", "↑"),
    (11, 277, "4", "f"),
  ] {
    player.wait_for_bolt(bolt)
    _ = player.press(keys)
    expect player.mark(degrees) == mark
  }
}

test "letters stay through the morning and the replay, send nobody, and are gone the next night" {
  var player = after_pencilled_night()
  expect player.look().contains("Morning 1") and player.look().count("ready") == 3
  for ticks in [0, noon] {
    _ = player.skip(ticks)
    expect [307, 264, 253, 277, 246].map(degrees => player.mark(degrees))
      == ["c", "G", "↑", "f", "f"]
    expect player.screen().scale.count("↑") == 9
  }

  _ = player.press("n")
  expect player.screen().marks().is_empty()
  player.sleep_until_morning()
  expect player.screen().scale.count("↑") == 14
}
