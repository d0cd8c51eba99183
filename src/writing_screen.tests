// Writing in the logbook: the keys, the marks on the scale, and the sight's line.
import ./clock { noon }
import ./players { Player, after_pencilled_night, at_dawn, back_tab, down, right, up }

test "at night 1 to 4 pencil the last strike's ridge, which another replaces and the same rubs out" {
  var player = Player.new(9)
  _ = player.press(each("", " "))
  before = player.look()
  expect player.press("1") == before

  for (bolt, degrees, keys, mark) in [
    (1, 307, "1", "c"),
    (2, 264, "2", "t"),
    (2, 264, "3", "g"),
    (2, 264, "\r", "G"),
    (3, 253, "3", "g"),
    (3, 253, "3", "↑"),
    (11, 277, "4", "f"),
  ] {
    player.wait_for_bolt(bolt)
    _ = player.press(keys)
    expect player.mark(degrees) == mark
  }
}

test "letters stay through the morning and the replay, send nobody, and are gone the next night" {
  var player = after_pencilled_night()
  expect player.look().contains("Morning 1") and player.look().count("ready") == 3
  for ticks in [0, noon] {
    _ = player.skip(ticks)
    expect [307, 264, 253, 277, 246].map(degrees => player.mark(degrees))
      == ["c", "G", "↑", "f", "f"]
    expect player.screen().scale.count("↑") == 9
  }

  _ = player.press("n")
  expect player.screen().marks().is_empty()
  player.sleep_until_morning()
  expect player.screen().scale.count("↑") == 14
}

fn Player.sight_line(edit self) -> Text { @screen().below[1] }

test "Tab goes to a strike's pencilled ridge, and p pencils the sight's" {
  var player = after_pencilled_night()
  expect player.press("\t").contains("Sight   271° on Tamarack Ridge")
  expect player.press("\t").contains("Sight   277° on Far Divide")
  _ = player.press(down + down + "p")
  expect player.mark(277) == "t"
  expect player.press(back_tab + back_tab).contains("Sight   264° on Granite Ridge")
  _ = player.press("p")
  expect player.mark(264) == "!" and player.look().count("ready") == 3
}

test "with no strike in the sight, p writes nothing and says so until the player aims or sends" {
  var player = at_dawn(9)
  expect player.press(" \t\t\t\t").contains("Sight   289°")
  _ = player.press(right.repeat(3) + "p")
  _ = player.skip(100)
  expect player.sight_line() == " No strike within 3°." and player.screen().scale.count("↑") == 13
  _ = player.press(each(right, up, "\t", "\r", "2"))
  expect player.sight_line().starts_with(" Sight ")
}

test "in the morning 1 to 4 pencil nothing, and nothing is pencilled in the replay" {
  var player = at_dawn(9)
  _ = player.press("\t1234")
  expect player.screen().scale.count("↑") == 13
  _ = player.skip(noon)
  _ = player.press("1234p")
  expect player.screen().scale.count("↑") == 13
}
