// Rule 11 on the screen: the keys that write in the logbook, the marks on the scale, and the
// sight's line.
import extra/tui
import ./clock { noon }
import ./logbook { Logbook }
import ./players { Player, after_pencilled_night, at_dawn, back_tab, down, right, up }
import ./screens { Screen, Window, columns_with }

test "a flag is under the bolt that was flagged" (seed: u32, window: Window) {
  var player = Player.new(seed, window.size)
  player.wait_for_bolt(3)
  _ = player.press("\r")
  screen = player.screen()
  expect columns_with(screen.scale, "!") == [screen.bolt_end().0]
}

test "a flag stays on its strike through the morning, and is gone the next night" {
  var player = Player.new(1)
  expect not player.press("\r").contains("!")
  player.wait_for_bolt(2)
  expect player.press("\r").count("!") == 1 and player.press("\r").count("!") == 0
  _ = player.press("\r")
  player.go_to(:morning)
  expect player.look().count("!") == 1
  strikes = player.morning().strikes
  expect strikes.filter(strike => player.game.book.entry(strike.spot.bearing).is_flagged)
    == [strikes[1]]
  _ = player.skip(noon)
  _ = player.press("n")
  expect player.game.book == Logbook.new()
}

test "at night 1 to 4 pencil the last strike's ridge, which another replaces and the same rubs out" {
  var player = Player.new(9)
  _ = player.press(each("", " "))
  before = player.look()
  expect player.press("1") == before

  for (bolt, degrees, keys, mark) in [
    (1, 307, "1", "c"),
    (2, 264, "2", "t"),
    (2, 264, "3", "g"),
    (2, 264, "\r", "G"),
    (3, 253, "3", "g"),
    (3, 253, "3", "↑"),
    (11, 277, "4", "f"),
  ] {
    player.wait_for_bolt(bolt)
    _ = player.press(keys)
    expect player.mark(degrees) == mark
  }
}

// The style in which the strike at this bearing has its mark.
fn Player.mark_style(edit self, bearing: Int) -> tui.Style {
  frame = @frame()
  screen = Screen.of(frame)
  scale = frame.runs()[screen.picture.size + 1]
  scale.flat_map(run => run.text.char_list().map(_ => run.style))[screen.column(bearing)]
}

test "a mark's color never tells whether its pencilled ridge is right" {
  var player = Player.new(9)
  player.wait_for_bolt(1)
  _ = player.press(" ")
  spot = player.flash()?.strike.spot else panic("a bolt has begun")
  expect spot.ridge() is :cedar and player.mark(307) == "↑"

  unflagged = player.mark_style(spot.bearing)
  expect unflagged.color == :yellow
  for (key, mark) in [("1", "c"), ("2", "t")] {
    _ = player.press(key)
    expect player.mark(307) == mark and player.mark_style(spot.bearing) == unflagged
  }

  _ = player.press("\r")
  flagged = player.mark_style(spot.bearing)
  expect player.mark(307) == "T" and flagged.color == :red
  _ = player.press("1")
  expect player.mark(307) == "C" and player.mark_style(spot.bearing) == flagged
}

test "letters stay through the morning and the replay, send nobody, and are gone the next night" {
  var player = after_pencilled_night()
  expect player.look().contains("Morning 1") and player.look().count("ready") == 3
  for ticks in [0, noon] {
    _ = player.skip(ticks)
    expect [307, 264, 253, 277, 246].map(degrees => player.mark(degrees))
      == ["c", "G", "↑", "f", "f"]
    expect player.screen().scale.count("↑") == 9
  }

  _ = player.press("n")
  expect player.screen().marks().is_empty()
  player.go_to(:morning)
  expect player.screen().scale.count("↑") == 14
}

fn Player.sight_line(edit self) -> Text { @screen().below[1] }

test "Tab goes to a strike's pencilled ridge, and p pencils the sight's" {
  var player = after_pencilled_night()
  expect player.press("\t").contains("Sight   271° on Tamarack Ridge")
  expect player.press("\t").contains("Sight   277° on Far Divide")
  _ = player.press(down + down + "p")
  expect player.mark(277) == "t"
  expect player.press(back_tab + back_tab).contains("Sight   264° on Granite Ridge")
  _ = player.press("p")
  expect player.mark(264) == "!" and player.look().count("ready") == 3
}

test "with no strike in the sight, p and w write nothing and say so until the player aims or sends" {
  var player = at_dawn(9)
  expect player.press(" \t\t\t\t").contains("Sight   289°")
  scale = player.screen().scale
  _ = player.press(right.repeat(3) + each("p", "w"))
  _ = player.skip(100)
  expect player.sight_line() == " No strike within 3°." and player.screen().scale == scale
  _ = player.press(each(right, up, "\t", "\r", "2"))
  expect player.sight_line().starts_with(" Sight ")
}

test "in the morning 1 to 4 pencil nothing, and nothing is written in the replay" {
  var player = at_dawn(9)
  _ = player.press("\t1234")
  expect player.screen().scale.count("↑") == 13
  _ = player.skip(noon)
  scale = player.screen().scale
  _ = player.press("1234pw")
  expect player.screen().scale == scale
}

test "w notes a wisp, and another in the same minute takes it back" {
  var player = at_dawn(9, each(Window.all).size)
  _ = player.press(" \t\t")
  _ = player.skip(80)
  _ = player.press("w")
  _ = player.skip(50)
  _ = player.press("w")
  expect player.mark(277) == "↑2" and player.sight_line().ends_with(" walk, wisp 07:05")

  // That's the same half of the minute, or the other.
  _ = player.skip(each(0, 1))
  _ = player.press("w")
  expect player.mark(277) == "↑1" and player.sight_line().ends_with(" walk, wisp 06:40")
  expect not player.press("\t").contains("wisp 0")
}

test "the count goes from 1 to 9 and then +, and stays through the replay" {
  var player = at_dawn(9, each(Window.all).size)
  _ = player.press(" \t\tp")

  // The first two notes are only half a minute apart, but in different minutes.
  _ = player.skip(1)
  for count in "123456789++".chars {
    _ = player.press("w")
    expect player.mark(277) == "t{count}"
    _ = player.skip(2 - player.morning().now % 2)
  }

  _ = player.skip(noon)
  expect player.mark(277) == "t+"
}

test "w goes to the nearest strike within three degrees, and to the lower one on a tie" {
  (tabs, steps, sight, noted) = each((1, 6, 280, 277), (1, 7, 281, 282), (4, 2, 292, 289))
  var player = at_dawn(9)
  expect player.press(" " + "\t".repeat(tabs) + right.repeat(steps) + "w")
    .contains("Sight   {sight}°")
  expect player.mark(noted) == "↑1" and player.screen().scale.count("1") == 1
  expect player.sight_line().ends_with("wisp 06:00")
}

test "in the smallest window, no count covers another strike's mark" (seed: u32) {
  var player = at_dawn(seed, Window.smallest.size)
  marks = player.screen().marks()
  _ = player.press("\tw".repeat(13))
  expect player.screen().marks() == marks and player.screen().scale.count("↑1") == 13
}
