// Aiming: the keys that move the sight, and where its brackets stand.
import ./land { Ridge }
import ./players { at_dawn, back_tab, left, right, up }
import ./scouts_screen { trip_ticks }
import ./screens { Window }

test "the arrows move the sight, which stops at the edges" {
  var player = at_dawn(1)
  expect player.look().contains("270° on Tamarack Ridge, a 40 minute walk")
  expect player.press(right + right + up).contains("273° on Granite Ridge")
  expect player.press(left.repeat(50) + up.repeat(5)).contains("210° on Far Divide")
  screen = player.press("l".repeat(90) + "jjjjj")
  expect screen.contains("329° on Cedar Ridge") and screen.contains("[") and screen.contains("]")
}

test "Tab goes round the marks, and Shift-Tab goes back" {
  var player = at_dawn(1)
  marks = player.morning().strikes.map(strike => strike.spot.bearing).sorted()
  _ = player.press(left.repeat(50))
  for mark in marks + [marks[0]] {
    _ = player.press("\t")
    expect player.game.sight.bearing == mark
  }

  _ = player.press(back_tab)
  expect player.game.sight.bearing == marks.last()
}

test "the brackets and the scout's initial stand at the ground that's searched" (
  seed: u32,
  window: Window,
) {
  var player = at_dawn(seed, window.size)
  day = player.morning()
  root = day.fires[0].root
  player.aim_at(root.bearing, root.ridge())
  _ = player.press("3")
  screen = player.screen()
  (opening, closing) = (screen.column(root.bearing - 7), screen.column(root.bearing + 7))
  [(initial, row)] = screen.find("ABC") else panic("there isn't one initial")
  expect initial == min(opening + 1, screen.column(root.bearing) - 1)
  expect screen.find("[C").first() == (opening, row) and screen.find("]") == [(closing, row)]

  // That's between this ridge's crest and the one in front.
  expect row >= screen.crest_row(day.land, root.bearing, root.ridge())
  if Ridge.all.get(Int(root.ridge()) - 1) is some(in_front) {
    expect row <= screen.crest_row(day.land, root.bearing, in_front)
  }

  _ = player.skip(trip_ticks[Int(root.ridge())])
  expect player.screen().find("ABC").is_empty()
  expect player.screen().below[4].contains("Put out")
}
