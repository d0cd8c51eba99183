// Rules 2, 3, 5 and 8 on the screen: what it shows of the air, and what it keeps to itself.
import ./clock { Tick, time_text }
import ./game { wake_to }
import ./morning { one_fire, twins, with_wind }
import ./players { at_dawn }
import ./screens { Window }
import ./wind { Wind }

type BeforeNoon = Tick where it < 720

test "the screen shows the air of this moment, each puff where it is" (
  seed: u32,
  now: BeforeNoon,
  window: Window,
) {
  var player = at_dawn(seed, window.size)
  _ = player.skip(now)
  air = player.morning().air(now)
  screen = player.screen()
  expect screen.heading.trim().ends_with(time_text(now))
  expect screen.shows_just(air.mist + air.smoke + air.blazes, "[]")
}

test "until the sun reaches its root, no cell of the screen tells smoke from mist" (
  seed: u32,
  choice: Size,
  early: u8,
) {
  var player = at_dawn(seed)
  day = player.morning()
  open = day.land.hollows().filter(spot => day.land.can_see(spot, day.land.height(spot)))
  root = open[choice % open.size]
  now = max(day.land.sun_arrives(root) - early, 10)
  (smoky, misty) = twins(day, root, (now - 10) % 50)
  expect smoky.air(now).smoke.size > misty.air(now).smoke.size

  // The sight is on it, in case that gives anything away.
  player.aim_at(root.bearing, root.ridge())
  frames = [smoky, misty].map(twin => {
    wake_to(edit player.game, twin)
    _ = player.skip(now)
    player.frame().runs()
  })

  expect frames[0] == frames[1]
}

// The times at which a wisp comes into a cell that had none, until the last mist has gone. The
// column and the line count from 1.
fn starts_in(seed: u32, column: Int, line: Int) -> List<Text> {
  var player = at_dawn(seed), starts = List<Text>(), had_wisp = false
  for now in 0..440 {
    has_wisp = player.screen().find("·~()").has((column - 1, line - 2))
    if has_wisp and not had_wisp { starts.push(time_text(now)) }
    had_wisp = has_wisp
    player.game.advance()
  }

  starts
}

test "mist rises just once from a level hollow beside a strike" {
  expect starts_in(92, 53, 17).size == 1
}

test "mist doesn't rise again from a hollow just in front of its first" {
  expect starts_in(21, 17, 16).size == 1
}

fn arrows(heading: Str) -> Text {
  (_, some(rest)) = heading.cut_text("wind ") else panic("it doesn't give the wind")
  "{rest.cut(' ').0}"
}

test "the heading's arrows point the way that the wind blows now, and more of them for a stronger one" {
  cases = [
    (-40, "<<<<"),
    (-15, "<<"),
    (-14, "<"),
    (-5, "<"),
    (-4, "calm"),
    (0, "calm"),
    (4, "calm"),
    (5, ">"),
    (14, ">"),
    (15, ">>"),
    (25, ">>>"),
    (40, ">>>>"),
  ]

  var player = at_dawn(1)
  wake_to(
    edit player.game,
    with_wind(player.morning(), Wind.of(tick => cases[tick % cases.size].0)),
  )
  for (_, shown) in cases {
    expect arrows(player.screen().heading) == shown
    player.game.advance()
  }
}

test "smoke on the screen leans the way that the arrows point" {
  (speed, shown, side) = each((30, ">>>", 1), (-30, "<<<", -1))
  var player = at_dawn(1)
  wake_to(edit player.game, with_wind(one_fire(), Wind.of(_ => speed)))

  // By now the mist has gone, and the one fire has run.
  _ = player.skip(500)
  screen = player.screen()
  leans = screen.find("·~()").map(((column, _)) => (column - screen.column(120)) * side)
  expect arrows(screen.heading) == shown
  expect leans.min() == 0 and (leans.max() else 0) >= 10
}
