import ./players { Move, Player, at_dawn, down, left, right, up }

test "the screen shows trees and the keys" {
  var player = Player.new(1)
  screen = player.look()
  expect screen.contains("▲") and screen.contains("quit")
}

test "the morning's clock runs, and wisps rise" {
  var player = at_dawn(1)
  expect player.look().contains("06:00")
  for _ in 0..30 { _ = player.wait() }
  expect player.look().contains("06:15") and player.look().contains("~")
}

test "a screen of any size can be drawn" (columns: u8, rows: u8) {
  var player = Player.new(1, (Int(columns), Int(rows) / 4))
  _ = player.look()
  player.go_to(:morning)
  _ = player.wait()
}

test "the replay lists every tree, with when it first showed and how it ended" {
  var player = at_dawn(1)
  root = player.morning().fires[0].root
  player.aim_at(root.bearing, root.ridge())
  _ = player.press("3")
  screen = player.skip(clock.noon)
  count = player.replay().stories.size
  expect screen.contains("Three days later: 1 of {count} caught")
  expect screen.contains("Cruz got it {time_text(crew.walk_time(root.ridge()))}")
  expect screen.count("ran at") == count - 1
  for index, story in player.replay().stories {
    start = " {index + 1} {panels.degrees(story.fire.root.bearing)} {story.fire.root.ridge().title}"
    line = screen.lines().first_where(text => text.starts_with(start)) else panic("it's not listed")
    expect line.contains(
      if story.first_seen is some(at) { "visible {time_text(at)}" } else { "never" }
    )
  }
}

test "the replay's picture has every tree's number, hidden or not" (seed: u32) {
  var player = at_dawn(seed)
  screen = player.skip(clock.noon)
  count = player.replay().stories.size
  scene = screen.lines()[1..20 - count].join("")
  for number in 1..=count { expect scene.count("{number}") == 1 }
}

test "the replay can be wound both ways" {
  var player = at_dawn(1)
  _ = player.skip(clock.noon)
  expect player.press(right.repeat(3) + left).contains("replay 06:10")
  expect player.press(left.repeat(9)).contains("replay 06:00")
}

test "Space stops the clock, but scouts can still be sent" {
  var player = at_dawn(1)
  expect player.press(" ").contains("PAUSED")
  for _ in 0..10 { _ = player.wait() }
  expect player.press("1").contains("Due at") and player.morning().now == 0
  _ = player.press(" ")
  _ = player.wait()
  expect player.morning().now == 1
}

test "n starts the next round only from the replay, and the season adds up" {
  var player = at_dawn(1)
  expect player.press("nf").contains("Morning 1")
  root = player.morning().fires[0].root
  player.aim_at(root.bearing, root.ridge())
  _ = player.press("\r")
  expect not player.skip(clock.noon).contains("FAST")
  first = player.replay().stories.size

  expect player.press("n").contains("Night 2")
  player.go_to(:morning)
  expect player.look().count("ready") == 3
  screen = player.skip(clock.noon)
  expect screen.contains("season: 1 of {first + player.replay().stories.size}")
}

test "the game opens on its help, which fits the smallest window and holds the storm" {
  var player = Player { game: Game.new(1), session: ui.Session.new((least_columns, least_rows)) }
  for _ in 0..50 { _ = player.wait() }
  screen = player.look()
  expect screen.contains("LIGHTNING") and screen.contains("09:20.") and screen.contains("q: quit")
  expect not screen.contains("…") and player.logged() == 0
  expect player.press("\r").contains("Night 1") and player.press("?").contains("LIGHTNING")
}

test "the help's two pages give the advice about crests and every key, whole in any window" {
  var player = Player.new(1, each((60, 16), (61, 17), (80, 24), (113, 31)))
  first = player.press("?")
  second = player.press("\t")
  for page in [first, second] {
    expect page.contains("LIGHTNING") and page.contains("q: quit") and not page.contains("…")
  }

  expect first.words().list().join(" ").contains("behind a crest, aim at the next ridge out.")
  for words in [
    "Enter flags",
    "1 to 4 pencil",
    "n begins the morning",
    "Arrows or h j k l",
    "Tab and Shift-Tab",
    "p pencils",
    "w notes",
    "1, 2, 3 sends",
    "← → or h l seek",
    "n begins the next",
    "b or Esc",
    "↑ ↓",
    "Space pauses",
    "f hurries",
    "q quits",
    "Esc closes it.",
  ] {
    expect second.words().list().join(" ").contains(words)
  }

  expect player.press("\t") == first
  expect player.press("\t\r").contains("Night 1") and player.press("?") == first
}

test "no keys, waits or window sizes break the game" (seed: u32, moves: List<Move>) {
  var player = at_dawn(seed)
  for move in moves.first_items(30) {
    match move {
      :key(choice) => {
        events = player.session.active_events()
        if not events.is_empty() { player.session.send_event(events[choice % events.size]) }
      }
      :idle(ticks) => for _ in 0..ticks { player.game.advance() }
      :resize(columns, rows) => player.session.resize((50 + columns / 4, 14 + rows / 8))
    }

    _ = player.look()
    expect player.game.caught <= player.game.fires
  }
}

test "a narrow window lists whole keys, and still says how to get help" {
  var player = at_dawn(1, (least_columns, least_rows))
  expect player.look().lines().last()?.trim()
    == "enter send  b book  space pause  f fast  ? help  q quit"
}

test "the smallest window has a scout's whole report, and the replay's whole seed" {
  var player = at_dawn(123456, (least_columns, least_rows))
  _ = player.press("\t1")
  _ = player.skip(80)
  expect player.screen().below[2].ends_with(" at 277° on Tamarack Ridge!")
  expect player.skip(clock.noon).contains("seed 123456")
}

type Narrow = Int where 60 <= it <= 80

// The last scouts leave in time to report before noon.
type Departure = Int where 0 <= it < 590

test "no words are cut off in any window that the game accepts" (
  seed: u32,
  columns: Narrow,
  leaves: Departure,
) {
  var player = Player.new(seed, (columns, least_rows))
  expect not player.press(" ").contains("…") and not player.press("?").contains("…")

  // A fourth round has the most trees. Two scouts go to one, and the third to another ridge.
  player = at_dawn(seed, (columns, least_rows), round: 4)
  _ = player.skip(leaves)
  root = player.morning().fires[0].root
  player.aim_at(root.bearing, root.ridge())
  expect not player.press(" 12" + (if root.ridge() is :cedar { up } else { down }) + "33")
    .contains("…")
  expect not player.skip(130).contains("…")

  _ = player.skip(clock.noon)
  screen = player.press(" ")
  expect not screen.contains("…") and screen.contains("seed {seed}")
  expect screen.contains("season: {player.game.caught} of {player.game.fires}")
}
