// Rules 10 and 11 on the screen: what the open book lists, and what waits while it's open.
import ./clock { time_text }
import ./game { Game, skip_night, wake_to }
import ./morning { with_other_truth }
import ./players {
  Player, Stage, after_busy_morning, after_pencilled_night, at_dawn, back_tab, down, end, escape,
  home, left, page_down, page_up, right, up,
}
import ./screens { Window }

test "the book lists each strike by rising bearing, with its flag and its pencilled ridge" {
  var player = after_pencilled_night()
  player.session.resize(each(Window.all).size)
  expect player.read_strikes() == [
    "217°",
    "223°",
    "228°",
    "246° Far Divide",
    "253°",
    "264° ! Granite Ridge",
    "271°",
    "277° Far Divide",
    "282°",
    "289°",
    "307° Cedar Ridge",
    "313°",
    "319°",
  ]
}

test "the book lists every noted time, and none that was taken back" {
  var player = at_dawn(9, each(Window.all).size)
  _ = player.press(" \t\t")
  for ticks in [80, 50] {
    _ = player.skip(ticks)
    _ = player.press("w")
  }

  expect player.read_book().join(" ").contains(" 277° wisps 06:40 07:05 282° ")
  _ = player.press("w")
  expect player.read_book().join(" ").contains(" 277° wisps 06:40 282° ")

  // That's ten notes in all, or so many that they don't fit on a page.
  var times = "06:40"
  for _ in 1..each(10, 150) {
    _ = player.skip(2)
    _ = player.press("w")
    times += " {time_text(player.morning().now)}"
  }

  expect player.mark(277) == "↑+"
  expect player.read_book().join(" ").contains(" 277° wisps {times} 282° ")
}

test "the book opened in mid-bolt has just the strikes so far, and the bolt then has the rest of its time" {
  var player = Player.new(9, each(Window.smallest, Window.usual).size)
  _ = player.press(each("", "f"))
  player.wait_for_bolt(5)
  _ = player.wait()
  (before, night) = (player.screen(), copy player.game.phase)
  expect player.read_strikes() == ["217°", "253°", "264°", "307°", "313°"]

  _ = player.press("b")
  for _ in 0..60 {
    player.session.advance(1s)
    expect player.look().contains("Logbook")
  }

  _ = player.press(each("b", escape))
  expect player.screen() == before and player.game.phase == night
  while player.is_storming() { _ = player.wait() }
  expect player.look().contains("13 strikes")
}

test "with the book open, time stands still and no other key does anything" {
  var player = Player.new(9)
  player.go_to(each(Stage.passed_storm, :morning, :replay))

  // The sight is on a strike, so that p and w would have something to write against.
  if player.game.phase is :morning(_) { _ = player.press("\t") }
  _ = player.skip(100)
  _ = player.press(each("", " ", "f"))
  (screen, before) = (player.look(), copy player.game)
  book = player.press("b")
  for key in [
    "n",
    "1",
    "2",
    "3",
    "4",
    "\r",
    "p",
    "w",
    " ",
    "f",
    "\t",
    back_tab,
    left,
    right,
    "h",
    "l",
  ] {
    _ = player.press(key)
    expect player.wait() == book
  }

  expect player.press(up + down + "jk" + escape) == screen
  expect player.game.phase == before.phase and player.game.book == before.book
}

test "the help opens over the book and goes back to it, and q quits from it" {
  var player = at_dawn(9)
  book = player.press("b")
  expect player.press("?").contains("LIGHTNING") and player.press("b").contains("LIGHTNING")
  expect player.press(each("?", "\r", escape)) == book
  _ = player.press("q")
  expect player.session.has_quit()
}

test "the arrows, or j and k, scroll the book both ways" {
  (onward, back) = each((down, up), ("j", "k"))
  var player = at_dawn(9, Window.smallest.size, round: 4)
  top = player.press("b")
  expect player.press(onward).lines()[1].first_bytes(20).trim()
    == top.lines()[2].first_bytes(20).trim()

  // Presses past the end aren't saved up.
  bottom = player.press(onward.repeat(40))
  expect player.press(back) != bottom and player.press(back.repeat(40)) == top
}

test "End and Home, or PgDn and PgUp, scroll the book to its trips and back" {
  (onward, back) = each((end, home), (page_down, page_up))
  var player = at_dawn(9, Window.smallest.size)
  _ = player.press(" ")
  top = player.press("b")
  expect top.contains("Strikes") and not top.contains("Trips")
  expect player.press(onward).contains("Trips")
  expect player.press(back) == top
}

test "the book is at its top on coming back from the help" {
  var player = at_dawn(9, Window.smallest.size)
  _ = player.press(" ")
  top = player.press("b")
  expect player.press(end) != top and player.press("?").contains("LIGHTNING")
  expect player.press("\r") == top
}

test "the night, the morning and the replay offer b at any width" {
  var player = Player.new(9)
  stage = each(none, some(Stage.passed_storm), some(Stage.morning), some(Stage.replay))
  if stage is some(later) {
    player.go_to(later)
    if later is :morning { _ = player.press("\t") }
    _ = player.skip(100)
  }

  for columns in 60..=110 {
    player.session.resize((columns, 16))
    screen = player.look()
    expect screen.contains(" b book ") and not screen.contains("…")
    if stage is some(:passed_storm) { expect screen.contains(" n morning ") }
  }
}

test "the book keeps every trip in the order sent, with its due time and then its report" {
  size = each(Window.all).size
  var player = after_busy_morning(300, size)
  expect player.read_trips()
    == [
      "06:00 Ada 277° on Granite Ridge no fire",
      "06:00 Bo 303° on Tamarack Ridge no fire",
      "06:00 Cruz 246° on Far Divide put out a tree",
      "08:00 Bo 246° on Far Divide due by 09:05",
    ].join(" ")

  _ = player.skip(69)
  expect player.read_trips().ends_with("due by 09:05")
  _ = player.skip(1)
  expect player.read_trips().ends_with("08:00 Bo 246° on Far Divide already out")

  player = after_busy_morning(440, size)
  expect player.read_trips().ends_with(
    "09:00 Ada 277° on Tamarack Ridge too late 09:00 Cruz 302° on Tamarack Ridge no fire"
  )
}

// No scout gets anywhere in under 60 ticks.
type Soon = Int where 0 <= it < 60

test "until a scout arrives, other ridges and other fires give the same book and the same sight" (
  seed: u32,
  choices: List<u8>,
  later: Soon,
) {
  keys = ["\t", back_tab, "p", "w", "\r", up, down, left]
  day = at_dawn(seed).morning()
  seen = [day, with_other_truth(day)].map(twin => {
    var player = at_dawn(seed)
    wake_to(edit player.game, twin)
    _ = player.press(choices.first_items(30).map(choice => keys[choice % keys.size]).join(""))
    _ = player.skip(later)
    (player.screen().scale, player.screen().below, player.read_book())
  })

  expect seen[0] == seen[1]
}

type Jotting = key(u8) | idle(u8)

test "a player who writes and reads all round has the same storms, fires and trips as one who doesn't" (
  seed: u32,
  jottings: [List<Jotting>; 3],
) {
  var writer = Player.new(seed, Window.smallest.size), idler = Game.new(seed)

  // These are for the night, the morning and the replay. The book is read with keys that would
  // send scouts or move on if it were closed.
  reading = "b\r123n" + down + "b"
  keys: List<List<Text>> = [
    ["1", "2", "3", "4", "\r", reading],
    ["p", "w", "4", "\t", back_tab, up, left, reading],
    ["p", "w", "1", reading],
  ]

  for part, steps in jottings {
    for step in steps.first_items(15) {
      match step {
        :key(choice) => _ = writer.press(keys[part][choice % keys[part].size])
        :idle(ticks) => for _ in 0..ticks / 6 {
          writer.game.advance()
          idler.advance()
        }
      }

      expect writer.game.phase == idler.phase
    }

    move_on(edit writer.game)
    move_on(edit idler)
    expect writer.game.phase == idler.phase
  }
}

fn move_on(edit season: Game) {
  match season.phase {
    :night(_, _) => skip_night(edit season)
    :morning(_) => while season.phase is :morning(_) { season.advance() }
    :replay(_) => season.next_round()
  }
}
