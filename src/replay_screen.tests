// Rule 7 on the screen: every tree is where it stood, with the time when it could first be seen.
import colors { ColorSupport }
import extra/tui
import ./clock { Tick, noon, time_text }
import ./crew { walk_time }
import ./fires { Fire }
import ./game { wake_to }
import ./morning { Morning, one_fire, with_only }
import ./palette { Colors, Palette }
import ./players { Player, at_dawn, down, left, right }
import ./replay { Replay, Story }
import ./screens { Screen, Window, slope }

// The replay of a fourth round, which has the most trees, with a scout sent to one of them.
fn after_one_trip(seed: u32, window: Window, at: Tick) -> Player {
  var player = at_dawn(seed, window.size, round: 4)
  root = player.morning().fires[1].root
  player.aim_at(root.bearing, root.ridge())
  _ = player.press("2")
  _ = player.skip(noon + at)
  player
}

test "each tree's number is painted where it stands, and its line tells its story" (
  seed: u32,
  window: Window,
  at: Tick,
) {
  var player = after_one_trip(seed, window, at)
  (film, screen, lines) = (player.replay(), player.screen(), player.story_lines())
  expect film.stories.size >= 4 and screen.find("123456789").size == film.stories.size
  for index, story in film.stories {
    root = story.fire.root
    row = screen.row(slope(root, film.morning.land.height(root)))
    expect screen.find("{index + 1}")
      == [(screen.column(root.bearing), min(row + 1, screen.picture.size - 1))]

    sighting = if story.first_seen is some(first) {
      "visible {time_text(first)}"
    } else {
      "never visible"
    }

    (got_it, ran) = if window is :smallest { ("Bo", "ran") } else { ("Bo got it", "ran at") }
    ending = if story.rescue is some(trip) {
      "{got_it} {time_text(trip.arrives())}"
    } else {
      "{ran} {time_text(story.fire.runs_at)}"
    }

    expect lines[index].starts_with(
      "{index + 1} {210 + root.bearing / 2}° {root.ridge().title} {sighting} {ending} "
    )
  }
}

test "the replay lists every tree, with when it first showed and how it ended" {
  var player = at_dawn(1)
  root = player.morning().fires[0].root
  player.aim_at(root.bearing, root.ridge())
  _ = player.press("3")
  screen = player.skip(noon)
  count = player.replay().stories.size
  expect screen.contains("Three days later: 1 of {count} caught")
  expect screen.contains("Cruz got it {time_text(walk_time(root.ridge()))}")
  expect screen.count("ran at") == count - 1
  for index, story in player.replay().stories {
    start = " {index + 1} {210 + story.fire.root.bearing / 2}° {story.fire.root.ridge().title}"
    line = screen.lines().first_where(text => text.starts_with(start)) else panic("it's not listed")
    expect line.contains(
      if story.first_seen is some(at) { "visible {time_text(at)}" } else { "never" }
    )
  }
}

test "the replay's picture has every tree's number, hidden or not" (seed: u32) {
  var player = at_dawn(seed)
  screen = player.skip(noon)
  count = player.replay().stories.size
  scene = screen.lines()[1..20 - count].join("")
  for number in 1..=count { expect scene.count("{number}") == 1 }
}

test "the replay can be wound both ways" {
  var player = at_dawn(1)
  _ = player.skip(noon)
  expect player.press(right.repeat(3) + left).contains("replay 06:10")
  expect player.press(left.repeat(9)).contains("replay 06:00")
}

test "h winds a running replay back five minutes, as far as 06:00, and pauses it" {
  (ticks, time) = each((24, "06:07"), (4, "06:00"))
  var player = Player.new(9)
  player.go_to(:replay)
  for _ in 0..ticks { expect not player.wait().contains("PAUSED") }
  expect player.press("h").contains("PAUSED   replay {time}")
}

test "a replay that's wound by l and h stays where it's left" {
  var player = Player.new(9)
  player.go_to(:replay)
  screen = player.press("lllh")
  expect screen.contains("replay 06:10") and screen.contains("PAUSED")
  for _ in 0..20 { expect player.wait() == screen }
}

test "the replay shows the air of the moment that it has reached" (
  seed: u32,
  window: Window,
  at: Tick,
) {
  var player = after_one_trip(seed, window, at)
  air = player.replay().morning.air(at)
  screen = player.screen()
  expect screen.heading.trim().ends_with("replay {time_text(at)}")
  expect screen.shows_just(air.mist + air.smoke + air.blazes, "B12345")
}

// The screen that the lookout has at one time, with these fires and no mist. It's read from a
// terminal with these colors.
fn morning_screen(
  day: Morning,
  lit: [Fire],
  now: Int,
  window: Window,
  palette: ColorSupport,
) -> Screen {
  var player = at_dawn(1, window.size)
  wake_to(edit player.game, with_only(day, lit))

  // The sight goes to the far side, where its brackets can't cover the first puff.
  player.aim_at(if day.fires[0].root.bearing < 120 { 239 } else { 0 }, :tamarack)
  _ = player.skip(now)
  frame = with Palette = Colors { is_true_color: palette is :true_color } { player.frame() }
  var display = tui.Display.new(tui.Modes { palette })
  var terminal = tui.Pane.new(frame.columns, frame.rows, 0)
  _ = terminal.push(display.draw(frame))
  Screen.of(terminal.frame(0))
}

test "a tree's first sighting is the first moment that it changed the morning's screen" (
  seed: u32,
  sooner: Tick,
  window: Window,
  palette: ColorSupport,
) {
  day = at_dawn(seed).morning()
  expect_first_change(day, Replay.new(day).stories[0], sooner, window, palette)
}

test "that goes for black smoke too, and for a tree that never showed" {
  (seed, tree) = each((58, 2), (32, 0))
  whole = at_dawn(u32(seed)).morning()
  day = with_only(whole, [whole.fires[tree]])
  story = Replay.new(day).stories[0]
  expect_first_change(day, story, story.fire.runs_at, each(Window.all), each(ColorSupport.all))
}

fn expect_first_change(
  day: Morning,
  story: Story,
  sooner: Tick,
  window: Window,
  palette: ColorSupport,
) {
  unseen_until = story.first_seen else noon
  for at in [unseen_until - 1, sooner] {
    if 0 <= at < unseen_until {
      expect morning_screen(day, [story.fire], at, window, palette)
        == morning_screen(day, [], at, window, palette)
    }
  }

  if story.first_seen is some(first) {
    expect morning_screen(day, [story.fire], first, window, palette)
      != morning_screen(day, [], first, window, palette)
  }
}

test "smoke that only just clears a crest shows at its first sighting, even with no colors" {
  day = at_dawn(24).morning()
  story = Replay.new(day).stories[0]
  first = story.first_seen else panic("this tree shows")
  expect morning_screen(day, [story.fire], first, :usual, :no_color).find("·~()").size > 0
}

test "a tree that never showed is listed as never visible" {
  var player = at_dawn(1)
  day = one_fire()

  // It's put out at 06:30, before it has begun to smoke.
  wake_to(edit player.game, with_only(day, [Fire { ..day.fires[0], wakes_at: 135 }]))
  _ = player.press(down + "1")
  _ = player.skip(noon)
  expect player.screen().below[2].contains("never visible  Ada got it 06:30")
}

fn number_color(screen: Screen) -> tui.Color {
  [(column, row)] = screen.find("1") else panic("there isn't one number")
  screen.picture[row][column].style.background
}

test "a timeline turns at the sighting and at the ending, and the smoke is picked out in orange" {
  // The timeline has 24 cells here, one for each quarter of an hour.
  (keys, timeline) = each(("", "····~~~~~~~~~▲▲▲▲▲▲▲▲▲▲▲"), ("1", "····~~~~________________"))
  var player = at_dawn(1, (82, 24))
  day = one_fire()
  wake_to(edit player.game, with_only(day, [Fire { ..day.fires[0], wakes_at: 135 }]))
  _ = player.skip(200)
  _ = player.press(down + keys)
  _ = player.skip(noon - 200)
  expect player.screen().below[2].ends_with(" {timeline}")

  hidden = number_color(player.screen())
  expect player.press("\t").contains("replay 07:07")
  screen = player.screen()
  expect hidden == :rgb(170, 150, 210) and number_color(screen) == :rgb(255, 176, 70)

  // The cursor is on the first cell in which it shows.
  expect player.frame().runs()[22].filter(run => run.style.reverse).map(run => run.text)
    == ["1", "~"]
  [(column, row)] = screen.find("·~()") else panic("there isn't one first puff")
  expect screen.picture[row][column].style.color is :rgb(red, _, blue) and Int(red) > Int(blue) + 40
}

test "a tree whose black smoke was the first to show is listed with that time" {
  var player = Player.new(58)
  player.go_to(:passed_storm)
  _ = player.skip(each(0, 600))
  _ = player.press("n")
  _ = player.skip(noon)
  lines = player.story_lines()
  expect lines.size == 3
  expect lines[0].starts_with("1 222° Far Divide visible 06:29 ran at 09:28 ")
  expect lines[1].starts_with("2 301° Granite Ridge visible 07:08 ran at 10:35 ")
  expect lines[2].starts_with("3 294° Far Divide visible 11:25 ran at 10:16 ")
  expect not lines[2].contains("~")
  for time in ["06:29", "07:08", "11:25", "06:29"] {
    expect player.press("\t").contains("replay {time}")
  }
}

test "a tree that's put out before any smoke shows is never visible, and has no black smoke" {
  var player = at_dawn(58)
  _ = player.skip(each(0, 119))
  root = player.morning().fires[2].root
  player.aim_at(root.bearing, root.ridge())
  expect player.press("1").contains("Due at 294° on Far Divide")
  _ = player.skip(noon)
  expect player.story_lines()[2].starts_with("3 294° Far Divide never visible Ada got it ")
}

test "a tree that runs with none of its smoke in sight is never visible" {
  var player = at_dawn(32)
  _ = player.skip(noon)
  lines = player.story_lines()
  expect lines[0].contains("never visible ran at 10:55") and lines[1].contains("visible 07:53")
}

// A tree's line as it's drawn. The cursor is the timeline's one cell in reverse video.
data Timeline { words: Text, cells: List<Char>, cursor: Int }

fn timelines(edit player: Player) -> List<Timeline> {
  frame = player.frame()
  first = Screen.of(frame).picture.size + 4
  frame.runs()[first..first + player.replay().stories.size].map(runs => {
    line = runs.flat_map(run => run.text.char_list().map(glyph => (glyph, run.style.reverse)))
    cells = line.filter(((glyph, _)) => glyph is '·' | '~' | '_' | '▲')
    expect cells.count(((_, is_cursor)) => is_cursor) == 1
    Timeline {
      words: runs.map(run => run.text).join(""),
      cells: cells.map(((glyph, _)) => glyph),
      cursor: cells.find_where(((_, is_cursor)) => is_cursor) else panic("there's one"),
    }
  })
}

fn cursors(edit player: Player) -> Text {
  timelines(edit player).map(line => "{line.cells[line.cursor]}").join("")
}

test "the cursors turn as the replay reaches each sighting, in a narrow window too" {
  var player = at_dawn(9, each(Window.smallest, Window.usual).size)
  _ = player.skip(noon + 25)
  expect player.press(left.repeat(3)).contains("replay 06:00") and cursors(edit player) == "···"
  expect player.press("\t").contains("replay 06:08") and cursors(edit player) == "·~·"
  expect player.press("\t").contains("replay 06:38") and cursors(edit player) == "~~·"
  expect player.press(right.repeat(72)).contains("replay 12:00") and cursors(edit player) == "▲▲▲"
  expect timelines(edit player).all(line => line.cells.size >= 12)
}

// What a player who reads a tree's line would expect of it when the clock shows `now`.
fn state_by_words(words: Str, now: Str) -> Char {
  times = words.words().filter(word => word.contains(":"))
  if now >= times[times.size - 1] {
    return if words.contains(" ran ") { '▲' } else { '_' }
  }

  if not words.contains("never visible") and now >= times[0] { '~' } else { '·' }
}

type Width = Int where 60 <= it <= 130

test "at any width and time, each cursor agrees with the clock and with the times on its line" (
  seed: u32,
  columns: Width,
  drawn: Tick,
) {
  set_time_limit(120s)
  var player = after_one_trip(seed, :smallest, 0)
  player.session.resize((columns, 16))
  film = player.replay()

  // A listed time is a whole minute, so this tries the ticks on both sides of each turn.
  turns = film.stories.filter_map(story => story.first_seen)
    + film.stories.map(story => film.morning.smolders_until(story.fire))
  for at in [Int(drawn), 0, noon] + turns.flat_map(turn => [turn - 2, turn - 1, turn, turn + 1]) {
    player.game.wind_replay(at - player.replay().at)
    now = time_text(player.replay().at)
    for line in timelines(edit player) {
      expect line.cells[line.cursor] == state_by_words(line.words, now)
      expect line.cells.size >= 12

      // The cursor is at its time, and the timeline never turns back, there or anywhere.
      expect line.cursor == player.replay().at * line.cells.size / (noon + 1)
      expect line.cells
        .map(glyph => if glyph == '·' { 0 } else if glyph == '~' { 1 } else { 2 })
        .is_sorted()
    }
  }
}

test "the longest words and a timeline of 12 cells fit on a line of any width" {
  columns = each(60..=80)
  var player = at_dawn(123456, (columns, 16))
  _ = player.press("\t3")
  _ = player.skip(noon)
  tree =
    player.replay().stories.find_where(story => story.rescue is not none) else panic("Cruz got one")
  first = player.replay().stories[tree].first_seen
  sighting = if first is some(at) { "visible {time_text(at)}" } else { "never visible" }
  ending = if columns < 70 { "Cruz 06:40" } else { "Cruz got it 06:40" }
  expect player.story_lines()[tree].contains(" 277° Tamarack Ridge {sighting} {ending} ")
  expect timelines(edit player)[tree].cells.size >= 12
}
