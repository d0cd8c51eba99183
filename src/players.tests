// A player for tests, who runs the view in a Session with no terminal.
import extra/term_ui as ui
import extra/tui
import ./clock { noon }
import ./crew { Scout }
import ./game { Game }
import ./land { Bearing, Land, Ridge }
import ./morning { Morning }
import ./replay { Replay }
import ./screens { Screen }
import ./storm { Flash, bearings }
import ./view

pub data Player { game: Game, session: ui.Session }

// A player who has left the help, at the start of a round's night.
pub fn Player.new(seed: u32, size: (Int, Int) = (80, 24), round: Int = 1) -> Player {
  var player = Player { game: game.dusk_of_round(seed, round), session: ui.Session.new(size) }
  player.game.mode = :playing
  player
}

// The later parts of a round. The morning and the replay are at 06:00.
pub type Stage = second_bolt | passed_storm | morning | replay

// Goes on from the night to this stage, with no keys and without drawing.
pub fn Player.go_to(edit self, stage: Stage) {
  match stage {
    :second_bolt => @wait_for_bolt(2)
    :passed_storm => while @is_storming() { @game.advance() }
    :morning => game.skip_night(edit @game)
    :replay => {
      game.skip_night(edit @game)
      for _ in 0..noon { @game.advance() }
    }
  }
}

pub fn at_dawn(seed: u32, size: (Int, Int) = (80, 24), round: Int = 1) -> Player {
  var player = Player.new(seed, size, round)
  player.go_to(:morning)
  player
}

pub fn Player.frame(edit self) -> tui.Frame {
  @session.render((edit provider) => with ui.View = edit provider { view.show(edit @game) })
}

pub fn Player.look(edit self) -> Text { @frame().text() }

pub fn Player.screen(edit self) -> Screen { Screen.of(@frame()) }

// Waits for the next timer, and returns the screen.
pub fn Player.wait(edit self) -> Text {
  _ = @look()
  @session.advance(@session.next_timeout() else 1s)
  @look()
}

pub fn Player.logged(self) -> Int {
  if @game.phase is :night(_, storm) { storm.log.size } else { 0 }
}

pub fn Player.flash(self) -> Flash? {
  if @game.phase is :night(_, night) { night.flash() } else { none }
}

pub fn Player.land(self) -> Land {
  match @game.phase {
    :night(country, _) => country
    :morning(day) => day.land
    :replay(film) => film.morning.land
  }
}

pub fn Player.is_storming(self) -> Bool { @game.phase is :night(_, storm) and not storm.is_over() }

pub const up = "\x1b[A"
pub const down = "\x1b[B"
pub const right = "\x1b[C"
pub const left = "\x1b[D"
pub const home = "\x1b[H"
pub const end = "\x1b[F"
pub const page_up = "\x1b[5~"
pub const page_down = "\x1b[6~"
pub const back_tab = "\x1b[Z"
pub const escape = "\x1b"

pub fn Player.press(edit self, keys: Str) -> Text {
  @session.send_keys(keys)
  @look()
}

pub fn Player.morning(self) -> Morning {
  :morning(day) = @game.phase else panic("it isn't morning")
  day
}

pub fn Player.skip(edit self, ticks: Int) -> Text {
  for _ in 0..ticks { @game.advance() }
  @look()
}

// The bearings of the strikes that have been shown this round.
fn Player.strikes(self) -> List<Bearing> {
  match @game.phase {
    :night(_, storm) => bearings(storm.log)
    :morning(day) => bearings(day.strikes)
    :replay(film) => bearings(film.morning.strikes)
  }
}

// The bearing of the strike that the screen gives these degrees.
fn Player.strike_at(self, degrees: Int) -> Bearing {
  @strikes().first_where(bearing => 210 + bearing / 2 == degrees)
    else panic("nothing was struck at {degrees}°")
}

pub fn Player.mark(edit self, degrees: Int) -> Text {
  bearing = @strike_at(degrees)
  @screen().mark_at(bearing)
}

// These take the sight to a ridge from any other.
pub fn arrows_to(ridge: Ridge) -> Text { down.repeat(3) + up.repeat(Int(ridge)) }

// A test aims by this, unless it's about the keys that aim. It reaches a strike as a player would,
// by Tab and the arrows. The keys can't reach every other bearing, so there it moves the sight
// itself.
pub fn Player.aim_at(edit self, bearing: Bearing, ridge: Ridge) {
  if @strikes().has(bearing) {
    while @game.sight.bearing != bearing { _ = @press("\t") }
    _ = @press(arrows_to(ridge))
  } else {
    @game.aim(bearing - @game.sight.bearing, Int(ridge) - Int(@game.sight.ridge))
  }
}

// For a trip that's written out as a player would tell it. This aims at the strike at these
// degrees, turns right by so many presses, or left if that's negative, and presses the scout's
// number.
pub fn Player.send(edit self, scout: Scout, degrees: Int, turns: Int, ridge: Ridge) {
  @aim_at(@strike_at(degrees), ridge)
  _ = @press((if turns < 0 { left } else { right }).repeat(turns.abs()) + "{Int(scout) + 1}")
}

pub fn Player.replay(self) -> Replay {
  :replay(film) = @game.phase else panic("it isn't the replay")
  film
}

// The replay's line for each tree, with single spaces.
pub fn Player.story_lines(edit self) -> List<Text> {
  @screen().below[2..2 + @replay().stories.size].map(line => line.words().list().join(" "))
}

// Goes on, without drawing, until this bolt has begun. They count from 1.
pub fn Player.wait_for_bolt(edit self, number: Int) {
  while @logged() < number { @game.advance() }
}

// Round 1 of seed 9, paused at dawn. It has 307° pencilled as Cedar, 264° as Granite and flagged,
// and 277° and 246° as Far Divide.
pub fn after_pencilled_night() -> Player {
  var player = Player.new(9)
  for (bolt, keys) in [(0, "1"), (1, "1"), (2, "23\r"), (3, "33"), (11, "4"), (12, "4")] {
    player.wait_for_bolt(bolt)
    _ = player.press(keys)
  }

  player.go_to(:passed_storm)
  _ = player.press("n ")
  player
}

// Opens the book, scrolls to its end a row at a time, and closes it. Returns the heading and then
// every line that wasn't blank, with single spaces.
pub fn Player.read_book(edit self) -> List<Text> {
  var page = book_rows(@press("b"))
  var lines = copy page
  loop {
    next = book_rows(@press(down))
    if next == page { break }
    lines.push(next.last() else panic("the book has rows"))
    page = next
  }

  _ = @press("b")
  expect not lines.any(line => line.contains("…"))
  lines.filter(line => not line.is_empty())
}

// This leaves out the scroll bar and the line of keys.
fn book_rows(screen: Str) -> List<Text> {
  lines = screen.lines()
  lines[..lines.size - 1].map(line => line.replace("┃", "").words().list().join(" "))
}

// Round 1 of seed 9 at this tick of its morning, with as many of these trips as have left.
pub fn after_busy_morning(until: Int, size: (Int, Int)) -> Player {
  var player = at_dawn(9, size)
  for (leaves, scout, degrees, turns, ridge) in [
    (0, Scout.ada, 277, 0, Ridge.granite),
    (0, Scout.bo, 307, -3, Ridge.tamarack),
    (0, Scout.cruz, 246, 0, Ridge.divide),
    (240, Scout.bo, 246, 0, Ridge.divide),
    (360, Scout.ada, 277, 0, Ridge.tamarack),
    (360, Scout.cruz, 313, -7, Ridge.tamarack),
    (640, Scout.ada, 313, 0, Ridge.tamarack),
    (642, Scout.bo, 313, 0, Ridge.tamarack),
  ] {
    if leaves > until { break }
    _ = player.skip(leaves - player.morning().now)
    player.send(scout, degrees, turns, ridge)
  }

  _ = player.skip(until - player.morning().now)
  player
}

// The book's lines that begin with a bearing.
pub fn Player.read_strikes(edit self) -> List<Text> {
  @read_book().filter(line => line.cut(' ').0.ends_with("°"))
}

// The book's text from the first trip on, as one line.
pub fn Player.read_trips(edit self) -> Text {
  book = @read_book()
  book[(book.find("Trips") else panic("there's no list of trips")) + 1..].join(" ")
}

// Something that a generated player does. Each test says what the numbers choose.
pub type Move = key(u8) | idle(u8) | resize(u8, u8)
