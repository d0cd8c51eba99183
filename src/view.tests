// A Session runs the view with no terminal.

type Player { game: Game, session: ui.Session }

fn Player.new(seed: u32, size: (Int, Int) = (80, 24)) -> Player {
  Player { game: Game.new(seed), session: ui.Session.new(size) }
}

fn Player.look(edit self) -> Text {
  @session.render((edit provider) => with ui.View = edit provider { show(edit @game) }).text()
}

// Waits for the next timer, and returns the screen.
fn Player.wait(edit self) -> Text {
  _ = @look()
  @session.advance(@session.next_timeout() else 1s)
  @look()
}

test "the screen shows trees and the keys" {
  var player = Player.new(1)
  screen = player.look()
  expect screen.contains("▲") and screen.contains("quit")
}

fn Player.logged(self) -> Int {
  if @game.phase is :night(_, storm) { storm.log.size } else { 0 }
}

// Lets the storm pass without drawing it.
fn Player.sleep_until_morning(edit self) {
  while @game.phase is :night(_, _) { @game.advance() }
}

test "each strike is on the screen when it enters the log, and its mark is there in the morning" {
  var player = Player.new(1), bolts = 0
  while player.game.phase is :night(_, _) {
    logged = player.logged()
    screen = player.wait()
    if player.logged() > logged and (screen.contains("┃") or screen.contains("✶")) { bolts += 1 }
  }

  expect bolts == 9 and player.look().count("↑") == 9
}

test "the morning's clock runs, and wisps rise" {
  var player = Player.new(1)
  player.sleep_until_morning()
  expect player.look().contains("06:00")
  for _ in 0..30 { _ = player.wait() }
  expect player.look().contains("06:15") and player.look().contains("~")
}

test "a screen of any size can be drawn" (columns: u8, rows: u8) {
  var player = Player.new(1, (Int(columns), Int(rows) / 4))
  _ = player.look()
  player.sleep_until_morning()
  _ = player.wait()
}

test "the storm waits while the window is too small to show it" {
  for size in [(0, 32), (39, 24), (80, 15)] {
    var player = Player.new(1, size)
    for _ in 0..50 { _ = player.wait() }
    expect player.logged() == 0

    player.session.resize((40, 16))
    for _ in 0..20 { _ = player.wait() }
    expect player.logged() == 1
  }
}
