// A Session runs the view with no terminal.

type Player { game: Game, session: ui.Session }

fn Player.new(seed: u32, size: (Int, Int) = (80, 24)) -> Player {
  Player { game: Game.new(seed), session: ui.Session.new(size) }
}

fn Player.look(edit self) -> Text {
  @session.render((edit provider) => with ui.View = edit provider { show(edit @game) }).text()
}

// Waits for the next timer, and returns the screen.
fn Player.wait(edit self) -> Text {
  _ = @look()
  @session.advance(@session.next_timeout() else 1s)
  @look()
}

test "the screen shows trees and the keys" {
  var player = Player.new(1)
  screen = player.look()
  expect screen.contains("▲") and screen.contains("quit")
}

test "each strike is on the screen when it enters the log" {
  var player = Player.new(1)
  while not player.game.storm.is_over() {
    logged = player.game.storm.log.size
    screen = player.wait()
    if player.game.storm.log.size > logged { expect screen.contains("┃") or screen.contains("✶") }
  }

  expect player.game.storm.log.size == 9
}

test "a screen of any size can be drawn" (columns: u8, rows: u8) {
  var player = Player.new(1, (Int(columns), Int(rows) / 4))
  _ = player.look()
}
