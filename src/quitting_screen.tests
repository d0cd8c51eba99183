// Rule 17: one q never ends a round, and being asked about quitting changes nothing in it.
import ./players { Player, at_dawn }

const escape = "\x1b"

fn last_line(screen: Str) -> Text { "{screen.lines().last() else panic("there are lines")}" }

fn Player.has_bolt(edit self) -> Bool { not @screen().find("┃✶").is_empty() }

// Waits until the bolt has gone, and returns how long that took.
fn Player.outlast_bolt(edit self) -> Duration {
  var time = 0s
  while @has_bolt() {
    time += @session.next_timeout() else panic("time has stopped")
    _ = @wait()
  }

  time
}

test "a bolt waits for the answer to q, and then has the rest of its time" {
  var player = Player.new(9), unasked = Player.new(9)
  player.wait_for_bolt(3)
  unasked.wait_for_bolt(3)
  _ = (player.skip(2), unasked.skip(2))
  asked = player.press("q")
  expect last_line(asked) == " Quit? y quits, Esc goes on. Seed 9."

  player.session.advance(10s)
  for key in ["", "q", "1", "\r", "b"] { expect player.press(key) == asked }
  expect player.has_bolt() and not player.session.has_quit()
  expect player.press(escape) == unasked.look()
  expect player.outlast_bolt() == unasked.outlast_bolt()
}

test "a key that's pressed before the answer sends nobody, and y quits only after q" {
  var player = at_dawn(9)
  expect player.press("q1" + escape).count("ready") == 3
  expect player.press("y").contains("q quit") and not player.session.has_quit()
  _ = player.press("qy")
  expect player.session.has_quit()
}

test "the smallest window has the whole question, with the longest seed" {
  var player = Player.new(4294967295, (60, 16))
  expect last_line(player.press("q")) == " Quit? y quits, Esc goes on. Seed 4294967295."
}

test "q quits at once from the help, the book or a window that's too small" {
  (keys, columns) = each(("?", 80), ("b", 80), ("b?", 80), ("", 59), ("q", 59))
  var player = Player.new(9)
  _ = player.press(keys)
  player.session.resize((columns, 24))
  _ = player.look()
  _ = player.press("q")
  expect player.session.has_quit()
}
