// Rule 15: one q never ends a round, and being asked about quitting changes nothing in it.
import ./players { Player, Stage, at_dawn, back_tab, down, escape, left, right, up }

fn last_line(screen: Str) -> Text { "{screen.lines().last() else panic("there are lines")}" }

// Waits until the bolt has gone, and returns how long that took.
fn Player.outlast_bolt(edit self) -> Duration {
  var time = 0s
  while @screen().has_bolt() {
    time += @session.next_timeout() else panic("time has stopped")
    _ = @wait()
  }

  time
}

test "a bolt waits for the answer to q, and then has the rest of its time" {
  var player = Player.new(9), unasked = Player.new(9)
  player.wait_for_bolt(3)
  unasked.wait_for_bolt(3)
  _ = (player.skip(2), unasked.skip(2))
  asked = player.press("q")
  expect last_line(asked) == " Quit? y quits, Esc goes on. Seed 9."

  player.session.advance(10s)
  for key in ["", "q", "1", "\r", "b"] { expect player.press(key) == asked }
  expect player.screen().has_bolt() and not player.session.has_quit()
  expect player.press(escape) == unasked.look()
  expect player.outlast_bolt() == unasked.outlast_bolt()
}

test "a key that's pressed before the answer sends nobody, and y quits only after q" {
  var player = at_dawn(9)
  expect player.press("q1" + escape).count("ready") == 3
  expect player.press("y").contains("q quit") and not player.session.has_quit()
  _ = player.press("qy")
  expect player.session.has_quit()
}

test "the smallest window has the whole question, with the longest seed" {
  var player = Player.new(4294967295, (60, 16))
  expect last_line(player.press("q")) == " Quit? y quits, Esc goes on. Seed 4294967295."
}

test "q quits at once from the help, the book or a window that's too small" {
  (keys, columns) = each(("?", 80), ("b", 80), ("b?", 80), ("", 59), ("q", 59))
  var player = Player.new(9)
  _ = player.press(keys)
  player.session.resize((columns, 24))
  _ = player.look()
  _ = player.press("q")
  expect player.session.has_quit()
}

test "the question can't be answered while the window is too small, and is there again after" {
  var player = at_dawn(9)
  paused = player.press(" ")
  _ = player.press("q")
  player.session.resize((59, 24))
  for key in ["", "y", escape] {
    expect player.press(key).trim() == "Paused. Make the window at least 60 by 16."
    expect not player.session.has_quit()
  }

  player.session.resize((80, 24))
  expect last_line(player.look()) == " Quit? y quits, Esc goes on. Seed 9."
  expect player.press(escape) == paused and player.wait() == paused
  expect paused.contains("PAUSED") and paused.contains("06:00")
}

// Every key but y and Esc, which answer the question.
const other_keys: List<Text> =
  "q f\r124\twpnb?Yhjkl".char_list().map(key => "{key}") + [up, down, left, right, back_tab]

type Move = key(u8) | wait | resize(Bool)

fn Player.make(edit self, move: Move) -> Text {
  match move {
    :key(choice) => return @press(other_keys[choice % other_keys.size])
    :wait => return @wait()
    :resize(is_large) => @session.resize(if is_large { (80, 24) } else { (60, 16) })
  }

  @look()
}

// Each turn is a move that both players make, and then what one of them does after a stray q.
test "a player who is asked about quitting, and goes on, has the same round as one who isn't" (
  seed: u32,
  stage: Stage,
  turns: List<(Move, List<Move>)>,
) {
  var asked = Player.new(seed, (60, 16)), unasked = Player.new(seed, (60, 16))
  asked.go_to(stage)
  unasked.go_to(stage)
  for (move, meanwhile) in turns.first_items(8) {
    is_q = move is :key(choice) and other_keys[choice % other_keys.size] == "q"
    if not is_q { expect asked.make(move) == unasked.make(move) }

    // Only a round has the scale of bearings.
    if not asked.look().contains("─┬") { continue }
    _ = asked.press("q")
    expect not asked.session.has_quit()
    for idle in meanwhile.first_items(6) {
      if idle is :resize(_) { _ = unasked.make(idle) }
      question = asked.make(idle)
      expect not asked.session.has_quit() and last_line(question).contains("Quit?")
      expect question.cut_last('\n').0 == unasked.look().cut_last('\n').0
    }

    _ = asked.press(escape)
    expect asked.game.phase == unasked.game.phase and asked.game.book == unasked.game.book
    expect asked.frame().runs() == unasked.frame().runs() and asked.wait() == unasked.wait()
    expect asked.session.next_timeout() == unasked.session.next_timeout()
  }
}
