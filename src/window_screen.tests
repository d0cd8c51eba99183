// The game can be drawn in any window, and cuts off no words in one that it plays in.
import ./clock { noon }
import ./players { Move, Player, at_dawn, down, up }
import ./screens { Window }

test "the screen shows trees and the keys" {
  var player = Player.new(1)
  screen = player.look()
  expect screen.contains("▲") and screen.contains("quit")
}

test "a screen of any size can be drawn" (columns: u8, rows: u8) {
  var player = Player.new(1, (Int(columns), Int(rows) / 4))
  _ = player.look()
  player.go_to(:morning)
  _ = player.wait()
}

test "no keys, waits or window sizes break the game" (seed: u32, moves: List<Move>) {
  var player = at_dawn(seed)
  for move in moves.first_items(30) {
    match move {
      :key(choice) => {
        events = player.session.active_events()
        if not events.is_empty() { player.session.send_event(events[choice % events.size]) }
      }
      :idle(ticks) => for _ in 0..ticks { player.game.advance() }
      :resize(columns, rows) => player.session.resize((50 + columns / 4, 14 + rows / 8))
    }

    _ = player.look()
    expect player.game.caught <= player.game.fires
  }
}

test "a narrow window lists whole keys, and still says how to get help" {
  var player = at_dawn(1, Window.smallest.size)
  expect player.look().lines().last()?.trim()
    == "enter send  b book  space pause  f fast  ? help  q quit"
}

test "the smallest window has a scout's whole report, and the replay's whole seed" {
  var player = at_dawn(123456, Window.smallest.size)
  _ = player.press("\t1")
  _ = player.skip(80)
  expect player.screen().below[2].ends_with(" at 277° on Tamarack Ridge!")
  expect player.skip(noon).contains("seed 123456")
}

type Narrow = Int where 60 <= it <= 80

// The last scouts leave in time to report before noon.
type Departure = Int where 0 <= it < 590

test "no words are cut off in any window that the game accepts" (
  seed: u32,
  columns: Narrow,
  leaves: Departure,
) {
  var player = Player.new(seed, (columns, 16))
  expect not player.press(" ").contains("…") and not player.press("?").contains("…")

  // A fourth round has the most trees. Two scouts go to one, and the third to another ridge.
  player = at_dawn(seed, (columns, 16), round: 4)
  _ = player.skip(leaves)
  root = player.morning().fires[0].root
  player.aim_at(root.bearing, root.ridge())
  expect not player.press(" 12" + (if root.ridge() is :cedar { up } else { down }) + "33")
    .contains("…")
  expect not player.skip(130).contains("…")

  _ = player.skip(noon)
  screen = player.press(" ")
  expect not screen.contains("…") and screen.contains("seed {seed}")
  expect screen.contains("season: {player.game.caught} of {player.game.fires}")
}
