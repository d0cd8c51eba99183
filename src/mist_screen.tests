// Rule 5 on the screen: mist doesn't come back to one root. These are the owner's cases.
import ./clock { noon, time_text }
import ./players { at_dawn }

// The times at which a wisp comes into a cell that had none, until the last mist has gone. The
// column and the line count from 1.
fn starts_in(seed: u32, column: Int, line: Int) -> List<Text> {
  var player = at_dawn(seed), starts = List<Text>(), had_wisp = false
  for now in 0..440 {
    has_wisp = player.screen().find("·~()").has((column - 1, line - 2))
    if has_wisp and not had_wisp { starts.push(time_text(now)) }
    had_wisp = has_wisp
    player.game.advance()
  }

  starts
}

test "mist rises just once from a level hollow beside a strike" {
  expect starts_in(92, 53, 17).size == 1
}

test "nor does it rise again from a hollow just in front" { expect starts_in(21, 17, 16).size == 1 }

test "a seed keeps its fires, in later rounds too" {
  var player = at_dawn(92)
  _ = player.skip(noon)
  [first, second] = player.story_lines() else panic("there aren't two trees")
  expect first.starts_with("1 319° Far Divide visible 06:58 ran at 10:32 ")
  expect second.starts_with("2 228° Cedar Ridge visible 06:24 ran at 10:04 ")

  _ = player.press("n")
  player.go_to(:morning)
  _ = player.skip(noon)
  trees = player.story_lines()
  expect trees.size == 3
  for index, (place, time) in [
    ("282° Granite Ridge", "09:41"),
    ("294° Granite Ridge", "11:00"),
    ("240° Far Divide", "09:34"),
  ] {
    expect trees[index].contains(place) and trees[index].contains("ran at {time}")
  }
}
