// Every scout who is on a ridge has an initial there, in the morning and in the replay.
import ./clock { noon }
import ./players { Player, at_dawn }

// What stands in these columns of a line. Both count from 1.
fn Player.cells(edit self, line: Int, first: Int, last: Int) -> Text {
  @screen().picture[line - 2][first - 1..last].map(cell => "{cell.glyph}").join("")
}

test "the scout sent first keeps a shared cell, and the others go left past the bracket" {
  var player = at_dawn(12)
  _ = player.press(" ")
  player.send(:bo, 307, 2, :cedar)
  _ = player.press("1")
  expect player.cells(16, 64, 66) == "A[B"
  _ = player.press("3")
  expect player.cells(16, 63, 66) == "CA[B"
}

test "a tree's number keeps its cell in the replay, and the initial goes left" {
  var player = at_dawn(12, (60, 16))
  player.send(:ada, 307, 1, :cedar)
  expect player.skip(noon).contains("replay 06:00")
  expect player.cells(8, 48, 49) == "A1"
}
