// Rule 6 on the screen: what a scout reports on arriving.
import ./crew { walk_time }
import ./game { wake_to }
import ./morning { one_fire }
import ./players { at_dawn, down }

test "a scout reports a fire on arriving, and not before" {
  var player = at_dawn(1)
  root = player.morning().fires[0].root
  player.aim_at(root.bearing, root.ridge())
  _ = player.press("\r")
  expect not player.skip(walk_time(root.ridge()) - 1).contains("Put out")
  expect player.skip(1).contains("Put out a smoldering tree")
}

test "a scout's report tells what they came upon" {
  (columns, leaves, keys, report) = each(
    (80, 339, "", "Put out a smoldering tree at 270° on Cedar Ridge!"),
    (80, 340, "", "Too late. It's in the treetops at 270° on Cedar Ridge"),
    (80, 0, "2", "Cold ashes, already put out, at 270° on Cedar Ridge"),
    (80, 0, "lll", "Only wet trees at 274° on Cedar Ridge"),
    (60, 339, "", "Put out 1 at 270° on Cedar Ridge!"),
    (60, 340, "", "Too late at 270° on Cedar Ridge"),
    (60, 0, "2", "Already out at 270° on Cedar Ridge"),
    (60, 0, "k", "No fire at 270° on Tamarack Ridge"),
  )

  var player = at_dawn(1, (columns, 24))
  wake_to(edit player.game, one_fire())
  _ = player.skip(leaves)
  _ = player.press(down + keys + "1")
  _ = player.skip(walk_time(player.game.sight.ridge) - 1)
  expect player.screen().below[2].contains("Due at")
  _ = player.skip(1)
  expect player.screen().below[2].ends_with(report)
}
