// How long a scout stays on a ridge, and what the lookout is told of it. The first seven tests are
// the owner's cases.
import ./clock { noon }
import ./players { Player, at_dawn }

fn tick(hour: Int, minute: Int) -> Int { 120 * (hour - 6) + 2 * minute }

fn Player.skip_to(edit self, hour: Int, minute: Int) -> Text {
  @skip(tick(hour, minute) - @morning().now)
}

fn Player.shows_initial(edit self, initial: Str) -> Bool { not @screen().find(initial).is_empty() }

test "a scout who finds no fire turns for home after 15 minutes" {
  var player = at_dawn(9)
  player.send(:ada, 307, 0, :cedar)
  expect player.skip_to(6, 30).contains("Ada   back 07:15  Only wet trees")
  _ = player.skip_to(6, 44)
  expect player.shows_initial("A")
  _ = player.skip_to(6, 45)
  expect not player.shows_initial("A")
  _ = player.skip_to(7, 14)
  expect player.press("1").contains("Ada isn't back until 07:15.")
  expect player.skip_to(7, 15).contains("Ada   ready")
  expect player.press("1").contains("Due at 307° on Cedar Ridge by 07:45")
}

test "a scout who puts out a tree stays for 35 minutes" {
  var player = at_dawn(9)
  player.send(:bo, 277, 0, :tamarack)
  expect player.skip_to(6, 40).contains("Bo    back 07:55  Put out a smoldering tree")
  _ = player.skip_to(7, 14)
  expect player.shows_initial("B")
  _ = player.skip_to(7, 15)
  expect not player.shows_initial("B")
  _ = player.skip_to(7, 54)
  expect player.press("2").contains("Bo isn't back until 07:55.")
}

test "a scout who finds cold ashes may be back before the one who put the tree out" {
  var player = at_dawn(9)
  player.send(:bo, 277, 0, :tamarack)
  player.send(:ada, 217, 0, :divide)
  _ = player.skip_to(6, 10)
  player.send(:cruz, 277, 0, :tamarack)
  screen = player.skip_to(7, 10)
  expect screen.contains("Ada   back 08:25") and screen.contains("Bo    back 07:55")
  expect screen.contains("Cruz  back 07:45  Cold ashes")
  expect player.press("\r").contains("Cruz isn't back until 07:45.")
  _ = player.skip_to(7, 45)
  expect player.press("\r").contains("Cruz  back 09:40  Due at")
}

test "a scout who is too late turns for home after 15 minutes, in the replay too" {
  var player = at_dawn(9)
  _ = player.skip_to(9, 0)
  player.send(:ada, 277, 0, :tamarack)
  expect player.skip_to(9, 40).contains("Ada   back 10:35  Too late")
  _ = player.skip_to(12, 0)
  expect player.skip(tick(9, 54)).contains("replay 09:54") and player.shows_initial("A")
  expect player.skip(2).contains("replay 09:55") and not player.shows_initial("A")
  expect player.read_trips().ends_with("too late: tree 1 ran at 09:24")
}

test "of two scouts who arrive together, only the one sent first stays" {
  var player = at_dawn(12)
  player.send(:bo, 307, 2, :cedar)
  _ = player.press("1")
  screen = player.skip_to(6, 30)
  expect screen.contains("Bo    back 07:35  Put out 2 smoldering trees")
  expect screen.contains("Ada   back 07:15  Cold ashes")
}

test "the end of a shorter trip is rounded up to the minute" {
  var player = at_dawn(9)
  _ = player.skip(1)
  player.send(:ada, 307, 0, :cedar)
  expect player.skip_to(6, 31).contains("Ada   back 07:16")
  _ = player.skip_to(7, 15)
  expect player.press("1").contains("Ada isn't back until 07:16.")
  _ = player.skip(1)
  expect player.press("1").contains("Due at 307° on Cedar Ridge by 07:46")
}

test "the time that's saved can catch a fire" {
  var player = at_dawn(9)
  player.send(:ada, 264, 0, :divide)
  expect player.skip_to(8, 25).contains("Ada   ready       Only wet trees")
  player.send(:ada, 246, 0, :divide)
  screen = player.skip(noon)
  expect screen.contains("1 of 3 caught")
  expect screen.lines().any(line => line.starts_with(" 2 ") and line.contains("Ada got it 09:30"))
}

// Tamarack Ridge has a fire at 277°, and none at 307°.
test "until a scout arrives, their time doesn't give away whether there's a fire" {
  (degrees, due) = each((277, "07:55"), (307, "07:35"))
  var player = at_dawn(9)
  player.send(:ada, degrees, 0, :tamarack)
  for _ in 0..tick(6, 40) {
    screen = player.press("1")
    expect screen.contains("Ada   back 07:55") and screen.contains("Ada is out, and back by 07:55.")
    player.game.advance()
  }

  screen = player.look()
  expect screen.contains("Ada   back {due}") and screen.contains("Ada isn't back until {due}.")
}

test "Enter doesn't give away that a scout who is still walking will be back first" {
  var player = at_dawn(9)
  player.send(:ada, 277, 0, :tamarack)
  player.send(:bo, 217, 0, :divide)
  _ = player.skip_to(6, 30)
  player.send(:cruz, 307, 0, :cedar)
  expect player.skip(59).contains("Cruz  back 08:05")
  expect player.press("\r").contains("Ada isn't back until 07:55.")
  _ = player.skip(1)
  expect player.press("\r").contains("Cruz isn't back until 07:45.")
}

test "until a scout arrives, their refusal promises only the latest that they'll be back" {
  (degrees, due) = each((271, "07:35"), (277, "07:55"))
  var player = at_dawn(9)
  player.send(:ada, degrees, 0, :tamarack)
  _ = player.skip_to(6, 39)
  expect player.press("1").contains(" Ada is out, and back by 07:55.")
  _ = player.skip_to(6, 40)
  expect player.press("1").contains(" Ada isn't back until {due}.")
}
