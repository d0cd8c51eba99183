// How time passes, and how one round leads to the next.
import extra/term_ui as ui
import ./clock { noon }
import ./game { Game }
import ./players { Player, at_dawn }

test "the morning's clock runs, and wisps rise" {
  var player = at_dawn(1)
  expect player.look().contains("06:00")
  for _ in 0..30 { _ = player.wait() }
  expect player.look().contains("06:15") and player.look().contains("~")
}

test "Space stops the clock, but scouts can still be sent" {
  var player = at_dawn(1)
  expect player.press(" ").contains("PAUSED")
  for _ in 0..10 { _ = player.wait() }
  expect player.press("1").contains("Due at") and player.morning().now == 0
  _ = player.press(" ")
  _ = player.wait()
  expect player.morning().now == 1
}

test "n starts the next round only from the replay, and the season adds up" {
  var player = at_dawn(1)
  expect player.press("nf").contains("Morning 1")
  root = player.morning().fires[0].root
  player.aim_at(root.bearing, root.ridge())
  _ = player.press("\r")
  expect not player.skip(noon).contains("FAST")
  first = player.replay().stories.size

  expect player.press("n").contains("Night 2")
  player.go_to(:morning)
  expect player.look().count("ready") == 3
  screen = player.skip(noon)
  expect screen.contains("season: 1 of {first + player.replay().stories.size}")
}

test "storms get worse until the fourth night, and the season counts every tree" {
  var player = Player.new(9)
  for index, (strikes, trees) in [(13, 3), (14, 3), (15, 3), (16, 4), (16, 5)] {
    if index > 0 { _ = player.press("n") }
    player.go_to(:passed_storm)
    expect player.screen().heading.words().list().join(" ") == "Night {index + 1} {strikes} strikes"

    player.go_to(:replay)
    expect player.look().contains("0 of {trees} caught")
      and player.look().count(" ran at ") == trees
  }

  expect player.look().contains("season: 0 of 18 ")
}

test "a seed keeps its fires, in later rounds too" {
  var player = at_dawn(92)
  _ = player.skip(noon)
  [first, second] = player.story_lines() else panic("there aren't two trees")
  expect first.starts_with("1 319° Far Divide visible 06:58 ran at 10:32 ")
  expect second.starts_with("2 228° Cedar Ridge visible 06:24 ran at 10:04 ")

  _ = player.press("n")
  player.go_to(:morning)
  _ = player.skip(noon)
  trees = player.story_lines()
  expect trees.size == 3
  for index, (place, time) in [
    ("282° Granite Ridge", "09:41"),
    ("294° Granite Ridge", "11:00"),
    ("240° Far Divide", "09:34"),
  ] {
    expect trees[index].contains(place) and trees[index].contains("ran at {time}")
  }
}

test "README.md's first round plays as it's shown, however soon the clock is stopped" {
  var player = Player { game: Game.new(9), session: ui.Session.new((80, 24)) }
  expect player.look().contains("LIGHTNING") and player.press("\r").contains("Night 1")
  player.go_to(:passed_storm)
  expect player.look().contains("The storm has passed. Press n for the morning.")

  // That's at once, or after ten seconds.
  _ = player.press("n")
  _ = player.skip(each(0, 50))
  _ = player.press(" \t\t")
  expect player.screen().below[1] == " Sight   277° on Tamarack Ridge, a 40 minute walk"

  _ = player.press("\r ")
  for _ in 0..80 { _ = player.wait() }
  expect player.screen().below[2].ends_with(" Put out a smoldering tree at 277° on Tamarack Ridge!")

  _ = player.press("f")
  expect player.skip(noon).starts_with(" Three days later: 1 of 3 caught ")
  expect player.press("n").contains("Night 2")
}
