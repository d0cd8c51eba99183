// The help opens the game, gives every key, and fits any window.
import extra/term_ui as ui
import ./game { Game }
import ./players { Player }
import ./screens { Window }

test "the game opens on its help, which fits the smallest window and holds the storm" {
  var player = Player { game: Game.new(1), session: ui.Session.new(Window.smallest.size) }
  for _ in 0..50 { _ = player.wait() }
  screen = player.look()
  expect screen.contains("LIGHTNING") and screen.contains("09:20.") and screen.contains("q: quit")
  expect not screen.contains("…") and player.logged() == 0
  expect player.press("\r").contains("Night 1") and player.press("?").contains("LIGHTNING")
}

test "the help's two pages give the advice about crests and every key, whole in any window" {
  var player = Player.new(1, each((60, 16), (61, 17), (80, 24), (113, 31)))
  first = player.press("?")
  second = player.press("\t")
  for page in [first, second] {
    expect page.contains("LIGHTNING") and page.contains("q: quit") and not page.contains("…")
  }

  expect first.words().list().join(" ").contains("behind a crest, aim at the next ridge out.")
  for words in [
    "Enter flags",
    "1 to 4 pencil",
    "n begins the morning",
    "Arrows or h j k l",
    "Tab and Shift-Tab",
    "p pencils",
    "w notes",
    "1, 2, 3 sends",
    "← → or h l seek",
    "n begins the next",
    "b or Esc",
    "↑ ↓",
    "Space pauses",
    "f hurries",
    "q quits",
    "Esc closes it.",
  ] {
    expect second.words().list().join(" ").contains(words)
  }

  expect player.press("\t") == first
  expect player.press("\t\r").contains("Night 1") and player.press("?") == first
}
