// A Session runs the view with no terminal.
import random

fn screen(size: (Int, Int)) -> Text {
  var rng = random.new(1), session = ui.Session.new(size)
  land = Land.new(edit rng)
  session.render((edit provider) => with ui.View = edit provider { show(land) }).text()
}

test "the screen shows sky, trees and the keys" {
  lines = screen((80, 24)).lines().map(line => "{line}")
  expect lines[0].is_blank() and lines[22].contains("▲") and lines[23].contains("quit")
}

test "a screen of any size can be drawn" (columns: u8, rows: u8) {
  _ = screen((Int(columns), Int(rows) / 4))
}
