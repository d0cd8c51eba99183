// The page that opens the game, and that ? brings back. It fits the smallest window.
import random
import extra/term_ui as ui
import ./land { Land }
import ./palette { Palette }
import ./panels
import ./picture { Picture }
import ./scenery

const paragraphs = [
  ("Night", "Watch where the bolts land. Enter flags the last one in your log, under the view."),
  ("Mist", "lifts from a damp hollow once, drifts free, and thins as the sun arrives."),
  (
    "Smoke",
    "looks just the same, but keeps returning to one root. If that's behind a ridge, only the top shows, downwind.",
  ),
  (
    "Scouts",
    "Aim at a root with the arrows, or Tab to a strike. Enter or 1, 2, 3 sends a scout, who is gone for hours. A fire may run wild any time after 09:20.",
  ),
]

const backdrop: Land = land_from(3)

fn land_from(seed: Int) -> Land {
  var rng = random.new(seed)
  Land.new(edit rng)
}

pub fn show() {
  ui.canvas((edit frame) => {
    if frame.rows < 5 { return }
    var picture = Picture.new(frame.columns, frame.rows, Palette.is_coarse())
    scenery.paint(edit picture, backdrop, :day(50))
    picture.draw(edit frame)
  })

  ui.column(gap: 1, () => {
    ui.label("THE MORNING AFTER LIGHTNING", style: panels.amber, align: :center)
    ui.column(() => for (title, words) in paragraphs { paragraph(title, words) })
    ui.label("Enter: up to the tower    q: quit", style: panels.amber, align: :center)
  })
}

fn paragraph(title: Str, words: Str) {
  ui.row(() => {
    ui.spacer()
    ui.label(title, style: panels.strong, width: :fixed(8))
    ui.column(width: :fixed(50), () => ui.text(words))
    ui.spacer()
  })
}
