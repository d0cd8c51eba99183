// The page that opens the game, and that ? brings back. It fits the smallest window.
import extra/term_ui as ui
import ./panels

const paragraphs = [
  ("Night", "Watch where the bolts land. Enter flags the last one in your log, under the view."),
  ("Mist", "lifts from a damp hollow once, drifts free, and thins as the sun arrives."),
  (
    "Smoke",
    "looks just the same, but keeps returning to one root. If that's behind a ridge, only the top shows, downwind.",
  ),
  (
    "Scouts",
    "Aim at a root with the arrows, or Tab to a strike. Enter or 1, 2, 3 sends a scout, who is gone for hours. Fires start to run from 09:20.",
  ),
]

pub fn show() {
  ui.spacer()
  ui.label("THE MORNING AFTER LIGHTNING", style: panels.amber, align: :center)
  ui.spacer()
  for (title, words) in paragraphs {
    ui.row(() => {
      ui.spacer()
      ui.label(title, style: panels.strong, width: :fixed(8))
      ui.column(width: :fixed(50), () => ui.text(words))
      ui.spacer()
    })

    ui.spacer()
  }

  ui.label("Enter: up to the tower    q: quit", style: panels.amber, align: :center)
  ui.spacer()
}
