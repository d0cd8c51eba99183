// The two pages that open the game, and that ? brings back. Each fits the smallest window.
import random
import extra/term_ui as ui
import ./game { HelpPage }
import ./land { Land }
import ./palette { Palette }
import ./picture { Picture }
import ./scenery
import ./styles

const advice = [
  (
    "Night",
    "Watch where the bolts land. Enter flags the last one in your log, and 1 to 4 pencil in its ridge.",
  ),
  ("Mist", "lifts from a damp hollow once, drifts free, and thins as the sun arrives."),
  (
    "Smoke",
    "looks just the same, but keeps returning to one root. If that's behind a ridge, only the top shows, downwind. For smoke from behind a crest, aim at the next ridge out.",
  ),
  (
    "Scouts",
    "Aim at a root with the arrows, or Tab to a strike. Enter or 1, 2, 3 sends a scout, who is gone for hours. A fire may run wild any time after 09:20.",
  ),
  ("Book", "b opens your logbook. The replay corrects it."),
]

const keys = [
  (
    "Night",
    "Enter flags the last strike. 1 to 4 pencil Cedar, Tamarack, Granite or Far Divide against it. After the storm, n begins the morning.",
  ),
  (
    "Morning",
    "Arrows or h j k l aim. Tab and Shift-Tab go round the strikes. p pencils the sight's ridge. w notes a wisp. Enter or 1, 2, 3 sends a scout.",
  ),
  ("Replay", "← → or h l seek. Tab goes to the next first sighting. n begins the next storm."),
  ("Book", "b opens it, and b or Esc closes it. ↑ ↓, j k, PgUp, PgDn, Home and End scroll it."),
  (
    "Also",
    "Space pauses, f hurries time and q quits. ? opens this help, and ?, Enter or Esc closes it.",
  ),
]

const backdrop: Land = land_from(3)

fn land_from(seed: Int) -> Land {
  var rng = random.new(seed)
  Land.new(edit rng)
}

pub fn show(page: HelpPage) {
  (paragraphs, other_page) = match page {
    :advice => (advice[..], "every key")
    :keys => (keys[..], "back")
  }

  ui.canvas((edit frame) => {
    if frame.rows < 5 { return }
    var picture = Picture.new(frame.columns, frame.rows, Palette.is_coarse())
    scenery.paint(edit picture, backdrop, :day(50))
    picture.draw(edit frame)
  })

  ui.column(gap: 1, () => {
    ui.label("THE MORNING AFTER LIGHTNING", style: styles.amber, align: :center)
    ui.column(() => for (title, words) in paragraphs { paragraph(title, words) })
    ui.label(
      "Enter: up to the tower    Tab: {other_page}    q: quit",
      style: styles.amber,
      align: :center,
    )
  })
}

fn paragraph(title: Str, words: Str) {
  ui.row(() => {
    ui.spacer()
    ui.label(title, style: styles.strong, width: :fixed(8))
    ui.column(width: :fixed(50), () => ui.text(words))
    ui.spacer()
  })
}
