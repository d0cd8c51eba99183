// What the screen shows, and what each key does.
import extra/term_ui as ui
import ./land { Land }
import ./picture { Picture }
import ./scenery

pub fn show(land: Land) {
  ui.canvas((edit frame) => {
    var picture = Picture.new(frame.columns, frame.rows)
    scenery.paint(edit picture, land)
    picture.draw(edit frame)
  })

  if ui.is_pressed(:char('q'), help: "quit") { ui.quit() }
  ui.key_help()
}
