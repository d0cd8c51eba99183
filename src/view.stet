// What the screen shows, and what each key does.
import extra/term_ui as ui
import ./game { Game }
import ./lightning
import ./picture { Picture }

// This runs again after every key or timer, so it changes the game only inside a handler.
pub fn show(edit game: Game) {
  if ui.every("beat", 100ms) { game.advance() }
  ui.canvas((edit frame) => {
    var picture = Picture.new(frame.columns, frame.rows)
    lightning.paint(edit picture, game.land, game.storm)
    picture.draw(edit frame)
  })

  if ui.is_pressed(:char('q'), help: "quit") { ui.quit() }
  ui.key_help()
}
