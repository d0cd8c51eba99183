// What the screen shows, and what each key does.
import extra/term_ui as ui
import ./daylight
import ./game { Game }
import ./lightning
import ./panels

const least_columns = 40
const least_rows = 16

// This runs again after every key or timer, so it changes the game only inside a handler.
pub fn show(edit game: Game) {
  // Time stands still while there's no room for the picture, so that no strike goes unseen.
  ui.with_size((columns, rows) => {
    if columns >= least_columns and rows >= least_rows {
      play(edit game)
    } else {
      ui.text("Paused. Make the window at least {least_columns} by {least_rows}.")
    }

    if ui.is_pressed(:char('q'), help: "quit") { ui.quit() }
    ui.key_help()
  })
}

fn play(edit game: Game) {
  if ui.every("time", if game.phase is :night(_, _) { 100ms } else { 200ms }) { game.advance() }
  match game.phase {
    :night(land, storm) => {
      panels.heading("Night", storm.log.size.with_noun("strike", "strikes"))
      panels.panorama(storm.log, (edit picture) => lightning.paint(edit picture, land, storm))
    }
    :morning(morning) => {
      panels.heading("Morning", panels.weather(morning))
      panels.panorama(morning.strikes, (edit picture) => daylight.paint(edit picture, morning))
    }
  }
}
