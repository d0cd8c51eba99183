// What the screen shows. controls.stet has what each key does.
import extra/term_ui as ui
import ./backlog { Backlog }
import ./briefing
import ./clock { time_text }
import ./controls
import ./crew { Scout }
import ./daylight
import ./game { Game, Phase }
import ./hindsight
import ./land { Land }
import ./lightning
import ./morning { Morning }
import ./pages
import ./panels
import ./panorama
import ./replay { Replay }
import ./sights
import ./storm { Storm, bearings }
import ./styles

const least_columns = 60
const least_rows = 16

// In a lower window, a ridge may be too thin for a bolt's end to point it out.
const rows_to_show_ridges = 24

// This runs again after every key or timer, so it changes the game only inside a handler.
pub fn show(edit game: Game) {
  // No morning begins unless the player has asked for it.
  claim before Morning.new(_, _, _, _, _) { ui.is_pressed(key: :char('n')) returned true }

  // Time never moves while the terminal has a frame yet to take, at any pace.
  claim before Game.advance(_) { last Backlog.is_empty() returned true }

  // Nothing happens in the game between a q and its answer.
  claim if game.mode is :asked_about_quitting or old game.mode is :asked_about_quitting {
    game.has_only_been_asked(old game)
  }

  ui.with_size((columns, rows) => {
    has_room = columns >= least_columns and rows >= least_rows
    controls.respond(edit game, has_room)
    if has_room {
      draw(game, rows)
    } else {
      ui.text("Paused. Make the window at least {least_columns} by {least_rows}.")
    }
  })
}

fn draw(game: Game, rows: Int) {
  // Only the controls can end the game.
  claim ui.quit never called

  match game.mode {
    :playing => {
      round_screen(game, rows)
      panels.key_line(offered_keys(game.phase))
    }
    :asked_about_quitting => {
      round_screen(game, rows)
      ui.label(" Quit? y quits, Esc goes on. Seed {game.seed}.", style: styles.amber)
    }
    :reading_book => book_screen(game)
    :reading_help(help) => briefing.show(help.page)
  }
}

// All of a round's screen but its last line.
fn round_screen(game: Game, rows: Int) {
  match game.phase {
    :night(land, storm) => night_screen(game, land, storm, rows)
    :morning(morning) => morning_screen(game, morning)
    :replay(replay) => replay_screen(game, replay)
  }
}

fn heading(game: Game, title: Str, detail: Str) {
  pace = if game.is_paused { "PAUSED   " } else if game.is_fast { "FAST   " } else { "" }
  panels.heading(title, "{pace}{detail}")
}

// The night and the morning have as many rows of text, so that the ridges stay where they were.
const text_rows = 4

fn night_screen(game: Game, land: Land, storm: Storm, rows: Int) {
  heading(game, "Night {game.round}", storm.log.size.with_noun("strike", "strikes"))
  panorama.show(storm.log, game.book, (edit picture) => lightning.paint(edit picture, land, storm))
  ui.column(height: :fixed(text_rows), () => {
    ui.label(" The log keeps each bolt's bearing. Remember its ridge.")
    ui.label(" Pencil it: 1 Cedar, 2 Tamarack, 3 Granite, 4 Far Divide.")
    ui.label(" One that lingers orange is likelier to start a fire.")
    if storm.is_over() {
      ui.label(" The storm has passed. Press n for the morning.", style: styles.amber)
    } else if rows < rows_to_show_ridges and storm.log.last() is some(strike) {
      ui.label(" That bolt struck {strike.spot.ridge().title}.", style: styles.amber)
    }
  })
}

fn morning_screen(game: Game, morning: Morning) {
  heading(game, "Morning {game.round}", panels.weather(morning))
  panorama.show(morning.strikes, game.book, (edit picture) => {
    daylight.paint(edit picture, morning)
    brackets = sights.paint_sight(edit picture, morning.land, game.sight)
    sights.paint_scouts(edit picture, morning, morning.now, brackets: brackets)
  })

  ui.column(height: :fixed(text_rows), () => {
    if panels.refusal_words(morning, game.refused) is some(words) {
      ui.label(" {words}", style: styles.bad)
    } else {
      panels.sight_line(game.sight, game.last_wisp())
    }

    for scout in Scout.all { panels.scout_line(morning, scout) }
  })
}

fn replay_screen(game: Game, replay: Replay) {
  caught = "{replay.caught()} of {replay.stories.size} caught"
  heading(game, "Three days later: {caught}", "replay {time_text(replay.at)}")
  hindsight.show(replay, game.book, "season: {game.caught} of {game.fires}   seed {game.seed}")
}

// The keys for a round's last line. A narrow window leaves out the first ones.
fn offered_keys(phase: Phase) -> List<(Str, Str)> {
  match phase {
    :night(_, storm) => {
      var keys: List<(Str, Str)> = [("enter", "flag last strike")]
      if storm.is_over() { keys.push(("n", "morning")) }
      keys.extend([("b", "book"), ("space", "pause"), ("f", "fast"), ("?", "help"), ("q", "quit")])
      keys
    }
    :morning(_) => [
      ("p", "pencil"),
      ("w", "wisp"),
      ("arrows", "aim"),
      ("tab", "marks"),
      ("enter", "send"),
      ("b", "book"),
      ("space", "pause"),
      ("f", "fast"),
      ("?", "help"),
      ("q", "quit"),
    ]
    :replay(_) => [
      ("←→", "seek"),
      ("tab", "sightings"),
      ("b", "book"),
      ("space", "pause"),
      ("n", "next storm"),
      ("q", "quit"),
    ]
  }
}

fn book_screen(game: Game) {
  match game.phase {
    :night(_, storm) => pages.show(game.book, bearings(storm.log), [], "night")
    :morning(morning) => {
      trips = morning.crew.trips.map(trip => (trip, morning.report(trip)))
      pages.show(game.book, bearings(morning.strikes), trips, time_text(morning.now))
    }
    :replay(replay) => pages.show_corrected(game.book, replay)
  }

  panels.key_line([("↑↓", "scroll"), ("b", "close"), ("?", "help"), ("q", "quit")])
}
