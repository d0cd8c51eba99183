// What the screen shows, and what each key does.
import extra/term_ui as ui
import ./backlog { Backlog }
import ./briefing
import ./clock { time_text }
import ./crew { Scout }
import ./daylight
import ./game { Game }
import ./hindsight
import ./land { Land, Ridge }
import ./lightning
import ./morning { Morning }
import ./pages
import ./panels
import ./replay { Replay }
import ./sights
import ./storm { Storm, bearings }

const least_columns = 60
const least_rows = 16

// In a lower window, a ridge may be too thin for a bolt's end to point it out.
const rows_to_show_ridges = 24

// This runs again after every key or timer, so it changes the game only inside a handler.
pub fn show(edit game: Game) {
  // No morning begins unless the player has asked for it.
  claim before Morning.new(_, _, _, _, _) { ui.is_pressed(key: :char('n')) returned true }

  // Time never moves while the terminal has a frame yet to take, at any pace.
  claim before Game.advance(_) { last Backlog.is_empty() returned true }

  // Nothing happens in the game between a q and its answer.
  claim if game.is_quitting or old game.is_quitting { game.has_only_been_asked(old game) }

  // Time stands still while there's no room for the picture, so that no strike goes unseen.
  ui.with_size((columns, rows) => {
    if columns < least_columns or rows < least_rows {
      ui.text("Paused. Make the window at least {least_columns} by {least_rows}.")
      if ui.is_pressed(:char('q')) { ui.quit() }
    } else if game.is_quitting {
      ask_about_quitting(edit game, rows)
    } else {
      play(edit game, rows)
    }
  })
}

fn ask_about_quitting(edit game: Game, rows: Int) {
  claim game.has_only_been_asked(old game)
  claim before ui.quit() { ui.is_pressed(key: :char('y')) returned true }

  if ui.is_pressed(:char('y')) { ui.quit() }
  if ui.is_pressed(:escape) { game.is_quitting = false }
  round_screen(game, rows)
}

fn play(edit game: Game, rows: Int) {
  // Nothing happens in the game while the book is open.
  claim if game.is_reading_book { game.has_only_read(old game) }

  // While the round is on the screen, no key ends it, and q only asks.
  claim if old game.help is none and not old game.is_reading_book { ui.quit never called }
  claim if game.is_quitting != old game.is_quitting { game.has_only_been_asked(old game) }

  if ui.is_pressed(:char('q')) {
    if game.help is none and not game.is_reading_book {
      game.is_quitting = true
      return round_screen(game, rows)
    }

    ui.quit()
  }

  if game.help is some(page) {
    if ui.is_pressed(:tab) {
      game.help = if page is :advice { :keys } else { :advice }
    }

    if ui.is_pressed(:enter) or ui.is_pressed(:escape) or ui.is_pressed(:char('?')) {
      game.help = none
    }

    return briefing.show(page)
  }

  if ui.is_pressed(:char('?')) { game.help = :advice }
  if ui.is_pressed(:char('b')) { game.is_reading_book = not game.is_reading_book }
  if game.is_reading_book {
    if ui.is_pressed(:escape) { game.is_reading_book = false }
    return book_screen(game)
  }

  // Time waits for a terminal that hasn't taken the last frame, so that no strike goes unseen.
  if not game.is_paused and ui.every("time", step_time(game)) and Backlog.is_empty() {
    game.advance()
  }

  if ui.is_pressed(:char(' ')) { game.is_paused = not game.is_paused }
  if ui.is_pressed(:char('f')) { game.is_fast = not game.is_fast }
  if game.phase is :night(_, _) { night_keys(edit game) }
  if game.phase is :morning(_) { morning_keys(edit game) }
  if game.phase is :replay(_) { replay_keys(edit game) }
  round_screen(game, rows)
}

fn round_screen(game: Game, rows: Int) {
  match game.phase {
    :night(land, storm) => night_screen(game, land, storm, rows)
    :morning(morning) => morning_screen(game, morning)
    :replay(replay) => replay_screen(game, replay)
  }
}

// Hurrying shortens the steps and skips none, so every strike is still drawn.
fn step_time(game: Game) -> Duration {
  (usual, fast) = match game.phase {
    :night(_, _) => (100ms, 50ms)
    :morning(_) => (200ms, 33ms)
    :replay(_) => (60ms, 20ms)
  }

  if game.is_fast { fast } else { usual }
}

fn heading(game: Game, title: Str, detail: Str) {
  pace = if game.is_paused { "PAUSED   " } else if game.is_fast { "FAST   " } else { "" }
  panels.heading(title, "{pace}{detail}")
}

// The question about quitting takes the place of a round's keys.
fn last_line(game: Game, keys: [(Str, Str)]) {
  if game.is_quitting {
    ui.label(" Quit? y quits, Esc goes on. Seed {game.seed}.", style: panels.amber)
  } else {
    panels.key_line(keys)
  }
}

// The night and the morning have as many rows of text, so that the ridges stay where they were.
const text_rows = 4

fn night_screen(game: Game, land: Land, storm: Storm, rows: Int) {
  heading(game, "Night {game.round}", storm.log.size.with_noun("strike", "strikes"))
  panels.panorama(
    storm.log,
    game.book,
    (edit picture) => lightning.paint(edit picture, land, storm),
  )
  ui.column(height: :fixed(text_rows), () => {
    ui.label(" The log keeps each bolt's bearing. Remember its ridge.")
    ui.label(" Pencil it: 1 Cedar, 2 Tamarack, 3 Granite, 4 Far Divide.")
    ui.label(" One that lingers orange is likelier to start a fire.")
    if storm.is_over() {
      ui.label(" The storm has passed. Press n for the morning.", style: panels.amber)
    } else if rows < rows_to_show_ridges and storm.log.last() is some(strike) {
      ui.label(" That bolt struck {strike.spot.ridge().title}.", style: panels.amber)
    }
  })

  var keys: List<(Str, Str)> = [("enter", "flag last strike")]
  if storm.is_over() { keys.push(("n", "morning")) }
  keys.extend([("b", "book"), ("space", "pause"), ("f", "fast"), ("?", "help"), ("q", "quit")])
  last_line(game, keys)
}

fn morning_screen(game: Game, morning: Morning) {
  heading(game, "Morning {game.round}", panels.weather(morning))
  panels.panorama(morning.strikes, game.book, (edit picture) => {
    daylight.paint(edit picture, morning)
    sights.paint_sight(edit picture, morning.land, game.sight)
    sights.paint_scouts(edit picture, morning, morning.now)
  })

  ui.column(height: :fixed(text_rows), () => {
    panels.sight_line(morning, game.sight, game.last_wisp(), game.refused)
    for scout in Scout.all { panels.scout_line(morning, scout) }
  })

  last_line(game, [
    ("p", "pencil"),
    ("w", "wisp"),
    ("arrows", "aim"),
    ("tab", "marks"),
    ("enter", "send"),
    ("b", "book"),
    ("space", "pause"),
    ("f", "fast"),
    ("?", "help"),
    ("q", "quit"),
  ])
}

fn replay_screen(game: Game, replay: Replay) {
  caught = "{replay.caught()} of {replay.stories.size} caught"
  heading(game, "Three days later: {caught}", "replay {time_text(replay.at)}")
  hindsight.show(replay, game.book, "season: {game.caught} of {game.fires}   seed {game.seed}")
  last_line(game, [
    ("←→", "seek"),
    ("tab", "sightings"),
    ("b", "book"),
    ("space", "pause"),
    ("n", "next storm"),
    ("q", "quit"),
  ])
}

fn book_screen(game: Game) {
  match game.phase {
    :night(_, storm) => pages.show(game.book, bearings(storm.log), [], "night")
    :morning(morning) => {
      trips = morning.crew.trips.map(trip => (trip, morning.report(trip)))
      pages.show(game.book, bearings(morning.strikes), trips, time_text(morning.now))
    }
    :replay(replay) => pages.show_corrected(game.book, replay)
  }

  panels.key_line([("↑↓", "scroll"), ("b", "close"), ("?", "help"), ("q", "quit")])
}

fn night_keys(edit game: Game) {
  if ui.is_pressed(:enter) { game.flag_strike() }
  for ridge in Ridge.all {
    if ui.is_pressed(:char(number_key(Int(ridge)))) { game.pencil_last_strike(ridge) }
  }

  if ui.is_pressed(:char('n')) { game.begin_morning() }
}

fn number_key(index: Int) -> Char { Char(u8('1' + index)) }

// One column of an 80-column window.
const sight_step = 3

fn morning_keys(edit game: Game) {
  if ui.is_pressed(:left) or ui.is_pressed(:char('h')) { game.aim(-sight_step, 0) }
  if ui.is_pressed(:right) or ui.is_pressed(:char('l')) { game.aim(sight_step, 0) }
  if ui.is_pressed(:up) or ui.is_pressed(:char('k')) { game.aim(0, 1) }
  if ui.is_pressed(:down) or ui.is_pressed(:char('j')) { game.aim(0, -1) }
  if ui.is_pressed(:tab) { game.aim_at_mark(is_rightward: true) }
  if ui.is_pressed(:tab, mods: :shift) { game.aim_at_mark(is_rightward: false) }
  if ui.is_pressed(:char('p')) { game.pencil_strike_in_sight() }
  if ui.is_pressed(:char('w')) { game.note_wisp() }
  if ui.is_pressed(:enter) { game.send_anyone() }
  for scout in Scout.all {
    if ui.is_pressed(:char(number_key(Int(scout)))) { game.send(scout) }
  }
}

// Five minutes.
const replay_step = 10

fn replay_keys(edit game: Game) {
  if ui.is_pressed(:left) or ui.is_pressed(:char('h')) { game.wind_replay(-replay_step) }
  if ui.is_pressed(:right) or ui.is_pressed(:char('l')) { game.wind_replay(replay_step) }
  if ui.is_pressed(:tab) { game.jump_to_sighting() }
  if ui.is_pressed(:char('n')) { game.next_round() }
}
