// What each key does, and when time moves on.
import extra/term_ui as ui
import ./backlog { Backlog }
import ./crew { Scout }
import ./game { Game, Help, HelpPage }
import ./land { Ridge }

// Without room for the picture only q works, and time stands still so that no strike goes unseen.
pub fn respond(edit game: Game, has_room: Bool) {
  // Nothing happens in the game while the book or the help is open.
  claim if game.mode is :reading_book | :reading_help(_)
      or old game.mode is :reading_book | :reading_help(_) {
    game.has_only_read(old game)
  }

  // While the round is on the screen, no key ends it, and the question takes only y for yes.
  claim if has_room and old game.mode is :playing { ui.quit never called }
  claim before ui.quit() {
    if has_room and old game.mode is :asked_about_quitting {
      ui.is_pressed(key: :char('y')) returned true
    }
  }

  if ui.is_pressed(:char('q')) {
    quit_or_ask(edit game, has_room)
  } else if has_room {
    match game.mode {
      :playing => play(edit game)
      :asked_about_quitting => answer_keys(edit game)
      :reading_book => book_keys(edit game)
      :reading_help(help) => help_keys(edit game, help)
    }
  }
}

// q asks first if the player can see the round.
fn quit_or_ask(edit game: Game, has_room: Bool) {
  if has_room and game.mode is :playing | :asked_about_quitting {
    game.mode = :asked_about_quitting
  } else {
    ui.quit()
  }
}

fn answer_keys(edit game: Game) {
  if ui.is_pressed(:char('y')) { ui.quit() }
  if ui.is_pressed(:escape) { game.mode = :playing }
}

// The keys that scroll the book belong to its pages.
fn book_keys(edit game: Game) {
  if ui.is_pressed(:char('?')) { game.mode = :reading_help(Help { is_over_book: true }) }
  if ui.is_pressed(:char('b')) or ui.is_pressed(:escape) { game.mode = :playing }
}

fn help_keys(edit game: Game, help: Help) {
  if ui.is_pressed(:tab) {
    page: HelpPage = if help.page is :advice { :keys } else { :advice }
    game.mode = :reading_help(Help { ..help, page })
  }

  if ui.is_pressed(:enter) or ui.is_pressed(:escape) or ui.is_pressed(:char('?')) {
    game.mode = if help.is_over_book { :reading_book } else { :playing }
  }
}

fn play(edit game: Game) {
  if ui.is_pressed(:char('?')) {
    game.mode = :reading_help(Help {})
  } else if ui.is_pressed(:char('b')) {
    game.mode = :reading_book
  } else {
    keep_time(edit game)
    match game.phase {
      :night(_, _) => night_keys(edit game)
      :morning(_) => morning_keys(edit game)
      :replay(_) => replay_keys(edit game)
    }
  }
}

fn keep_time(edit game: Game) {
  // Time waits for a terminal that hasn't taken the last frame, so that no strike goes unseen.
  if not game.is_paused and ui.every("time", step_time(game)) and Backlog.is_empty() {
    game.advance()
  }

  if ui.is_pressed(:char(' ')) { game.is_paused = not game.is_paused }
  if ui.is_pressed(:char('f')) { game.is_fast = not game.is_fast }
}

// Hurrying shortens the steps and skips none, so every strike is still drawn.
fn step_time(game: Game) -> Duration {
  (usual, fast) = match game.phase {
    :night(_, _) => (100ms, 50ms)
    :morning(_) => (200ms, 33ms)
    :replay(_) => (60ms, 20ms)
  }

  if game.is_fast { fast } else { usual }
}

fn night_keys(edit game: Game) {
  if ui.is_pressed(:enter) { game.flag_strike() }
  for ridge in Ridge.all {
    if ui.is_pressed(:char(number_key(Int(ridge)))) { game.pencil_last_strike(ridge) }
  }

  if ui.is_pressed(:char('n')) { game.begin_morning() }
}

fn number_key(index: Int) -> Char { Char(u8('1' + index)) }

// One column of an 80-column window.
const sight_step = 3

fn morning_keys(edit game: Game) {
  if ui.is_pressed(:left) or ui.is_pressed(:char('h')) { game.aim(-sight_step, 0) }
  if ui.is_pressed(:right) or ui.is_pressed(:char('l')) { game.aim(sight_step, 0) }
  if ui.is_pressed(:up) or ui.is_pressed(:char('k')) { game.aim(0, 1) }
  if ui.is_pressed(:down) or ui.is_pressed(:char('j')) { game.aim(0, -1) }
  if ui.is_pressed(:tab) { game.aim_at_mark(is_rightward: true) }
  if ui.is_pressed(:tab, mods: :shift) { game.aim_at_mark(is_rightward: false) }
  if ui.is_pressed(:char('p')) { game.pencil_strike_in_sight() }
  if ui.is_pressed(:char('w')) { game.note_wisp() }
  if ui.is_pressed(:enter) { game.send_anyone() }
  for scout in Scout.all {
    if ui.is_pressed(:char(number_key(Int(scout)))) { game.send(scout) }
  }
}

// Five minutes.
const replay_step = 10

fn replay_keys(edit game: Game) {
  if ui.is_pressed(:left) or ui.is_pressed(:char('h')) { game.wind_replay(-replay_step) }
  if ui.is_pressed(:right) or ui.is_pressed(:char('l')) { game.wind_replay(replay_step) }
  if ui.is_pressed(:tab) { game.jump_to_sighting() }
  if ui.is_pressed(:char('n')) { game.next_round() }
}
