// The open logbook.
import extra/term_ui as ui
import extra/tui { Style }
import ./clock { due_text, time_text }
import ./corrections { Correction }
import ./crew { Trip }
import ./land { Bearing }
import ./logbook { Entry, Logbook }
import ./morning { Finding }
import ./panels
import ./places { degrees, place }
import ./replay { Replay }
import ./styles

// It's handed only the strikes' bearings and the scouts' reports, so it has nothing to give away.
pub fn show(book: Logbook, strikes: [Bearing], trips: [(Trip, Finding?)], detail: Str) {
  panels.heading("Logbook", detail)
  scrolled(() => {
    ui.label(" Strikes  Pencilled", style: styles.strong)
    if strikes.is_empty() { ui.label(" None", style: styles.faint) }
    for strike in strikes.sorted() { strike_lines(strike, book.entry(strike), none) }
    trips_title(trips.size)
    for (trip, report) in trips {
      (words, style) = report_words(trip, report)
      trip_line(trip, words, style)
    }
  })
}

// The book as the replay corrects it, wherever that's wound to.
pub fn show_corrected(book: Logbook, replay: Replay) {
  total = corrections.total(replay, book)
  score = if total.pencilled > 0 { "{total.right} of {total.pencilled} ridges right" } else { "" }
  panels.heading("Logbook, corrected", score)
  scrolled(() => {
    ui.label(" Strikes  Pencilled            Struck", style: styles.strong)
    for line in corrections.of_strikes(replay, book) {
      strike_lines(line.bearing, book.entry(line.bearing), line)
    }

    trips_title(replay.morning.crew.trips.size)
    for trip in replay.morning.crew.trips {
      (words, style) = outcome_words(replay, trip)
      trip_line(trip, words, style)
    }
  })
}

// The arrows scroll it without being asked to.
fn scrolled(lines: fn()) {
  ui.scroll("book", lines)
  if ui.is_pressed(:char('k')) { ui.scroll_by("book", -1) }
  if ui.is_pressed(:char('j')) { ui.scroll_by("book", 1) }
}

// The columns that a strike's bearing and flag take up.
const strike_margin = 10

// The longest name, and a space.
const ridge_width = 15

fn strike_lines(strike: Bearing, entry: Entry, correction: Correction?) {
  ui.row(() => {
    ui.row(width: :fixed(strike_margin), () => {
      ui.label(" {degrees(strike)} ", style: styles.amber)
      if entry.is_flagged { ui.label("!", style: styles.bad) }
    })

    ui.label(entry.ridge?.title else "", width: :fixed(ridge_width))
    if correction is some(truth) { correction_labels(truth) }
  })

  if entry.wisps.is_empty() { return }
  ui.row(() => {
    ui.label("", width: :fixed(strike_margin))
    ui.label("wisps ", style: styles.faint)
    ui.text(entry.wisps.map(at => time_text(at)).join(" "), width: :fill)
  })
}

fn correction_labels(truth: Correction) {
  (verdict, style) = match truth.is_right {
    some(true) => ("right", styles.good)
    some(false) => ("wrong", styles.bad)
    none => ("", styles.plain)
  }

  ui.label(verdict, style: style, width: :fixed(6))
  ui.label(truth.ridge.title, width: :fixed(ridge_width))
  if truth.tree is some(number) {
    ui.label("tree {number}", style: styles.amber)
  } else {
    ui.label("no fire", style: styles.faint)
  }
}

fn trips_title(count: Size) {
  ui.label("")
  ui.label(" Trips", style: styles.strong)
  if count == 0 { ui.label(" None", style: styles.faint) }
}

// The columns that a trip's time, scout and place take up.
const trip_margin = 36

// The words go under the place if they don't fit beside it.
fn trip_line(trip: Trip, words: Str, style: Style) {
  start = " {time_text(trip.leaves)} {trip.scout.title.pad_end(4)} {place(trip.target)}"
  ui.with_size(height: :fit, (columns, _) => {
    if trip_margin + words.char_count() <= columns {
      ui.row(() => {
        ui.label(start, width: :fixed(trip_margin))
        ui.label(words, style: style)
      })
    } else {
      ui.label(start)
      ui.label("            {words}", style: style)
    }
  })
}

fn report_words(trip: Trip, report: Finding?) -> (Text, Style) {
  finding = report else return ("due by {due_text(trip.arrives())}", styles.faint)
  match finding {
    :put_out(1) => ("put out a tree", styles.good)
    :put_out(count) => ("put out {count} trees", styles.good)
    :too_late => ("too late", styles.bad)
    :already_out => ("already out", styles.plain)
    :nothing => ("no fire", styles.plain)
  }
}

fn outcome_words(replay: Replay, trip: Trip) -> (Text, Style) {
  match corrections.of_trip(replay, trip) {
    :still_walking => ("still walking at noon", styles.faint)
    :put_out(trees) => ("put out {trees.map(tree => "tree {tree}").join(" and ")}", styles.good)
    :missed(how, tree) => {
      fire = replay.stories[tree - 1].fire
      match how {
        :too_late => ("too late: tree {tree} ran at {time_text(fire.runs_at)}", styles.bad)
        :already_out => ("tree {tree} was already out", styles.plain)
        :wrong_ridge => ("wrong ridge: tree {tree} was on {fire.root.ridge().title}", styles.amber)
        :wide => ("wide: tree {tree} was at {degrees(fire.root.bearing)}", styles.amber)
      }
    }
    :no_fire_near => ("no fire near", styles.plain)
  }
}
