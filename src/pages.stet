// The open logbook.
import extra/term_ui as ui
import extra/tui { Style }
import ./clock { due_text, time_text }
import ./crew { Trip }
import ./land { Bearing }
import ./logbook { Entry, Logbook }
import ./morning { Finding }
import ./panels

// It's handed only the strikes' bearings and the scouts' reports, so it has nothing to give away.
pub fn show(book: Logbook, strikes: [Bearing], trips: [(Trip, Finding?)], detail: Str) {
  panels.heading("Logbook", detail)
  scrolled(() => {
    ui.label(" Strikes  Pencilled", style: panels.strong)
    if strikes.is_empty() { ui.label(" None", style: panels.faint) }
    for strike in strikes.sorted() { strike_lines(strike, book.entry(strike)) }
    trips_title(trips.size)
    for (trip, report) in trips {
      (words, style) = report_words(trip, report)
      trip_line(trip, words, style)
    }
  })
}

// The arrows scroll it without being asked to.
fn scrolled(lines: fn()) {
  ui.scroll("book", lines)
  if ui.is_pressed(:char('k')) { ui.scroll_by("book", -1) }
  if ui.is_pressed(:char('j')) { ui.scroll_by("book", 1) }
}

// The columns that a strike's bearing and flag take up.
const strike_margin = 10

fn strike_lines(strike: Bearing, entry: Entry) {
  ui.row(() => {
    ui.row(width: :fixed(strike_margin), () => {
      ui.label(" {panels.degrees(strike)} ", style: panels.amber)
      if entry.is_flagged { ui.label("!", style: panels.bad) }
    })

    ui.label(entry.ridge?.title else "")
  })

  if entry.wisps.is_empty() { return }
  ui.row(() => {
    ui.label("", width: :fixed(strike_margin))
    ui.label("wisps ", style: panels.faint)
    ui.text(entry.wisps.map(at => time_text(at)).join(" "), width: :fill)
  })
}

fn trips_title(count: Size) {
  ui.label("")
  ui.label(" Trips", style: panels.strong)
  if count == 0 { ui.label(" None", style: panels.faint) }
}

// The columns that a trip's time, scout and place take up.
const trip_margin = 36

// The words go under the place if they don't fit beside it.
fn trip_line(trip: Trip, words: Str, style: Style) {
  start = " {time_text(trip.leaves)} {trip.scout.title.pad_end(4)} {panels.place(trip.target)}"
  ui.with_size(height: :fit, (columns, _) => {
    if trip_margin + words.char_count() <= columns {
      ui.row(() => {
        ui.label(start, width: :fixed(trip_margin))
        ui.label(words, style: style)
      })
    } else {
      ui.label(start)
      ui.label("            {words}", style: style)
    }
  })
}

fn report_words(trip: Trip, report: Finding?) -> (Text, Style) {
  finding = report else return ("due by {due_text(trip.arrives())}", panels.faint)
  match finding {
    :put_out(1) => ("put out a tree", panels.good)
    :put_out(count) => ("put out {count} trees", panels.good)
    :too_late => ("too late", panels.bad)
    :already_out => ("already out", panels.plain)
    :nothing => ("no fire", panels.plain)
  }
}
