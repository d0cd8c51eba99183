// The open logbook.
import extra/term_ui as ui
import ./clock { time_text }
import ./land { Bearing }
import ./logbook { Entry, Logbook }
import ./panels

// It's handed the strikes' bearings and nothing else about them, so it has nothing to give away.
pub fn show(book: Logbook, strikes: [Bearing], detail: Str) {
  panels.heading("Logbook", detail)
  scrolled(() => {
    ui.label(" Strikes  Pencilled", style: panels.strong)
    if strikes.is_empty() { ui.label(" None yet.", style: panels.faint) }
    for strike in strikes.sorted() { strike_lines(strike, book.entry(strike)) }
  })
}

// The arrows scroll it without being asked to.
fn scrolled(lines: fn()) {
  ui.scroll("book", lines)
  if ui.is_pressed(:char('k')) { ui.scroll_by("book", -1) }
  if ui.is_pressed(:char('j')) { ui.scroll_by("book", 1) }
}

// The columns that a strike's bearing and flag take up.
const strike_margin = 10

fn strike_lines(strike: Bearing, entry: Entry) {
  ui.row(() => {
    ui.row(width: :fixed(strike_margin), () => {
      ui.label(" {panels.degrees(strike)} ", style: panels.amber)
      if entry.is_flagged { ui.label("!", style: panels.bad) }
    })

    ui.label(entry.ridge?.title else "")
  })

  if entry.wisps.is_empty() { return }
  ui.row(() => {
    ui.label("", width: :fixed(strike_margin))
    ui.label("wisps ", style: panels.faint)
    ui.text(entry.wisps.map(at => time_text(at)).join(" "), width: :fill)
  })
}
