// The lines of text around the picture.
import extra/term_ui as ui
import extra/tui { Style }
import ./clock { Tick, due_text, ticks_per_minute, time_text }
import ./crew { Scout, Target, Trip, walk_time }
import ./game { Refusal }
import ./land { Bearing, bearing_count }
import ./logbook { Entry, Logbook }
import ./morning { Morning }
import ./palette { Palette }
import ./picture { Picture }
import ./storm { Strike }

pub const plain = Style {}
pub const faint = Style { dim: true }
pub const strong = Style { bold: true }
pub const good = Style { color: :green, bold: true }
pub const bad = Style { color: :red, bold: true }
pub const amber = Style { color: :yellow, bold: true }

pub fn degrees(bearing: Bearing) -> Text { "{210 + bearing / 2}°" }

pub fn place(target: Target) -> Text { "{degrees(target.bearing)} on {target.ridge.title}" }

// A row with one thing at each end.
pub fn heading(left: Str, right: Str) {
  ui.row(() => {
    ui.label(" {left}", style: strong)
    ui.spacer()
    ui.label("{right} ")
  })
}

pub fn weather(morning: Morning) -> Text {
  speed = morning.wind.speeds[morning.now]
  arrows = (if speed < 0 { "<" } else { ">" }).repeat((speed.abs() + 5) / 10)
  "wind {(if arrows.is_empty() { "calm" } else { arrows }).pad_end(4)}   {time_text(morning.now)}"
}

// A lower picture may miss a ridge altogether. The smallest window leaves at least five rows.
const least_picture_rows = 3

// Draws a picture that fills the spare rows, and under it the bearings, with a mark for each
// strike.
pub fn panorama(strikes: [Strike], book: Logbook, paint: fn(edit Picture)) {
  ui.canvas((edit frame) => {
    // term_ui first tries this at the size of the last screen's canvas, and then lays it out anew.
    if frame.rows - 2 < least_picture_rows { return }
    rows = frame.rows - 2
    var picture = Picture.new(frame.columns, rows, Palette.is_coarse())
    paint(edit picture)
    picture.draw(edit frame)

    frame.put(0, rows, "─".repeat(frame.columns), faint)
    for bearing in 30..bearing_count by 30 {
      column = picture.column_of(F64(bearing))
      frame.put(column, rows, "┬", faint)
      frame.put(column - 1, rows + 1, degrees(bearing), faint)
    }

    for strike in strikes {
      entry = book.entry(strike.spot.bearing)
      style = if entry.is_flagged { bad } else { amber }
      frame.put(
        picture.column_of(F64(strike.spot.bearing)),
        rows,
        mark(entry) + tally(entry),
        style,
      )
    }
  })
}

// A pencilled strike is marked with its ridge's initial, which is a capital if it's flagged.
fn mark(entry: Entry) -> Text {
  ridge = entry.ridge else return if entry.is_flagged { "!" } else { "↑" }
  initial = ridge.title.first_bytes(1)
  if entry.is_flagged { initial } else { initial.lower_ascii() }
}

// The number of wisps, in one character at most, since marks may be only two columns apart.
fn tally(entry: Entry) -> Text {
  match entry.wisps.size {
    0 => ""
    1..=9 => "{entry.wisps.size}"
    else => "+"
  }
}

pub fn sight_line(morning: Morning, sight: Target, last_wisp: Tick?, refused: Refusal?) {
  if refused is some(:no_strike) { return ui.label(" No strike within 3°.", style: bad) }
  if refused is some(:still_out(scout)) and morning.crew.away_on(scout, morning.now) is some(trip) {
    // Until the scout reports, the time is only the latest that they'll be back.
    words = if morning.report(trip) is none { "is out, and back by" } else { "isn't back until" }
    return ui.label(" {scout.title} {words} {due_text(trip.due_back(morning.now))}.", style: bad)
  }

  minutes = walk_time(sight.ridge) / ticks_per_minute
  note = if last_wisp is some(at) { ", wisp {time_text(at)}" } else { "" }
  full = " Sight   {place(sight)}, a {minutes} minute walk{note}"
  brief = " Sight   {place(sight)}, a {minutes} min walk{note}"
  ui.with_size(height: :fixed(1), (room, _) => {
    ui.label(if full.char_count() <= room { full } else { brief }, style: amber)
  })
}

pub fn scout_line(morning: Morning, scout: Scout) {
  latest = morning.crew.trips.last_where(trip => trip.scout == scout)
  away = morning.crew.away_on(scout, morning.now)
  status = if away is some(trip) { "back {due_text(trip.due_back(morning.now))}" } else { "ready" }
  ui.row(() => {
    ui.label(
      " {Int(scout) + 1} {scout.title.pad_end(5)} {status.pad_end(12)}",
      style: if away is none { strong } else { faint },
      width: :fixed(21),
    )
    if latest is some(trip) {
      ui.with_size(height: :fixed(1), (room, _) => {
        (words, style) = report(morning, trip, room)
        ui.label(words, style: style)
      })
    }
  })
}

// A scout is brief if there's little room.
fn report(morning: Morning, trip: Trip, room: Size) -> (Text, Style) {
  there = place(trip.target)
  finding = morning.report(trip) else return ("Due at {there} by {due_text(trip.arrives())}", plain)
  (full, brief, style) = match finding {
    :put_out(1) => ("Put out a smoldering tree at {there}!", "Put out 1 at {there}!", good)
    :put_out(count) =>
      ("Put out {count} smoldering trees at {there}!", "Put out {count} at {there}!", good)
    :too_late => ("Too late. It's in the treetops at {there}", "Too late at {there}", bad)
    :already_out => ("Cold ashes, already put out, at {there}", "Already out at {there}", plain)
    :nothing => ("Only wet trees at {there}", "No fire at {there}", plain)
  }

  (if full.char_count() <= room { full } else { brief }, style)
}

// Lists keys, each with what it does. A narrow window leaves out the first ones.
pub fn key_line(keys: [(Str, Str)]) {
  ui.with_size(height: :fixed(1), (columns, _) => {
    var shown = keys
    while shown.sum(((key, action)) => key.char_count() + action.size + 3) > columns {
      shown = shown[1..]
    }

    ui.row(
      () => for (key, action) in shown {
        ui.label(" {key}", style: strong)
        ui.label(" {action} ", style: faint)
      }
    )
  })
}
