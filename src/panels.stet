// The lines of text around the picture.
import extra/term_ui as ui
import extra/tui { Style }
import ./clock { Tick, due_text, ticks_per_minute, time_text }
import ./crew { Scout, Target, Trip, walk_time }
import ./game { Refusal }
import ./morning { Morning }
import ./places { place }
import ./styles

// A row with one thing at each end.
pub fn heading(left: Str, right: Str) {
  ui.row(() => {
    ui.label(" {left}", style: styles.strong)
    ui.spacer()
    ui.label("{right} ")
  })
}

pub fn weather(morning: Morning) -> Text {
  speed = morning.wind.speeds[morning.now]
  arrows = (if speed < 0 { "<" } else { ">" }).repeat((speed.abs() + 5) / 10)
  "wind {(if arrows.is_empty() { "calm" } else { arrows }).pad_end(4)}   {time_text(morning.now)}"
}

// Why the player's last key did nothing. A scout's refusal lapses once they're back.
pub fn refusal_words(morning: Morning, refused: Refusal?) -> Text? {
  match try refused {
    :no_strike => "No strike within 3°."
    :still_out(scout) => {
      trip = try morning.crew.away_on(scout, morning.now)

      // Until the scout reports, the time is only the latest that they'll be back.
      words = if morning.report(trip) is none { "is out, and back by" } else { "isn't back until" }
      "{scout.title} {words} {due_text(trip.due_back(morning.now))}."
    }
  }
}

pub fn sight_line(sight: Target, last_wisp: Tick?) {
  minutes = walk_time(sight.ridge) / ticks_per_minute
  note = if last_wisp is some(at) { ", wisp {time_text(at)}" } else { "" }
  full = " Sight   {place(sight)}, a {minutes} minute walk{note}"
  brief = " Sight   {place(sight)}, a {minutes} min walk{note}"
  ui.with_size(height: :fixed(1), (room, _) => {
    ui.label(if full.char_count() <= room { full } else { brief }, style: styles.amber)
  })
}

pub fn scout_line(morning: Morning, scout: Scout) {
  latest = morning.crew.trips.last_where(trip => trip.scout == scout)
  away = morning.crew.away_on(scout, morning.now)
  status = if away is some(trip) { "back {due_text(trip.due_back(morning.now))}" } else { "ready" }
  ui.row(() => {
    ui.label(
      " {Int(scout) + 1} {scout.title.pad_end(5)} {status.pad_end(12)}",
      style: if away is none { styles.strong } else { styles.faint },
      width: :fixed(21),
    )
    if latest is some(trip) {
      ui.with_size(height: :fixed(1), (room, _) => {
        (words, style) = report(morning, trip, room)
        ui.label(words, style: style)
      })
    }
  })
}

// A scout is brief if there's little room.
fn report(morning: Morning, trip: Trip, room: Size) -> (Text, Style) {
  there = place(trip.target)
  finding =
    morning.report(trip) else return ("Due at {there} by {due_text(trip.arrives())}", styles.plain)
  (full, brief, style) = match finding {
    :put_out(1) => ("Put out a smoldering tree at {there}!", "Put out 1 at {there}!", styles.good)
    :put_out(count) =>
      ("Put out {count} smoldering trees at {there}!", "Put out {count} at {there}!", styles.good)
    :too_late => ("Too late. It's in the treetops at {there}", "Too late at {there}", styles.bad)
    :already_out =>
      ("Cold ashes, already put out, at {there}", "Already out at {there}", styles.plain)
    :nothing => ("Only wet trees at {there}", "No fire at {there}", styles.plain)
  }

  (if full.char_count() <= room { full } else { brief }, style)
}

// Lists keys, each with what it does. A narrow window leaves out the first ones.
pub fn key_line(keys: [(Str, Str)]) {
  ui.with_size(height: :fixed(1), (columns, _) => {
    var shown = keys
    while shown.sum(((key, action)) => key.char_count() + action.size + 3) > columns {
      shown = shown[1..]
    }

    ui.row(
      () => for (key, action) in shown {
        ui.label(" {key}", style: styles.strong)
        ui.label(" {action} ", style: styles.faint)
      }
    )
  })
}
