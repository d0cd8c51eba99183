// The lines of text around the picture.
import extra/term_ui as ui
import extra/tui { Style }
import ./clock { time_text }
import ./land { Bearing, bearing_count }
import ./morning { Morning }
import ./picture { Picture }
import ./storm { Strike }

pub const plain = Style {}
pub const faint = Style { dim: true }
pub const strong = Style { bold: true }
pub const amber = Style { color: :yellow, bold: true }

pub fn degrees(bearing: Bearing) -> Text { "{210 + bearing / 2}°" }

// A row with one thing at each end.
pub fn heading(left: Str, right: Str) {
  ui.row(() => {
    ui.label(" {left}", style: strong)
    ui.spacer()
    ui.label("{right} ")
  })
}

pub fn weather(morning: Morning) -> Text {
  speed = morning.wind.speeds[morning.now]
  arrows = (if speed < 0 { "<" } else { ">" }).repeat((speed.abs() + 5) / 10)
  "wind {(if arrows.is_empty() { "calm" } else { arrows }).pad_end(4)}   {time_text(morning.now)}"
}

// Draws a picture that fills the spare rows, and under it the bearings, with a mark for each
// strike.
pub fn panorama(strikes: [Strike], paint: fn(edit Picture)) {
  ui.canvas((edit frame) => {
    rows = Size.of(frame.rows - 2) else return
    var picture = Picture.new(frame.columns, rows)
    paint(edit picture)
    picture.draw(edit frame)

    frame.put(0, rows, "─".repeat(frame.columns), faint)
    for bearing in 30..bearing_count by 30 {
      column = picture.column_of(F64(bearing))
      frame.put(column, rows, "┬", faint)
      frame.put(column - 1, rows + 1, degrees(bearing), faint)
    }

    for strike in strikes {
      frame.put(picture.column_of(F64(strike.spot.bearing)), rows, "↑", amber)
    }
  })
}
