// The view from the tower: a picture, and under it the scale of bearings with each strike's mark.
import extra/term_ui as ui
import extra/tui { Frame }
import ./land { bearing_count }
import ./logbook { Entry, Logbook }
import ./palette { Palette }
import ./picture { Picture }
import ./places { degrees }
import ./storm { Strike }
import ./styles

// A lower picture may miss a ridge altogether. The smallest window leaves at least five rows.
const least_picture_rows = 3

// One for the scale's line, and one for its degrees.
const scale_rows = 2

// Fills the spare rows. `paint` paints the picture.
pub fn show(strikes: [Strike], book: Logbook, paint: fn(edit Picture)) {
  ui.canvas((edit frame) => {
    // term_ui first tries this at the size of the last screen's canvas, and then lays it out anew.
    rows = frame.rows - scale_rows
    if rows < least_picture_rows { return }
    var picture = Picture.new(frame.columns, rows, Palette.is_coarse())
    paint(edit picture)
    picture.draw(edit frame)
    draw_scale(edit frame, picture)
    draw_marks(edit frame, picture, strikes, book)
  })
}

fn draw_scale(edit frame: Frame, picture: Picture) {
  frame.put(0, picture.rows, "─".repeat(frame.columns), styles.faint)
  for bearing in 30..bearing_count by 30 {
    column = picture.column_of(F64(bearing))
    frame.put(column, picture.rows, "┬", styles.faint)
    frame.put(column - 1, picture.rows + 1, degrees(bearing), styles.faint)
  }
}

fn draw_marks(edit frame: Frame, picture: Picture, strikes: [Strike], book: Logbook) {
  for strike in strikes {
    entry = book.entry(strike.spot.bearing)
    column = picture.column_of(F64(strike.spot.bearing))
    style = if entry.is_flagged { styles.bad } else { styles.amber }
    frame.put(column, picture.rows, mark(entry) + tally(entry), style)
  }
}

// A pencilled strike is marked with its ridge's initial, which is a capital if it's flagged.
fn mark(entry: Entry) -> Text {
  ridge = entry.ridge else return if entry.is_flagged { "!" } else { "↑" }
  initial = ridge.title.first_bytes(1)
  if entry.is_flagged { initial } else { initial.lower_ascii() }
}

// The number of wisps, in one character at most, since marks may be only two columns apart.
fn tally(entry: Entry) -> Text {
  match entry.wisps.size {
    0 => ""
    1..=9 => "{entry.wisps.size}"
    else => "+"
  }
}
