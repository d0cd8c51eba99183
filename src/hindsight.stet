// The replay's screen, which shows what the morning kept to itself.
import extra/term_ui as ui
import extra/tui { Style }
import ./clock { noon, time_text }
import ./daylight
import ./land { slope_to }
import ./logbook { Logbook }
import ./panorama
import ./picture { Cell, Picture, Rgb, rgb }
import ./places { degrees }
import ./replay { Replay, State, Story }
import ./sights
import ./styles

table state_color(state: State) -> Rgb {
  :hidden  => rgb(170.0, 150.0, 210.0)
  :showing => rgb(255.0, 176.0, 70.0)
  :out     => rgb(110.0, 220.0, 130.0)
  :running => rgb(255.0, 80.0, 60.0)
}

table state_glyph(state: State) -> Str {
  :hidden  => "·"
  :showing => "~"
  :out     => "_"
  :running => "▲"
}

pub fn show(replay: Replay, book: Logbook, footnote: Str) {
  panorama.show(replay.morning.strikes, book, (edit picture) => paint(edit picture, replay))
  ui.with_size(height: :fit, (columns, _) => {
    // The footnote has a line of its own if it doesn't fit beside the legend.
    is_beside = State.all.sum(state => legend_entry(state).char_count()) + footnote.size < columns
    ui.row(() => {
      legend()
      if is_beside { ui.label("{footnote} ", align: :right, width: :fill) }
    })

    for index, story in replay.stories { story_line(index + 1, story, replay, columns) }
    if not is_beside { ui.label(" {footnote}") }
  })
}

// Each tree's number is painted where it stands, even if that's behind a ridge.
fn paint(edit picture: Picture, replay: Replay) {
  daylight.paint_at(edit picture, replay.morning, replay.at, state_color(:showing))
  for index, story in replay.stories {
    root = story.fire.root
    row = picture.row_of(slope_to(root.depth, replay.morning.land.height(root)))

    // It goes just under the root, unless that's so deep as to be below the picture.
    picture.set(picture.column_of(F64(root.bearing)), min(row + 1, picture.rows - 1), Cell {
      glyph: Char(u8('1' + index)),
      ink: rgb(0.0, 0.0, 0.0),
      paper: state_color(replay.state_of(story)),
    })
  }

  sights.paint_scouts(edit picture, replay.morning, replay.at)
}

fn legend() {
  ui.row(
    () => for state in State.all {
      ui.label(legend_entry(state), style: Style { color: state_color(state).color() })
    }
  )
}

fn legend_entry(state: State) -> Text { " {state_glyph(state)} {state.name} " }

// The columns at which a line's ending and its timeline start, and those left blank after it.
data Layout { ending: Int, timeline: Int, margin: Int }

const roomy = Layout { ending: 38, timeline: 57, margin: 1 }
const narrow = Layout { ending: 37, timeline: 48, margin: 0 }

const least_cells = 12

fn Layout.cells(self, columns: Int) -> Int { columns - @timeline - @margin }

fn story_line(number: Int, story: Story, replay: Replay, columns: Int) {
  root = story.fire.root
  sighting = if story.first_seen is some(first) {
    "visible {time_text(first)}"
  } else {
    "never visible"
  }

  (full, brief, time) = if story.rescue is some(trip) {
    ("{trip.scout.title} got it", "{trip.scout.title}", trip.arrives())
  } else {
    ("ran at", "ran", story.fire.runs_at)
  }

  (layout, ending) = if roomy.cells(columns) >= least_cells {
    (roomy, full)
  } else {
    (narrow, brief)
  }

  place = "{degrees(root.bearing)} {root.ridge().title}"
  current = replay.state_of(story)
  ui.canvas(height: :fixed(1), (edit frame) => {
    frame.put(1, 0, "{number}", Style { color: state_color(current).color(), reverse: true })
    frame.put(3, 0, "{place.pad_end(19)} {sighting}", styles.plain)
    frame.put(
      layout.ending,
      0,
      "{ending} {time_text(time)}",
      if story.rescue is none { styles.bad } else { styles.good },
    )

    // A cell gives the state at the end of its stretch of time, unless the cursor is on it.
    width = layout.cells(columns)
    for step in 0..width {
      is_cursor = step == replay.at * width / (noon + 1)
      state = if is_cursor { current } else { story.state((step + 1) * noon / width) }
      style = Style { color: state_color(state).color(), reverse: is_cursor }
      frame.put(layout.timeline + step, 0, state_glyph(state), style)
    }
  })
}
