// The replay's screen, which shows what the morning kept to itself.
import extra/term_ui as ui
import extra/tui { Frame, Style }
import ./clock { noon, time_text }
import ./daylight
import ./land { slope_to }
import ./logbook { Logbook }
import ./panorama
import ./picture { Cell, Picture, Rgb, rgb }
import ./places { degrees }
import ./replay { Replay, State, Story }
import ./sights { Position }
import ./styles

table state_color(state: State) -> Rgb {
  :hidden  => rgb(170.0, 150.0, 210.0)
  :showing => rgb(255.0, 176.0, 70.0)
  :out     => rgb(110.0, 220.0, 130.0)
  :running => rgb(255.0, 80.0, 60.0)
}

table state_glyph(state: State) -> Str {
  :hidden  => "·"
  :showing => "~"
  :out     => "_"
  :running => "▲"
}

fn state_style(state: State, is_reversed: Bool = false) -> Style {
  Style { color: state_color(state).color(), reverse: is_reversed }
}

pub fn show(replay: Replay, book: Logbook, footnote: Str) {
  panorama.show(replay.morning.strikes, book, (edit picture) => paint(edit picture, replay))
  ui.with_size(height: :fit, (columns, _) => {
    // The footnote has a line of its own if it doesn't fit beside the legend.
    is_beside = State.all.sum(state => legend_entry(state).char_count()) + footnote.size < columns
    ui.row(() => {
      legend()
      if is_beside { ui.label("{footnote} ", align: :right, width: :fill) }
    })

    for index, story in replay.stories { story_line(index + 1, story, replay, columns) }
    if not is_beside { ui.label(" {footnote}") }
  })
}

fn paint(edit picture: Picture, replay: Replay) {
  daylight.paint_at(edit picture, replay.morning, replay.at, state_color(:showing))
  numbers = paint_numbers(edit picture, replay)
  sights.paint_scouts(edit picture, replay.morning, replay.at, numbers: numbers)
}

// Each tree's number is painted where it stands, even if that's behind a ridge. Returns where they
// are.
fn paint_numbers(edit picture: Picture, replay: Replay) -> List<Position> {
  var numbers = List<Position>()
  for index, story in replay.stories {
    root = story.fire.root
    root_row = picture.row_of(slope_to(root.depth, replay.morning.land.height(root)))

    // It goes just under the root, unless that's so deep as to be below the picture.
    (column, row) = (picture.column_of(F64(root.bearing)), min(root_row + 1, picture.rows - 1))
    picture.set(column, row, Cell {
      glyph: Char(u8('1' + index)),
      ink: rgb(0.0, 0.0, 0.0),
      paper: state_color(replay.state_of(story)),
    })

    numbers.push((column, row))
  }

  numbers
}

fn legend() {
  ui.row(() => for state in State.all { ui.label(legend_entry(state), style: state_style(state)) })
}

fn legend_entry(state: State) -> Text { " {state_glyph(state)} {state.name} " }

// The columns at which a line's ending and its timeline start, those left blank after it, and
// whether the ending is cut down to fit.
data Layout { ending: Int, timeline: Int, margin: Int, is_brief: Bool }

const roomy = Layout { ending: 38, timeline: 57, margin: 1, is_brief: false }
const narrow = Layout { ending: 37, timeline: 48, margin: 0, is_brief: true }

const least_cells = 12

fn layout_for(columns: Int) -> Layout {
  if roomy.cells(columns) >= least_cells { roomy } else { narrow }
}

fn Layout.cells(self, columns: Int) -> Int { columns - @timeline - @margin }

fn story_line(number: Int, story: Story, replay: Replay, columns: Int) {
  layout = layout_for(columns)
  opening = opening_words(story)
  (ending, ending_style) = ending_words(story, layout.is_brief)
  ui.canvas(height: :fixed(1), (edit frame) => {
    frame.put(1, 0, "{number}", state_style(replay.state_of(story), is_reversed: true))
    frame.put(3, 0, opening, styles.plain)
    frame.put(layout.ending, 0, ending, ending_style)
    draw_timeline(edit frame, layout.timeline, layout.cells(columns), story, replay)
  })
}

// Where the tree stood, and when it first showed.
fn opening_words(story: Story) -> Text {
  root = story.fire.root
  place = "{degrees(root.bearing)} {root.ridge().title}"
  sighting = story.first_seen.map(first => "visible {time_text(first)}") else "never visible"
  "{place.pad_end(19)} {sighting}"
}

// Who put the tree out, or else when it ran.
fn ending_words(story: Story, is_brief: Bool) -> (Text, Style) {
  (full, brief, time, style) = if story.rescue is some(trip) {
    ("{trip.scout.title} got it", "{trip.scout.title}", trip.arrives(), styles.good)
  } else {
    ("ran at", "ran", story.fire.runs_at, styles.bad)
  }

  ("{if is_brief { brief } else { full }} {time_text(time)}", style)
}

// A cell gives the state at the end of its stretch of time, unless the cursor is on it.
fn draw_timeline(edit frame: Frame, start: Int, cells: Int, story: Story, replay: Replay) {
  for step in 0..cells {
    is_cursor = step == replay.at * cells / (noon + 1)
    state = if is_cursor { replay.state_of(story) } else { story.state((step + 1) * noon / cells) }
    frame.put(start + step, 0, state_glyph(state), state_style(state, is_reversed: is_cursor))
  }
}
