// These tests run the real main on a fake terminal. Time is simulated, so waiting takes no time.
import random
import sockets { FakeSignals }
import system { FakeEnv, FakeLog, FakeStdin, FakeStdout }
import tasks
import unix { FakeTerminal }
import extra/tui
import ./screens { Screen, Window }

with Env = FakeEnv.new(),
  Log = FakeLog.new(),
  Signals = FakeSignals.new(),
  Stdin = FakeStdin { input: [], stays_open: true },
  Stdout, Console = FakeStdout.new(),
  Terminal = FakeTerminal.new()

test "q and then y quit, and the terminal is put back" {
  // If a key were lost, the program would rightly keep running.
  run_as_written()
  Stdin.after(1s, "\r")
  Stdin.after(2s, "q")
  Stdin.after(3s, "y")
  expect main() == 0 and Terminal.mode is :normal
  expect Stdout.out.contains("▲") and Stdout.out.contains("Quit?")
}

test "Ctrl-C quits at once, even from the question about quitting, and isn't a success" {
  run_as_written()
  Stdin.after(1s, each("", "\r", "\rq") + "\x03")
  expect main() == 130
}

test "the terminal is put back after SIGTERM" {
  run_as_written()  // If the signal were lost, the program would rightly keep running.
  Signals.after(1s, :term)
  _ = main()
  expect Terminal.mode is :normal and Signals.exit_signal == :term
}

test "it says so if there's no terminal" {
  Terminal.attached = false
  expect main() == 1 and Log.lines.any(line => line.contains("can't use the terminal"))
}

test "a seed that isn't a number is refused before the screen opens" {
  Env.arguments = ["--seed", "rain"]
  expect main() == 2 and Stdout.out.is_empty()
}

test "a seed that's out of range is refused before the screen opens, and the error gives the range" {
  Env.arguments = ["--seed", each("4294967296", "-1")]
  expect main() == 2 and Stdout.out.is_empty()
  expect Log.lines.any(line => line.contains("--seed must be from 0 to 4294967295"))
}

// All that's written in the first seconds of the storm.
fn opening(seed: Str) -> Text {
  Env.arguments = ["--seed", seed]
  start = Stdout.out.size
  Stdin.after(1s, "\r")
  Stdin.after(1500ms, "qy")
  expect main() == 0
  "{Stdout.out[start..].utf8_lossy()}"
}

test "a seed chooses the ridges" {
  run_as_written()
  first = opening("5")
  expect opening("5") == first and opening("6") != first
}

// A connection that holds up some of what's drawn. Each stall is a write's number and its delay.
shared type Link { stalls: Map<Int, Duration>, writes: List<List<u8>> = [] }

shared port Wire = Link { delay, deliver, delivered }

fn Link.delay(self) -> Duration { @stalls.get(@writes.size) else 0s }

fn Link.deliver(edit self, bytes: [u8]) { @writes.push(copy bytes) }

fn Link.delivered(self) -> List<List<u8>> { @writes }

type Remote {}

Remote is Stdout {
  fn write_unbuffered(self, bytes: [u8], _more_ms: Int) -> Stdout.write_unbuffered {
    if tasks.sleep(Wire.delay()) is not :woke { return :canceled }
    Wire.deliver(bytes)
    :done
  }

  forward write, flush
}

// Leaves the help with these keys, plays for this long, and returns each write that reached the
// terminal.
fn play_remotely(
  time: Duration,
  take stalls: Map<Int, Duration>,
  keys: Str = "",
  seed: Int = 1,
) -> List<List<u8>> {
  Env.arguments = ["--seed", "{seed}"]
  Stdin.after(1s, "\r{keys}")
  Stdin.after(time, "qy")
  with Wire = Link { stalls }, Stdout = Remote {} {
    expect main() == 0
    Wire.delivered()
  }
}

test "no strike is lost while the terminal takes no output for ten seconds" {
  run_as_written()
  var pane = tui.Pane.new(80, 24, 0), shown = List<Int>()
  for bytes in play_remotely(20s, Map.of_pairs([(5, 10s)])) {
    _ = pane.push(bytes)
    if not pane.frame(0).text().contains("Night 1") { continue }
    screen = Screen.of(pane.frame(0))
    if screen.has_bolt() { shown.push_unique(screen.marks().size) }
  }

  expect shown.first_items(3) == [1, 2, 3]
}

test "nor is one lost when the storm is hurried" {
  run_as_written()
  var shown = List<Int>()
  for frame in frames_of(play_remotely(30s, Map.of_pairs([(5, 10s)]), "f")) {
    if not frame.text().contains("Night 1") { continue }
    screen = Screen.of(frame)
    if not screen.has_bolt() { continue }
    expect screen.heading.contains("FAST")
    shown.push_unique(screen.marks().size)
  }

  expect shown == List.filled_by(13, index => index + 1)
}

// These lie on both sides of a beat, and of the half second for which term_ui waits by itself.
const delays = [0s, 0s, 40ms, 100ms, 450ms, 550ms, 1200ms]

test "however the terminal stalls, it's shown every frame that a quick one is" {
  run_as_written()
  set_time_limit(120s)
  (Terminal.columns, Terminal.rows) = Window.smallest.size

  // That's the whole night and the start of the morning. The last write puts the terminal back.
  pace = each("", "f")
  Stdin.after(42s, "n{pace}")
  quick = play_remotely(57s, Map(), pace)
  frames = frames_of(quick[..quick.size - 1])
  expect frames.size > 380 and frames.count(frame => frame.text().contains("Morning 1")) > 30

  var rng = random.new(1), stalls = Map<Int, Duration>(), dawn = 42s, time = 61s
  last_of_storm = write_of_offer(quick)
  for write in 2..quick.size + 100 {
    delay = delays[rng.below(delays.size)]
    stalls[write] = delay
    time += delay
    if write <= last_of_storm { dawn += delay }
  }

  Stdin.after(dawn, "n{pace}")
  slow = frames_of(play_remotely(time, stalls, pace)).map(frame => frame.runs())
  expect frames.map(frame => frame.runs()).common_prefix(slow).size == frames.size
}

const offer = "The storm has passed."

// A write has only the cells that changed, so the offer's words needn't all be in it.
fn write_of_offer(writes: [List<u8>]) -> Int {
  frames_of(writes).find_where(frame => frame.text().contains(offer))
    else panic("the storm didn't pass")
}

// What the terminal shows after each write. The wait for the morning counts as one frame, since
// its length is up to the player.
fn frames_of(writes: [List<u8>]) -> List<tui.Frame> {
  var pane = tui.Pane.new(Terminal.columns, Terminal.rows, 0), frames = List<tui.Frame>()
  var was_waiting = false
  for bytes in writes {
    _ = pane.push(bytes)
    frame = pane.frame(0)
    is_waiting = frame.text().contains(offer)
    if not (was_waiting and is_waiting) { frames.push(frame) }
    was_waiting = is_waiting
  }

  frames
}

test "an n that's typed while the terminal hangs counts only if the storm had passed" {
  run_as_written()
  (Terminal.columns, Terminal.rows) = Window.smallest.size

  // The offer comes at about 35 seconds. The terminal hangs on the last bolt, on the frame before
  // the offer or on the one after it.
  (later, heading) = each((-18, "Night 1"), (-1, "Night 1"), (1, "Morning 1"))
  write = write_of_offer(play_remotely(42s, Map())) + later
  Stdin.after(40s, "n")
  writes = play_remotely(48s, Map.of_pairs([(write, 10s)]))
  last = frames_of(writes[..writes.size - 1]).last() else panic("nothing was drawn")
  expect last.text().contains(heading)
}

// Starts the whole program with these variables, hurries it to a minute of the first morning, and
// returns the first screen of that minute.
fn morning_at(seed: Int, time: Str, variables: [(Str, Str)]) -> Screen {
  for (name, value) in variables { Env.vars[name] = value }
  Stdin.after(25s, "nf")
  frame = frames_of(play_remotely(45s, Map(), "f", seed)).first_where(frame => {
    heading = frame.text().cut('\n').0
    heading.contains("Morning 1") and heading.contains(time)
  }) else panic("the morning didn't show {time}")

  Screen.of(frame)
}

test "a first puff that only just clears a crest is a character on any terminal without true color" {
  run_as_written()
  set_time_limit(120s)
  variables: List<(Str, Str)> = each(
    [("NO_COLOR", "1")],
    [("NO_COLOR", "1"), ("TERM", "xterm-256color"), ("COLORTERM", "truecolor")],
    [("TERM", "xterm")],
    [("TERM", "xterm-256color")],
  )

  // That's column 17 of line 8, counting from 1 and with the heading.
  expect morning_at(33, "10:12", variables).picture[6][16].glyph == '·'
}

test "with true color, that puff is left as a tint on the crest's own cell" {
  run_as_written()
  set_time_limit(120s)
  screen = morning_at(33, "10:12", [("TERM", "xterm-256color"), ("COLORTERM", "truecolor")])
  expect screen.picture[6][16].glyph != '·' and screen.find("▁▂▃▄▅▆▇").has((16, 7))
}
