// lookout [--seed N]
//
// The Morning After Lightning, a fire lookout game.
import cli
import io
import screen_io { ScreenIo }
import terminal
import extra/term_ui as ui
import ./backlog
import ./game { Game }
import ./palette { Colors, Palette }
import ./view

// The Morning After Lightning: tell smoke from mist, and send your scouts in time.
data Options {
  seed: u32?,  // play the same storms again
}

Options is cli.Cli { seed as "--seed N" }

// How long the program has to finish after a signal such as SIGTERM.
const time_to_stop = 5s

// Takes over the terminal, runs the view until it ends, and then puts the terminal back.
fn run_on_screen(edit game: Game) -> ui.Ending {
  (ending, received) = terminal.full_screen(time_to_stop, screen => with ScreenIo = screen.io() {
    colors = Colors { is_true_color: ScreenIo.palette() is :true_color }
    with ScreenIo = backlog.Tracker {} {
      ui.run(edit game, (edit draft, edit provider) => with ui.View = edit provider {
        with Palette = colors { view.show(edit draft) }
      })
    }
  })

  // If a signal stopped the program, it exits by that signal once main has returned.
  if received is some(signal) { Signals.exit_with_signal(signal) }
  ending
}

fn main() -> u8 {
  options = cli.read<Options>("lookout") catch e { return cli.report(e) }
  var game = Game.new(options.seed else u32(Random.below(1_000_000)))
  ending = run_on_screen(edit game) catch e {
    return io.report(1, "lookout: can't use the terminal: {e}")
  }

  match ending {
    :quit => 0
    :interrupted => 130  // as a shell reports Ctrl-C
  }
}
