// logdrive [--jams] [--river N]
//
// Spring Log Drive: bring a winter's timber down the river to the mill.
import cli
import io
import screen_io { ScreenIo }
import terminal
import extra/term_ui as ui
import ./app { App }
import ./view
import ./wording

// Bring a winter's timber down the river to the mill.
data Options {
  jams: Bool,   // play the ice jams: five rounds of finding the key log
  river: u32?,  // drive this river again, instead of a new one
}

Options is cli.Cli { river as "--river N" }

// How long the program has to finish after a signal such as SIGTERM.
const time_to_stop = 5s

// Takes over the terminal, runs the view until it ends, and then puts the terminal back.
fn run_on_screen(edit app: App) -> ui.Ending {
  (ending, received) = terminal.full_screen(time_to_stop, screen => with ScreenIo = screen.io() {
    palette = ScreenIo.palette()
    ui.run(
      edit app,
      ui.Options { uses_mouse: false },
      (edit draft, edit provider) => with ui.View = edit provider {
        view.show(edit draft, palette)
      },
    )
  })

  // If a signal stopped the program, it exits by that signal once main has returned.
  if received is some(signal) { Signals.exit_with_signal(signal) }
  ending
}

fn main() -> u8 {
  options = cli.read<Options>("logdrive") catch e { return cli.report(e) }
  river_number = options.river else u32(Random.below(100_000))
  var app = App.new(river_number, if options.jams { :ice_jams } else { :drive })
  ending = run_on_screen(edit app) catch e {
    return io.report(1, "logdrive: can't use the terminal: {e}")
  }

  Console.print(wording.parting_score(app))
  match ending {
    :quit => 0
    :interrupted => 130  // as a shell reports Ctrl-C
  }
}
