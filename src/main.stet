// doubling FOLDER
//
// Gives a play's many roles to a few actors, on the terminal.
import cli
import io
import screen_io { ScreenIo }
import system
import terminal
import extra/term_ui as ui
import ./app { App }
import ./folder
import ./plan { Plan }
import ./play { Play, Refusal }
import ./view

// Gives a play's many roles to a few actors. The play is kept in FOLDER.
data Options { folder: cli.File }

Options is cli.Cli { folder as "FOLDER" }

// How long the program has to finish after a signal such as SIGTERM.
const time_to_stop = 5s

type Failure { message: LogLine }

fn load(path: Path) -> Plan {
  Plan.new(folder.load_play(path) else Play {}) catch e {
    fail match e {
      io.Error(error) => Failure { message: "can't read the play: {error}" }
      Refusal(refusal) => Failure {
        message: "play.json isn't a valid play: {system.unquoted_line(refusal.message)}",
      }
    }
  }
}

// Only keys are used, and none with Alt, so a quick key after Esc is a key of its own.
fn ui_options() -> ui.Options { ui.Options { uses_mouse: false, uses_alt: false } }

fn run(path: Path) -> ui.Ending {
  var app = App.new(load(path))
  (ending, received) = terminal.full_screen(time_to_stop, screen => with ScreenIo = screen.io() {
    ui.run(edit app, ui_options(), (edit draft, edit provider) => with ui.View = edit provider {
      view.show(edit draft)
    })
  }) catch e {
    fail Failure { message: "can't use the terminal: {e}" }
  }

  // This takes effect when main returns.
  if received is some(signal) { Signals.exit_with_signal(signal) }
  ending
}

fn main() -> u8 {
  options = cli.read<Options>("doubling") catch e { return cli.report(e) }
  ending = run(options.folder.path()) catch e { return io.report(1, "doubling: {e.message}") }
  match ending {
    :quit => 0
    :interrupted => 130  // as a shell reports Ctrl-C
  }
}
