// doubling FOLDER
//
// Gives a play's many roles to a few actors, on the terminal.
import cli
import io
import screen_io { ScreenIo }
import sockets
import system
import terminal
import extra/term_ui as ui
import ./app { App }
import ./folder { PlayFile }
import ./keyboard
import ./notices
import ./play { Refusal }
import ./view

// No file is ever removed, or replaced by a rename. These are the only ways to change one.
claim never uses files except [
  files.read,
  io.lock,
  io.make_folders,
  io.rename_new,
  io.save,
  io.save_new,
  io.update,
]

// Gives a play's many roles to a few actors. The play is kept in FOLDER.
data Options { folder: cli.File }

Options is cli.Cli { folder as "FOLDER" }

// How long the program has to finish after a signal such as SIGTERM.
const time_to_stop = 5s
const retry_interval = 2s

type Failure { message: LogLine }

// How the screen came to an end.
type Parting = left(ui.Ending) | terminal_failed(Failure)

// `tried` is the last of the app's revisions that there was an attempt to save.
type State { app: App, file: PlayFile, tried: Int = 0 }

fn occupy(path: Path) -> io.Lock {
  folder.occupy(path) catch e {
    if e.reason is :busy {
      fail Failure { message: "that play is open in another terminal" }
    }

    fail Failure { message: "can't open the folder: {e}" }
  }
}

// Says which files have edits that couldn't be saved, if any do.
fn unsaved_reminder(path: Path) -> Text? {
  names = folder.unsaved_names(path) catch e {
    return "Can't look for edits that weren't saved: {e}."
  }

  if names.is_empty() { none } else { "Edits that couldn't be saved are in {names.join(", ")}." }
}

fn load(path: Path) -> State {
  reminder = unsaved_reminder(path)
  var file = PlayFile.new()
  var app = App.resume(file.load(path)) catch e {
    if reminder is some(text) { Log.line("doubling: {system.unquoted_line(text)}") }
    fail match e {
      io.Error(error) => Failure { message: "can't read the play: {error}" }
      Refusal(refusal) => Failure {
        message: "play.json isn't a valid play: {system.unquoted_line(refusal.message)}",
      }
    }
  }

  if reminder is some(text) { app.notice = app.notice.led_by(text) }
  State { app, file }
}

fn State.is_unsaved(self) -> Bool { @tried != @app.revision or @app.save_error is not none }

// Saves each edit at once. After a failure the director can go on working, and it's tried again.
fn autosave(path: Path, edit state: State) {
  is_retry_due = state.app.save_error is not none and ui.every("retry", retry_interval)
  if state.tried == state.app.revision and not is_retry_due { return }

  (state.tried, state.app.save_error) = (state.app.revision, none)
  state.file.save(path, state.app.plan.value) catch e { state.app.save_error = "{e}" }
}

// The last try, after which the terminal may be gone. So the play is printed only if no file can be
// written. Returns none unless the play has to go elsewhere.
fn save_at_the_end(path: Path, edit state: State) -> Failure? {
  if not state.is_unsaved() { return none }

  plan = state.app.plan.value
  state.file.save(path, plan) catch e {
    name = folder.keep_unsaved(path, plan) catch _ {
      Console.print(folder.play_json(plan))
      return Failure { message: "can't save the play, so it's printed above: {e}" }
    }

    kept: Path = "{path}/{name}"
    return Failure { message: "can't save the play, so it's kept in {kept.display()}: {e}" }
  }

  none
}

fn save_plots_if_asked(path: Path, edit app: App) {
  if not replace(edit app.wants_plots_saved, false) { return }

  report = folder.save_plots(path, app.sheets.value)
  app.saved_sheets = if report.leaves_plots_current() { app.sheets } else { none }
  app.notice = notices.of_saving_plots(app.play(), app.sheets.value.size, report)
}

// This reads the folder, since the plots there may have changed since they were saved.
fn warn_of_outdated_plots(path: Path, app: App) {
  are_outdated = folder.has_outdated_plots(path, app.sheets.value) catch e {
    return Log.line("doubling: the saved plots may be out of date, and p saves them: {e}")
  }

  if are_outdated {
    Log.line("doubling: the saved plots are out of date. Open the play, and p saves them.")
  }
}

// Returns when the director leaves, or the terminal is closed.
fn interact(path: Path, edit state: State) -> ui.Ending {
  with ScreenIo = keyboard.WithAltEscape {} {
    options = ui.Options { uses_mouse: false }
    ui.run(edit state, options, (edit draft, edit provider) => with ui.View = edit provider {
      view.show(edit draft.app)
      autosave(path, edit draft)
      save_plots_if_asked(path, edit draft.app)
    })
  }
}

fn use_terminal(path: Path, edit state: State) -> Parting {
  (ending, received) = terminal.full_screen(time_to_stop, screen => with ScreenIo = screen.io() {
    interact(path, edit state)
  }) catch e {
    return :terminal_failed(Failure { message: "can't use the terminal: {e}" })
  }

  // This takes effect when main returns.
  if received is some(signal) { Signals.exit_with_signal(signal) }
  :left(ending)
}

// However the screen ends, this sees that nothing is lost. A play that can't be saved is the worst
// news, so that's the failure to report, and it comes after the warning.
fn work_on(path: Path, edit state: State) -> ui.Ending {
  parting = use_terminal(path, edit state)
  unsaved = save_at_the_end(path, edit state)
  if parting is :left(_) { warn_of_outdated_plots(path, state.app) }
  if unsaved is some(failure) { fail failure }

  match parting {
    :left(ending) => ending
    :terminal_failed(failure) => fail failure
  }
}

fn run(path: Path) -> ui.Ending {
  _lock = occupy(path)
  var state = load(path)

  // Plots that can't be read aren't known to be current. Saving them will say what's wrong.
  is_current = folder.has_plots(path, state.app.sheets.value) catch _ { false }
  if is_current { state.app.saved_sheets = state.app.sheets }

  // A signal ends the screen, but one that comes after that mustn't cut the last save short.
  sockets.ignore_signals([:hup, :int, :quit, :term], () => work_on(path, edit state))
}

fn main() -> u8 {
  options = cli.read<Options>("doubling") catch e { return cli.report(e) }
  ending = run(options.folder.path()) catch e { return io.report(1, "doubling: {e.message}") }
  match ending {
    :quit => 0
    :interrupted => 130  // as a shell reports Ctrl-C
  }
}
