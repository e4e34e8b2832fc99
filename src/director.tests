// Drives the whole interface by its keys, with no terminal.
import extra/term_ui as ui
import ./app { App }
import ./plan { Plan }
import ./play { Play }
import ./times { format }
import ./view

pub const up = "\x1b[A"
pub const down = "\x1b[B"
pub const right = "\x1b[C"
pub const left = "\x1b[D"
pub const escape = "\x1b"
pub const clear = "\x15"

pub data Director { app: App, session: ui.Session }

pub fn Director.new(take play: Play, size: (Int, Int) = (80, 24)) -> Director {
  plan = Plan.new(play) catch e { panic("a test's play is valid: {e.message}") }
  Director.of(App.new(plan), size)
}

// Opens the play as if from its file, so that the notice says what didn't hold.
pub fn Director.resume(saved: Play) -> Director { Director.of(App.resume(saved)) }

pub fn Director.of(take app: App, size: (Int, Int) = (80, 24)) -> Director {
  Director { app, session: ui.Session.new(size) }
}

// Types the keys, and returns what's then on the screen. Esc has to come last, or it means Alt.
pub fn Director.press(edit self, keys: Str) -> Text {
  @session.send_keys(keys)
  @session.render((edit provider) => with ui.View = edit provider { view.show(edit @app) }).text()
}

// Selects the row of the Changes screen that has this text, and returns the screen.
pub fn Director.select(edit self, text: Str) -> Text {
  rows = @press("3").lines()[3..].map(line => Text(line))
  @app.chore = rows.find_where(row => row.contains(text)) else panic("no row has {text}")
  @press("")
}

// Chooses the first helper for that row.
pub fn Director.choose_pat(edit self, text: Str) -> Text {
  _ = @select(text)
  @press("\r\r")
}

pub fn Director.approve_ann(edit self) -> Text {
  @app.lane = 0
  @press("2{down}a")
}

// Shifts the later cues, and returns the notice.
pub fn Director.shift(edit self, from: Str, amount: Str) -> Text {
  notice_on(@press("s{from}\r{amount}\r"))
}

pub fn Director.plot(self, file_name: Str) -> Text {
  sheets = @app.sheets.value
  sheets.first_where(sheet => sheet.file_name == file_name)?.text else panic("no {file_name}")
}

// Each role's appearances, and then when each booking starts.
pub fn Director.timings(self) -> Text {
  play = @app.play()
  appearances = play.roles.flat_map(part => part.appearances.map(scene => {
    "{part.name} {format(scene.enter.time)}-{format(scene.exit.time)}"
  }))

  booked = play.booked().filter_map(id => "{id.kind.name} {format(try play.booking(id)?.start)}")
  (appearances + booked).join(", ")
}

pub fn Director.approvals(self) -> List<Bool> { @app.play().actors.map(actor => actor.is_approved) }

// Returns the notice, or the summary if there's none. It's between the last panel and the row of
// keys, and is put back on one line if it has wrapped.
pub fn notice_on(screen: Str) -> Text {
  rows = screen.lines()
  border = rows.find_last_where(row => row.starts_with("╰")) else panic("no panel is on {screen}")
  rows[border + 1..rows.size - 1].map(row => row.trim_end()).join(" ")
}
