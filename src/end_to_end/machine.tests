// Types at the real program, and reads its terminal, on a simulated machine where waiting takes no
// time.
import extra/tui
import server/scenarios { HostProcess, becomes_true, wait }

pub const leave_full_screen = "\x1b[?1049l"

pub fn screen(process: HostProcess) -> Text {
  var pane = tui.Pane.new(80, 24, 0)
  _ = pane.push(process.terminal_output().bytes)
  pane.frame(0).text()
}

// Whether the screen comes to show the text, with no key pressed.
pub fn shows(process: HostProcess, text: Str) -> Bool {
  becomes_true(5s, () => screen(process).contains(text))
}

// Types the keys, and returns the screen once there's been time to save what they did. The pause
// also keeps Esc from being read as Alt with the next key.
pub fn press(process: HostProcess, keys: Str) -> Text {
  process.type_text(keys)
  wait(500ms)
  screen(process)
}

pub table Leaving | code: Int | is_signal: Bool {
  by_q            | 0         | false
  by_ctrl_c       | 130       | false
  by_end_of_input | 130       | false
  by_sighup       | 129       | true
  by_sigint       | 130       | true
  by_sigquit      | 131       | true
  by_sigterm      | 143       | true
}

// How the program ended, and the lines that it printed once it had left the screen.
pub data Exit { code: Int?, lines: List<Text> = [] }

pub fn leave(process: HostProcess, leaving: Leaving = :by_q) -> Exit {
  match leaving {
    :by_q => process.type_text("q")
    :by_ctrl_c => process.type_text("\x03")
    :by_end_of_input => process.close_input()
    :by_sighup => process.signal(:hup)
    :by_sigint => process.signal(:int)
    :by_sigquit => process.signal(:quit)
    :by_sigterm => process.signal(:term)
  }

  exit_of(process)
}

// Waits for the program to end.
pub fn exit_of(process: HostProcess) -> Exit {
  code = process.wait_for_exit(5s)
  printed = process.terminal_output().cut_text(leave_full_screen).1 else panic("it never left")
  var pane = tui.Pane.new(200, 1000, 0)
  _ = pane.push(printed.bytes)
  lines = pane.frame(0).text().lines().filter(line => not line.is_blank())
  Exit { code, lines: lines.map(line => Text(line.trim())) }
}

pub const out_of_date =
  "doubling: the saved plots are out of date. Open the play, and p saves them."

pub const in_silence = Exit { code: 0 }
pub const with_a_warning = Exit { code: 0, lines: [out_of_date] }
