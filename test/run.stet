// Types a small play into the built program, PROGRAM, on a terminal of its own, and checks the
// plots that it saves.
import exec
import io
import net
import settings
import tasks
import extra/tui

const down = "\x1b[B"

// Types the keys, and plays the program's output on `screen` until that shows `text`.
fn press(terminal: net.Conn, edit screen: tui.Pane, keys: Str, text: Str) {
  terminal.add(keys.bytes)
  while not screen.frame(0).text().contains(text) {
    output = tasks.limit_waits(20s, () => terminal.next()) catch _ { none }
    _ = screen.push(output else panic("it didn't show {text}, but {screen.frame(0).text()}"))
  }
}

fn main() {
  program = settings.program("PROGRAM") else panic("PROGRAM isn't set")
  options = exec.Start {
    input: :terminal,
    output: :terminal,
    rows: 24,
    columns: 80,
    input_permit: exec.any_input(),
  }

  :started(child) = exec.start("{program} show", options) else panic("it didn't start")
  terminal = Exec.stream(child, :input) else panic("it has no terminal")
  var screen = tui.Pane.new(80, 24, 0)
  press(terminal, edit screen, "", "Backstage crossing")
  press(terminal, edit screen, "\r\rnKing\r40\r15\r20\r5\r0:00 L\r2:00 L\r", "0/1 cast")
  press(terminal, edit screen, "nCook\r40\r15\r20\r5\r3:00 R\r5:00 R\r", "0/2 cast")
  press(terminal, edit screen, "2nAnn\r\x1b[A\r{down}\r\x1b[A\r{down}\ra", "Can't approve Ann")
  press(terminal, edit screen, "3hPat\rb2a", "Approved Ann's lane.")
  press(terminal, edit screen, "p", "Saved 3 plots")
  terminal.add("q".bytes)

  // Read to the end, since it can't end while the terminal's buffer is full.
  while tasks.limit_waits(20s, () => terminal.next()) is not none {}
  if not exec.wait_for_end(child) is :exited(0) { panic("it didn't end cleanly") }

  actor = io.read_text("show/plots/actor-ann.txt")
  helper = io.read_text("show/plots/helper-pat.txt")
  if not actor.contains("2:00  Change King to Cook, left wing, with Pat") {
    panic("Ann has {actor}")
  }

  if not helper.contains("2:00  DRESS Ann, left wing") { panic("Pat has {helper}") }
}
