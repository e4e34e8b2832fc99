// These tests run the real main on a fake terminal. Time is simulated, so waiting takes no time.
import json
import sockets { FakeSignals }
import system { FakeDisk, FakeEnv, FakeLog, FakeStdin, FakeStdout }
import unix { FakeTerminal }
import ./samples { play_of, role }

with Env = FakeEnv { vars: Map(), arguments: ["show"] },
  Fs, Disk, FileInfo, FileControl = FakeDisk.new(),
  Log = FakeLog.new(),
  Signals = FakeSignals.new(),
  Stdin = FakeStdin { input: [], stays_open: true },
  Stdout, Console = FakeStdout.new(),
  Terminal = FakeTerminal.new()

test "q quits, and the terminal is put back" {
  // If the q were lost, the program would rightly keep running.
  run_as_written()
  Fs.files["show/play.json"] = json.encode(play_of([role("King", none, [])])).into_bytes()
  Stdin.after(2s, "q")
  expect main() == 0 and Terminal.mode is :normal
  expect Stdout.out.contains("King")
}

test "Ctrl-C isn't a success" {
  run_as_written()
  Stdin.after(1s, "\x03")
  expect main() == 130
}

test "the terminal is put back after SIGTERM" {
  run_as_written()  // If the signal were lost, the program would rightly keep running.
  Signals.after(1s, :term)
  _ = main()
  expect Terminal.mode is :normal and Signals.exit_signal == :term
}

test "it says so if there's no terminal" {
  Terminal.attached = false
  expect main() == 1 and Log.lines.any(line => line.contains("can't use the terminal"))
}

test "a file that isn't a play is refused and left alone" {
  contents = each(
    "shopping list",
    `{"crossing":-1}`,
    `{"from_a_newer_version":1}`,
    `{"actors":[{"name":"Ann"},{"name":"ann"}]}`,
  )
  Fs.files["show/play.json"] = copy contents.bytes
  Stdin.after(1s, "q")
  expect main() == 1 and Fs.files["show/play.json"] == contents
  expect Log.lines.any(line => line.contains("play.json isn't a valid play"))
}
