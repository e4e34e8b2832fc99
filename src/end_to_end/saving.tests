// Keeping the director's edits: in play.json, or beside it if that can't be saved.
import json
import server/scenarios {
  HostProcess, power_loss, read_file, remove_file, set_disk_fault, start_command, wait, write_file,
}
import ../director { clear, down }
import ./machine {
  Leaving, exit_of, in_silence, leave, leave_full_screen, out_of_date, press, screen, shows,
}
import ../main { opened, saved, with_no_play, with_queen, with_sample }
import ../play { Play }
import ../samples { Few, first_scene, two_changes }
import ../times

test "an edit that's on the screen survives Ctrl-C, a signal or a power cut" with scenarios {
  ending = each(0..3)
  with_sample(() => {
    process = opened()
    expect press(process, "x").contains("Removed King")
    match ending {
      0 => process.type_text("\x03")
      1 => process.signal(:hup)
      else => power_loss()
    }

    if ending == 0 { expect process.wait_for_exit(5s) == 130 }
    wait(10s)
    expect saved().roles.size == 3
    if ending < 2 { expect process.terminal_output().contains(leave_full_screen) }
  })
}

test "whatever fails during a save, the play is the old one or the new one" with scenarios {
  with_sample(() => {
    before = saved()
    process = opened()
    simulate(() => {
      process.type_text("xq")
      _ = process.wait_for_exit(1m)
    })

    expect saved() == before or saved() == Play { ..before, roles: before.roles[1..] }
  })
}

test "a save that fails is shown, and tried again" with scenarios {
  with_sample(() => {
    process = opened()
    set_disk_fault(:full)
    expect press(process, "x").contains("NOT SAVED")
    set_disk_fault(:ok)
    wait(3s)
    expect saved().roles.size == 3 and not shows(process, "NOT SAVED")
  })
}

// Returns what something else has put in play.json.
fn retitle_from_outside(title: Str) -> Text {
  theirs = json.encode(Play { ..saved(), title })
  write_file("show/play.json", theirs)
  theirs
}

fn unsaved(name: Str) -> Play? { json.decode<Play>(try read_file("show/{name}.json")) }

test "a play that's changed by something else while it's open isn't saved over" with scenarios {
  with_sample(() => {
    process = opened()
    theirs = json.encode(Play { ..saved(), title: "Retitled at home" })
    write_file("show/play.json", theirs)
    expect press(process, "x").contains("Removed King")
    expect read_file("show/play.json") == theirs and shows(process, "NOT SAVED")
  })
}

test "edits that can't be saved are written beside play.json, and each opening says so"
    with scenarios {
  with_queen(() => {
    first = opened("Queen")
    theirs = retitle_from_outside("Retitled at home")
    expect press(first, "s4:00\r1:30\r").contains("NOT SAVED")
    expect leave(first, :by_sighup).code == 129 and read_file("show/play.json") == theirs
    shifted = unsaved("play-unsaved")
    expect shifted is some(play) and first_scene(play, "Maid").exit.time == 390

    second = opened("play-unsaved.json")
    _ = retitle_from_outside("Retitled again")
    second.type_text("xq")
    exit = exit_of(second)
    expect exit.code == 1 and exit.lines.size == 1 and exit.lines[0].contains("play-unsaved-2.json")
    expect unsaved("play-unsaved") == shifted and unsaved("play-unsaved-2")?.roles.size == 1

    write_file("show/play.json", read_file("show/play-unsaved.json") else panic("it's there"))
    remove_file("show/play-unsaved.json")
    third = opened("play-unsaved-2.json")
    expect press(third, down).contains("6:30 R")
  })
}

test "quitting warns of the plots first, and then says where the play is kept" with scenarios {
  with_queen(() => {
    process = opened("Queen")
    expect press(process, "p").contains("Saved 3 plots")
    _ = retitle_from_outside("Retitled at home")
    expect press(process, "x").contains("NOT SAVED")

    exit = leave(process)
    expect exit.code == 1 and exit.lines.size == 2 and exit.lines[0] == out_of_date
    expect exit.lines[1].contains("so it's kept in") and exit.lines[1].contains("play-unsaved.json")
  })
}

test "an edit that has reached play.json counts as saved, though it's then overwritten"
    with scenarios {
  with_queen(() => {
    process = opened("Queen")
    original = read_file("show/play.json") else panic("it's there")
    expect press(process, "x").contains("Removed Queen") and saved().roles.size == 1
    write_file("show/play.json", original)

    expect leave(process) == in_silence
    expect read_file("show/play.json") == original and unsaved("play-unsaved") is none
  })
}

test "the play is saved as usual if play.json is moved aside just before quitting" with scenarios {
  with_queen(() => {
    process = opened("Queen")
    _ = retitle_from_outside("Retitled at home")
    expect press(process, "x").contains("NOT SAVED")
    remove_file("show/play.json")
    expect leave(process) == in_silence
    expect saved().roles.size == 1 and unsaved("play-unsaved") is none
  })
}

test "a play that can't be saved in any file is printed at the end" with scenarios {
  with_sample(() => {
    process = opened()
    set_disk_fault(:full)
    process.type_text("xq")
    expect process.wait_for_exit(5s) == 1
    expect process.terminal_output().contains(`"name": "Queen"`) and saved().roles.size == 4
  })
}

test "a terminal that's closed during the last try at saving doesn't cut it short" with scenarios {
  quits_first = each(false, true)
  with_queen(() => {
    process = opened("Queen")
    _ = retitle_from_outside("Retitled at home")
    expect press(process, "x").contains("NOT SAVED")
    set_disk_fault(:slow(1s))
    if quits_first { process.type_text("q") } else { process.signal(:hup) }
    wait(100ms)
    process.signal(:hup)
    expect process.wait_for_exit(10s) is not none and unsaved("play-unsaved")?.roles.size == 1
  })
}

// What can happen to an open play: the director edits it, or somebody else gets at its file.
type Happening =
  | edited
  | edited_on_a_bad_disk(Trouble)
  | replaced_by_another_play
  | cut_short
  | restored(version: Few)
  | moved_aside

type Trouble = full | first_sync_fails | second_sync_fails

// Sets the crossing to a time that it hasn't had, so that each version of the play is different.
fn lengthen_crossing(process: HostProcess, edit play: Play) {
  play.crossing += 1
  expect press(process, "t\r{clear}{play.crossing}\r")
    .contains("crossing {times.format(play.crossing)}")
}

// Where the play goes if that many have gone unsaved before it.
fn unsaved_path(count: Size) -> Text {
  if count == 0 { "show/play-unsaved.json" } else { "show/play-unsaved-{count + 1}.json" }
}

test "nobody else's play.json is saved over, and however it's left, every edit is in a file" (
  happenings: [Happening; 6],
  is_new: Bool,
  leaving: Leaving,
  earlier_count: Few,
) with scenarios {
  set_time_limit(120s)
  with_no_play(() => {
    var play = if is_new { Play {} } else { two_changes(120, :left, 200) }
    if not is_new { write_file("show/play.json", json.encode(play)) }
    earlier = List.filled_by(earlier_count % 3, unsaved_path)
    for path in earlier { write_file(path, path) }

    process = start_command("show", has_terminal: true)
    expect shows(process, play.title)
    expect screen(process).contains("play-unsaved") == not earlier.is_empty()
    if is_new { expect press(process, "\r\r").contains("0/0 cast") }

    // `versions` has what the program has read or written, and `theirs` what's there in its place.
    var versions = [read_file("show/play.json")].filter_map(text => text), theirs: Text? = none
    var is_owed_a_save = false
    for happening in happenings {
      var written: Text? = none
      match happening {
        :edited => lengthen_crossing(process, edit play)
        :edited_on_a_bad_disk(trouble) => {
          fault: scenarios.DiskFault = match trouble {
            :full => :full
            :first_sync_fails => :error_after(0)
            :second_sync_fails => :error_after(1)
          }

          set_disk_fault(fault, optional: true)
          for _ in 0..2 { lengthen_crossing(process, edit play) }
          set_disk_fault(:ok)
        }
        :replaced_by_another_play => written = json.encode(Play { title: "Lear" })
        :cut_short => written = json.encode(play).first_bytes(20)
        :restored(version) => written = versions.get(version)
        :moved_aside => {
          remove_file("show/play.json")
          theirs = none
        }
      }

      if happening is :edited | :edited_on_a_bad_disk(_) { is_owed_a_save = true }
      if written is some(text) {
        write_file("show/play.json", text)
        theirs = if versions.last() == text { none } else { text }
      }

      wait(3s)
      if theirs is not none {
        expect read_file("show/play.json") == theirs
      } else if is_owed_a_save {
        expect saved() == play
        versions.push(read_file("show/play.json") else panic("it was saved"))
        is_owed_a_save = false
      }

      expect screen(process).contains("NOT SAVED") == is_owed_a_save
    }

    exit = leave(process, leaving)
    expect exit.code == if is_owed_a_save and not leaving.is_signal { 1 } else { leaving.code }
    if theirs is not none { expect read_file("show/play.json") == theirs }

    path = unsaved_path(earlier.size)
    expect read_file(path).map(text => json.decode<Play>(text))
      == if is_owed_a_save { play } else { none }
    expect exit.lines.any(line => line.contains(path)) == is_owed_a_save
    expect not process.terminal_output().contains(`"crossing": `)
    expect earlier.all(each => read_file(each) == each)
  })
}
