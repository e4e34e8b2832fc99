// These tests run the real main on a simulated machine, where waiting takes no time.
import json
import server/scenarios {
  HostProcess, power_loss, read_file, read_file_bytes, remove_file, run_command, set_disk_fault,
  start_command, wait, write_file,
}
import ./director { notice_on }
import ./machine { Exit, Leaving, exit_of, leave, leave_full_screen, press, screen, shows }
import ./play { Play }
import ./samples {
  Few, bob_goes_first, first_scene, pat_crosses, queen_and_maid, second_scene, two_changes,
}
import ./times

fn with_saved(contents: Str, scene: fn()) {
  scenarios.run(main, autostart: false, files: [("show/play.json", contents)], scene)
}

fn with_sample(scene: fn()) { with_saved(json.encode(two_changes(120, :left, 200)), scene) }

// Ann has the time to fetch the Queen's costume.
fn with_queen(scene: fn()) {
  with_saved(json.encode(queen_and_maid((480, :right))), scene)
}

fn opened(showing: Str = "King") -> HostProcess {
  process = start_command("show", has_terminal: true)
  expect shows(process, showing)
  process
}

fn saved() -> Play {
  json.decode<Play>(read_file("show/play.json") else panic("it's missing"))
}

test "a new play asks for its title and crossing, and is there the next time" with scenarios {
  scenarios.run(main, autostart: false, () => {
    first = start_command("show", has_terminal: true)
    expect shows(first, "Backstage crossing")
    first.type_text("\x15Lear\r\x1545\rq")
    expect first.wait_for_exit(5s) == 0
    expect saved() == Play { title: "Lear", crossing: 45 }
    expect shows(start_command("show", has_terminal: true), "Lear")
  })
}

test "an edit that's on the screen survives Ctrl-C, a signal or a power cut" with scenarios {
  ending = each(0..3)
  with_sample(() => {
    process = opened()
    expect press(process, "x").contains("Removed King")
    match ending {
      0 => process.type_text("\x03")
      1 => process.signal(:hup)
      else => power_loss()
    }

    if ending == 0 { expect process.wait_for_exit(5s) == 130 }
    wait(10s)
    expect saved().roles.size == 3
    if ending < 2 { expect process.terminal_output().contains(leave_full_screen) }
  })
}

test "whatever fails during a save, the play is the old one or the new one" with scenarios {
  with_sample(() => {
    before = saved()
    process = opened()
    simulate(() => {
      process.type_text("xq")
      _ = process.wait_for_exit(1m)
    })

    expect saved() == before or saved() == Play { ..before, roles: before.roles[1..] }
  })
}

test "a save that fails is shown, and tried again" with scenarios {
  with_sample(() => {
    process = opened()
    set_disk_fault(:full)
    expect press(process, "x").contains("NOT SAVED")
    set_disk_fault(:ok)
    wait(3s)
    expect saved().roles.size == 3 and not shows(process, "NOT SAVED")
  })
}

test "a play that can't be saved in any file is printed at the end" with scenarios {
  with_sample(() => {
    process = opened()
    set_disk_fault(:full)
    process.type_text("xq")
    expect process.wait_for_exit(5s) == 1
    expect process.terminal_output().contains(`"name": "Queen"`) and saved().roles.size == 4
  })
}

test "a second copy is kept out until the first has gone" with scenarios {
  with_sample(() => {
    first = opened()
    second = start_command("show", has_terminal: true)
    expect second.wait_for_exit(5s) == 1 and shows(second, "open in another terminal")
    first.signal(:kill)
    _ = first.wait_for_exit(5s)
    _ = opened()
  })
}

test "a play that's changed by something else while it's open isn't saved over" with scenarios {
  with_sample(() => {
    process = opened()
    theirs = json.encode(Play { ..saved(), title: "Retitled at home" })
    write_file("show/play.json", theirs)
    expect press(process, "x").contains("Removed King")
    expect read_file("show/play.json") == theirs and shows(process, "NOT SAVED")
  })
}

// What can happen to an open play: the director edits it, or somebody else gets at its file.
type Happening =
  | edited
  | edited_on_a_bad_disk(Trouble)
  | replaced_by_another_play
  | cut_short
  | restored(version: Few)
  | moved_aside

type Trouble = full | first_sync_fails | second_sync_fails

// Sets the crossing to a time that it hasn't had, so that each version of the play is different.
fn lengthen_crossing(process: HostProcess, edit play: Play) {
  play.crossing += 1
  expect press(process, "t\r\x15{play.crossing}\r")
    .contains("crossing {times.format(play.crossing)}")
}

// Where the play goes if that many have gone unsaved before it.
fn unsaved_path(count: Size) -> Text {
  if count == 0 { "show/play-unsaved.json" } else { "show/play-unsaved-{count + 1}.json" }
}

test "nobody else's play.json is saved over, and however it's left, every edit is in a file" (
  happenings: [Happening; 6],
  is_new: Bool,
  leaving: Leaving,
  earlier_count: Few,
) with scenarios {
  set_time_limit(120s)
  scenarios.run(main, autostart: false, () => {
    var play = if is_new { Play {} } else { two_changes(120, :left, 200) }
    if not is_new { write_file("show/play.json", json.encode(play)) }
    earlier = List.filled_by(earlier_count % 3, unsaved_path)
    for path in earlier { write_file(path, path) }

    process = start_command("show", has_terminal: true)
    expect shows(process, play.title)
    expect screen(process).contains("play-unsaved") == not earlier.is_empty()
    if is_new { expect press(process, "\r\r").contains("0/0 cast") }

    // `versions` has what the program has read or written, and `theirs` what's there in its place.
    var versions = [read_file("show/play.json")].filter_map(text => text), theirs: Text? = none
    var is_owed_a_save = false
    for happening in happenings {
      var written: Text? = none
      match happening {
        :edited => lengthen_crossing(process, edit play)
        :edited_on_a_bad_disk(trouble) => {
          fault: scenarios.DiskFault = match trouble {
            :full => :full
            :first_sync_fails => :error_after(0)
            :second_sync_fails => :error_after(1)
          }

          set_disk_fault(fault, optional: true)
          for _ in 0..2 { lengthen_crossing(process, edit play) }
          set_disk_fault(:ok)
        }
        :replaced_by_another_play => written = json.encode(Play { title: "Lear" })
        :cut_short => written = json.encode(play).first_bytes(20)
        :restored(version) => written = versions.get(version)
        :moved_aside => {
          remove_file("show/play.json")
          theirs = none
        }
      }

      if happening is :edited | :edited_on_a_bad_disk(_) { is_owed_a_save = true }
      if written is some(text) {
        write_file("show/play.json", text)
        theirs = if versions.last() == text { none } else { text }
      }

      wait(3s)
      if theirs is not none {
        expect read_file("show/play.json") == theirs
      } else if is_owed_a_save {
        expect saved() == play
        versions.push(read_file("show/play.json") else panic("it was saved"))
        is_owed_a_save = false
      }

      expect screen(process).contains("NOT SAVED") == is_owed_a_save
    }

    exit = leave(process, leaving)
    expect exit.code == if is_owed_a_save and not leaving.is_signal { 1 } else { leaving.code }
    if theirs is not none { expect read_file("show/play.json") == theirs }

    path = unsaved_path(earlier.size)
    expect read_file(path).map(text => json.decode<Play>(text))
      == if is_owed_a_save { play } else { none }
    expect exit.lines.any(line => line.contains(path)) == is_owed_a_save
    expect not process.terminal_output().contains(`"crossing": `)
    expect earlier.all(each => read_file(each) == each)
  })
}

test "an approval that was written into the file by hand counts only if it's true" with scenarios {
  var play = two_changes(50, :left, 200)
  for edit actor in play.actors { actor.is_approved = true }
  with_saved(json.encode(play), () => { expect shows(opened(), "No longer approved: Ann.") })
}

test "a file that isn't a play is refused and left alone" with scenarios {
  contents = each(
    "shopping list",
    `{"crossing":-1}`,
    `{"from_a_newer_version":1}`,
    `{"actors":[{"name":"Ann"},{"name":"ann"}]}`,
  )
  with_saved(contents, () => {
    process = start_command("show", has_terminal: true)
    expect process.wait_for_exit(5s) == 1 and shows(process, "play.json isn't a valid play")
    expect read_file("show/play.json") == contents
  })
}

test "it says so if there's no terminal" with scenarios {
  with_sample(() => {
    result = run_command("show")
    expect result.exit_code == 1 and result.stderr.contains("can't use the terminal")
  })
}

fn plot(name: Str) -> Text? { read_file("show/plots/{name}.txt") }

test "p saves a plot for everyone, and the screen knows whether they're current" with scenarios {
  with_sample(() => {
    first = opened()
    expect press(first, "3b2\x1b[Bap").contains("Saved 5 plots in plots/. 1 lane isn't approved.")
    expect plot("actor-ann")?.contains("APPROVED") == true
    expect plot("actor-bob")?.contains("DRAFT") == true
    expect plot("helper-pat")?.contains("APPROVED\n\n    1:40  DRESS Ann") == true
    expect plot("wardrobe")?.contains("DRAFT") == true
    expect plot("helper-sam")?.contains("No changes.") == true
    expect leave(first).code == 0

    second = opened()
    expect shows(second, "plots saved")
    expect press(second, "x1").contains("p saves plots")
    expect press(second, "u1").contains("plots saved")
  })
}

test "the plot of someone who has left is moved, and other files aren't" with scenarios {
  with_sample(() => {
    process = opened()
    expect press(process, "p").contains("Saved 5 plots")
    write_file("show/plots/actor-ann copy.txt", plot("actor-ann") else panic("it was saved"))
    write_file("show/plots/actor-notes.txt", "Bring safety pins.")

    expect press(process, "4xp")
      .contains("Saved 4 plots in plots/. 1 lane isn't approved. 2 roles aren't cast.")
    expect plot("actor-ann") is none
    expect plot("actor-ann copy") is not none and plot("actor-notes") is not none
  })
}

test "plots that can't be saved aren't called saved" with scenarios {
  with_sample(() => {
    process = opened()
    set_disk_fault(:full)
    expect press(process, "p").contains("The plots weren't all saved")
    expect press(process, "1").contains("p saves plots")
  })
}

const out_of_date = "doubling: the saved plots are out of date. Open the play, and p saves them."

const in_silence = Exit { code: 0 }
const with_a_warning = Exit { code: 0, lines: [out_of_date] }

// Books Pat for Ann and approves her lane, and then moves her change by booking Pat for Bob.
fn move_anns_change(saves_first: Bool) -> HostProcess {
  process = opened()
  expect press(process, "3\r\r2\x1b[Ba").contains("Approved Ann's lane.")
  if saves_first { expect press(process, "p").contains("Saved 4 plots") }
  expect press(process, "3\x1b[B\r\r").contains("Ann's change moved.")
  process
}

test "quitting says that the saved plots are out of date, until they're saved" with scenarios {
  with_saved(json.encode(bob_goes_first()), () => {
    expect leave(move_anns_change(saves_first: true)) == with_a_warning
    expect plot("actor-ann")?.contains("1:40  Change") == true
    expect leave(opened()) == with_a_warning

    process = opened()
    expect press(process, "p").contains("Saved 4 plots")
    expect leave(process) == in_silence
  })
}

test "quitting says nothing if undo made the plots current, or none were saved" with scenarios {
  has_plots = each(false, true)
  with_saved(json.encode(bob_goes_first()), () => {
    process = move_anns_change(saves_first: has_plots)
    if has_plots { expect press(process, "u").contains("Undone.") }
    expect leave(process) == in_silence
  })
}

// What can come between saving the plots and quitting.
type Event =
  | saved_plots
  | saved_plots_on_a_bad_disk
  | toggled_an_approval
  | lengthened_a_crossing_that_nobody_makes
  | removed_someone
  | undid
  | reopened
  | typed_in_a_plot(Few)
  | deleted_a_plot(Few)
  | deleted_the_plots
  | copied_a_plot(Few)

const company: List<Str> = ["actor-ann", "actor-bob", "helper-pat", "helper-sam", "wardrobe"]

fn companys_plots() -> List<Text?> { company.map(name => plot(name)) }

fn undergo(edit process: HostProcess, event: Event) {
  match event {
    :saved_plots => process.type_text("p")
    :saved_plots_on_a_bad_disk => {
      set_disk_fault(:error_after(2), optional: true, checks_next_run: false)
      process.type_text("p")
    }
    :toggled_an_approval => process.type_text("2\x1b[B\x1b[Ba")
    :lengthened_a_crossing_that_nobody_makes => process.type_text("t\r\x1545\r")
    :removed_someone => process.type_text("4x")
    :undid => process.type_text("u")
    :reopened => {
      expect leave(process).code == 0
      process = opened()
    }
    :typed_in_a_plot(number) => {
      name = company[number % company.size]
      if plot(name) is some(text) {
        write_file("show/plots/{name}.txt", text + "Mind the step\n")
      }
    }
    :deleted_a_plot(number) => remove_file("show/plots/{company[number % company.size]}.txt")
    :deleted_the_plots => for name in company { remove_file("show/plots/{name}.txt") }
    :copied_a_plot(number) => {
      name = company[number % company.size]
      if plot(name) is some(text) { write_file("show/plots/{name}-notes.txt", text) }
    }
  }

  wait(1s)
  set_disk_fault(:ok)
}

test "however the program is left, it warns just when there are plots that p would change" (
  events: [Event; 4],
  saves_first: Bool,
  leaving: Leaving,
) with scenarios {
  set_time_limit(120s)
  with_sample(() => {
    var process = opened()
    if saves_first { undergo(edit process, :saved_plots) }
    for event in events { undergo(edit process, event) }

    before = companys_plots()
    exit = leave(process, leaving)
    expect exit.code == leaving.code
    expect companys_plots() == before

    expect press(opened(), "p").contains("in plots/.")
    were_out_of_date = before.any(text => text is not none) and companys_plots() != before
    expect if were_out_of_date { exit.lines == [out_of_date] } else { exit.lines.is_empty() }
  })
}

test "the warning is given even if the play can't be saved" with scenarios {
  with_sample(() => {
    process = opened()
    expect press(process, "p").contains("Saved 5 plots")
    set_disk_fault(:full)
    process.type_text("xq")
    exit = exit_of(process)
    expect exit.code == 1 and exit.lines.has(out_of_date)
  })
}

test "a plot that was typed in still counts, under an old name or without its edition"
    with scenarios {
  is_renamed = each(false, true)
  with_saved(json.encode(Play { title: "King Lear", helpers: ["Pat"] }), () => {
    process = opened()
    expect press(process, "p").contains("Saved 2 plots")
    text = plot("helper-pat") else panic("it was saved")
    typed: Text = if is_renamed { text + "Mind the step\n" } else { text.first_bytes(40) }
    write_file("show/plots/helper-pat.txt", typed)
    if is_renamed { expect press(process, "4esy\r").contains("Patsy") }
    expect leave(process) == with_a_warning
  })
}

test "each plot says to keep notes in a copy, and a copy keeps them" with scenarios {
  with_saved(json.encode(pat_crosses(180)), () => {
    process = opened()
    expect press(process, "p").contains("Saved 4 plots")
    for name in ["actor-ann", "actor-bob", "helper-pat", "wardrobe"] {
      expect plot(name)?.contains("""
        Saving the plots replaces this file. Keep notes in a copy under another name.
        Doubling the Parts, edition
        """)
        == true
    }

    notes = (plot("actor-ann") else panic("it was saved")) + "Mind the step\n"
    write_file("show/plots/actor-ann-notes.txt", notes)
    process.type_text("p")
    expect leave(process) == in_silence and plot("actor-ann-notes") == notes
  })
}

test "a copy isn't saved over when somebody's plot comes to need its name" with scenarios {
  with_sample(() => {
    process = opened()
    expect press(process, "p").contains("Saved 5 plots")
    notes = "Mind the step\n" + (plot("actor-ann") else panic("it was saved"))
    write_file("show/plots/actor-anna.txt", notes)

    expect press(process, "4ea\r").contains("Backstage plot for Anna")
    expect press(process, "p")
      .contains("The plots weren't all saved: actor-anna.txt is a copy of another plot")
    expect plot("actor-anna") == notes
    expect leave(process) == with_a_warning

    remove_file("show/plots/actor-anna.txt")
    expect press(opened(), "p").contains("Saved 5 plots")
  })
}

test "a shift that's undone and redone is there when the play is next opened" with scenarios {
  with_saved(json.encode(queen_and_maid((330, :right))), () => {
    process = start_command("show", has_terminal: true)
    expect press(process, "3b2\x1b[Ba").contains("Approved Ann's lane.")
    before = saved()
    expect press(process, "s4:00\r1:30\r").contains("3 cues and 1 booking moved 1:30 later.")
    expect press(process, "u").contains("Undone.")
    expect saved() == before
    expect press(process, "U").contains("Redone.")
    expect leave(process).code == 0

    again = start_command("show", has_terminal: true)
    expect shows(again, "11:30 L") and shows(again, "1/1 approved")
    expect second_scene(saved(), "Queen").help?.start == 390
  })
}

test "a long scene in the example keeps its approvals, and puts its plots out of date"
    with scenarios {
  with_saved(samples.hamlet_json.utf8_lossy(), () => {
    process = start_command("show", has_terminal: true)
    expect press(process, "3b2" + "\x1b[Ba".repeat(9) + "p").contains("1 lane isn't approved.")
    before = saved()
    expect press(process, "s12:00\r2:00\r").contains("155 cues and 2 bookings moved 2:00 later.")
    expect leave(process) == with_a_warning

    after = saved()
    expect after.actors == before.actors and after.actors.count(actor => actor.is_approved) == 8
    jobs = after.booked().filter_map(id => {
      (help, role) = (try after.booking(id), after.roles[id.place.role])
      who = if id.kind is :change { try role.actor } else { role.name }
      (help.start, "{times.format(help.start)} {help.helper} {id.kind.name} {who}")
    })

    expect jobs.sorted().map(job => job.1) == [
      "5:10 Pat change Walt",
      "6:00 Pat change Cleo",
      "6:30 Pat change Otto",
      "1:05:45 Pat delivery Guildenstern",
      "1:07:00 Pat change Otto",
    ]
  })
}

// A terminal sends Alt and a key as Esc and that key.
fn alt(key: Str) -> Text { "\x1b{key}" }

test "a name can be corrected with Alt-Backspace, and only Esc alone closes its form"
    with scenarios {
  with_queen(() => {
    (process, before) = (opened("Queen"), saved())
    typed = press(process, "nFifth{alt("\x7f")}Sixth")
    expect saved() == before and typed.contains("New role") and typed.contains(" Sixth")
    for key in ["b", "x", "q", "\r"] { expect press(process, alt(key)).contains("New role") }

    expect not press(process, "\x1b").contains("New role")
    for key in ["x", "q"] { _ = press(process, alt(key)) }
    expect process.exit_code() is none and saved() == before
  })
}

// Every key, as a terminal sends it with Alt held. Those for moving about have two forms.
fn keys_with_alt() -> List<Text> {
  var keys = List.filled_by(128, code => alt("{Char(u8(code))}"))
  keys.push(alt("é"))
  for end in ["A", "B", "C", "D", "F", "H", "Z"] { keys += [alt("\x1b[{end}"), "\x1b[1;3{end}"] }
  for code in 2..=6 { keys += [alt("\x1b[{code}~"), "\x1b[{code};3~"] }
  keys
}

test "wherever it's pressed, a key with Alt does nothing but edit a form's line" with scenarios {
  set_time_limit(120s)
  (keys, sign) = each(
    ("1", "Queen"),
    ("2\x1b[B", "approve"),
    ("2\x1b[B\r", "Moving Queen"),
    ("3", "book all"),
    ("3\r", "Who dresses"),
    ("4", "Backstage plot"),
    ("?", "Keys (Esc closes)"),
    ("2nDi", "New actor"),
    ("s4:00\r1:30", "Shift the later cues"),
  )

  with_queen(() => {
    process = opened("Queen")
    _ = press(process, "t!\r\r")
    (before, shown) = (saved(), press(process, keys))
    expect shown.contains(sign)
    for key in keys_with_alt() {
      now = press(process, key)
      expect saved() == before and process.exit_code() is none and now.contains(sign)
      expect now == shown or shown.contains("Esc cancels")
    }
  })
}

fn anns_plot() -> Text { plot("actor-ann") else panic("it was saved") }

test "a copy whose edition line has come to name it goes to plots/old/" with scenarios {
  with_queen(() => {
    process = opened("Queen")
    expect press(process, "p").contains("Saved 3 plots")
    understudys = anns_plot().replace("Ann", "Di").replace("ann", "di")
    for note in ["Mind the step\n", "Bring pins\n"] {
      write_file("show/plots/actor-di.txt", understudys + note)
      notice = notice_on(press(process, "p"))
      expect plot("old/actor-di") == understudys + "Mind the step\n" and plot("actor-di") is none
      expect notice.contains("Moved 1 file to plots/old/.")
    }

    expect plot("old/actor-di-2") == understudys + "Bring pins\n"
    expect leave(process) == in_silence
  })
}

test "a note in a plot is saved over, and a plot under an old name goes to plots/old/"
    with scenarios {
  with_queen(() => {
    process = opened("Queen")
    expect press(process, "p").contains("Saved 3 plots")
    original = anns_plot()
    write_file("show/plots/actor-ann.txt", original.replace("Start as", "Mind the step\nStart as"))
    expect not notice_on(press(process, "p")).contains("plots/old/")
    expect anns_plot() == original and plot("old/actor-ann") is none

    expect notice_on(press(process, "4ea\rp")).contains("Moved 1 file to plots/old/.")
    expect plot("old/actor-ann") == original and plot("actor-ann") is none
  })
}

test "a plot that can't be moved stays, and is still out of date" with scenarios {
  with_queen(() => {
    process = opened("Queen")
    expect press(process, "p").contains("Saved 3 plots")
    original = anns_plot()
    write_file("show/plots/old", "Not a folder")

    notice = notice_on(press(process, "4ea\rp"))
    expect anns_plot() == original and plot("actor-anna") is not none
    expect notice.contains("actor-ann.txt couldn't be moved to plots/old/")
    expect notice_on(press(process, "1")).contains("p saves plots")
      and leave(process) == with_a_warning
  })
}

test "a file with no edition line goes to plots/old/ when somebody's plot needs its name"
    with scenarios {
  is_utf16 = each(false, true)
  with_queen(() => {
    process = opened("Queen")
    expect press(process, "p").contains("Saved 3 plots")
    noted = (anns_plot().cut_text("Saving the plots").0) + "Mind the step\n"
    notes = if is_utf16 {
      samples.utf16(anns_plot() + "Mind the step\n")
    } else {
      noted.into_bytes()
    }

    write_file("show/plots/actor-di.txt", notes)

    notice = notice_on(press(process, "4nDi\rp"))
    expect read_file_bytes("show/plots/old/actor-di.txt") == notes
    expect plot("actor-di")?.contains("Backstage plot for Di") == true
    expect notice.contains("Saved 4 plots") and notice.contains("Moved 1 file to plots/old/.")
    expect leave(process) == in_silence
  })
}

test "a file with no edition line that can't be moved isn't saved over" with scenarios {
  with_queen(() => {
    process = opened("Queen")
    write_file("show/plots/actor-ann.txt", "Mind the step\n")
    write_file("show/plots/old", "Not a folder")

    notice = notice_on(press(process, "p"))
    expect plot("actor-ann") == "Mind the step\n" and plot("wardrobe") is not none
    expect notice.contains("The plots weren't all saved")
    expect notice.contains("actor-ann.txt couldn't be moved to plots/old/")
    expect leave(process) == with_a_warning
  })
}

// Returns what something else has put in play.json.
fn retitle_from_outside(title: Str) -> Text {
  theirs = json.encode(Play { ..saved(), title })
  write_file("show/play.json", theirs)
  theirs
}

fn unsaved(name: Str) -> Play? { json.decode<Play>(try read_file("show/{name}.json")) }

test "edits that can't be saved are written beside play.json, and each opening says so"
    with scenarios {
  with_queen(() => {
    first = opened("Queen")
    theirs = retitle_from_outside("Retitled at home")
    expect press(first, "s4:00\r1:30\r").contains("NOT SAVED")
    expect leave(first, :by_sighup).code == 129 and read_file("show/play.json") == theirs
    shifted = unsaved("play-unsaved")
    expect shifted is some(play) and first_scene(play, "Maid").exit.time == 390

    second = opened("play-unsaved.json")
    _ = retitle_from_outside("Retitled again")
    second.type_text("xq")
    exit = exit_of(second)
    expect exit.code == 1 and exit.lines.size == 1 and exit.lines[0].contains("play-unsaved-2.json")
    expect unsaved("play-unsaved") == shifted and unsaved("play-unsaved-2")?.roles.size == 1

    write_file("show/play.json", read_file("show/play-unsaved.json") else panic("it's there"))
    remove_file("show/play-unsaved.json")
    third = opened("play-unsaved-2.json")
    expect press(third, "\x1b[B").contains("6:30 R")
  })
}

test "the play is saved as usual if play.json is moved aside just before quitting" with scenarios {
  with_queen(() => {
    process = opened("Queen")
    _ = retitle_from_outside("Retitled at home")
    expect press(process, "x").contains("NOT SAVED")
    remove_file("show/play.json")
    expect leave(process) == in_silence
    expect saved().roles.size == 1 and unsaved("play-unsaved") is none
  })
}

test "the unsaved edits are named even if play.json is damaged or gone" with scenarios {
  is_gone = each(false, true)
  with_saved("shopping list", () => {
    write_file("show/play-unsaved.json", json.encode(Play {}))
    if is_gone { remove_file("show/play.json") }
    _ = opened("play-unsaved.json")
  })
}

test "a terminal that's closed during the last try at saving doesn't cut it short" with scenarios {
  quits_first = each(false, true)
  with_queen(() => {
    process = opened("Queen")
    _ = retitle_from_outside("Retitled at home")
    expect press(process, "x").contains("NOT SAVED")
    set_disk_fault(:slow(1s))
    if quits_first { process.type_text("q") } else { process.signal(:hup) }
    wait(100ms)
    process.signal(:hup)
    expect process.wait_for_exit(10s) is not none and unsaved("play-unsaved")?.roles.size == 1
  })
}
