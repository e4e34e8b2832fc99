// The warning, on leaving, that the saved plots aren't what `p` would save now.
import json
import server/scenarios { HostProcess, remove_file, run_command, set_disk_fault, wait, write_file }
import ../director { clear, down }
import ./machine { Leaving, exit_of, in_silence, leave, out_of_date, press, with_a_warning }
import ../main { opened, plot, with_sample, with_saved }
import ../play { Play }
import ../samples { Few, bob_goes_first }

// Books Pat for Ann and approves her lane, and then moves her change by booking Pat for Bob.
fn move_anns_change(saves_first: Bool) -> HostProcess {
  process = opened()
  expect press(process, "3\r\r2{down}a").contains("Approved Ann's lane.")
  if saves_first { expect press(process, "p").contains("Saved 4 plots") }
  expect press(process, "3{down}\r\r").contains("Ann's change moved.")
  process
}

test "quitting says that the saved plots are out of date, until they're saved" with scenarios {
  with_saved(json.encode(bob_goes_first()), () => {
    expect leave(move_anns_change(saves_first: true)) == with_a_warning
    expect plot("actor-ann")?.contains("1:40  Change") == true
    expect leave(opened()) == with_a_warning

    process = opened()
    expect press(process, "p").contains("Saved 4 plots")
    expect leave(process) == in_silence
  })
}

test "quitting says nothing if undo made the plots current, or none were saved" with scenarios {
  has_plots = each(false, true)
  with_saved(json.encode(bob_goes_first()), () => {
    process = move_anns_change(saves_first: has_plots)
    if has_plots { expect press(process, "u").contains("Undone.") }
    expect leave(process) == in_silence
  })
}

test "the warning is given even if the play can't be saved" with scenarios {
  with_sample(() => {
    process = opened()
    expect press(process, "p").contains("Saved 5 plots")
    set_disk_fault(:full)
    process.type_text("xq")
    exit = exit_of(process)
    expect exit.code == 1 and exit.lines.has(out_of_date)
  })
}

test "there's no warning if the terminal couldn't be used" with scenarios {
  with_sample(() => {
    write_file("show/plots/actor-ann.txt", "Mind the step\n")
    result = run_command("show")
    expect result.exit_code == 1 and not result.stderr.contains("out of date")
    expect leave(opened()) == with_a_warning
  })
}

test "a plot that was typed in still counts, under an old name or without its edition"
    with scenarios {
  is_renamed = each(false, true)
  with_saved(json.encode(Play { title: "King Lear", helpers: ["Pat"] }), () => {
    process = opened()
    expect press(process, "p").contains("Saved 2 plots")
    text = plot("helper-pat") else panic("it was saved")
    typed: Text = if is_renamed { text + "Mind the step\n" } else { text.first_bytes(40) }
    write_file("show/plots/helper-pat.txt", typed)
    if is_renamed { expect press(process, "4esy\r").contains("Patsy") }
    expect leave(process) == with_a_warning
  })
}

// What can come between saving the plots and quitting.
type Event =
  | saved_plots
  | saved_plots_on_a_bad_disk
  | toggled_an_approval
  | lengthened_a_crossing_that_nobody_makes
  | removed_someone
  | undid
  | reopened
  | typed_in_a_plot(Few)
  | deleted_a_plot(Few)
  | deleted_the_plots
  | copied_a_plot(Few)

const company: List<Str> = ["actor-ann", "actor-bob", "helper-pat", "helper-sam", "wardrobe"]

fn companys_plots() -> List<Text?> { company.map(name => plot(name)) }

fn undergo(edit process: HostProcess, event: Event) {
  match event {
    :saved_plots => process.type_text("p")
    :saved_plots_on_a_bad_disk => {
      set_disk_fault(:error_after(2), optional: true, checks_next_run: false)
      process.type_text("p")
    }
    :toggled_an_approval => process.type_text("2{down}{down}a")
    :lengthened_a_crossing_that_nobody_makes => process.type_text("t\r{clear}45\r")
    :removed_someone => process.type_text("4x")
    :undid => process.type_text("u")
    :reopened => {
      expect leave(process).code == 0
      process = opened()
    }
    :typed_in_a_plot(number) => {
      name = company[number % company.size]
      if plot(name) is some(text) {
        write_file("show/plots/{name}.txt", text + "Mind the step\n")
      }
    }
    :deleted_a_plot(number) => remove_file("show/plots/{company[number % company.size]}.txt")
    :deleted_the_plots => for name in company { remove_file("show/plots/{name}.txt") }
    :copied_a_plot(number) => {
      name = company[number % company.size]
      if plot(name) is some(text) { write_file("show/plots/{name}-notes.txt", text) }
    }
  }

  wait(1s)
  set_disk_fault(:ok)
}

test "however the program is left, it warns just when there are plots that p would change" (
  events: [Event; 4],
  saves_first: Bool,
  leaving: Leaving,
) with scenarios {
  set_time_limit(120s)
  with_sample(() => {
    var process = opened()
    if saves_first { undergo(edit process, :saved_plots) }
    for event in events { undergo(edit process, event) }

    before = companys_plots()
    exit = leave(process, leaving)
    expect exit.code == leaving.code
    expect companys_plots() == before

    expect press(opened(), "p").contains("in plots/.")
    were_out_of_date = before.any(text => text is not none) and companys_plots() != before
    expect if were_out_of_date { exit.lines == [out_of_date] } else { exit.lines.is_empty() }
  })
}
