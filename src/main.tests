// Starting the real main on a simulated machine, and opening a play. The tests in end_to_end/ go on
// from there, with these helpers.
import json
import server/scenarios {
  HostProcess, read_file, remove_file, run_command, start_command, write_file,
}
import ./director { clear, down, notice_on }
import ./end_to_end/machine { press, screen, shows }
import ./play { Play }
import ./samples { queen_and_maid, two_changes }

pub fn with_no_play(scene: fn()) { scenarios.run(main, autostart: false, scene) }

pub fn with_saved(contents: Str, scene: fn()) {
  scenarios.run(main, autostart: false, files: [("show/play.json", contents)], scene)
}

pub fn with_sample(scene: fn()) { with_saved(json.encode(two_changes(120, :left, 200)), scene) }

// Ann has the time to fetch the Queen's costume.
pub fn with_queen(scene: fn()) {
  with_saved(json.encode(queen_and_maid((480, :right))), scene)
}

pub fn opened(showing: Str = "King") -> HostProcess {
  process = start_command("show", has_terminal: true)
  expect shows(process, showing)
  process
}

pub fn saved() -> Play {
  json.decode<Play>(read_file("show/play.json") else panic("it's missing"))
}

pub fn plot(name: Str) -> Text? { read_file("show/plots/{name}.txt") }

test "a new play asks for its title and crossing, and is there the next time" with scenarios {
  with_no_play(() => {
    first = start_command("show", has_terminal: true)
    expect shows(first, "Backstage crossing")
    first.type_text("{clear}Lear\r{clear}45\rq")
    expect first.wait_for_exit(5s) == 0
    expect saved() == Play { title: "Lear", crossing: 45 }
    expect shows(start_command("show", has_terminal: true), "Lear")
  })
}

test "a second copy is kept out until the first has gone" with scenarios {
  with_sample(() => {
    first = opened()
    second = start_command("show", has_terminal: true)
    expect second.wait_for_exit(5s) == 1 and shows(second, "open in another terminal")
    first.signal(:kill)
    _ = first.wait_for_exit(5s)
    _ = opened()
  })
}

test "an approval that was written into the file by hand counts only if it's true" with scenarios {
  var play = two_changes(50, :left, 200)
  for edit actor in play.actors { actor.is_approved = true }
  with_saved(json.encode(play), () => { expect shows(opened(), "No longer approved: Ann.") })
}

test "opening names the unsaved edits and then what didn't hold, until the next key"
    with scenarios {
  var play = queen_and_maid((330, :right))
  play.actors[0].is_approved = true
  with_saved(json.encode(play), () => {
    write_file("show/play-unsaved.json", json.encode(Play {}))
    process = opened("Queen")
    expect notice_on(screen(process))
      == "Edits that couldn't be saved are in play-unsaved.json. No longer approved: Ann."
    expect notice_on(press(process, down)).starts_with("2/2 cast · 0/1 approved")
  })
}

test "a file that isn't a play is refused and left alone" with scenarios {
  contents = each(
    "shopping list",
    `{"crossing":-1}`,
    `{"from_a_newer_version":1}`,
    `{"actors":[{"name":"Ann"},{"name":"ann"}]}`,
  )
  with_saved(contents, () => {
    process = start_command("show", has_terminal: true)
    expect process.wait_for_exit(5s) == 1 and shows(process, "play.json isn't a valid play")
    expect read_file("show/play.json") == contents
  })
}

test "it says so if there's no terminal" with scenarios {
  with_sample(() => {
    result = run_command("show")
    expect result.exit_code == 1 and result.stderr.contains("can't use the terminal")
  })
}

test "the unsaved edits are named even if play.json is damaged or gone" with scenarios {
  is_gone = each(false, true)
  with_saved("shopping list", () => {
    write_file("show/play-unsaved.json", json.encode(Play {}))
    if is_gone { remove_file("show/play.json") }
    _ = opened("play-unsaved.json")
  })
}
