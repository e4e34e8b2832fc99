// Saving the plots among all sorts of other files, on a fake disk. end_to_end/saving_plots.tests
// has what the director sees of that.
import file_details
import system { FakeDisk }
import ./play { Actor }
import ./samples { Few }

with Fs, Disk, FileInfo, FileControl = FakeDisk.new()

// "Ann!" takes the name of Ann's file, or of Ann 2's if Ann has it.
const names: List<Text> = ["Ann", "Ann!", "Ann 2", "Ann Notes"]

const file_names: List<Text> = [
  "actor-ann.txt", "actor-ann-2.txt", "actor-ann-2-2.txt", "actor-ann-notes.txt", "wardrobe.txt",
]

type Company = [Bool; 4]

type Spot =
  | top
  | middle
  | before_the_edition
  | before_the_name
  | after_the_edition
  | bottom
  | bottom_with_the_files_name

// A plot is opened, typed in, and saved under its own name or another.
type Note { source: Few, target: Few, spot: Spot }

fn sheets_of(company: Company) -> List<Sheet> {
  var actors = List<Actor>()
  for index, name in names {
    if company[index] { actors.push(Actor { name }) }
  }

  plots.sheets(Plan.new(Play { actors }))
}

fn save(sheets: [Sheet]) { expect save_plots("show", sheets).setback is none }

fn annotated(text: Str, spot: Spot, file_name: Str) -> Text {
  match spot {
    :top => "Mind the step\n{text}"
    :middle => text.replace("Backstage plot", "Mind the step")
    :before_the_edition => text.replace("Doubling the Parts", "Mind the step. Doubling the Parts")
    :before_the_name => {
      (head, name) = text.cut_last(',')
      "{head}, mind the step,{name else panic("it's signed")}"
    }
    :after_the_edition => "{text.trim_end()} Mind the step\n"
    :bottom => "{text}Mind the step\n"
    :bottom_with_the_files_name => "{text}Mind the step, {file_name}\n"
  }
}

test "saving takes a note only from a plot that said it would, and never from a copy" (
  first: Company,
  second: Company,
  notes: [Note; 2],
) {
  earlier = sheets_of(first)
  save(earlier)

  var copies = Map<Text, Text>()
  for note in notes {
    (sheet, name) = (earlier[note.source % earlier.size], file_names[note.target % file_names.size])
    text = annotated(sheet.text, note.spot, name)
    io.save("show/plots/{name}", text)
    if name == sheet.file_name {
      lines = sheet.text.lines()
      expect lines[lines.size - 2].contains("Keep notes in a copy under another name.")
      _ = copies.swap_remove(name)
    } else {
      copies[name] = text
    }
  }

  later = sheets_of(second)
  is_refused = save_plots("show", later).setback is not none
  expect is_refused == later.any(sheet => copies.has(sheet.file_name))
  for name, text in copies { expect io.read_text("show/plots/{name}") == text }
  for sheet in later.filter(sheet => not copies.has(sheet.file_name)) {
    expect io.read_text("show/plots/{sheet.file_name}") == sheet.text
  }

  for name in files_in("show/plots").keys() {
    expect copies.has(name) or later.any(sheet => sheet.file_name == name)
  }
}

test "the plot of someone who has left is out of date and is moved, wherever a note is in it" {
  (earlier, later) = (sheets_of([true, false, true, false]), sheets_of([false, false, true, false]))
  save(later)
  text = annotated(earlier[0].text, each(Spot.all), "actor-ann.txt")
  io.save("show/plots/actor-ann.txt", text)
  io.save("show/plots/actor-ann-notes.txt", text)
  expect has_outdated_plots("show", later)

  save(later)
  expect not io.exists("show/plots/actor-ann.txt") and not has_outdated_plots("show", later)
  expect io.read_text("show/plots/actor-ann-notes.txt") == text
}

test "a plot that's cut short anywhere is out of date, and isn't taken for a copy" {
  sheets = sheets_of([true, false, false, false])
  io.make_folders("show/plots")
  io.save("show/plots/actor-ann.txt", sheets[0].text.first_bytes(each(0..sheets[0].text.size)))
  expect has_outdated_plots("show", sheets)

  save(sheets)
  expect has_plots("show", sheets) and not has_outdated_plots("show", sheets)
}

// What's done to a plot before it's saved under some name.
type Handling = untouched | signed_with_its_name | cut_short(u8) | reworded | in_utf16

type Filing { source: Few, target: Few, handling: Handling, is_in_old: Bool }

// Somebody leaves files in plots/, the company changes, and p is pressed on a disk that may fail.
type Round { filings: [Filing; 3], company: Company, failing_change: u8? }

// Returns the file, and the name that its edition line gives, if that can be read.
fn handled(sheet: Sheet, handling: Handling, name: Str, note: Str) -> (List<u8>, Text?) {
  text = "{note}\n{sheet.text}"
  match handling {
    :untouched => (text.into_bytes(), sheet.file_name)
    :signed_with_its_name => (text.replace(sheet.file_name, name).into_bytes(), name)
    :cut_short(size) => (text.first_bytes(min(note.size + size, text.size - 2)).bytes, none)
    :reworded => (text.replace("edition", "copy").into_bytes(), none)
    :in_utf16 => (samples.utf16(text), none)
  }
}

fn files_in(folder: Path) -> Map<Text, List<u8>> {
  entries = io.list(folder) catch io.Error { reason: :missing, .. } { [] }
  files = entries.filter(entry => entry.stat.kind is :file)
  Map.of_pairs(files.map(file => (file.name, io.read("{folder}/{file.name}"))))
}

test "saving destroys no file but a plot that it replaces, whose edition line names that file" (
  rounds: [Round; 3],
) {
  set_time_limit(120s)
  sources = sheets_of([true; 4])
  var signed = Map<List<u8>, Text?>()
  for number, round in rounds {
    for index, filing in round.filings {
      name = file_names[filing.target % file_names.size]
      source = sources[filing.source % sources.size]
      (contents, signature) = handled(source, filing.handling, name, "Note {number}.{index}")
      signed[contents] = signature
      Fs.write_file("show/plots/{if filing.is_in_old { "old/" } else { "" }}{name}", contents)
    }

    sheets = sheets_of(round.company)
    for sheet in sheets { signed[copy sheet.text.bytes] = sheet.file_name }
    (before, old_before) = (files_in("show/plots"), files_in("show/plots/old"))
    if round.failing_change is some(count) { Fs.failing_changes = [Int(count) % 32] }
    report = save_plots("show", sheets)
    Fs.failing_changes = []

    (after, old_after) = (files_in("show/plots"), files_in("show/plots/old"))
    expect old_before.all((name, contents) => old_after.get(name) == contents)
    arrived = old_after.filter_map((name, contents) => {
      if old_before.has(name) { none } else { copy contents }
    })

    // A move whose sync fails isn't counted, though the file may have gone.
    expect report.moved <= arrived.size <= report.moved + report.stuck.size
    expect report.stuck.is_empty() or round.failing_change is not none

    for name, contents in before {
      is_own = signed.get(contents) == some(some(name))
      if is_own and sheets.any(sheet => sheet.file_name == name) {
        expect after.has(name) and not arrived.has(contents)
      } else {
        expect (after.get(name) == contents) != arrived.has(contents)
      }
    }
  }
}

test "a link with a plot's name is neither moved nor saved through" {
  Fs.write_file("show/plots/notes.txt", "Mind the step\n")
  file_details.make_symlink("notes.txt", "show/plots/wardrobe.txt")
  expect save_plots("show", sheets_of([false; 4])).setback
    is some(:error(io.Error { reason: :denied, .. }))
  expect io.read_text("show/plots/wardrobe.txt") == "Mind the step\n"
  expect not io.exists("show/plots/old")
}
