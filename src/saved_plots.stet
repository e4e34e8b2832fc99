// The files in plots/ and plots/old/.
part of folder

// What a file in plots/ is, going by its edition line. A plot's names that very file, and a copy's
// names another. An unsigned file has none that can be read.
type FileKind = plot | copy_of_a_plot | unsigned

// Why the plots weren't all saved. A file that's in the way costs one plot, and an error all the
// rest.
pub type Setback = copy_in_the_way(Text) | unsigned_in_the_way(Text) | error(io.Error)

// What came of saving the plots. `moved` files went to plots/old/, and the `stuck` ones couldn't.
// Of several setbacks, or several reasons for being stuck, this has the last.
pub data PlotsReport {
  setback: Setback? = none,
  moved: Size = 0,
  stuck: List<Text> = [],
  why_stuck: Text = "",
}

pub fn PlotsReport.leaves_plots_current(self) -> Bool { @setback is none and @stuck.is_empty() }

// Returns whether plots/ holds just these sheets, apart from files that aren't this program's.
pub fn has_plots(folder: Path, sheets: [Sheet]) -> Bool {
  for sheet in sheets {
    saved = io.read("{folder}/plots/{sheet.file_name}") catch io.Error { reason: :missing, .. } {
      return false
    }

    if saved != sheet.text.bytes { return false }
  }

  leftover_plots(folder, sheets).is_empty()
}

// Returns whether plots/ holds any plots, and they aren't just these sheets.
pub fn has_outdated_plots(folder: Path, sheets: [Sheet]) -> Bool {
  has_any = files_named_like_plots(folder).any(name => match kind_of(folder, name) {
    :plot => true
    :copy_of_a_plot => false
    :unsigned => has_sheet_named(sheets, name)
  })

  has_any and not has_plots(folder, sheets)
}

// The plots of people who have left or been renamed go to plots/old/, so that nobody works from
// one.
pub fn save_plots(folder: Path, sheets: [Sheet]) -> PlotsReport {
  var report = PlotsReport {}
  {
    io.make_folders("{folder}/plots")
    for name in leftover_plots(folder, sheets) { _ = move_to_old(folder, name, edit report) }
    for sheet in sheets { save_plot(folder, sheet, edit report) }
  } catch e {
    report.setback = :error(e)
  }

  report
}

// Only a plot is saved over. A copy stays where it is, and an unsigned file has to be moved first.
fn save_plot(folder: Path, sheet: Sheet, edit report: PlotsReport) {
  name = sheet.file_name
  path: Path = "{folder}/plots/{name}"
  found: FileKind? = kind_of(folder, name) catch io.Error { reason: :missing, .. } { none }
  if found == :copy_of_a_plot {
    report.setback = :copy_in_the_way(name)
    return
  }

  // A link is left for the save to refuse.
  must_move = found == :unsigned and io.stat_no_follow(path)?.kind != :link
  if must_move and not move_to_old(folder, name, edit report) {
    report.setback = :unsigned_in_the_way(name)
    return
  }

  io.save(path, sheet.text)
}

// Returns false if the file couldn't be moved.
fn move_to_old(folder: Path, name: Str, edit report: PlotsReport) -> Bool {
  {
    io.make_folders("{folder}/plots/old")
    _ = under_free_name(name.trim_suffix(".txt"), "txt", free => {
      io.rename_new("{folder}/plots/{name}", "{folder}/plots/old/{free}")
    })
  } catch e {
    report.stuck.push(name)
    report.why_stuck = "{e.reason}"
    return false
  }

  report.moved += 1
  true
}

// Returns the plots that are nobody's now.
fn leftover_plots(folder: Path, sheets: [Sheet]) -> List<Text> {
  files_named_like_plots(folder).filter(name => {
    not has_sheet_named(sheets, name) and kind_of(folder, name) is :plot
  })
}

fn kind_of(folder: Path, name: Str) -> FileKind {
  signed = plots.signed_name(io.read("{folder}/plots/{name}")) else return :unsigned
  if signed == name { :plot } else { :copy_of_a_plot }
}

fn has_sheet_named(sheets: [Sheet], name: Str) -> Bool {
  sheets.any(sheet => sheet.file_name == name)
}

fn files_named_like_plots(folder: Path) -> List<Text> {
  entries = io.list("{folder}/plots") catch io.Error { reason: :missing | :not_folder, .. } {
    return []
  }

  entries
    .filter(entry => entry.stat.kind is :file and plots.is_sheet_name(entry.name))
    .map(entry => entry.name)
}
