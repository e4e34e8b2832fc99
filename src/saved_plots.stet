// The files in plots/ and plots/old/.
part of folder

// Returns whether plots/ holds just these sheets, apart from files that aren't this program's.
pub fn has_plots(folder: Path, sheets: [Sheet]) -> Bool {
  for sheet in sheets {
    saved = io.read("{folder}/plots/{sheet.file_name}") catch io.Error { reason: :missing, .. } {
      return false
    }

    if saved != sheet.text.bytes { return false }
  }

  leftover_plots(folder, sheets).is_empty()
}

// Returns whether plots/ holds any plots, and they aren't just these sheets.
pub fn has_outdated_plots(folder: Path, sheets: [Sheet]) -> Bool {
  has_any = files_named_like_plots(folder).any(name => {
    if plots.signed_name(io.read("{folder}/plots/{name}")) is some(signed) {
      signed == name
    } else {
      sheets.any(sheet => sheet.file_name == name)
    }
  })

  has_any and not has_plots(folder, sheets)
}

// A file that has a sheet's name, and mustn't be saved over.
pub table Obstacle | description: Str {
  another_plot     | "is a copy of another plot"
  unsigned         | "has no edition line"
}

pub data InTheWay { file_name: Text, obstacle: Obstacle }

InTheWay is Shown {
  fn text(self) -> Text {
    "{@file_name} {@obstacle.description}. Rename it, and press p again"
  }
}

// What came of moving files to plots/old/: how many went, which stayed, and why the last one did.
pub data Tidying { moved: Size = 0, stuck: List<Text> = [], reason: Text = "" }

// Returns the sentences for the notice, if there's anything to say.
pub fn Tidying.report(self) -> List<Text> {
  var said = List<Text>()
  if @moved > 0 {
    said.push("Moved {@moved.with_noun("file", "files")} to plots/old/.")
  }

  if not @stuck.is_empty() {
    said.push("{@stuck.join(", ")} couldn't be moved to plots/old/: {@reason}.")
  }

  said
}

// The plots of people who have left or been renamed go to plots/old/, so that nobody works from
// one. So does a file with a sheet's name and no edition line. If that can't be moved, or a copy
// has the name, it's left alone, and this fails after saving the others. `tidying` tells of the
// moves even if this fails.
pub fn save_plots(folder: Path, sheets: [Sheet], edit tidying: Tidying) {
  io.make_folders("{folder}/plots")
  for name in leftover_plots(folder, sheets) { _ = move_to_old(folder, name, edit tidying) }

  var in_the_way: InTheWay? = none
  for Sheet { file_name, text } in sheets {
    if obstacle_at(folder, file_name) is some(obstacle)
        and (obstacle is :another_plot or not move_to_old(folder, file_name, edit tidying)) {
      in_the_way = InTheWay { file_name, obstacle }
    } else {
      io.save("{folder}/plots/{file_name}", text)
    }
  }

  if in_the_way is some(failure) { fail failure }
}

// Returns false if the file couldn't be moved.
fn move_to_old(folder: Path, name: Str, edit tidying: Tidying) -> Bool {
  {
    io.make_folders("{folder}/plots/old")
    _ = under_free_name(name.trim_suffix(".txt"), "txt", free => {
      io.rename_new("{folder}/plots/{name}", "{folder}/plots/old/{free}")
    })
  } catch e {
    tidying.stuck.push(name)
    tidying.reason = "{e.reason}"
    return false
  }

  tidying.moved += 1
  true
}

// Returns none if the name is free, or has the plot that the edition line names.
fn obstacle_at(folder: Path, name: Str) -> Obstacle? {
  path: Path = "{folder}/plots/{name}"
  contents = io.read(path) catch io.Error { reason: :missing, .. } { return none }
  if plots.signed_name(contents) is some(signed) {
    return if signed == name { none } else { :another_plot }
  }

  // A link is left for the save to refuse.
  if io.stat_no_follow(path)?.kind == :link { none } else { :unsigned }
}

fn leftover_plots(folder: Path, sheets: [Sheet]) -> List<Text> {
  files_named_like_plots(folder).filter(name => {
    not sheets.any(sheet => sheet.file_name == name)
      and plots.signed_name(io.read("{folder}/plots/{name}")) == name
  })
}

fn files_named_like_plots(folder: Path) -> List<Text> {
  entries = io.list("{folder}/plots") catch io.Error { reason: :missing | :not_folder, .. } {
    return []
  }

  entries
    .filter(entry => entry.stat.kind is :file and plots.is_sheet_name(entry.name))
    .map(entry => entry.name)
}
