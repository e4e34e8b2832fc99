// The play's own files: play.json, and those that keep a play which couldn't be saved there.
part of folder

// What this program last left in play.json. Anything else there is somebody's work, since the lock
// doesn't keep out an editor or a shared folder. After a failed save it may be the old or the new.
pub type PlayFile { own: List<Frozen<List<u8>>> }

pub data ChangedElsewhere {}

ChangedElsewhere is Shown {
  fn text(self) -> LogLine {
    "something else has changed play.json, so it won't be replaced unless you move it aside"
  }
}

pub fn PlayFile.new() -> PlayFile { PlayFile { own: [] } }

// Returns none if no play has been saved here yet.
pub fn PlayFile.load(edit self, folder: Path) -> Play? {
  bytes = io.read("{folder}/play.json") catch io.Error { reason: :missing, .. } { return none }
  @own = [Frozen.of(bytes)]
  json.decode_saved<Play>(bytes) catch e { fail Refusal { message: "{e}" } }
}

pub fn PlayFile.save(edit self, folder: Path, plan: Plan) {
  contents = Frozen.of(play_json(plan).into_bytes())
  io.update("{folder}/play.json", found => {
    if found is some(bytes) {
      was = @own.first_where(own => own.value == bytes) else fail ChangedElsewhere {}
      @own = [copy was, contents]
    } else {
      @own = [contents]
    }

    contents.value
  })

  @own = [contents]
}

const unsaved_stem = "play-unsaved"

// Keeps a play that can't be saved in a new file beside play.json, and returns that file's name.
pub fn keep_unsaved(folder: Path, plan: Plan) -> Text {
  contents = play_json(plan)
  under_free_name(unsaved_stem, "json", name => io.save_new("{folder}/{name}", contents))
}

pub fn unsaved_names(folder: Path) -> List<Text> {
  io.list_names(folder).filter(name => name.starts_with(unsaved_stem) and name.ends_with(".json"))
}

pub fn play_json(plan: Plan) -> Text { json.pretty(json.encode(plan.play)) + "\n" }
