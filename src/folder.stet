// The folder that holds one play.
import io
import json
import ./plan { Plan }
import ./play { Play, Refusal }

// Makes the folder if it's missing, and keeps other copies of this program out of it, since each
// would save over the other's work. Fails with :busy if one is there already.
pub fn occupy(folder: Path) -> io.Lock {
  io.make_folders(folder)
  io.lock("{folder}/", 0s)
}

// Returns none if no play has been saved here yet.
pub fn load_play(folder: Path) -> Play? {
  bytes = io.read("{folder}/play.json") catch io.Error { reason: :missing, .. } { return none }
  json.decode_saved<Play>(bytes) catch e { fail Refusal { message: "{e}" } }
}

pub fn play_json(plan: Plan) -> Text { json.pretty(json.encode(plan.play)) + "\n" }

pub fn save_play(folder: Path, plan: Plan) { io.save("{folder}/play.json", play_json(plan)) }
