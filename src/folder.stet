// The folder that holds one play.
import io
import json
import ./play { Play, Refusal }

// Returns none if no play has been saved here yet.
pub fn load_play(folder: Path) -> Play? {
  bytes = io.read("{folder}/play.json") catch io.Error { reason: :missing, .. } { return none }
  json.decode_saved<Play>(bytes) catch e { fail Refusal { message: "{e}" } }
}
