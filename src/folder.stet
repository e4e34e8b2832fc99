// The folder that holds one play. This is the only module that uses files.
part saved_play, saved_plots

import io
import json
import ./plan { Plan }
import ./play { Play, Refusal }
import ./plots { Sheet }

// Makes the folder if it's missing, and keeps other copies of this program out of it, since each
// would save over the other's work. Fails with :busy if one is there already.
pub fn occupy(folder: Path) -> io.Lock {
  io.make_folders(folder)
  io.lock("{folder}/", 0s)
}

// Calls `create` with a name, and then with numbered ones while it finds them taken. Returns the
// name that was free.
fn under_free_name(stem: Str, extension: Str, create: fn(Str) fails io.Error) -> Text {
  var name = "{stem}.{extension}", number = 1
  loop {
    create(name) catch io.Error { reason: :exists, .. } {
      number += 1
      name = "{stem}-{number}.{extension}"
      continue
    }

    return name
  }
}
