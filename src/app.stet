// The state of the interface, and what the director can do to it. There are no ports here.
import ./play { Play }

pub data App { play: Play, role: Size = 0 }

pub fn App.new(take play: Play) -> App { App { play } }
