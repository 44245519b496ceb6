// The file that keeps the settings from before a load.
//
// A load reads it, takes control of the devices, and then begins. If no other load has begun in
// between, none has changed a device since the survey, so the settings that it keeps are current.
// No lock is held across a request, so a run that hangs can't keep the next one out.
import io
import json
import ./kept { Kept }
import ./setup { Setup }

// There's no path if the rig file doesn't ask for a way back, and then nothing is kept.
pub type WayBack { path: Path?, pub readonly kept: Kept }

// What a load has to remember, to settle the way back when it ends.
pub type BegunLoad {
  path: Path? = none,  // none if the way back has no unfinished load to settle
  number: u32 = 0,
  earlier: Kept = kept.nothing(),  // what the file held just as this load began
  pub readonly is_going_back: Bool,
}

// It names the file.
pub data Unusable { problem: Text }

pub fn WayBack.read(take place: Path?) -> WayBack {
  path = place else return WayBack { path: none, kept: kept.nothing() }
  contents = io.read(path) catch e {
    if e.reason is :missing { return WayBack { path, kept: kept.nothing() } }
    fail Unusable { problem: "the way back can't be read: {e}" }
  }

  WayBack { path, kept: decode(path, contents) }
}

// Keeps the present settings of the channels that a load is to change.
pub fn WayBack.begin(self, changing: Setup, is_going_back: Bool) -> BegunLoad {
  claim if succeeds { result.is_going_back == is_going_back }

  nothing_to_settle = BegunLoad { is_going_back }
  path = @path else return nothing_to_settle
  if changing.is_empty() and not @kept.is_unfinished { return nothing_to_settle }
  (earlier, written) = update(path, current => {
    if current.last_load != @kept.last_load {
      fail Unusable { problem: "another load has just begun, and has changed \"{path}\"" }
    }

    // Going back keeps nothing, so it can't change a channel that has been forgotten since.
    if is_going_back
        and changing.any((name, _) => current.channels.get(name) != @kept.channels.get(name)) {
      fail Unusable { problem: "another load has just ended, and has changed \"{path}\"" }
    }

    current.begun(changing, is_going_back)
  })

  if not written.is_unfinished { return nothing_to_settle }
  BegunLoad { path, number: written.last_load, earlier, is_going_back }
}

pub fn BegunLoad.finish(self) {
  path = @path else return
  _ = update(path, current => current.finished(@number))
}

// Takes back what an unfinished load kept of the channels that it has left as it found them.
pub fn BegunLoad.abandon(self, left_changed: Set<Text>) {
  path = @path else return
  _ = update(path, current => current.abandoned(@number, @earlier, @is_going_back, left_changed))
}

// Returns what the file held, and what it holds now.
fn update(path: Path, change: pure fn(Kept) -> Kept fails Unusable) -> (Kept, Kept) {
  var found = kept.nothing(), written = kept.nothing()
  io.update(path, contents => {
    found = if contents is some(saved) { decode(path, saved) } else { kept.nothing() }
    written = change(found)
    (json.encode(written) + "\n").into_bytes()
  }) catch io.Error(e) {
    fail Unusable { problem: "the way back can't be written: {e}" }
  }

  (found, written)
}

fn decode(path: Path, contents: [u8]) -> Kept {
  json.decode_saved<Kept>(contents) catch e {
    fail Unusable { problem: "the way back is damaged: \"{path}\": {e}" }
  }
}
