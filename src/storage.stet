// The map's file.
import file_changes { Snapshot }
import io
import json { Json }
import ./survey { Peak, Survey }

// `snapshot` is what the file held when it was last read or written. `saved` is the map then, or
// none if it may not have reached the disk.
pub type MapFile { snapshot: Snapshot, saved: Survey?, is_edited: Bool = false }

// A missing file gives `fresh`, and isn't created until that's changed.
pub fn open(path: Path, fresh: Survey) -> (MapFile, Survey) {
  snapshot = file_changes.snapshot(path)
  map = if snapshot.bytes is some(bytes) { from_json(bytes) } else { fresh }
  (MapFile { snapshot, saved: map }, map)
}

pub fn MapFile.exists(self) -> Bool { @snapshot.bytes is not none }
pub fn MapFile.holds(self, map: Survey) -> Bool { @saved == map }

// Fails if someone else has changed the file, and leaves their work alone.
pub fn MapFile.save_changes(edit self, path: Path, map: Survey) {
  // **It only replaces what it last saw there,** and only with this map.
  claim before Snapshot.replace_if_unchanged(seen, _, written, _) {
    seen.bytes == (old @snapshot).bytes and written == to_json(map).bytes
  }

  claim never uses files except [file_changes.snapshot, Snapshot.replace_if_unchanged]

  // A changed map counts as saved just when it has been written.
  claim (@saved == map) == succeeds
  claim if succeeds and old @saved != map {
    Snapshot.replace_if_unchanged(_, path, _, _) returned _
  }

  if @holds(map) { return }

  @is_edited = true
  bytes = to_json(map).into_bytes()
  @snapshot.replace_if_unchanged(path, bytes) catch e {
    // A save can fail after it has replaced the file. The next one mustn't take that for someone
    // else's.
    if file_changes.snapshot(path).bytes == bytes {
      (@snapshot, @saved) = (Snapshot { bytes }, none)
    }

    fail e
  }

  (@snapshot, @saved) = (Snapshot { bytes }, map)
}

// The last save. It also fails if work that was already saved has since been written over.
pub fn MapFile.save_at_exit(edit self, path: Path, map: Survey) {
  claim if succeeds { @saved == map }

  @save_changes(path, map)
  if @is_edited and file_changes.snapshot(path).bytes != @snapshot.bytes {
    fail io.error(path, :changed)
  }
}

pub fn to_json(map: Survey) -> Text { json.pretty(json.encode(map)) + "\n" }

fn from_json(bytes: [u8]) -> Survey {
  json.decode_saved<Survey>(bytes) catch e {
    if read_twin_names(bytes) is some(twins) { fail twins }
    fail e
  }
}

// Two peaks at one spot. Survey's reader refuses them, but whoever mends the file needs their
// names.
pub data Twins { first: Text, second: Text }

pub Twins is Shown {
  fn text(self) -> LogLine {
    "the peaks {@first} and {@second} are at exactly the same spot"
  }
}

data JustPeaks { peaks: List<Peak> }

JustPeaks is Json

fn read_twin_names(bytes: [u8]) -> Twins? {
  peaks = try json.try_decode<JustPeaks>(try bytes.utf8())?.peaks
  (first, second) = try survey.find_twins(peaks)
  Twins { first: peaks[first].names.visitor, second: peaks[second].names.visitor }
}
