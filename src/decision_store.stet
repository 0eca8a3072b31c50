// Reads and saves decisions.json, and never saves over a decision that the board hasn't read.
import file_changes { Snapshot }
import io
import ./decisions { Decision }

pub const decisions_file = "decisions.json"

// Why a save was given up. The first two hold the error's own words.
pub type NotSaved = disk_failed(Text) | unreadable(Text) | has_unread_decision

pub fn read(folder: Path) -> List<Decision> {
  // Only a missing file counts as having none, since the next decision would save over it.
  claim if succeeds {
    (io.read failed io.Error { reason: :missing, .. } and result.is_empty())
      or (last io.read returned bytes and decisions.decode(bytes) == result)
  }

  bytes = io.read(path_in(folder)) catch io.Error { reason: :missing, .. } { return [] }
  decisions.decode(bytes)
}

// Saves `made` in place of `known`, which are the decisions that the board has read or saved.
pub fn save(folder: Path, known: [Decision], made: [Decision]) {
  claim never uses files except [file_changes.snapshot, Snapshot.replace_if_unchanged]

  // **No decision is wiped out.** The file is replaced only if the board knows all that it holds.
  claim before Snapshot.replace_if_unchanged(replaced, path, _, _) {
    path == path_in(folder)
      and if replaced.bytes is some(bytes) {
        decisions.decode(bytes) returns held and every decision in held { known.has(decision) }
      }
  }

  path = path_in(folder)
  seen = file_changes.snapshot(path) catch e { fail NotSaved.disk_failed("{e}") }
  if seen.bytes is some(bytes) {
    held = decisions.decode(bytes) catch e { fail NotSaved.unreadable("{e}") }
    if not held.all(decision => known.has(decision)) { fail NotSaved.has_unread_decision }
  }

  seen.replace_if_unchanged(path, decisions.encode(made)) catch e {
    fail NotSaved.disk_failed("{e}")
  }
}

// Whether the last thing saved was these decisions.
pub spec fn is_saved(made: [Decision]) -> Bool {
  last decisions.encode(encoded) returned text
    and encoded == made
    and last Snapshot.replace_if_unchanged(_, _, saved, _) returned _
    and saved == text.bytes
}

fn path_in(folder: Path) -> Path { "{folder}/{decisions_file}" }
