// The file that a game is kept in.
import file_changes { Snapshot }
import io
import ./matches { Match }
import ./saves

// A save is well under a kilobyte. This stops a file that's huge from filling memory.
const max_bytes = 1_000_000

// `seen` is what the file held when this run last read or wrote it.
pub type SaveFile { path: Path, seen: Snapshot }

pub type SaveError = unreadable(io.Error) | not_a_save | not_saved(io.Error)

pub fn SaveFile.open(path: Path) -> SaveFile {
  {
    // Reading a pipe or a terminal would wait for ever.
    if io.stat(path) is some(found) and found.kind != :file { fail SaveError.not_a_save }
    SaveFile { path, seen: file_changes.snapshot(path, max_bytes) }
  } catch io.Error(error) {
    fail SaveError.unreadable(error)
  }
}

// Returns none if there's no file yet.
pub fn SaveFile.saved_match(self) -> Match? {
  saved = try @seen.bytes
  the_match = saves.decode(saved) else fail SaveError.not_a_save

  // The last run may have stopped before its save was safe from a power cut.
  io.sync_parent(@path) catch e { fail SaveError.not_saved(e) }
  the_match
}

// This fails if another run has saved since, so that an older game can't overwrite a later one.
pub fn SaveFile.keep(edit self, the_match: Match) {
  claim if succeeds {
    (old @seen.bytes is some(had)
        and @seen.bytes == had
        and any saves.decode(decoded) returned some(held) { decoded == had and held == the_match })
      or any saves.encode(kept) returned encoded {
        identical(kept, the_match)
          and @seen.bytes == encoded
          and any Snapshot.replace_if_unchanged(_, _, written, _) returned _ { written == encoded }
      }
  }

  // This compares matches, since an earlier release wrote the same match as other bytes.
  if @seen.bytes is some(had) and saves.decode(had) == the_match { return }

  saved = saves.encode(the_match)
  @seen.replace_if_unchanged(@path, saved) catch e {
    if e.reason != :changed { @roll_back(saved) }
    fail SaveError.not_saved(e)
  }

  @seen = Snapshot { bytes: saved }
}

// A save can fail in its last sync, when the file has already been replaced. If the disk won't let
// that be undone either, the file holds the whole of the new save.
fn SaveFile.roll_back(self, saved: [u8]) {
  failed = Snapshot { bytes: saved }
  {
    if @seen.bytes is some(last_good) {
      failed.replace_if_unchanged(@path, last_good)
    } else {
      failed.remove_if_unchanged(@path)
    }
  } catch _ {}  // Usually the file was never replaced. The save's own failure is what's reported.
}
