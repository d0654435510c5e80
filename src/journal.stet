// The list of moves, which is on the shelf from before the first until after the last. The export
// no longer describes a half-moved heap, so planning again would split the albums that were cut
// off.
import io
import json { Json }
import ./record { Record }
import ./transfer { Transfer }

// `record` is what the shelf is to remember afterwards. An older program's list has none.
pub data Journal { heap: Text, transfers: List<Transfer>, record: Record? = none }

pub Journal is Json { is_saved = true }

pub data Damaged {}

pub fn path_in(shelf: Path) -> Path { "{shelf}/.albums-unfinished.json" }

pub fn load(shelf: Path) -> Journal? {
  path = path_in(shelf)
  if not io.exists(path) { return none }
  saved = io.read(path)
  json.decode_saved<Journal>(saved) catch _ { fail Damaged {} }
}

pub fn Journal.save(self, shelf: Path) {
  // It saves this very list, and touches no other file.
  claim if succeeds { io.save returned _ }
  claim before io.save(path, bytes, _) {
    identical(path, path_in(shelf)) and bytes == json.encode(self).bytes
  }

  claim never uses files except [io.save]

  io.save(path_in(shelf), json.encode(self))
}

pub fn discard(shelf: Path) {
  claim before io.remove(path, _) { identical(path, path_in(shelf)) }
  claim never uses files except [io.remove]

  io.remove(path_in(shelf))
}
