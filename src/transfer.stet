// Takes one file from the heap to the shelf. It's safe to do that again after an interruption.
import file_details
import io
import ./files { folder_of }
import ./plan { Plan }
import ./space { Roots }

const chunk_bytes = 1 << 20

// `from` is relative to the heap, and `to` to the shelf. A picture or lyrics that several releases
// share goes to several places.
pub data Transfer { from: Text, to: List<Text>, keeps_original: Bool }

// Leaves out the files that are in place already.
pub fn list_for(plan: Plan, roots: Roots) -> List<Transfer> {
  placements = plan.albums.flat_map(album => album.tracks + album.extras)
  placements.group_by(file => file.from).filter_map((from, wanted) => {
    to = wanted.map(file => file.to).filter(target => roots.heap_path(target) != from)
    keeps_original = plan.kept.has(from) or to.size < wanted.size
    if to.is_empty() { none } else { Transfer { from, to, keeps_original } }
  })
}

pub fn Transfer.carry_out(self, heap: Path, shelf: Path) {
  // Nothing is replaced, and a file is removed only after its bytes were found in another file.
  claim never uses files except [
    files.read,
    io.make_folders,
    io.rename_new,
    file_details.copy_new,
    io.remove,
    io.sync_parent,
  ]
  claim before io.remove(removed, _) { last is_copy(removed, _) returned true }
  claim before io.remove(_, _) { last is_one_entry returned false }
  claim if @keeps_original { io.remove never called and io.rename_new never called }

  source = below(heap, @from)
  for at, name in @to {
    target = below(shelf, name)
    if not io.exists(source) {
      if not io.exists(target) { fail io.error(source, :missing) }

      // An earlier run moved it, and may have been stopped before that was safely on the disk.
      io.sync_parent(target)
      io.sync_parent(source)
    } else if not is_one_entry(heap, @from, shelf, name) {
      io.make_folders(folder_below(shelf, name))
      if @keeps_original or at < @to.size - 1 {
        copy_to(source, target)
      } else {
        move_to(source, target)
      }
    }
  }
}

// Paths may come from a saved list that someone has edited.
pub fn below(top: Path, relative: Str) -> Path {
  top.inside(relative) else fail io.Error { path: relative, reason: :invalid }
}

fn folder_below(top: Path, file: Str) -> Path {
  if folder_of(file).is_empty() { top } else { below(top, folder_of(file)) }
}

// On a disk that ignores case, two paths may be one name, and removing either loses the file. That
// differs from a file with a name in each of two folders, which a power cut in a move can leave.
fn is_one_entry(heap: Path, from: Str, shelf: Path, to: Str) -> Bool {
  io.is_same_file(below(heap, from), below(shelf, to))
    and io.is_same_file(folder_below(heap, from), folder_below(shelf, to))
}

fn move_to(source: Path, target: Path) {
  io.rename_new(source, target) catch io.Error { reason: :cross_device | :exists, .. } {
    copy_to(source, target)
    io.remove(source)
  }
}

// A file that's there already will do if it has the same bytes.
fn copy_to(source: Path, target: Path) {
  file_details.copy_new(source, target) catch io.Error { reason: :exists, .. } {
    io.sync_parent(target)
  }

  if not is_copy(source, target) { fail io.error(target, :exists) }
}

fn is_copy(original: Path, other: Path) -> Bool {
  if io.stat_no_follow(other)?.kind != :file { return false }

  (first, second) = (io.open(original), io.open(other))
  size = first.size()
  if second.size() != size { return false }
  for at in 0..size by chunk_bytes {
    length = min(chunk_bytes, size - at)
    chunk = first.read_exact(at, length) else return false
    if second.read_exact(at, length) != chunk { return false }
  }

  true
}
