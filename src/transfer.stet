// Takes one file from the heap to the shelf. It's safe to do that again after an interruption.
import file_details
import io
import ./files { folder_of }
import ./plan { Plan, is_held_back }
import ./space { Placement, Roots }

const chunk_bytes = 1 << 20

// `from` and `to` are as in a Placement. A picture or lyrics that several releases
// share goes to several places.
pub data Transfer { from: Text, to: List<Text>, keeps_original: Bool }

// Leaves out the files that are in place already, and the albums that wait.
pub fn list_for(plan: Plan, roots: Roots) -> List<Transfer> {
  // The moves are just the plan's, and one transfer has all of a file's.
  claim every transfer in result { transfer.follows(plan.placements(), plan.staying(), roots) }
  claim every file in plan.placements() {
    file.is_in_place(roots)
      or any transfer in result { transfer.from == file.from and transfer.to.has(file.to) }
  }

  claim result.all_distinct(transfer => transfer.from)

  // No file of a waiting release is moved or renamed. At most, another release gets a copy.
  claim every transfer in result {
    if is_held_back(transfer.from, plan.albums) { transfer.keeps_original }
  }

  placements = plan.placements()
  staying = plan.staying()
  by_source = placements.group_by(file => file.from)
  var transfers = List<Transfer>()
  for from, wanted in by_source {
    invariant every transfer in transfers {
      transfer.follows(placements, staying, roots) and not _rest.has(transfer.from)
    }

    invariant every file in placements {
      _rest.has(file.from)
        or file.is_in_place(roots)
        or any transfer in transfers { transfer.from == file.from and transfer.to.has(file.to) }
    }

    moved = wanted.filter(file => not file.is_in_place(roots))
    keeps_original = staying.has(from) or wanted.any(file => file.is_in_place(roots))
    transfer = Transfer { from, to: moved.map(file => file.to), keeps_original }
    prove every file in placements {
      if file.from == from { wanted.has(file) }
    }

    prove every file in wanted { file.from == from and placements.has(file) }
    prove every file in wanted { file.is_in_place(roots) or transfer.to.has(file.to) }
    prove transfer.follows(placements, staying, roots)
    if not moved.is_empty() { transfers.push(transfer) }
  }

  transfers
}

// Whether the file goes only where it's planned to. The original is kept just if music that stays
// needs it, or if it's in one of its places already.
spec fn Transfer.follows(self, planned: [Placement], kept: Set<Text>, roots: Roots) -> Bool {
  (every to in @to { planned.has(Placement { from: @from, to }) })
    and @keeps_original
      == (kept.has(@from) or any file in planned { file.from == @from and file.is_in_place(roots) })
}

pub fn Transfer.carry_out(self, heap: Path, shelf: Path) {
  // Nothing is replaced, and a file is removed only after its bytes were found in another file.
  claim never uses files except [
    files.read,
    io.make_folders,
    io.rename_new,
    file_details.copy_new,
    io.remove,
    io.sync_parent,
  ]
  claim before io.remove(removed, _) {
    last is_copy(removed, other) returned true and any name in @to { is_at(other, shelf, name) }
  }

  claim before io.remove(_, _) { last is_one_entry returned false }
  claim if @keeps_original { io.remove never called and io.rename_new never called }

  // It touches only this file, and takes it only to its listed places.
  claim before io.remove(removed, _) { is_source(removed, heap, shelf, @from) }
  claim before io.rename_new(from, to, _) {
    is_source(from, heap, shelf, @from) and any name in @to { is_at(to, shelf, name) }
  }

  claim before file_details.copy_new(from, to, _) {
    is_source(from, heap, shelf, @from) and any name in @to { is_at(to, shelf, name) }
  }

  top = if files.shelf_path(@from) is none { heap } else { shelf }
  relative = files.shelf_path(@from) else @from
  source = below(top, relative)
  for at, name in @to {
    target = below(shelf, name)
    if not io.exists(source) {
      if not io.exists(target) { fail io.error(source, :missing) }

      // An earlier run moved it, and may have been stopped before that was safely on the disk.
      io.sync_parent(target)
      io.sync_parent(source)
    } else if not is_one_entry(top, relative, shelf, name) {
      io.make_folders(folder_below(shelf, name))
      if @keeps_original or at < @to.size - 1 {
        copy_to(source, target)
      } else {
        move_to(source, target)
      }
    }
  }
}

spec fn is_source(path: Path, heap: Path, shelf: Path, from: Text) -> Bool {
  if files.shelf_path(from) is some(on_shelf) {
    is_at(path, shelf, on_shelf)
  } else {
    is_at(path, heap, from)
  }
}

spec fn is_at(path: Path, top: Path, relative: Str) -> Bool {
  top.inside(relative) is some(inside) and identical(inside, path)
}

// Paths may come from a saved list that someone has edited.
pub fn below(top: Path, relative: Str) -> Path {
  top.inside(relative) else fail io.Error { path: relative, reason: :invalid }
}

fn folder_below(top: Path, file: Str) -> Path {
  if folder_of(file).is_empty() { top } else { below(top, folder_of(file)) }
}

// On a disk that ignores case, two paths may be one name, and removing either loses the file. That
// differs from a file with a name in each of two folders, which a power cut in a move can leave.
fn is_one_entry(heap: Path, from: Str, shelf: Path, to: Str) -> Bool {
  io.is_same_file(below(heap, from), below(shelf, to))
    and io.is_same_file(folder_below(heap, from), folder_below(shelf, to))
}

fn move_to(source: Path, target: Path) {
  io.rename_new(source, target) catch io.Error { reason: :cross_device | :exists, .. } {
    copy_to(source, target)
    io.remove(source)
  }
}

// A file that's there already will do if it has the same bytes.
fn copy_to(source: Path, target: Path) {
  file_details.copy_new(source, target) catch io.Error { reason: :exists, .. } {
    io.sync_parent(target)
  }

  if not is_copy(source, target) { fail io.error(target, :exists) }
}

fn is_copy(original: Path, other: Path) -> Bool {
  // Unless someone writes to them meanwhile, it's true only of files with the same bytes.
  claim never uses files except [files.read]
  claim every ours: List<u8> {
    every theirs: List<u8> {
      if succeeds
          and result
          and io.holds(original.display(), ours)
          and io.holds(other.display(), theirs) {
        ours == theirs
      }
    }
  }

  if io.stat_no_follow(other)?.kind != :file { return false }

  (first, second) = (io.open(original), io.open(other))
  size = first.size()
  if second.size() != size { return false }
  for at in 0..size by chunk_bytes {
    invariant every ours: List<u8> {
      every theirs: List<u8> {
        if io.holds(original.display(), ours) and io.holds(other.display(), theirs) {
          ours.size == size
            and theirs.size == size
            and ours[..min(at, size)] == theirs[..min(at, size)]
        }
      }
    }

    length = min(chunk_bytes, size - at)
    chunk = first.read_exact(at, length) else return false
    if second.read_exact(at, length) != chunk { return false }
  }

  true
}
