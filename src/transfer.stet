// Takes one file from the heap to the shelf. It's safe to do that again after an interruption.
import file_details
import io
import ./files { folder_of }
import ./plan { Plan, is_held_back }
import ./space { Placement, Roots }

const chunk_bytes = 1 << 20

// `from` and `to` are as in a Placement. A picture or lyrics that several releases
// share goes to several places.
pub data Transfer { from: Text, to: List<Text>, keeps_original: Bool }

// Leaves out the files that are in place already, and the albums that wait.
pub fn list_for(plan: Plan, roots: Roots) -> List<Transfer> {
  // The moves are just the plan's, and one transfer has all of a file's.
  claim every transfer in result {
    transfer.follows(plan.placements(), plan.originals_to_keep(), roots)
  }

  claim every file in plan.placements() {
    file.is_in_place(roots)
      or any transfer in result { transfer.from == file.from and transfer.to.has(file.to) }
  }

  claim result.all_distinct(transfer => transfer.from)

  // No file of a waiting release is moved or renamed. At most, another release gets a copy.
  claim every transfer in result {
    if is_held_back(transfer.from, plan.albums) { transfer.keeps_original }
  }

  placements = plan.placements()
  kept = plan.originals_to_keep()
  by_source = placements.group_by(file => file.from)
  var transfers = List<Transfer>()
  for from, wanted in by_source {
    invariant every transfer in transfers {
      transfer.follows(placements, kept, roots) and not _rest.has(transfer.from)
    }

    invariant every file in placements {
      _rest.has(file.from)
        or file.is_in_place(roots)
        or any transfer in transfers { transfer.from == file.from and transfer.to.has(file.to) }
    }

    moved = wanted.filter(file => not file.is_in_place(roots))
    keeps_original = kept.has(from) or wanted.any(file => file.is_in_place(roots))
    transfer = Transfer { from, to: moved.map(file => file.to), keeps_original }
    prove every file in placements {
      if file.from == from { wanted.has(file) }
    }

    prove every file in wanted { file.from == from and placements.has(file) }
    prove every file in wanted { file.is_in_place(roots) or transfer.to.has(file.to) }
    prove transfer.follows(placements, kept, roots)
    if not moved.is_empty() { transfers.push(transfer) }
  }

  transfers
}

// Whether the file goes only where it's planned to. The original is kept just if music that stays
// needs it, or if it's in one of its places already.
spec fn Transfer.follows(self, planned: [Placement], kept: Set<Text>, roots: Roots) -> Bool {
  (every to in @to { planned.has(Placement { from: @from, to }) })
    and @keeps_original
      == (kept.has(@from) or any file in planned { file.from == @from and file.is_in_place(roots) })
}

pub fn Transfer.carry_out(self, heap: Path, shelf: Path) {
  // Nothing is replaced.
  claim never uses files except [
    files.read,
    io.make_folders,
    io.rename_new,
    file_details.copy_new,
    io.remove,
    io.sync_parent,
  ]

  // It removes only its own copies while the original is there, and the original once its bytes
  // were found in another file, which is at a listed place.
  claim before io.remove(removed, _) {
    is_draft(removed, shelf, @to)
      or (was_draft(removed, shelf, @to)
        and last io.stat(original) returned some(_)
        and is_source(original, heap, shelf, @from))
      or (is_source(removed, heap, shelf, @from)
        and not @keeps_original
        and last is_one_entry returned false
        and last is_copy(removed, other) returned true
        and (is_listed(other, shelf, @to) or any io.rename_new(from, to, _) returned _ {
          identical(from, other) and is_listed(to, shelf, @to)
        }))
  }

  // A listed name goes only to the original, or to a copy that was found to have all its bytes.
  claim before io.rename_new(from, to, _) {
    is_listed(to, shelf, @to)
      and ((is_source(from, heap, shelf, @from) and not @keeps_original)
        or (is_draft(from, shelf, @to)
          and last is_copy(original, from) returned true
          and is_source(original, heap, shelf, @from)))
  }

  claim before file_details.copy_new(from, to, _) {
    is_source(from, heap, shelf, @from) and is_draft(to, shelf, @to)
  }

  top = if files.shelf_path(@from) is none { heap } else { shelf }
  relative = files.shelf_path(@from) else @from
  source = below(top, relative)
  var original = Original { path: source, was: io.stat(source) }
  for at, name in @to {
    invariant identical(original.path, source)
      and every made in original.copies { was_draft(made, shelf, @to) }

    target = below(shelf, name)
    if not io.exists(source) {
      if not io.exists(target) { fail io.error(source, :missing) }

      // An earlier run moved it, and may have been stopped before that was safely on the disk.
      io.sync_parent(target)
      io.sync_parent(source)
    } else if not is_one_entry(top, relative, shelf, name) {
      io.make_folders(folder_below(shelf, name))
      draft = below(shelf, draft_for(name))
      if @keeps_original or at < @to.size - 1 {
        original.copy_to(target, draft)
      } else {
        original.move_to(target, draft)
      }
    }
  }
}

// A copy has this hidden name until it's known to be whole.
fn draft_for(name: Str) -> Text { files.join(folder_of(name), ".albums-unfinished.copy") }

spec fn is_draft(path: Path, shelf: Path, names: [Text]) -> Bool {
  any name in names { is_at(path, shelf, draft_for(name)) }
}

// Whether it's a copy that this very call gave its name.
spec fn was_draft(path: Path, shelf: Path, names: [Text]) -> Bool {
  any io.rename_new(from, to, _) returned _ { is_draft(from, shelf, names) and identical(to, path) }
}

spec fn is_listed(path: Path, shelf: Path, names: [Text]) -> Bool {
  any name in names { is_at(path, shelf, name) }
}

spec fn is_source(path: Path, heap: Path, shelf: Path, from: Text) -> Bool {
  if files.shelf_path(from) is some(on_shelf) {
    is_at(path, shelf, on_shelf)
  } else {
    is_at(path, heap, from)
  }
}

spec fn is_at(path: Path, top: Path, relative: Str) -> Bool {
  top.inside(relative) is some(inside) and identical(inside, path)
}

// Paths may come from a saved list that someone has edited.
pub fn below(top: Path, relative: Str) -> Path {
  top.inside(relative) else fail io.Error { path: relative, reason: :invalid }
}

fn folder_below(top: Path, file: Str) -> Path {
  if folder_of(file).is_empty() { top } else { below(top, folder_of(file)) }
}

// On a disk that ignores case, two paths may be one name, and removing either loses the file. That
// differs from a file with a name in each of two folders, which a power cut in a move can leave.
fn is_one_entry(heap: Path, from: Str, shelf: Path, to: Str) -> Bool {
  io.is_same_file(below(heap, from), below(shelf, to))
    and io.is_same_file(folder_below(heap, from), folder_below(shelf, to))
}

// A file that may still be being written, with how it was at first and the copies made since.
type Original { path: Path, was: io.Stat?, copies: List<Path> = [] }

// It then fails too. The copies are of no use, and would be in the way of the next run.
fn Original.delete_copies_if_changed(self, has_same_bytes: Bool = true) {
  now = io.stat(@path) else fail io.error(@path, :missing)
  if has_same_bytes and now == @was { return }

  for made in @copies { io.remove(made) }
  fail io.error(@path, :changed)
}

fn Original.move_to(edit self, target: Path, draft: Path) {
  if not @copies.is_empty() { @delete_copies_if_changed() }
  io.rename_new(@path, target) catch io.Error { reason: :cross_device | :exists, .. } {
    @copy_to(target, draft)
    io.remove(@path)
  }
}

// A file that's there already will do if it has the same bytes.
fn Original.copy_to(edit self, target: Path, draft: Path) {
  io.remove(draft, durable: false)  // An interrupted run may have left one.
  if io.stat_no_follow(target) is none {
    @make_copy(target, draft) catch e {
      io.remove(draft)
      fail e
    }

    @copies.push(target)
  } else {
    io.sync_parent(target)
    if not is_copy(@path, target) { fail io.error(target, :exists) }
  }

  @delete_copies_if_changed()
}

fn Original.make_copy(self, target: Path, draft: Path) {
  file_details.copy_new(@path, draft, durable: false) catch e {
    @delete_copies_if_changed()  // A change may be why it failed.
    fail e
  }

  @delete_copies_if_changed(has_same_bytes: is_copy(@path, draft))
  io.rename_new(draft, target)  // This makes its bytes durable too.
}

fn is_copy(original: Path, other: Path) -> Bool {
  // Unless someone writes to them meanwhile, it's true only of files with the same bytes.
  claim never uses files except [files.read]
  claim every ours: List<u8> {
    every theirs: List<u8> {
      if succeeds
          and result
          and io.holds(original.display(), ours)
          and io.holds(other.display(), theirs) {
        ours == theirs
      }
    }
  }

  if io.stat_no_follow(other)?.kind != :file { return false }

  (first, second) = (io.open(original), io.open(other))
  size = first.size()
  if second.size() != size { return false }
  for at in 0..size by chunk_bytes {
    invariant every ours: List<u8> {
      every theirs: List<u8> {
        if io.holds(original.display(), ours) and io.holds(other.display(), theirs) {
          ours.size == size
            and theirs.size == size
            and ours[..min(at, size)] == theirs[..min(at, size)]
        }
      }
    }

    length = min(chunk_bytes, size - at)
    chunk = first.read_exact(at, length) else return false
    if second.read_exact(at, length) != chunk { return false }
  }

  true
}
