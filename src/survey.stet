// Looks at the heap and the shelf, and changes nothing.
import io
import ./export { Row }
import ./files
import ./inventory { Inventory, Listing }
import ./memory { Memory }
import ./plan { Plan, times_left, times_shelved }
import ./record { Record }
import ./space { Roots, Space }
import ./track { Track }

pub data Places { tags: Path, heap: Path, shelf: Path }

pub fn roots_of(places: Places) -> Roots {
  shelf: Text? = if io.exists(places.shelf) { io.real_path(places.shelf) } else { none }
  Roots { heap: io.real_path(places.heap), shelf }
}

// Also returns what the shelf has to remember after the move.
pub fn make_plan(
  rows: [Row],
  take recorded: List<Track>,
  places: Places,
  roots: Roots,
) -> (Plan, Record) {
  var heap = list_tree(places.heap)
  shelf = if roots.shelf is none { Listing {} } else { list_tree(places.shelf) }

  // An export that's kept in the heap isn't one of the files to sort.
  if io.stat(places.tags)?.kind == :file {
    tags = io.real_path(places.tags).strip_prefix("{roots.heap}/").map(path => copy path)
    heap.files.retain(path => tags != path)
  }

  heap.files.retain(path => files.name_of(path) != record.file_name)

  memory = Memory.of(recorded, shelf)
  plan = plan_for(rows, heap, [places.heap.display(), roots.heap], shelf, roots)
  known = memory.after(plan, roots)
  (plan, known)
}

fn plan_for(rows: [Row], heap: Listing, heap_names: [Text], shelf: Listing, roots: Roots) -> Plan {
  // Each music file of the heap is in exactly one album, or else is listed once as staying.
  claim if every path: Text { (heap.files + heap.special).count_of(path) <= 1 } {
    every path in heap.files + heap.special {
      if files.kind_of(path) == :music {
        times_shelved(result.albums, path) + times_left(result.leftovers, path) == 1
      }
    }
  }

  claim every album in result.albums { album.fits_on(shelf, roots) }

  on_shelf = shelf.files.filter_map(path => roots.heap_path(path))
  Plan.make(Inventory.of(rows, heap, heap_names, on_shelf), Space.new(shelf, roots))
}

fn list_tree(top: Path) -> Listing {
  var closed = List<Text>()
  entries = io.walk(top, _ => true, on_failure: (folder, failure) => {
    if failure.reason != :denied { fail failure }
    closed.push(folder)
  })

  var listing = Listing { special: closed }
  for entry in entries {
    match entry.stat.kind {
      :file => listing.files.push(entry.name)
      :folder => listing.folders.push(entry.name)
      else => listing.special.push(entry.name)
    }
  }

  listing
}
