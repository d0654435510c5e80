// Looks at the heap and the shelf, and changes nothing.
import io
import ./export { Row }
import ./inventory { Inventory, Listing }
import ./plan { Plan }
import ./space { Roots, Space }

pub data Places { tags: Path, heap: Path, shelf: Path }

pub fn roots_of(places: Places) -> Roots {
  shelf: Text? = if io.exists(places.shelf) { io.real_path(places.shelf) } else { none }
  Roots { heap: io.real_path(places.heap), shelf }
}

pub fn make_plan(rows: [Row], places: Places, roots: Roots) -> Plan {
  var heap = list_tree(places.heap)
  shelf = if roots.shelf is none { Listing {} } else { list_tree(places.shelf) }

  // An export that's kept in the heap isn't one of the files to sort.
  if io.stat(places.tags)?.kind == :file {
    tags = io.real_path(places.tags).strip_prefix("{roots.heap}/").map(path => copy path)
    heap.files.retain(path => tags != path)
  }

  inventory = Inventory.of(rows, heap, [places.heap.display(), roots.heap])
  Plan.make(inventory, Space.new(shelf, roots))
}

fn list_tree(top: Path) -> Listing {
  var closed = List<Text>()
  entries = io.walk(top, _ => true, on_failure: (folder, failure) => {
    if failure.reason != :denied { fail failure }
    closed.push(folder)
  })

  var listing = Listing { special: closed }
  for entry in entries {
    match entry.stat.kind {
      :file => listing.files.push(entry.name)
      :folder => {}
      else => listing.special.push(entry.name)
    }
  }

  listing
}
