// Looks at the heap and the shelf, and changes nothing.
import io
import ./export { Row }
import ./files { folder_of }
import ./inventory { Inventory, Listing }
import ./memory { Joinable, Memory }
import ./plan { Album, Plan, times_left, times_planned }
import ./record { Record }
import ./refining
import ./space { Roots, Space }
import ./track { Track, times_in }

pub data Places { tags: Path, heap: Path, shelf: Path }

pub fn roots_of(places: Places) -> Roots {
  shelf: Text? = if io.exists(places.shelf) { io.real_path(places.shelf) } else { none }
  Roots { heap: io.real_path(places.heap), shelf }
}

pub fn remembered(take recorded: List<Track>, shelf: Path) -> Memory {
  Memory.of(recorded, list_tree(shelf))
}

// Also returns what the shelf has to remember after the move.
pub fn make_plan(
  rows: [Row],
  take recorded: List<Track>,
  places: Places,
  roots: Roots,
  only_complete: Bool,
) -> (Plan, Record) {
  var heap = list_tree(places.heap)
  shelf = if roots.shelf is none { Listing {} } else { list_tree(places.shelf) }

  // An export that's kept in the heap isn't one of the files to sort.
  if io.stat(places.tags)?.kind == :file {
    tags = io.real_path(places.tags).strip_prefix("{roots.heap}/").map(path => copy path)
    heap.files.retain(path => tags != path)
  }

  heap.files.retain(path => files.name_of(path) != record.file_name)

  memory = Memory.of(recorded, shelf)
  heap_names: List<Text> = [places.heap.display(), roots.heap]
  joinable = if memory.albums.is_empty() {
    Joinable {}
  } else {
    memory.joinable(shelf, roots, inventory.exported(rows, heap, heap_names))
  }

  heap.files.retain(path => not joinable.in_heap.has(path))
  heap.special.retain(path => not joinable.in_heap.has(path))
  var plan = plan_for(rows, heap, heap_names, shelf, roots, joinable)
  if only_complete { plan.hold_back_incomplete() }
  known = memory.after(plan, roots)
  (plan, known)
}

fn plan_for(
  rows: [Row],
  heap: Listing,
  heap_names: [Text],
  shelf: Listing,
  roots: Roots,
  joinable: Joinable,
) -> Plan {
  // Each music file of the heap is in exactly one album, or else is listed once as staying.
  claim if every path: Text { (heap.files + heap.special).count_of(path) <= 1 } {
    every path in heap.files + heap.special {
      if files.kind_of(path) == :music {
        times_planned(result.albums, path) + times_left(result.leftovers, path) == 1
      }
    }
  }

  claim every album in result.albums { album.fits_on(shelf, roots) }

  // No remembered file leaves its folder, and so no two remembered albums are merged.
  claim every album in result.albums { keeps_remembered_files(album) }

  on_shelf = shelf.files.filter_map(path => roots.heap_path(path))
  in_heap = heap.files + heap.special
  var hosts = List<Track>()
  if not joinable.tracks.is_empty() {
    new_tracks = Inventory.of(rows, heap, heap_names, on_shelf).tracks
    hosts = joinable.namesakes_of(refining.correct_tags(new_tracks))
  }

  // A remembered album has a say only if it gains a track where it is, so the plan is made again
  // without those that don't. An album that fails either test has remembered tracks, so each round
  // leaves fewer hosts, and with none every album passes.
  loop {
    check_distinct(hosts, in_heap)
    plan = Plan.make(
      Inventory.of(rows, heap, heap_names, on_shelf, hosts),
      Space.new(shelf, roots, joinable.in_heap),
    )
    if not plan.albums.any(album => is_uprooted(album) or gains_nothing(album)) { return plan }

    dropped = folders_to_drop(plan)
    hosts.retain(track => not dropped.has(folder_of(track.path)))
  }
}

// The uprooted albums go first, since one that gains nothing may then get their new tracks.
fn folders_to_drop(plan: Plan) -> Set<Text> {
  uprooted = remembered_folders(plan, is_uprooted)
  if uprooted.is_empty() { remembered_folders(plan, gains_nothing) } else { uprooted }
}

// Whether it gains tracks only by leaving its folder, as it would if that has other music.
fn is_uprooted(album: Album) -> Bool { album.new_count() > 0 and not keeps_remembered_files(album) }

fn gains_nothing(album: Album) -> Bool { album.new_count() == 0 }

fn keeps_remembered_files(album: Album) -> Bool {
  (album.tracks + album.extras).all(file => {
    if files.shelf_path(file.from) is some(path) { folder_of(path) == album.folder } else { true }
  })
}

fn remembered_folders(plan: Plan, is_chosen: fn(Album) -> Bool) -> Set<Text> {
  var folders = Set<Text>()
  for album in plan.albums {
    if is_chosen(album) {
      folders.extend(album.tracks.map(file => copy folder_of(file.from)))
    }
  }

  folders.retain(folder => files.is_remembered(folder))
  folders
}

fn check_distinct(remembered: [Track], heap: [Text]) {
  claim every path: Text { times_in(remembered, path) + Int(heap.has(path)) <= 1 }

  var seen = Set.of(heap)
  for at, track in remembered {
    invariant every path: Text {
      times_in(remembered[..at], path) + Int(heap.has(path)) == Int(seen.has(path))
    }

    if not seen.add(track.path) { panic("each remembered track has a path of its own") }
  }
}

fn list_tree(top: Path) -> Listing {
  var closed = List<Text>()
  entries = io.walk(top, _ => true, on_failure: (folder, failure) => {
    if failure.reason != :denied { fail failure }
    closed.push(folder)
  })

  var listing = Listing { special: closed }
  for entry in entries {
    match entry.stat.kind {
      :file => listing.files.push(entry.name)
      :folder => listing.folders.push(entry.name)
      else => listing.special.push(entry.name)
    }
  }

  listing
}
