// The remembered albums, as far as their files are still on the shelf.
import unicode { name_key }
import ./album_title { split_year }
import ./files { folder_of }
import ./folder_hints
import ./inventory { Listing }
import ./plan { Plan }
import ./record { Entry, Record }
import ./release { Release }
import ./space { Roots }
import ./spelling { Name }
import ./track { Track }

// The keys are the albums' folders, relative to the shelf. `out_of_sight` has the tracks behind a
// link or in a closed folder, which don't count for now but may not have gone.
pub type Memory { pub readonly albums: Map<Text, Release> = Map(), out_of_sight: List<Track> = [] }

pub fn Memory.of(take recorded: List<Track>, shelf: Listing) -> Memory {
  var memory = Memory {}, unknown = Set.of(shelf.files), gone = List<Track>()
  for track in take recorded {
    if unknown.swap_remove(shelf_path(track)) { memory.add(track) } else { gone.push(track) }
  }

  if gone.is_empty() { return memory }

  // Some disks list a name in another case, or with its accents apart, than it was given.
  var respelled = Map.of(unknown.keys(), path => (name_key(path), files.remembered_path(path)))
  closed = Set.of(shelf.special)
  for track in gone {
    folder = folder_of(shelf_path(track))
    if closed.has(folder) or closed.has(folder_of(folder)) {
      memory.out_of_sight.push(track)
    } else if respelled.swap_remove(name_key(shelf_path(track))) is some(path) {
      memory.add(Track { ..track, path, home: folder_of(path) })
    }
  }

  memory
}

fn shelf_path(track: Track) -> Str {
  files.shelf_path(track.path) else panic("a remembered track is on the shelf")
}

// A track that would compete with another in its folder is forgotten, so that nothing joins them.
fn Memory.add(edit self, take track: Track) {
  folder = copy folder_of(shelf_path(track))
  single = Release.of(track)
  if edit @albums.get(folder) is some(album) {
    if album.has_room_for(single) { album.absorb(single) }
  } else {
    @albums[folder] = single
  }
}

// The remembered albums that new tracks may join, since they aren't sorted afresh. `in_heap` has
// the heap's paths for their files.
pub data Joinable { tracks: List<Track> = [], in_heap: Set<Text> = Set() }

// Returns the tracks of each album whose title is like that of one from the heap. No other can be
// joined, and sorting them all would take as long as sorting the whole shelf.
pub fn Joinable.namesakes_of(self, heap: [Track]) -> List<Track> {
  by_initial = titles_of(folder_hints.apply(heap)).keys().group_by(title => initial(title))
  wanted = titles_of(@tracks).filter(title => {
    by_initial.get(initial(title)) is some(others) and others.any(other => other.is_like(title))
  })

  homes = Set.of(@tracks.filter_map(track => {
    if titles(track).any(title => wanted.has(title)) { track.home } else { none }
  }))

  @tracks.filter(track => homes.has(track.home))
}

fn titles_of(tracks: [Track]) -> Set<Name> { Set.of(tracks.flat_map(track => titles(track))) }

// Words such as "Bonus Disc" may or may not be part of a title, and so may a year at its end.
fn titles(track: Track) -> List<Name> {
  var found: List<Name> = [track.album]
  if track.written.bonus is not none { found.push(track.with_bonus_as(:disc).album) }
  if split_year(track.album.text) is not none { found.push(track.without_title_year().album) }
  found
}

// A typo is never in the first letter.
fn initial(title: Name) -> Text { title.key.first_chars(1) }

// `exported` has the heap's files that have rows.
pub fn Memory.joinable(self, shelf: Listing, roots: Roots, exported: Set<Text>) -> Joinable {
  contents =
    (shelf.files + shelf.special).group_by(path => path.split('/').list().first_items(2).join("/"))
  var joinable = Joinable {}
  for folder, album in @albums {
    paths = contents[folder]
    if paths.any(path => roots.heap_path(path) is some(own) and exported.has(own)) { continue }

    joinable.tracks.append(album.tracks.values())
    known = Set.of(album.tracks.map((_, track) => copy shelf_path(track)))
    for path in paths {
      in_heap = roots.heap_path(path) else continue
      if known.has(path) or files.kind_of(path) != :music { joinable.in_heap.add(in_heap) }
    }
  }

  joinable
}

// Returns what the shelf has to remember once the plan has been carried out.
pub fn Memory.after(self, plan: Plan, roots: Roots) -> Record {
  var entries = @out_of_sight.map(track => Entry.of(track, shelf_path(track)))
  var planned = Set<Text>(), album_at = Map<Text, Size>()
  for at, album in plan.albums {
    if album.is_waiting { continue }
    album_at[album.folder] = at
    for i, file in album.tracks {
      entries.push(Entry.of(album.tags[i], file.to))
      planned.add(file.from)
    }
  }

  for folder, album in @albums {
    // If only part of an album was sorted afresh, its new tags outrank what's remembered.
    fresh: [Track] = if album_at.get(folder) is some(at) { plan.albums[at].tags } else { [] }
    taken = Set.of(fresh.map(track => track.slot()))
    if fresh.any(track => track.edition.key != album.edition) { continue }

    for slot, track in album.tracks {
      path = shelf_path(track)
      is_planned =
        planned.has(track.path) or (roots.heap_path(path) is some(in_heap) and planned.has(in_heap))
      if not (is_planned or taken.has(slot)) { entries.push(Entry.of(track, path)) }
    }
  }

  entries.sort_by(entry => entry.path[..])
  Record { tracks: entries }
}
