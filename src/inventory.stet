// Matches the export's rows with the files that are really in the heap.
import unicode
import ./export { Row }
import ./files
import ./spelling { Name }
import ./track { Track, album_titles, is_hundredth, times_in }

// Why a file isn't shelved.
pub table Reason   | message: Str {
  not_in_export    | "the export has no row for it"
  conflicting_rows | "the export has different rows for it"
  out_of_date      | "its album's files have changed since the export, so export the tags again"
  no_album         | "nothing says which album it's from"
  no_owner         | "it doesn't clearly belong to any music that's being shelved"
  other_kind       | "it isn't music, a picture or lyrics"
  not_a_file       | "it's a link, a special file or a closed folder"
}

pub data Leftover { path: Text, reason: Reason }

// What's below a folder. `special` has the links, the devices and the folders that can't be read.
pub data Listing { files: List<Text> = [], special: List<Text> = [], folders: List<Text> = [] }

// `extras` are the pictures and lyrics. `absent` are the rows for music that isn't in the heap.
pub data Inventory {
  tracks: List<Track> = [],
  extras: List<Text> = [],
  leftovers: List<Leftover> = [],
  absent: List<Row> = [],
}

pub spec fn Inventory.times_listed(self, path: Str) -> Int {
  times_in(@tracks, path) + @extras.count_of(path) + @leftovers.count(left => left.path == path)
}

pub spec fn Inventory.has_no_repeats(self) -> Bool {
  every path: Text { @times_listed(path) <= 1 }
}

// A row's path is relative to the heap, or begins with one of the `heap_names`. `on_shelf` has the
// heap's files that are on the shelf too, and `remembered` the shelf's tracks that others may join.
pub fn Inventory.of(
  rows: [Row],
  heap: Listing,
  heap_names: [Text],
  on_shelf: [Text] = [],
  remembered: [Track] = [],
) -> Inventory {
  // Each file of the heap is a track, an extra or a leftover, and no music is an extra.
  claim every path: Text {
    result.times_listed(path)
      == heap.files.count_of(path) + heap.special.count_of(path) + times_in(remembered, path)
  }

  claim every path in result.extras { files.kind_of(path) != :music }

  index = PathIndex.new(heap.files + heap.special, heap_names)
  var inventory = Inventory {}, rows_by_path = Map<Text, List<Row>>()
  for row in rows {
    invariant every path, found in rows_by_path {
      every one in found { one.path == path }
    }

    if index.find(row.path) is some(path) {
      rows_by_path.get_or_insert(path, []).push_unique(Row { ..row, path, line: 0 })
    } else if files.kind_of(row.path) is some(:music) | none {
      inventory.absent.push(row)
    }
  }

  changes = Changes.new(on_shelf.filter(path => not rows_by_path.has(path)), inventory.absent)
  playlists = playlist_folders(heap.files, rows_by_path)
  ordered = heap.files.sorted()
  for at, path in ordered {
    invariant every other: Text {
      inventory.times_listed(other) == ordered[..at].count_of(other)
    }

    match files.kind_of(path) {
      some(:music) => inventory.add_music(path, rows_by_path.get(path) else [], changes, playlists)
      some(:picture | :lyrics) => inventory.extras.push(path)
      none => inventory.leave(path, :other_kind)
    }
  }

  inventory.tracks.extend(remembered)
  for at, path in heap.special {
    invariant every other: Text {
      inventory.times_listed(other)
        == heap.files.count_of(other)
          + heap.special[..at].count_of(other)
          + times_in(remembered, other)
    }

    inventory.leave(path, :not_a_file)
  }

  inventory
}

// Returns the heap's files that have a row.
pub fn exported(rows: [Row], heap: Listing, heap_names: [Text]) -> Set<Text> {
  index = PathIndex.new(heap.files + heap.special, heap_names)
  Set.of(rows.filter_map(row => index.find(row.path)))
}

fn Inventory.add_music(edit self, path: Text, rows: [Row], changes: Changes, playlists: Set<Text>) {
  proved require every row in rows { row.path == path }
  claim every other: Text {
    @times_listed(other) == (old self).times_listed(other) + Int(other == path)
  }

  claim @extras == old @extras

  match rows {
    [] => @leave(path, :not_in_export)
    [row] if changes.affect(row) => @leave(path, :out_of_date)
    [row] => @tracks.push(Track.read(row, playlists.has(files.folder_of(path))))
    else => @leave(path, :conflicting_rows)
  }
}

// Returns the folders that have music with a name numbered 100, whether or not it has a row.
fn playlist_folders(paths: [Text], rows_by_path: Map<Text, List<Row>>) -> Set<Text> {
  hundredths = paths.filter(path => {
    files.name_of(path).contains("100")
      and files.kind_of(path) == :music
      and is_hundredth(copy rows_by_path.get(path)?.first() else Row { path })
  })

  Set.of(hundredths.map(path => copy files.folder_of(path)))
}

fn Inventory.leave(edit self, path: Str, reason: Reason) {
  @leftovers.push(Leftover { path, reason })
}

// After a move within the heap, the export describes only the tracks that were in place. Alone they
// may look like another release, so they stay with the rest, which lie beside them with no rows.
type Changes { folders_with_new_music: Set<Text>, albums_with_absent_music: Set<Name> }

fn Changes.new(without_rows: [Text], absent: [Row]) -> Changes {
  music = without_rows.filter(path => files.kind_of(path) == :music and path.has('/'))
  Changes {
    folders_with_new_music: Set.of(music.map(path => copy files.folder_of(path))),
    albums_with_absent_music: Set.of(absent.flat_map(row => album_titles(row))),
  }
}

fn Changes.affect(self, row: Row) -> Bool {
  if not @folders_with_new_music.has(files.folder_of(row.path)) { return false }
  album_titles(row).any(album => @albums_with_absent_music.any(other => other.is_like(album)))
}

// An export may store an accent apart from its letter where the disk doesn't, or the reverse.
type PathIndex { paths: Set<Text>, by_composed_form: Map<Text, List<Text>>, prefixes: List<Text> }

fn PathIndex.new(paths: [Text], heap_names: [Text]) -> PathIndex {
  PathIndex {
    paths: Set.of(paths),
    by_composed_form: paths.group_by(path => unicode.nfc(path)),
    prefixes: [""] + heap_names.map(name => "{name.trim_prefix("./").trim_end_chars("/")}/"),
  }
}

fn PathIndex.find(self, written: Str) -> Text? {
  for spelled in [copy written, written.trim().replace("\\", "/")] {
    for prefix in @prefixes {
      path = spelled.trim_prefix("./").strip_prefix(prefix) else continue
      if @paths.has(path) { return path }
      if @by_composed_form.get(unicode.nfc(path)) is some([only]) { return only }
    }
  }

  none
}
