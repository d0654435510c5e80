// Hands out folders and file names on the shelf, so that no two releases or files get the same one.
// Names that differ only in case count as the same, since they are on some disks.
import unicode
import ./files
import ./inventory { Listing }
import ./spelling { Name }

// The absolute paths of the two folders. They may be the same, or one may be inside the other. The
// shelf has none until it's made.
pub data Roots { heap: Text, shelf: Text? }

// Returns the heap's own path for a file on the shelf, if it's in the heap too.
pub fn Roots.heap_path(self, on_shelf: Str) -> Text? {
  shelf = try @shelf
  try "{shelf.trim_suffix("/")}/{on_shelf}".strip_prefix("{@heap.trim_suffix("/")}/")
}

// A file that's on the shelf already.
type Occupant { format: Text, heap_path: Text? }

pub type Space {
  occupants: Map<Text, List<Occupant>> = Map(),
  music_by_folder: Map<Text, List<Occupant>> = Map(),
  existing_folders: Set<Text> = Set(),
  artist_folders: Map<Text, Text> = Map(),
  formats_of_given_folders: Map<Text, Text> = Map(),
  given_files: Set<Text> = Set(),
}

fn key(path: Str) -> Text { unicode.name_key(path) }

pub fn Space.new(shelf: Listing, roots: Roots) -> Space {
  var space = Space {}
  for path in shelf.files + shelf.special {
    occupant = Occupant { format: files.extension_of(path), heap_path: roots.heap_path(path) }
    space.occupants.get_or_insert(key(path), []).push(occupant)

    var folder = files.folder_of(path)
    while not folder.is_empty() {
      space.existing_folders.add(key(folder))
      if files.kind_of(path) is some(:music) {
        space.music_by_folder.get_or_insert(key(folder), []).push(occupant)
      }

      folder = files.folder_of(folder)
    }

    // An artist keeps the spelling that they have on the shelf, unless that's being sorted too.
    if occupant.heap_path is none and path.cut('/') is (artist, some(_)) {
      _ = space.artist_folders.get_or_insert(Name(artist).key, artist)
    }
  }

  space
}

pub fn Space.artist_folder(self, name: Str) -> Text {
  var folder = copy @artist_folders.get(Name(name).key) else name
  while @occupants.has(key(folder)) { folder.push('_') }
  folder
}

// Returns a folder that has no music but the release's own. If the wanted one is taken, the release
// is told apart by its format if that differs, and otherwise by a number.
pub fn Space.give_folder(edit self, wanted: Str, format: Str, own_tracks: Set<Text>) -> Text {
  claim not (old @formats_of_given_folders).has(key(result))
    and @formats_of_given_folders.has(key(result))

  var folder = copy wanted, copy_number = 1
  if not @is_free_for(folder, own_tracks) and not @has_format(folder, format) {
    folder = "{wanted} [{format.upper_ascii()}]"
  }

  while not @is_free_for(folder, own_tracks) {
    copy_number += 1
    folder = "{wanted} [{copy_number}]"
  }

  @formats_of_given_folders[key(folder)] = format
  folder
}

fn Space.is_free_for(self, folder: Str, own_tracks: Set<Text>) -> Bool {
  folder_key = key(folder)
  if @formats_of_given_folders.has(folder_key) or @occupants.has(folder_key) { return false }
  music = @music_by_folder.get(folder_key) else return true
  music.all(file => file.heap_path is some(path) and own_tracks.has(path))
}

fn Space.has_format(self, folder: Str, format: Str) -> Bool {
  if @formats_of_given_folders.get(key(folder)) is some(given) { return given == format }
  @music_by_folder.get(key(folder)) is some(music) and music.any(file => file.format == format)
}

// Returns a path for the heap's file `source` that no other file has or will have. `ending` begins
// with a dot, and any number that's needed goes before it.
pub fn Space.give_file(edit self, source: Str, wanted_stem: Str, ending: Str) -> Text {
  claim not (old @given_files).has(key(result)) and @given_files.has(key(result))

  var path = "{wanted_stem}{ending}", copy_number = 1
  while not @can_hold(path, source) {
    copy_number += 1
    path = "{wanted_stem} ({copy_number}){ending}"
  }

  @given_files.add(key(path))
  path
}

fn Space.can_hold(self, path: Str, source: Str) -> Bool {
  path_key = key(path)
  if @given_files.has(path_key) or @existing_folders.has(path_key) { return false }
  there = @occupants.get(path_key) else return true
  there.all(file => file.heap_path == source)
}
