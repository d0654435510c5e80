// Hands out folders and file names on the shelf, so that no two releases or files get the same one.
// Names that differ only in case count as the same, since they are on some disks.
import unicode { name_key }
import ./files { folder_of }
import ./inventory { Listing }
import ./spelling { Name }

// The absolute paths of the two folders. They may be the same, or one may be inside the other. The
// shelf has none until it's made.
pub data Roots { heap: Text, shelf: Text? }

// Returns the heap's own path for a file on the shelf, if it's in the heap too.
pub fn Roots.heap_path(self, on_shelf: Str) -> Text? {
  shelf = try @shelf
  try "{shelf.trim_suffix("/")}/{on_shelf}".strip_prefix("{@heap.trim_suffix("/")}/")
}

// Whether a file that's being sorted is this very one on the shelf.
fn Roots.is_same_file(self, on_shelf: Str, source: Str) -> Bool {
  @heap_path(on_shelf) == source or files.shelf_path(source) == on_shelf
}

fn Roots.is_in_folder(self, in_heap: Str, on_shelf: Str) -> Bool {
  @heap_path(on_shelf) == folder_of(in_heap)
}

// `from` is relative to the heap unless it's from `files.remembered_path`, and `to` to the shelf.
pub data Placement { from: Text, to: Text }

pub fn Placement.is_in_place(self, roots: Roots) -> Bool { roots.is_same_file(@to, @from) }

// Whether nothing on the shelf has the file's new name, unless it's that very file.
pub spec fn Placement.is_free_on(self, shelf: Listing, roots: Roots) -> Bool {
  opaque
  every path in shelf.files + shelf.special {
    if name_key(path) returns key
        and name_key(@to) returns wanted
        and roots.is_same_file(path, @from) returns is_itself {
      key != wanted or is_itself
    }
  }
}

// Whether the files `own` meet no other music by going to this folder. Either it has none,
// or they're all there already.
pub spec fn meet_no_other_music(own: [Text], folder: Text, shelf: Listing, roots: Roots) -> Bool {
  opaque
  (every file in own {
    if roots.is_in_folder(file, folder) returns is_there { is_there }
  })
    or every path in shelf.files + shelf.special {
      if is_music_in_folder(path) returns true
          and folder_of(path) returns there
          and name_key(there) returns key
          and name_key(folder) returns wanted
          and roots.heap_path(path) returns in_heap
          and files.remembered_path(path) returns remembered {
        key != wanted or own.has(remembered) or (in_heap is some(file) and own.has(file))
      }
    }
}

// The keys of the maps and sets are from `name_key`, but for those of `artist_folders`.
pub type Space {
  pub readonly roots: Roots,
  pub readonly shelf: Listing,
  occupants: Map<Text, List<Text>>,
  music_by_folder: Map<Text, List<Text>>,
  existing_folders: Set<Text>,
  artist_folders: Map<Text, Text>,
  pub readonly formats_of_given_folders: Map<Text, Text> = Map(),
  pub readonly given_files: Set<Text> = Set(),
}
  // The maps leave out nothing that's on the shelf.
  claim every path in @shelf.files + @shelf.special { is_listed(@occupants, name_key(path), path) }

  claim every path in @shelf.files + @shelf.special {
    if is_music_in_folder(path) { is_listed(@music_by_folder, name_key(folder_of(path)), path) }
  }

pub spec fn Space.has_shelf_of(self, other: Space) -> Bool {
  @shelf == other.shelf and @roots == other.roots
}

spec fn is_listed(paths: Map<Text, List<Text>>, name: Str, path: Str) -> Bool {
  paths.get(name) is some(listed) and listed.has(path)
}

fn is_music_in_folder(path: Str) -> Bool {
  files.kind_of(path) == :music and not folder_of(path).is_empty()
}

// `remembered_in_heap` has the heap's paths for the remembered files that lie in it.
pub fn Space.new(shelf: Listing, roots: Roots, remembered_in_heap: Set<Text> = Set()) -> Space {
  claim result.shelf == shelf and result.roots == roots

  paths = shelf.files + shelf.special
  var music_by_folder = Map<Text, List<Text>>(), artist_folders = Map<Text, Text>()
  for at, path in paths {
    is_music = is_music_in_folder(path)
    var folder = folder_of(path)
    while not folder.is_empty() {
      invariant every done in paths[..at] {
        if is_music_in_folder(done) { is_listed(music_by_folder, name_key(folder_of(done)), done) }
      }

      invariant not is_music
        or folder == folder_of(path)
        or is_listed(music_by_folder, name_key(folder_of(path)), path)

      if is_music {
        music_by_folder.get_or_insert(name_key(folder), []).push(path)
      }

      folder = folder_of(folder)
    }

    // An artist keeps the spelling that they have on the shelf, unless that's being sorted too.
    is_being_sorted = roots.heap_path(path) is some(in_heap) and not remembered_in_heap.has(in_heap)
    if not is_being_sorted and path.cut('/') is (artist, some(_)) and not is_system_folder(artist) {
      _ = artist_folders.get_or_insert(Name(artist).key, artist)
    }
  }

  Space {
    roots,
    shelf,
    occupants: paths.group_by(path => name_key(path)),
    music_by_folder,
    existing_folders: Set.of(shelf.folders.map(folder => name_key(folder))),
    artist_folders,
  }
}

// As in ".Trash", "#recycle", "@eaDir" and "$RECYCLE.BIN".
fn is_system_folder(name: Str) -> Bool { name.get(0) is some('.' | '#' | '@' | '$') }

pub fn Space.artist_folder(self, name: Str) -> Text {
  var folder = copy @artist_folders.get(Name(name).key) else name
  while @occupants.has(name_key(folder)) { folder.push('_') }
  folder
}

// Returns a folder that has no music but the release's own. If the wanted one is taken, the release
// is told apart by its format if that differs, and otherwise by a number. But tracks that have
// their names and their folder already stay there, so that an old export doesn't take an album
// apart.
pub fn Space.give_folder(
  edit self,
  wanted: Str,
  format: Str,
  own_paths: [Text],
  are_named: Bool,
) -> Text {
  // The folder wasn't taken, and now it's taken along with all that were.
  claim not (old @formats_of_given_folders).has(name_key(result))
  claim every key: Text {
    @formats_of_given_folders.has(key)
      == ((old @formats_of_given_folders).has(key) or key == name_key(result))
  }

  claim identical(self, Space { ..old self, formats_of_given_folders: @formats_of_given_folders })

  // On the shelf, no file has its name, and the release meets no other music there.
  claim every path in @shelf.files + @shelf.special { name_key(path) != name_key(result) }
  claim meet_no_other_music(own_paths, result, @shelf, @roots)

  own_tracks = Set.of(own_paths)
  var folder = copy wanted, copy_number = 1
  if not @is_free_for(folder, own_tracks, are_named) and not @has_format(folder, format) {
    folder = "{wanted} [{format.upper_ascii()}]"
  }

  while not @is_free_for(folder, own_tracks, are_named) {
    copy_number += 1
    folder = "{wanted} [{copy_number}]"
  }

  @formats_of_given_folders[name_key(folder)] = format
  folder
}

fn Space.is_free_for(self, folder: Str, own_tracks: Set<Text>, are_named: Bool) -> Bool {
  folder_key = name_key(folder)
  if @formats_of_given_folders.has(folder_key) or @occupants.has(folder_key) { return false }
  music = @music_by_folder.get(folder_key) else return true
  music.all(
    path => own_tracks.has(files.remembered_path(path))
      or (@roots.heap_path(path) is some(own) and own_tracks.has(own))
  ) or (are_named and own_tracks.all(path => @roots.is_in_folder(path, folder)))
}

fn Space.has_format(self, folder: Str, format: Str) -> Bool {
  if @formats_of_given_folders.get(name_key(folder)) is some(given) { return given == format }
  @music_by_folder.get(name_key(folder)) is some(music)
    and music.any(path => files.extension_of(path) == format)
}

// Finds a path in `folder` for the heap's file `source` that no other file has or will have.
// `ending` begins with a dot, and any number that's needed goes before it.
pub fn Space.give_file(edit self, source: Str, folder: Str, stem: Str, ending: Str) -> Placement {
  claim result.from == source and folder_of(result.to) == folder

  // The name wasn't taken, and now it's taken along with all that were.
  claim not (old @given_files).has(name_key(result.to))
  claim every key: Text {
    @given_files.has(key) == ((old @given_files).has(key) or key == name_key(result.to))
  }

  claim identical(self, Space { ..old self, given_files: @given_files })
  claim result.is_free_on(@shelf, @roots)

  var path = path_in(folder, "{stem}{ending}"), copy_number = 1
  while not @can_hold(path, source) {
    invariant folder_of(path) == folder

    copy_number += 1
    path = path_in(folder, "{stem} ({copy_number}){ending}")
  }

  @given_files.add(name_key(path))
  Placement { from: source, to: path }
}

fn path_in(folder: Str, name: Str) -> Text {
  require not name.has('/')
  claim folder_of(result) == folder

  "{folder}/{name}"
}

fn Space.can_hold(self, path: Str, source: Str) -> Bool {
  path_key = name_key(path)
  if @given_files.has(path_key) or @existing_folders.has(path_key) { return false }
  there = @occupants.get(path_key) else return true
  there.all(other => @roots.is_same_file(other, source))
}
