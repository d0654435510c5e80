// Finds the tracks or releases that each picture and lyrics file belongs to.
import unicode
import ./common { commonest, is_two_thirds }
import ./files
import ./folder_hints
import ./naming { Label }
import ./release { Release }
import ./spelling { Name }
import ./track { Track }

// Words in the names of folders that lie beside an album's tracks, and of its pictures.
const side_words: List<Text> = [
  "album", "albumart", "art", "artwork", "back", "booklet", "cover", "covers", "folder", "front",
  "images", "inlay", "lyrics", "pictures", "scan", "scans",
]

const max_language_bytes = 10  // As in "zh-Hans-CN".

// `ending` is what follows the track's name in its companion's, such as ".en.lrc". A release is
// given by its position.
pub type Owner = track(path: Text, ending: Text) | release(Size)

// `is_still_needed` says that it also belongs to music that isn't being shelved.
pub data Companion { owners: List<Owner> = [], is_still_needed: Bool = false }

// The music that's in a folder, or in the disc folders below it. The keys of the maps are names.
type Scope {
  tracks_by_file_name: Map<Text, List<Text>> = Map(),
  tracks_by_title: Map<Text, List<Text>> = Map(),
  releases_by_edition: Map<Text, Set<Size>> = Map(),
  releases_by_title: Map<Text, Set<Size>> = Map(),
  track_releases: List<Size> = [],
  has_tracks_below: Bool = false,
  unplanned_count: Int = 0,
  main_releases: List<Size> = [],
}

pub type Finder {
  scopes: Map<Text, Scope> = Map(),
  music_counts: Map<Text, Int> = Map(),  // For each folder, the music at any depth in it.
  artists_by_track: Map<Text, Text> = Map(),  // It has every track that's being shelved.
  albums: List<(Text, Text)>,  // The artist and title of each release, which its editions share.
}

// `labels` has one for each release, and `unplanned` has the music files that aren't on any.
pub fn Finder.new(releases: [Release], labels: [Label], unplanned: [Text]) -> Finder {
  var finder = Finder { albums: labels.map(label => (label.artist.key, label.title.key)) }
  for at, release in releases {
    for _, track in release.tracks {
      if track.is_remembered() { continue }
      finder.artists_by_track[track.path] = track.artist.lead.key
      for folder in folders_around(track) {
        edit scope = finder.scopes.get_or_insert(folder, Scope {})
        scope.add_track(track, at, labels[at])
        if folder != files.folder_of(track.path) { scope.has_tracks_below = true }
      }
    }
  }

  for path in unplanned {
    edit scope = finder.scopes.get_or_insert(files.folder_of(path), Scope {})
    scope.add_file_names(path)
    scope.unplanned_count += 1
  }

  // If an album is in a folder below, it has to share this one with all else that's below it.
  finder.music_counts = count_by_folder(finder.artists_by_track.keys() + unplanned)
  unplanned_counts = count_by_folder(unplanned)
  for folder, edit scope in finder.scopes {
    var music_count = scope.track_releases.size + scope.unplanned_count
    if scope.has_tracks_below {
      music_count = finder.music_counts[folder]
      scope.unplanned_count = unplanned_counts.get(folder) else 0
    }

    scope.find_main_releases(finder.albums, music_count)
  }

  finder
}

// Counts each file in its own folder, and in every one above that.
fn count_by_folder(paths: [Text]) -> Map<Text, Int> {
  var counts = Map<Text, Int>()
  for path in paths {
    var folder: Str = path
    while not folder.is_empty() {
      folder = files.folder_of(folder)
      counts.increment(folder)
    }
  }

  counts
}

// The track's folder, and the one above if that's the album's, as it is above "CD1" or "FLAC".
fn folders_around(track: Track) -> List<Text> {
  folder = files.folder_of(track.path)
  parent = files.folder_of(folder)
  has_parent_name = Name(files.name_of(parent)).key.contains(track.album.key)
  is_on_disc = track.home != folder and folder_hints.is_bare_disc(files.name_of(folder))
  if not folder.is_empty() and (is_on_disc or has_parent_name) {
    [folder, parent]
  } else {
    [folder]
  }
}

fn Scope.add_file_names(edit self, path: Str) {
  for name in [files.stem_of(path), files.name_of(path)] {
    @tracks_by_file_name.get_or_insert(unicode.name_key(name), []).push(path)
  }
}

fn Scope.add_track(edit self, track: Track, release: Size, label: Label) {
  @add_file_names(track.path)
  var prefixes: List<Text> = ["", track.artist.lead.text]
  if track.number is some(number) { prefixes.append(["{number}", number.zero_pad(2)]) }
  if track.written.number is some(number) { prefixes.push_unique("{number}") }
  if track.position is some(position) { prefixes.push(position.text()) }
  for prefix in prefixes {
    key = Name("{prefix} {track.title.text}".trim()).key
    @tracks_by_title.get_or_insert(key, []).push(track.path)
  }

  is_new = @track_releases.last() != release
  @track_releases.push(release)
  if not is_new { return }

  for name in [label.title.text, "{label.artist.text} {label.title.text}"] {
    @releases_by_title.get_or_insert(picture_key(name), Set()).add(release)
    @releases_by_edition.get_or_insert(picture_key("{name} {label.edition}"), Set()).add(release)
  }
}

// So that "Ada - Tides (front).jpg" is known for a picture of Tides.
fn picture_key(name: Str) -> Text {
  Name(
    spelling.words(name.replace(" & ", " and ")).filter(word => not side_words.has(word)).join(" ")
  ).key
}

// Finds the editions of the album that has at least two thirds of the music here, if one does.
fn Scope.find_main_releases(edit self, albums: [(Text, Text)], music_count: Int) {
  usual = commonest(@track_releases.map(release => albums[release])) else return
  theirs = @track_releases.filter(release => albums[release] == usual)
  if is_two_thirds(theirs.size, music_count) { @main_releases = Set.of(theirs).keys() }
}

pub fn Finder.companion(self, path: Str) -> Companion {
  folder = @music_folder_for(path) else return Companion {}
  scope = @scopes[folder]
  @of_tracks(path, scope)
    else @of_named_album(path, scope, folder.is_empty())
    else of_main_album(path, scope, folder.is_empty())
}

// All that's below a folder such as Scans counts as part of the folder above. At the top of the
// heap, "Pictures" may hold any photos, so there each folder on the way needs such a name.
fn Finder.music_folder_for(self, path: Str) -> Text? {
  var folder = files.folder_of(path), is_side_folder = true, are_all_side_folders = true
  while not @scopes.has(folder) {
    if folder.is_empty() or @music_counts.has(folder) { return none }
    is_side_folder = has_side_word(files.name_of(folder))
    are_all_side_folders = are_all_side_folders and is_side_folder
    folder = files.folder_of(folder)
  }

  if are_all_side_folders or (is_side_folder and not folder.is_empty()) { folder } else { none }
}

fn has_side_word(name: Str) -> Bool { spelling.words(name).any(word => side_words.has(word)) }

fn Finder.of_tracks(self, path: Str, scope: Scope) -> Companion? {
  stem = files.stem_of(path)
  ending = ".{files.extension_of(path)}"
  if files.kind_of(path) != :lyrics { return @following(try scope.namesakes(stem, path), ending) }
  if @of_song(stem, ending, path, scope) is some(companion) { return companion }

  // Lyrics may have a language in their name, as in "Song.en.lrc".
  (bare, some(language)) = stem.cut_last('.') else return none
  if not may_be_language(language) { return none }
  @of_song(bare, ".{language}{ending}", path, scope)
}

// Returns the stems of the tracks that a file on the shelf may be named after, longest first, as
// "01 Ebb.en.lrc" and "01 Ebb (2).lrc" are after "01 Ebb".
pub fn stems_in(path: Str) -> List<Text> {
  var stems: List<Text> = [files.stem_of(path)]
  if files.stem_of(path).cut_last('.') is (bare, some(language)) and may_be_language(language) {
    stems.push(bare)
  }

  stems + stems.map(stem => copy files.without_copy_number(stem))
}

// It goes into the new name as it is.
fn may_be_language(text: Str) -> Bool {
  text.size <= max_language_bytes and not text.has(' ') and naming.safe_name(text) == text
}

// The name is that of the track's file, or else has its title.
fn Finder.of_song(self, name: Str, ending: Str, path: Str, scope: Scope) -> Companion? {
  if scope.namesakes(name, path) is some(tracks) { return @following(tracks, ending) }

  titled = try scope.tracks_by_title.get(Name(name).key)
  if Set.of(titled.map(track => @artists_by_track[track])).size > 1 { return Companion {} }
  @following(titled, ending)
}

// Returns the tracks with this file name. Those beside `path` come before those in a disc folder,
// and if two disc folders have the name, it stands for neither. Case matters only if some match it.
fn Scope.namesakes(self, name: Str, path: Str) -> List<Text>? {
  tracks = try @tracks_by_file_name.get(unicode.name_key(name))
  by_folder = tracks.group_by(track => copy files.folder_of(track))
  nearest = if by_folder.size == 1 { tracks } else { try by_folder.get(files.folder_of(path)) }
  exact = nearest.filter(track => files.stem_of(track) == name or files.name_of(track) == name)
  if exact.is_empty() { nearest } else { exact }
}

fn Finder.following(self, tracks: [Text], ending: Str) -> Companion {
  planned = Set.of(tracks).filter(track => @artists_by_track.has(track))
  Companion {
    owners: planned.map(track => Owner.track(track, ending)),
    is_still_needed: tracks.any(track => not planned.has(track)),
  }
}

fn Finder.of_named_album(self, path: Str, scope: Scope, is_top: Bool) -> Companion? {
  key = picture_key(files.stem_of(path))
  if key.is_empty() { return none }

  by_name = if scope.releases_by_edition.has(key) {
    scope.releases_by_edition
  } else {
    scope.releases_by_title
  }

  releases = try by_name.get(key)
  if Set.of(releases.map(release => @albums[release])).size > 1 { return Companion {} }
  Companion {
    owners: releases.map(release => Owner.release(release)),
    is_still_needed: not is_top and scope.unplanned_count > 0,
  }
}

// Anything may lie at the top of the heap, so there a file's name has to say what it is.
fn of_main_album(path: Str, scope: Scope, is_top: Bool) -> Companion {
  if is_top and not has_side_word(path) { return Companion {} }
  Companion {
    owners: scope.main_releases.map(release => Owner.release(release)),
    is_still_needed: scope.unplanned_count > 0,
  }
}
