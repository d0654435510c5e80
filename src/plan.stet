// Decides where on the shelf every file goes. Nothing here touches the disk.
import unicode { name_key }
import ./companions { Finder }
import ./export { Row }
import ./files { folder_of }
import ./folder_hints
import ./grouping
import ./inventory { Inventory, Leftover, Listing }
import ./missing { Missing }
import ./naming { Label, safe_name }
import ./refining
import ./release { Release }
import ./space { Placement, Roots, Space, meet_no_other_music }
import ./track { Track, times_in }

part plan_proofs

pub type Album {
  pub readonly folder: Text,
  pub readonly label: Label,
  pub readonly missing: Missing,
  pub readonly tracks: List<Placement>,
  pub readonly extras: List<Placement> = [],  // Its pictures and lyrics.
  pub readonly tags: List<Track>,             // What's known about each of `tracks`.
  pub readonly is_waiting: Bool = false,      // If so, its files stay where they are for now.
}
  claim @tags.size == @tracks.size and every at, file in @tracks { file.from == @tags[at].path }
  claim every file in @tracks + @extras { folder_of(file.to) == @folder }
  claim @missing.is_right_for(@tags)

  // No two files have the same disc and number or position, and all are of one edition.
  claim every i, a in @tags {
    every j, b in @tags {
      i == j or (a.slot() != b.slot() and a.edition.key == b.edition.key)
    }
  }

// How many of its tracks come from the heap.
pub fn Album.new_count(self) -> Int { @tracks.count(file => not files.is_remembered(file.from)) }

// Whether new tracks join it on the shelf.
pub fn Album.is_joined(self) -> Bool { @new_count() < @tracks.size }

// `kept` has the pictures and lyrics that are only copied, since music on no album needs them too.
pub type Plan {
  pub readonly albums: List<Album>,
  pub readonly kept: Set<Text> = Set(),
  pub readonly leftovers: List<Leftover>,
  pub readonly absent: List<Row>,
}
  // No folder is given to two albums, and no name to two files.
  claim every key: Text { times_folder_given(@albums, key) <= 1 }
  claim every key: Text { times_name_given(@albums, key) <= 1 }

// Returns those of the albums that go ahead.
pub fn Plan.placements(self) -> List<Placement> {
  claim every file: Placement {
    result.has(file) == any album in @albums {
      not album.is_waiting and (album.tracks.has(file) or album.extras.has(file))
    }
  }

  @albums.flat_map(album => if album.is_waiting { [] } else { album.tracks + album.extras })
}

// Returns the files that have to stay where they are, so that an album can only get a copy.
pub fn Plan.originals_to_keep(self) -> Set<Text> {
  claim every path: Text {
    result.has(path) == (@kept.has(path) or is_held_back(path, @albums))
  }

  var paths = copy @kept
  for at, album in @albums {
    invariant every path: Text {
      paths.has(path) == (@kept.has(path) or is_held_back(path, @albums[..at]))
    }

    if album.is_waiting {
      paths.extend((album.tracks + album.extras).map(file => file.from))
    }
  }

  paths
}

pub fn Plan.hold_back_incomplete(edit self) {
  // An album waits just if it misses something, and has no remembered track.
  claim every album in @albums {
    album.is_waiting
      == (not album.missing.is_empty()
        and every file in album.tracks { not files.is_remembered(file.from) })
  }

  // Nothing else changes, so if none waits, it's the same plan.
  claim identical(self, Plan { ..old self, albums: @albums }) and @albums.size == (old @albums).size
  claim every at, album in @albums {
    identical(album, Album { ..(old @albums)[at], is_waiting: album.is_waiting })
  }

  for edit album in @albums {
    album.is_waiting = not (album.missing.is_empty() or album.is_joined())
  }
}

pub fn Plan.make(inventory: Inventory, take space: Space) -> Plan {
  // Each file but for pictures and lyrics is a track of exactly one album, or is listed as staying.
  claim if inventory.has_no_repeats() {
    every path: Text {
      inventory.extras.has(path)
        or times_planned(result.albums, path) + times_left(result.leftovers, path)
          == inventory.times_listed(path)
    }
  }

  // The albums' tracks are just those whose album is known, from their tags or their folder.
  spec tagged = refining.correct_tags(inventory.tracks)
  spec hinted = refining.fill_blanks(tagged)
  claim if inventory.has_no_repeats() {
    every track: Track {
      times_held(result.albums, track)
        == if track.album.is_empty() { 0 } else { hinted.count_of(track) }
    }
  }

  // What an album knows of its tracks is what their corrected tags say, with only the blanks filled
  // in.
  claim if inventory.has_no_repeats() {
    every album in result.albums { folder_hints.all_keep_tags(album.tags, tagged) }
  }

  // Each picture and lyrics file goes to an album, or is listed as staying.
  claim every path in inventory.extras { is_mentioned(path, result.albums, result.leftovers) }

  claim every album in result.albums { album.fits_on((old space).shelf, (old space).roots) }

  tracks = refining.fill_blanks(refining.correct_tags(inventory.tracks))
  unplaced = tracks.filter(track => track.album.is_empty())
  leftovers =
    inventory.leftovers + unplaced.map(track => Leftover { path: track.path, reason: :no_album })

  // Of releases that want the same folder, the fullest gets it.
  titled = tracks.filter(track => not track.album.is_empty())
  var releases = grouping.releases(titled)
  releases.sort_by(release => -release.tracks.size)
  labels = with_uniform_artists(releases.map(release => Label.of(release)))

  prove every path: Text {
    times_in(titled, path) + times_in(unplaced, path) == times_in(tracks, path)
  }

  var free = space
  albums = shelve_all(releases, labels, edit free)
  prove if inventory.has_no_repeats() {
    every path: Text { times_planned(albums, path) == times_in(titled, path) }
  } by {
    prove every track: Track { titled.count_of(track) <= times_in(tracks, track.path) }

    // No track is repeated, so grouping and shelving keep each one just once.
    prove every track: Track { times_held(albums, track) == titled.count_of(track) }

    prove every path: Text { times_planned(albums, path) == times_in(titled, path) } by {
      shelves_each_path(albums, titled, path)
    }
  }

  unplanned = leftovers.map(left => left.path).filter(path => files.kind_of(path) == :music)
  var plan = Plan { albums, leftovers, absent: inventory.absent }
  plan.add_extras(inventory.extras, Finder.new(releases, labels, unplanned), edit free)

  plan.put_in_order()

  // Each track of an album is one of those that were refined.
  prove if inventory.has_no_repeats() {
    every album in plan.albums {
      every track in album.tags { tracks.has(track) }
    }
  }

  plan
}

fn Plan.put_in_order(edit self) {
  claim is_permutation(@albums, old @albums) and have_same_tracks(@albums, old @albums)
  claim every path: Text {
    times_attached(@albums, path) == times_attached(old @albums, path)
      and times_left(@leftovers, path) == times_left(old @leftovers, path)
  }

  @albums.sort_by(album => (album.label.artist.key[..], album.folder[..]))
  @leftovers.sort_by(left => left.path[..])
}

fn shelve_all(releases: [Release], labels: [Label], edit space: Space) -> List<Album> {
  claim every track: Track {
    times_held(result, track) == releases.count(release => release.has(track))
  }

  claim are_recorded_in(result, space) and space.has_shelf_of(old space)

  var albums = List<Album>()
  for at, release in releases { albums.push(shelve(release, labels[at], edit space)) }

  albums
}

// The albums have to be in the order of the finder's releases.
fn Plan.add_extras(edit self, extras: [Text], finder: Finder, edit space: Space) {
  proved require are_recorded_in(@albums, space)
  claim are_recorded_in(@albums, space) and space.has_shelf_of(old space)
  claim have_same_tracks(@albums, old @albums)
  claim every path in extras { is_mentioned(path, @albums, @leftovers) }
  claim every path: Text {
    extras.has(path) or times_left(@leftovers, path) == times_left(old @leftovers, path)
  }

  var new_stems = Map<Text, (Size, Text)>()
  for at, album in @albums {
    for track in album.tracks { new_stems[track.from] = (at, files.stem_of(track.to)) }
  }

  // Those of tracks get their names first, since a player finds them only by those names.
  for (path, at, stem, ending) in named_after_renamed(new_stems, space.shelf.files) {
    invariant are_recorded_in(@albums, space) and space.has_shelf_of(old space)
    invariant have_same_tracks(@albums, old @albums)

    attach(edit @albums, at, path, stem, ending, edit space)
  }

  var found = extras.map(path => (path, finder.companion(path)))
  found.sort_by(((_, companion)) => companion.owners.first() is some(:release(_)))
  for done, (path, companion) in found {
    invariant are_recorded_in(@albums, space) and space.has_shelf_of(old space)
    invariant have_same_tracks(@albums, old @albums)
    invariant every seen in found[..done] { is_mentioned(seen.0, @albums, @leftovers) }

    if companion.owners.is_empty() {
      @leftovers.push(Leftover { path, reason: :no_owner })
    } else if companion.is_still_needed {
      @kept.add(path)
    }

    for given, owner in companion.owners {
      invariant every seen in found[..done] { is_mentioned(seen.0, @albums, @leftovers) }
      invariant if given > 0 or companion.owners.is_empty() {
        is_mentioned(path, @albums, @leftovers)
      }

      (at, stem, ending) = match owner {
        :track(track, ending) => (new_stems[track].0, new_stems[track].1, ending)
        :release(at) => (at, safe_name(files.stem_of(path)), ".{files.extension_of(path)}")
      }

      attach(edit @albums, at, path, stem, ending, edit space)
    }
  }
}

// Returns each file on the shelf that's named after a track that's being renamed, with its album,
// and its new stem and ending.
fn named_after_renamed(
  new_stems: Map<Text, (Size, Text)>,
  shelf: [Text],
) -> List<(Text, Size, Text, Text)> {
  remembered = new_stems.keys().filter(path => files.is_remembered(path))
  if remembered.all(path => files.stem_of(path) == new_stems[path].1) { return [] }

  by_stem = Map.of(remembered, path => (name_key("{folder_of(path)}/{files.stem_of(path)}"), path))
  shelf.filter_map(on_shelf => {
    if files.kind_of(on_shelf) == :music { return none }
    path = files.remembered_path(on_shelf)
    stems = companions.stems_in(path)
    stem = try stems.first_where(one => by_stem.has(name_key("{folder_of(path)}/{one}")))
    track = by_stem[name_key("{folder_of(path)}/{stem}")]
    (at, new_stem) = new_stems[track]
    if new_stem == files.stem_of(track) { return none }
    some((copy path, at, copy new_stem, copy files.name_of(path)[stem.size..]))
  })
}

fn attach(
  edit albums: List<Album>,
  at: Size,
  extra: Str,
  stem: Str,
  ending: Str,
  edit space: Space,
) {
  proved require are_recorded_in(albums, space)
  claim are_recorded_in(albums, space) and space.has_shelf_of(old space)
  claim have_same_tracks(albums, old albums)
  claim every path: Text {
    times_attached(albums, path) == times_attached(old albums, path) + Int(path == extra)
  }

  file = space.give_file(extra, albums[at].folder, stem, ending)
  albums[at].extras.push(file)

  // The new name is free on the shelf, so the album still fits there.
  prove albums[at].fits_on(space.shelf, space.roots)
}

// Spells each artist as most of their albums do.
fn with_uniform_artists(labels: [Label]) -> List<Label> {
  spellings = labels.map(label => label.artist).group_by(artist => artist.key)
  usual = Map.of_pairs(spellings.map((key, names) => (key, naming.usual_name(names))))
  labels.map(label => Label { ..label, artist: usual[label.artist.key] })
}

fn wanted_folder(tracks: [Track], label: Label, space: Space) -> Text {
  for track in tracks {
    if files.shelf_path(track.path) is some(path) { return folder_of(path) }
  }

  "{space.artist_folder(safe_name(label.artist.text))}/{label.folder_name()}"
}

// Returns a stem and an ending. A remembered track keeps its spelling and any "(2)", unless its
// numbering changes.
fn wanted_name(track: Track, label: Label) -> (Text, Text) {
  (stem, own) = (label.stem_for(track), files.stem_of(track.path))
  is_named = track.is_remembered()
    and [own, files.without_copy_number(own)].any(one => name_key(one) == name_key(stem))
  if is_named { (own, files.name_of(track.path)[own.size..]) } else { (stem, ".{track.format}") }
}

fn shelve(release: Release, label: Label, edit space: Space) -> Album {
  claim every track: Track { result.tags.count_of(track) == Int(release.has(track)) }
  claim result.extras.is_empty() and result.fits_on(space.shelf, space.roots)
  claim space.has_shelf_of(old space)
  claim every key: Text {
    Int(space.formats_of_given_folders.has(key))
      == Int((old space).formats_of_given_folders.has(key)) + Int(name_key(result.folder) == key)
  }

  claim every key: Text {
    Int(space.given_files.has(key))
      == Int((old space).given_files.has(key)) + times_named(result.tracks, key)
  }

  tracks = release.in_order()
  wanted = wanted_folder(tracks, label, space)
  paths = tracks.map(track => track.path)
  are_named = tracks.all(track => files.stem_of(track.path) == label.stem_for(track))
  folder = space.give_folder(wanted, label.format, paths, are_named)
  var placed = List<Placement>()
  for at, track in tracks {
    invariant placed.size == at
      and every i, file in placed { file.from == tracks[i].path and folder_of(file.to) == folder }

    // Each placed file has taken one name that was free, which is why no two share one.
    invariant every key: Text {
      Int(space.given_files.has(key))
        == Int((old space).given_files.has(key)) + times_named(placed, key)
    }

    (stem, ending) = wanted_name(track, label)
    placed.push(space.give_file(track.path, folder, stem, ending))
  }

  prove placed.map(file => file.from) == paths
  Album { folder, label, missing: Missing.of(tracks), tracks: placed, tags: tracks }
}
