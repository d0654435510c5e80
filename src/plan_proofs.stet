// The terms in which a plan's claims are stated, and what follows from those claims.
part of plan

spec fn times_folder_given(albums: [Album], key: Str) -> Int {
  albums.count(album => name_key(album.folder) == key)
}

spec fn times_named(placed: [Placement], key: Str) -> Int {
  placed.count(file => name_key(file.to) == key)
}

spec fn times_name_given(albums: [Album], key: Str) -> Int {
  albums.sum(album => times_named(album.tracks, key) + times_named(album.extras, key))
}

pub spec fn times_planned(albums: [Album], path: Str) -> Int {
  albums.sum(album => times_in(album.tags, path))
}

spec fn times_held(albums: [Album], track: Track) -> Int {
  albums.sum(album => album.tags.count_of(track))
}

spec fn times_attached(albums: [Album], path: Str) -> Int {
  albums.sum(album => album.extras.count(file => file.from == path))
}

pub spec fn times_left(leftovers: [Leftover], path: Str) -> Int {
  leftovers.count(left => left.path == path)
}

// No file of the album gets the name of another on the shelf, and it joins no other music there.
pub spec fn Album.fits_on(self, shelf: Listing, roots: Roots) -> Bool {
  meet_no_other_music(@tracks.map(file => file.from), @folder, shelf, roots)
    and every file in @tracks + @extras { file.is_free_on(shelf, roots) }
}

// Whether it's a track, a picture or lyrics of an album that waits.
pub spec fn is_held_back(path: Str, albums: [Album]) -> Bool {
  any album in albums {
    album.is_waiting and any file in album.tracks + album.extras { file.from == path }
  }
}

spec fn is_mentioned(extra: Str, albums: [Album], leftovers: [Leftover]) -> Bool {
  times_attached(albums, extra) + times_left(leftovers, extra) > 0
}

spec fn have_same_tracks(a: [Album], b: [Album]) -> Bool {
  (every track: Track { times_held(a, track) == times_held(b, track) })
    and every path: Text { times_planned(a, path) == times_planned(b, path) }
}

// Whether the albums have just one use for each name, which the space won't hand out again.
spec fn are_recorded_in(albums: [Album], space: Space) -> Bool {
  (every key: Text {
    times_name_given(albums, key) <= Int(space.given_files.has(key))
  })
    and (every key: Text {
      times_folder_given(albums, key) <= Int(space.formats_of_given_folders.has(key))
    })
    and every album in albums { album.fits_on(space.shelf, space.roots) }
}

spec fn all_tags(albums: [Album]) -> [Track] {
  claim every track: Track { result.count_of(track) == times_held(albums, track) }

  claim every path: Text { times_in(result, path) == times_planned(albums, path) }

  last = albums.last() else return []
  all_tags(albums[..albums.size - 1]) + last.tags
}

proof fn shelves_each_path(albums: [Album], tracks: [Track], path: Text) {
  require every track: Track { times_held(albums, track) == tracks.count_of(track) }

  claim times_planned(albums, path) == times_in(tracks, path)

  prove is_permutation(all_tags(albums), tracks)
}

// Of any two tracks that a plan sends to one folder, neither has the other's disc and number or
// position, and they're of one edition.
pub proof fn folders_never_mix(
  plan: Plan,
  first_album: Size,
  first: Size,
  second_album: Size,
  second: Size,
) {
  require first_album < plan.albums.size and second_album < plan.albums.size
  require first < plan.albums[first_album].tracks.size
    and second < plan.albums[second_album].tracks.size
  require first_album != second_album or first != second

  spec ours = plan.albums[first_album]
  spec theirs = plan.albums[second_album]
  spec a = ours.tags[first]
  spec b = theirs.tags[second]
  claim if name_key(folder_of(ours.tracks[first].to))
      == name_key(folder_of(theirs.tracks[second].to)) {
    not (a.disc == b.disc and a.number is not none and a.number == b.number)
      and not (a.disc == b.disc and a.position is not none and a.position == b.position)
      and a.edition.key == b.edition.key
  }

  prove times_folder_given(plan.albums, name_key(ours.folder)) <= 1
}
