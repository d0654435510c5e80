// Finds the tracks that lie with an album of their title, but fill a gap in a namesake elsewhere.
import ./credit { Credit }
import ./destination { Destination }
import ./files { folder_of }
import ./group { Group }
import ./grouping
import ./spelling { Name }
import ./titles
import ./track { Slot, Track }

// For the path of each stray, returns where it belongs. `tagged` has the same tracks as `hinted`,
// without what their folders said.
pub fn find(hinted: [Track], tagged: [Track]) -> Map<Text, Destination> {
  tagged_at = indexes_by_path(tagged)
  tracks_in_home = grouping.count_by_home(hinted)

  var found = Map<Text, Destination>()
  for same_title in titles.gather_indexes(hinted) {
    first = hinted[same_title[0]]
    if first.album.is_empty()
        or same_title.all(at => hinted[at].home == first.home)
        or same_title.all(at => has_year_and_total_of(hinted[at], first)) {
      continue
    }

    tracks = same_title.map(at => hinted[at])
    namesakes = Namesakes {
      tracks,
      tagged: tracks.map(track => tagged[tagged_at[track.path]]),
      index_of: indexes_by_path(tracks),
      artists: grouping.usual_artists(tracks),
    }

    for path, destination in namesakes.strays(tracks_in_home) { found[path] = destination }
  }

  found
}

fn indexes_by_path(tracks: [Track]) -> Map<Text, Size> {
  Map.of_pairs(List.filled_by(tracks.size, at => (tracks[at].path, Size(at))))
}

// The tracks that have one album title, with and without what their folders said.
type Namesakes {
  tracks: List<Track>,
  tagged: List<Track>,
  index_of: Map<Text, Size>,
  artists: Map<Text, Name>,
}

fn Namesakes.as_tagged(self, track: Track) -> read Track { @tagged[@index_of[track.path]] }

fn Namesakes.strays(self, tracks_in_home: Map<Text, Int>) -> Map<Text, Destination> {
  odd = odd_paths(@tracks)
  by_home = List.filled_by(@tracks.size, at => Size(at)).group_by(at => @tracks[at].home)
  scattered = @tracks.filter(track => {
    not track.is_remembered()
      and (odd.has(track.path) or @is_disc_of_odd_set(track, by_home[track.home], odd))
      and @tracks.any(other => other.home != track.home and @are_alike(track, other))
  })

  if scattered.is_empty() { return Map() }

  as_they_lie = Trial.of(grouping.join_by_artist(@tracks, @artists, tracks_in_home))
  scattered_paths = Set.of(scattered.map(track => track.path))
  var suspects = scattered.filter_map(track => @as_suspect(track, scattered_paths, as_they_lie))

  // Two albums may each have a stray in their gap. So all are taken out at once, and any that then
  // finds no gap is put back, where it may close another's.
  while not suspects.is_empty() {
    paths = Set.of(suspects.map(suspect => suspect.track.path))
    others = @tracks.filter(track => not paths.has(track.path))
    var trial = Trial.of(grouping.join_by_artist(others, @artists, tracks_in_home))
    places = suspects.map(suspect => @place(suspect.track, edit trial))
    var found = Map<Text, Destination>()
    for done, (at, destination) in places {
      suspect = suspects[done]
      if trial.albums[at].release.tracks.any((_, other) => @is_kin(suspect, other, as_they_lie)) {
        found[suspect.track.path] = destination
      }
    }

    if found.size == suspects.size { return found }
    suspects.retain(suspect => found.has(suspect.track.path))
  }

  Map()
}

// A disc that only one album has here has no other total to differ from. So it's odd if that album
// is on the discs that it shares. `here` has the tracks in its folder.
fn Namesakes.is_disc_of_odd_set(self, track: Track, here: [Size], odd: Set<Text>) -> Bool {
  if not here.any(at => @tracks[at].disc != track.disc and odd.has(@tracks[at].path)) {
    return false
  }

  var own = List<Size>(), shared_discs = Set<Int>()
  for at in here {
    if @are_alike(track, @tracks[at]) { own.push(at) } else { shared_discs.add(@tracks[at].disc) }
  }

  own.retain(at => shared_discs.has(@tracks[at].disc))
  not own.is_empty() and own.all(at => odd.has(@tracks[at].path))
}

// The albums that there would be. `odd` has the tracks that differ from their neighbors on one.
type Trial { albums: List<Group>, album_at: Map<Text, Size>, odd: Set<Text> }

fn Trial.of(take albums: List<Group>) -> Trial {
  var album_at = Map<Text, Size>(), odd = Set<Text>()
  for at, album in albums {
    for _, track in album.release.tracks { album_at[track.path] = at }
    odd.add_all(odd_paths(album.release.tracks.values()))
  }

  Trial { albums, album_at, odd }
}

// A track that's odd in its folder. `slots_here` are those of the tracks like it in that folder.
type Suspect { track: Track, slots_here: Set<Slot>, standing: Standing }

// How it stands on the album that it would be on, if nothing were taken for a stray. A loose track
// fits it, but half or more of those like it lie elsewhere. A misfit differs from its neighbors on
// it. Any other is anchored, and leaves only for another album.
type Standing = loose | misfit | anchored

// `scattered` has the odd tracks that are like some in another folder.
fn Namesakes.as_suspect(self, track: Track, scattered: Set<Text>, trial: Trial) -> Suspect? {
  var slots = Set<Slot>(), slots_here = Set<Slot>(), rest = List<Size>()
  for at, other in @tracks {
    if @are_alike(track, other) {
      slots.add(other.slot())
      if other.home == track.home { slots_here.add(other.slot()) }
    } else if other.home == track.home and not scattered.has(other.path) {
      rest.push(at)
    }
  }

  // If the rest of the folder could be its guests, it's at home, though they're as many.
  if 1 <= rest.size <= slots_here.size
      and rest.all(at => not is_on(track, @tracks[at]) and not slots.has(@tracks[at].slot())) {
    return none
  }

  // A track that found its album by itself may still be taken once another has left, so it's loose
  // unless most of that album is here. On a collection, an odd year is no misfit.
  own_years = trial.albums[trial.album_at[track.path]].release.tracks.filter_map((_, other) => {
    if other.home == track.home and is_on(track, other) { other.year } else { none }
  })

  standing: Standing = match trial.odd.has(track.path) {
    false if slots_here.size * 2 <= slots.size => :loose
    true if Set.of(own_years).size < grouping.years_on_collection => :misfit
    else => :anchored
  }

  suspect = Suspect { track, slots_here, standing }
  if @tracks.any(other => @is_kin(suspect, other, trial)) { suspect } else { none }
}

// Whether the other track shows the suspect to have an album elsewhere. A copy of a track that lies
// here doesn't, and nor does another guest on this album or on a copy of it.
fn Namesakes.is_kin(self, suspect: Suspect, placed: Track, trial: Trial) -> Bool {
  track = suspect.track
  other = @tracks[@index_of[placed.path]]
  if not @are_alike(track, other) or suspect.slots_here.has(other.slot()) { return false }

  (ours, theirs) = (trial.album_at[track.path], trial.album_at[other.path])
  if trial.odd.has(other.path) and @are_one_album(trial.albums[ours], trial.albums[theirs]) {
    return false
  }

  ours != theirs
    or suspect.standing == :loose
    or (suspect.standing == :misfit and other.artist.lead.is_like(track.artist.lead))
}

// Whether they're parts or copies of one album. Any two piles of strays look like compilations, so
// those need a tag, or a track in common.
fn Namesakes.are_one_album(self, a: Group, b: Group) -> Bool {
  if not a.is_by_same_artist(b) { return false }
  not a.is_various() or a.is_tagged_as_compilation() or a.release.tracks.any((slot, track) => {
    b.release.tracks.get(slot) is some(other) and @are_alike(track, other)
  })
}

// Puts the track in a gap among those like it. Returns that album, and the track's place with it.
fn Namesakes.place(self, track: Track, edit trial: Trial) -> (Size, Destination) {
  tagged = @as_tagged(track)

  // A folder such as CD2 does give its disc, if no other album is in it.
  keeps_disc = track.disc != tagged.disc and @tracks.all(other => {
    folder_of(other.path) != folder_of(track.path) or @are_alike(track, other)
  })

  var gaps = List<(Size, Destination, Group)>()
  for at, album in trial.albums {
    var discs = Set<Int>()
    for _, mate in album.release.tracks {
      if discs.has(mate.disc) or not @are_alike(track, mate) or trial.odd.has(mate.path) {
        continue
      }

      discs.add(mate.disc)
      destination = Destination {
        ..Destination.beside(if keeps_disc { track } else { mate }),
        home: mate.home,
      }

      moved = destination.receive(tagged)
      part = Group.of(moved, @artists)
      if not (album.has_room_for(part) and has_total_of_its_disc(moved, album)) { continue }

      had_disc = album.release.tracks.any((slot, other) => {
        slot.disc == moved.disc and trial.album_at.has(other.path)
      })

      if album.expects(part) or (not had_disc and @may_be_further_disc(track, moved.disc, mate)) {
        gaps.push((at, destination, part))
      }
    }
  }

  if gaps.find_min_by(gap => trial.albums[gap.0].differences(gap.2)) is some(best) {
    (at, destination, part) = gaps[best]
    trial.albums[at].absorb(part)
    return (at, destination)
  }

  // Its kin may all be strays too, so it starts an album for them, in a home of its own.
  alone = Track { ..tagged, home: track.path, album: track.album }
  trial.albums.push(Group.of(alone, @artists))
  (trial.albums.size - 1, Destination.beside(alone))
}

// Discs differ in length, so only its artist's tracks on the same disc count, if there are any.
fn has_total_of_its_disc(track: Track, album: Group) -> Bool {
  matches = album.release.tracks.filter_map((slot, other) => {
    is_own = slot.disc == track.disc and (is_on(track, other) or is_on(other, track))
    if is_own { some(other.track_total == track.track_total) } else { none }
  })

  matches.is_empty() or matches.has(true)
}

// Whether the track may be from a disc that its mate's album lacks. If nothing shows that album to
// have discs, a track that lies with others of its disc is rather their guest.
fn Namesakes.may_be_further_disc(self, track: Track, disc: Int, mate: Track) -> Bool {
  if disc == mate.disc { return false }
  if mate.disc_total is some(total) {
    return disc <= total and (track.disc_total else total) == total
  }

  mate.is_disc_sure or mate.written.disc_tag is not none or not @tracks.any(other => {
    other.disc == disc and other.home == track.home and not @are_alike(track, other)
  })
}

// Whether the tracks have one artist, edition and year, and one total if they're on one disc.
fn Namesakes.are_alike(self, a: Track, b: Track) -> Bool {
  a.year == b.year
    and (a.disc != b.disc or a.track_total == b.track_total)
    and (is_on(a, b) or is_on(b, a))
    and (a.edition.key == b.edition.key or @as_tagged(a).edition.key == @as_tagged(b).edition.key)
}

fn has_year_and_total_of(a: Track, b: Track) -> Bool {
  a.year == b.year and a.track_total == b.track_total
}

// Whether the artist or the album artist of one track is named on the other.
fn is_on(track: Track, other: Track) -> Bool {
  is_named(track.artist, other) or is_named(track.album_artist, other)
}

fn is_named(credit: Credit, track: Track) -> Bool {
  if not credit.lead.is_empty() and credit.lead.key == track.artist.lead.key { return true }
  credit.front_names().any(front => {
    track.artist.names.any(name => name.is_like(front))
      or track.album_artist.names.any(name => name.is_like(front))
  })
}

// Returns the tracks whose year isn't the commonest in their folder, or whose total isn't on their
// disc there. In a tie, none is the commonest.
fn odd_paths(tracks: [Track]) -> Set<Text> {
  var odd = Set<Text>()
  for _, here in tracks.group_by(track => track.home) {
    odd.extend(outnumbered(here, track => track.year))
    for _, on_disc in here.group_by(track => track.disc) {
      odd.extend(outnumbered(on_disc, track => track.track_total))
    }
  }

  odd
}

fn outnumbered(tracks: [Track], tag: fn(Track) -> Int?) -> List<Text> {
  var counts = Map<Int, Int>()
  for value in tracks.filter_map(tag) { counts.increment(value) }
  tracks.filter_map(track => {
    own = try tag(track)
    if counts.any((value, count) => value != own and count >= counts[own]) {
      track.path
    } else {
      none
    }
  })
}
