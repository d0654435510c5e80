// Finds the tracks that lie with an album of their title, but fill a gap in a namesake elsewhere.
import ./credit { Credit }
import ./folder_hints { keeps_tags }
import ./group { Group }
import ./grouping
import ./spelling { Name }
import ./track { Track }

// A track whose year or total differs from its neighbors'. `alike` has the paths of the tracks that
// were tagged as it was. `kin` has those that show it to have an album elsewhere, which rules out
// copies of the tracks that lie here, and the odd tracks on another copy of the album here.
type Suspect { tagged: Track, alike: Set<Text>, kin: Set<Text> }

// For the path of each stray, returns a track of its own album. `tagged` has the same tracks as
// `hinted`, without what their folders said.
pub fn find(hinted: [Track], tagged: [Track]) -> Map<Text, Track> {
  labels = grouping.label_titles(hinted)
  positions = List.filled_by(hinted.size, at => at).filter(at => not hinted[at].album.is_empty())
  tagged_at = Map.of_pairs(List.filled_by(tagged.size, at => (tagged[at].path, at)))
  tracks_in_home = grouping.count_by_home(hinted)

  var found = Map<Text, Track>()
  for _, same_title in positions.group_by(at => labels[at]) {
    first = hinted[same_title[0]]
    if same_title.all(at => hinted[at].home == first.home)
        or same_title.all(at => has_year_and_total_of(hinted[at], first)) {
      continue
    }

    tracks = same_title.map(at => hinted[at])
    namesakes = Namesakes {
      tracks,
      tagged: Map.of(tracks, track => (track.path, tagged[tagged_at[track.path]])),
      artists: grouping.usual_artists(tracks),
    }

    for path, mate in namesakes.strays(tracks_in_home) { found[path] = mate }
  }

  found
}

// Returns the track as it would be if it lay beside the other one.
pub fn beside(tagged: Track, mate: Track) -> Track {
  claim keeps_tags(result, tagged)

  takes_disc = not (tagged.is_disc_sure or mate.is_disc_sure)
  Track {
    ..tagged,
    home: mate.home,
    album: if tagged.album.key.is_empty() { mate.album } else { tagged.album },
    edition: if tagged.edition.key.is_empty() { mate.edition } else { tagged.edition },
    disc: if takes_disc { mate.disc } else { tagged.disc },
    disc_total: if takes_disc { mate.disc_total } else { tagged.disc_total },
  }
}

// The tracks that have one album title. The keys of `tagged` are their paths.
type Namesakes { tracks: List<Track>, tagged: Map<Text, Track>, artists: Map<Text, Name> }

fn Namesakes.strays(self, tracks_in_home: Map<Text, Int>) -> Map<Text, Track> {
  var suspects = @suspects(tracks_in_home)

  // Two albums may each have a stray in their gap. So all are taken out at once, and any that then
  // finds no gap is put back, where it may close another's.
  while not suspects.is_empty() {
    paths = Set.of(suspects.map(suspect => suspect.tagged.path))
    others = @tracks.filter(track => not paths.has(track.path))
    mates = @place(suspects, Trial.of(grouping.join_by_artist(others, @artists, tracks_in_home)))
    if mates.size == suspects.size { return mates }
    suspects.retain(suspect => mates.has(suspect.tagged.path))
  }

  Map()
}

// Returns the tracks that are odd in their folder, and have kin.
fn Namesakes.suspects(self, tracks_in_home: Map<Text, Int>) -> List<Suspect> {
  odd_in_folder = odd_paths(@tracks)
  odd = @tracks.filter(track => odd_in_folder.has(track.path))
  scattered = paths_of(odd.filter(track => {
    @tracks.any(other => other.home != track.home and @are_alike(track, other))
  }))

  if scattered.is_empty() { return [] }

  trial = Trial.of(grouping.join_by_artist(@tracks, @artists, tracks_in_home))
  odd.filter_map(track => {
    if scattered.has(track.path) { @as_suspect(track, scattered, trial) } else { none }
  })
}

// The albums that there would be. `odd` has the tracks that differ from their neighbors on one.
type Trial { albums: List<Group>, album_at: Map<Text, Size>, odd: Set<Text> }

fn Trial.of(take albums: List<Group>) -> Trial {
  var album_at = Map<Text, Size>(), odd = Set<Text>()
  for at, album in albums {
    for _, track in album.release.tracks { album_at[track.path] = at }
    odd.add_all(odd_paths(album.release.tracks.values()))
  }

  Trial { albums, album_at, odd }
}

// `scattered` has the odd tracks that are like some in another folder.
fn Namesakes.as_suspect(self, track: Track, scattered: Set<Text>, trial: Trial) -> Suspect? {
  alike = @tracks.filter(other => @are_alike(track, other))
  slots_here = Set.of(alike.filter(other => other.home == track.home).map(other => other.slot()))

  // If the rest of the folder could be its guests, it's at home, though they're as many.
  rest = @tracks.filter(other => {
    other.home == track.home and not (scattered.has(other.path) or @are_alike(track, other))
  })

  if 1 <= rest.size <= slots_here.size
      and rest.all(
        guest => not is_on(track, guest) and not alike.any(own => own.slot() == guest.slot())
      ) {
    return none
  }

  // Kin that are on its album already may be more guests, or a collection's songs from one year.
  own_at = trial.album_at[track.path]
  album = trial.albums[own_at]
  own_years = album.release.tracks.filter_map((_, other) => {
    if other.home == track.home and is_on(track, other) { other.year } else { none }
  })

  is_odd = trial.odd.has(track.path)
  is_misfit = is_odd and Set.of(own_years).size < grouping.years_on_collection

  // A track that found its album by itself may still be taken once another has left, so it goes
  // too, unless most of that album is here.
  is_loose = not is_odd and slots_here.size * 2 <= alike.size
  kin = alike.filter(other => {
    at = trial.album_at[other.path]
    is_on_copy = trial.odd.has(other.path) and album.is_by_same_artist(trial.albums[at])
    not (slots_here.has(other.slot()) or is_on_copy)
      and (at != own_at or is_loose or (is_misfit and other.artist.lead.is_like(track.artist.lead)))
  })

  if kin.is_empty() { return none }
  Suspect { tagged: @tagged[track.path], alike: paths_of(alike), kin: paths_of(kin) }
}

// Returns a mate for each suspect that finds a gap among its kin.
fn Namesakes.place(self, suspects: [Suspect], trial: Trial) -> Map<Text, Track> {
  var albums = copy trial.albums, placed = List<(Size, Track)>()
  for suspect in suspects {
    var gaps = List<(Size, Track, Group)>()
    for at, album in albums {
      for _, mate in album.release.tracks {
        if not suspect.alike.has(mate.path) or trial.odd.has(mate.path) { continue }
        part = Group.of(beside(suspect.tagged, mate), @artists)
        if album.has_room_for(part) and (album.expects(part) or album.lacks_discs_of(part)) {
          gaps.push((at, mate, part))
        }
      }
    }

    if gaps.find_min_by(gap => albums[gap.0].differences(gap.2)) is some(best) {
      (at, mate, part) = gaps[best]
      albums[at].absorb(part)
      placed.push((at, mate))
    } else {
      // Its kin may all be strays too, so it starts an album for them, in a home of its own.
      alone = Track { ..suspect.tagged, home: suspect.tagged.path }
      placed.push((albums.size, alone))
      albums.push(Group.of(alone, @artists))
    }
  }

  var mates = Map<Text, Track>()
  for done, (at, mate) in placed {
    suspect = suspects[done]
    if albums[at].release.tracks.any((_, track) => suspect.kin.has(track.path)) {
      mates[suspect.tagged.path] = mate
    }
  }

  mates
}

// Whether the tracks have one artist, edition, year and total.
fn Namesakes.are_alike(self, a: Track, b: Track) -> Bool {
  has_year_and_total_of(a, b)
    and (is_on(a, b) or is_on(b, a))
    and (a.edition.key == b.edition.key
      or @tagged[a.path].edition.key == @tagged[b.path].edition.key)
}

fn has_year_and_total_of(a: Track, b: Track) -> Bool {
  a.year == b.year and a.track_total == b.track_total
}

// Whether the artist or the album artist of one track is named on the other.
fn is_on(track: Track, other: Track) -> Bool {
  is_named(track.artist, other) or is_named(track.album_artist, other)
}

fn is_named(credit: Credit, track: Track) -> Bool {
  credit.front_names().any(front => {
    track.artist.names.any(name => name.is_like(front))
      or track.album_artist.names.any(name => name.is_like(front))
  })
}

fn paths_of(tracks: [Track]) -> Set<Text> { Set.of(tracks.map(track => track.path)) }

// Returns the tracks whose year isn't the commonest in their folder, or whose total isn't on their
// disc there. In a tie, none is the commonest.
fn odd_paths(tracks: [Track]) -> Set<Text> {
  var odd = Set<Text>()
  for _, here in tracks.group_by(track => track.home) {
    odd.extend(outnumbered(here, track => track.year))
    for _, on_disc in here.group_by(track => track.disc) {
      odd.extend(outnumbered(on_disc, track => track.track_total))
    }
  }

  odd
}

fn outnumbered(tracks: [Track], tag: fn(Track) -> Int?) -> List<Text> {
  var counts = Map<Int, Int>()
  for value in tracks.filter_map(tag) { counts.increment(value) }
  tracks.filter_map(track => {
    own = try tag(track)
    if counts.any((value, count) => value != own and count >= counts[own]) {
      track.path
    } else {
      none
    }
  })
}
