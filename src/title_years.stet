// Takes a track's own year off the end of its album's title, without parting it from its release.
import ./album_title { split_year }
import ./folder_hints
import ./group { Group }
import ./grouping
import ./spelling { Name }
import ./titles
import ./track { Slot, Track, times_in }

pub fn take_off(take tracks: List<Track>) -> List<Track> {
  claim every path: Text { times_in(result, path) == times_in(old tracks, path) }

  // A folder's name may give the title.
  if not tracks.any(track => split_year(track.album.text) is not none or track.album.is_empty()) {
    return tracks
  }

  losing = tracks_losing_year(folder_hints.apply(tracks))
  tracks.map(track => {
    hinted = losing.get(track.path) else return track
    if track.album.is_empty() {
      Track { ..track, album: hinted.album, edition: hinted.edition }.without_title_year()
    } else {
      track.without_title_year()
    }
  })
}

// Returns them by their paths.
fn tracks_losing_year(hinted: [Track]) -> Map<Text, Track> {
  if not hinted.any(track => split_year(track.album.text) is not none) { return Map() }

  tracks_in_home = grouping.count_by_home(hinted)
  as_tagged = hinted.filter(track => not track.album.is_empty()).map(with_title_year)
  var parts = Map<Part, List<Slot>>()
  for track in hinted { parts.get_or_insert(Part.of(track), []).push(track.slot()) }

  var found = Map<Text, Track>()
  for namesakes in titles.gather(as_tagged) {
    if not namesakes.any(has_own_year) { continue }

    losing = if namesakes.all(has_own_year) {
      copy namesakes
    } else {
      grouping.group_namesakes(namesakes, tracks_in_home)
        .flat_map(group => losing_year(group, parts))
    }

    for track in losing {
      if track.written.title_year is none { found[track.path] = track }
    }
  }

  found
}

// A remembered track may have lost it already.
fn with_title_year(track: Track) -> Track {
  year = track.written.title_year else return track
  Track { ..track, album: Name("{track.album.text} ({year})") }
}

fn has_own_year(track: Track) -> Bool {
  track.written.title_year is not none or track.ends_title_with_year()
}

// Of tracks that would be one release with their titles as they are, returns those that lose it.
fn losing_year(group: Group, parts: Map<Part, List<Slot>>) -> List<Track> {
  tracks = group.release.in_order()
  own = tracks.filter(has_own_year)
  if own.size == tracks.size or own.is_empty() { return own }
  if tracks.any(track => track.written.title_year is not none) { return tracks }

  // Where part of the album has the plain title, each track goes by its own year, but for a guest.
  if not tracks.any(track => track.is_remembered())
      and own.any(track => lies_with_plain_part(track, group, parts)) {
    artists = Set.of(own.map(track => track.artist.lead.key))
    return tracks.filter(track => has_own_year(track) or not artists.has(track.artist.lead.key))
  }

  is_albums_year = own.size * 2 > tracks.count(track => track.year is not none)
  if is_albums_year and tracks.all(track => split_year(track.album.text) is not none) {
    tracks
  } else {
    []
  }
}

// Tracks by one artist in one folder, with one title, edition and year.
data Part { home: Text, artist: Text, title: Text, edition: Text, year: Int? }

fn Part.of(track: Track) -> Part {
  Part {
    home: track.home,
    artist: track.artist.lead.key,
    title: track.album.key,
    edition: track.edition.key,
    year: track.year,
  }
}

// Whether a track like this one, but with the plain title, has a number that's free in the group.
fn lies_with_plain_part(track: Track, group: Group, parts: Map<Part, List<Slot>>) -> Bool {
  slots = parts.get(Part.of(track.without_title_year())) else return false
  slots.any(slot => not group.release.tracks.has(slot))
}
