// Takes a track's own year off the end of its album's title, without parting it from its release.
import ./album_title { split_year }
import ./folder_hints
import ./group { Group }
import ./grouping
import ./spelling { Name }
import ./track { Slot, Track, times_in }

pub fn settle(take tracks: List<Track>) -> List<Track> {
  claim every path: Text { times_in(result, path) == times_in(old tracks, path) }

  // A folder's name may give the title.
  if not tracks.any(track => split_year(track.album.text) is not none or track.album.is_empty()) {
    return tracks
  }

  titles = titles_to_shorten(folder_hints.from_own_folders(tracks))
  tracks.map(track => {
    if titles.get(track.path) is some(album) {
      Track { ..track, album }.without_title_year()
    } else {
      track
    }
  })
}

// Returns the title that each track has so far, by the paths of those that lose its year.
fn titles_to_shorten(hinted: [Track]) -> Map<Text, Name> {
  if not hinted.any(track => split_year(track.album.text) is not none) { return Map() }

  tracks_in_home = grouping.count_by_home(hinted)
  as_tagged = hinted.filter(track => not track.album.is_empty()).map(with_title_year)
  var parts: Parts = Map()
  for track in hinted { parts.get_or_insert(part_key(track), []).push(track.slot()) }

  var titles = Map<Text, Name>()
  for namesakes in grouping.split_by_title(as_tagged) {
    if not namesakes.any(has_own_year) { continue }

    losing = if namesakes.all(has_own_year) {
      copy namesakes
    } else {
      grouping.group_namesakes(namesakes, tracks_in_home)
        .flat_map(group => losing_year(group, parts))
    }

    for track in losing {
      if track.written.title_year is none { titles[track.path] = track.album }
    }
  }

  titles
}

// A remembered track may have lost it already.
fn with_title_year(track: Track) -> Track {
  year = track.written.title_year else return track
  Track { ..track, album: Name("{track.album.text} ({year})") }
}

fn has_own_year(track: Track) -> Bool {
  track.written.title_year is not none or track.ends_title_with_year()
}

// Of tracks that would be one release with their titles as they are, returns those that lose it.
fn losing_year(group: Group, parts: Parts) -> List<Track> {
  tracks = group.release.in_order()
  own = tracks.filter(has_own_year)
  if own.size == tracks.size or own.is_empty() { return own }
  if tracks.any(track => track.written.title_year is not none) { return tracks }

  // Where part of the album has the plain title, each track goes by its own year, but for a guest.
  if not tracks.any(track => track.is_shelved()) and has_plain_part(group, own[0], parts) {
    artists = Set.of(own.map(track => track.artist.lead.key))
    return tracks.filter(track => has_own_year(track) or not artists.has(track.artist.lead.key))
  }

  is_albums_year = own.size * 2 > tracks.count(track => track.year is not none)
  if is_albums_year and tracks.all(track => split_year(track.album.text) is not none) {
    tracks
  } else {
    []
  }
}

// The slots that are filled for each title, year and artist.
type Parts = Map<(Text, Int?, Text), List<Slot>>

fn part_key(track: Track) -> (Text, Int?, Text) {
  (track.album.key, track.year, track.artist.lead.key)
}

// Whether a track has the sample's artist and year, its title without the year, and a free number.
fn has_plain_part(group: Group, sample: Track, parts: Parts) -> Bool {
  slots = parts.get(part_key(sample.without_title_year())) else return false
  slots.any(slot => not group.release.tracks.has(slot))
}
