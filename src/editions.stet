// Finds the tracks that took an edition from their neighbors, but fill a gap in the ordinary one.
import ./album_title { AlbumTitle, Edition }
import ./destination { Destination }
import ./files
import ./folder_hints
import ./group { Group, compare }
import ./grouping
import ./missing { Missing }
import ./titles
import ./track { Track }

// For the path of each, returns where it belongs. `tagged` has the same tracks as `hinted`, without
// what their folders said.
pub fn find_misplaced(hinted: [Track], tagged: [Track]) -> Map<Text, Destination> {
  var ordinary = Set<Text>()
  for track in tagged {
    if track.edition.key.is_empty() and not track.album.is_empty() { ordinary.add(track.path) }
  }

  if not hinted.any(track => has_neighbors_edition(track, ordinary)) { return Map() }

  tracks_in_home = grouping.count_by_home(hinted)
  var found = Map<Text, Destination>()
  for namesakes in titles.gather(hinted.filter(track => not track.album.is_empty())) {
    doubtful = namesakes.filter(track => has_neighbors_edition(track, ordinary))
    if doubtful.is_empty() { continue }

    artists = grouping.usual_artists(namesakes)
    var albums = grouping.group_namesakes(
      namesakes.filter(track => track.edition.key.is_empty()),
      tracks_in_home,
    )
    for track in doubtful {
      plain = Track { ..track, edition: Edition {} }
      part = Group.of(plain, artists)
      gaps = List.filled_by(albums.size, at => at).filter(at => has_gap_for(albums[at], part))
      best = gaps.min_by(at => albums[at].differences(part)) else continue
      home = albums[best].release.tracks.value_at(0).home
      found[track.path] = Destination { ..Destination.beside(plain), home }
      albums[best].absorb(part)
    }
  }

  found
}

// `ordinary` has the paths of the tracks whose tags give a title and no edition.
fn has_neighbors_edition(track: Track, ordinary: Set<Text>) -> Bool {
  not track.edition.key.is_empty()
    and ordinary.has(track.path)
    and not folder_hints.names_edition_of(AlbumTitle.read(files.name_of(track.home)), track)
}

// Whether the album has the artist and the year of the part's one track, and misses that track.
fn has_gap_for(album: Group, part: Group) -> Bool {
  (album.is_by_same_artist(part) or compare(album.leads, part.leads) == :agrees)
    and (album.years == part.years or compare(album.years, part.years) == :agrees)
    and album.has_compatible_totals(part)
    and album.has_room_for(part)
    and Missing.of(album.release.in_order()).includes(part.release.tracks.value_at(0))
}
