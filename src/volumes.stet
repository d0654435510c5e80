// Finds the compilations that share a title and differ by their year, as a yearly series does.
import ./compilations { artists_on_compilation }
import ./group { Group }
import ./grouping
import ./track { Track }

// Returns the paths of their tracks. Elsewhere a year may be only a song's own, but not on these.
pub fn find(namesakes: [Track], tracks_in_home: Map<Text, Int>) -> Set<Text> {
  if year_count(namesakes) < 2 { return Set() }

  var album_folders = Map<Text, Contents>()
  for home, here in namesakes.group_by(track => track.home) {
    if grouping.is_album_folder(home, here.size, tracks_in_home[home]) {
      album_folders[home] = contents_of(here)
    }
  }

  with_year = namesakes.filter(
    track => track.year is not none and album_folders.get(track.home) != :one_release
  )
  var compilations = List<Group>()
  for _, of_year in with_year.group_by(track => track.year) {
    if artist_count(of_year) < 2 { continue }

    // It's sorted as if the other years weren't in the album's folders.
    var counts = grouping.count_by_home(of_year)
    for home, edit count in counts {
      if not album_folders.has(home) { count = tracks_in_home[home] }
    }

    for group in grouping.join_in_stages(of_year, counts) {
      // Several artists' collections may well have songs of one year that would fit together.
      doubtful =
        group.release.tracks.count((_, track) => album_folders.get(track.home) == :doubtful)
      if is_by_several(group) and doubtful * 2 < group.size() { compilations.push(group) }
    }
  }

  volumes = compilations.filter(part => not compilations.any(whole => may_be_part_of(whole, part)))
  Set.of(volumes.flat_map(group => group.release.tracks.map((_, track) => track.path)))
}

// What an album's folder holds. An artist's songs of many years may be a collection, or may have
// been filed there from as many compilations.
type Contents = one_release | doubtful | separable

fn contents_of(tracks: [Track]) -> Contents {
  by_slot = tracks.group_by(track => track.slot())
  if year_count(tracks) < 2 or by_slot.any((_, rivals) => year_count(rivals) > 1) {
    :separable
  } else if tracks[0].is_remembered() or artist_count(tracks) >= artists_on_compilation {
    :one_release
  } else if year_count(tracks) >= grouping.years_on_collection {
    :doubtful
  } else {
    :separable
  }
}

fn year_count(tracks: [Track]) -> Int { Set.of(tracks.filter_map(track => track.year)).size }

fn artist_count(tracks: [Track]) -> Int { Set.of(tracks.map(track => track.artist.lead.key)).size }

fn is_by_several(group: Group) -> Bool {
  group.is_various() or (group.is_tagged_as_compilation() and group.leads.size > 1)
}

// Whether they may be one compilation's songs from two years.
fn may_be_part_of(whole: Group, part: Group) -> Bool {
  whole.size() >= part.size()
    and whole.years != part.years
    and whole.has_compatible_totals(part)
    and whole.has_room_for(part)
}
