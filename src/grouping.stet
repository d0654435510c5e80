// Decides which tracks form a release. Each track starts alone, and groups with the same album
// title are joined in stages, with the strongest evidence first.
import ./common { is_over_two_thirds }
import ./compilations { artists_on_compilation }
import ./files
import ./group { Group, compare }
import ./guests { is_guest_in_album_folder, is_guest_spot, is_sure_guest_spot }
import ./joining {
  any_differences, are_disjoint, have_same_tracks, hold_just, holders, join, join_closest,
  join_on_trial,
}
import ./release { Release }
import ./spelling { Name }
import ./titles
import ./track { Track }
import ./volumes

pub const years_on_collection = 3

pub spec fn has_no_repeats(tracks: [Track]) -> Bool {
  every track: Track { tracks.count_of(track) <= 1 }
}

// Every track needs an album title.
pub fn releases(tracks: [Track]) -> List<Release> {
  // Each track is on exactly one release, and there are no others.
  claim if has_no_repeats(tracks) {
    every track: Track {
      result.count(release => release.has(track)) == tracks.count_of(track)
    }
  }

  // By stem, so that "Song.mp3" gets its place before "Song (1).mp3" does.
  ordered = tracks.sorted_by(
    track => (files.folder_of(track.path), files.stem_of(track.path), track.path[..])
  )
  tracks_in_home = count_by_home(ordered)

  var found = List<Release>()
  by_title = titles.gather(ordered)
  for at, namesakes in by_title {
    invariant if has_no_repeats(tracks) {
      every track: Track {
        found.count(release => release.has(track))
          == by_title[..at].sum(part => part.count_of(track))
      }
    }

    found.append(group_namesakes(namesakes, tracks_in_home).map(group => group.release))
  }

  found
}

pub fn count_by_home(tracks: [Track]) -> Map<Text, Int> {
  var counts = Map<Text, Int>()
  for track in tracks { counts.increment(track.home) }
  counts
}

pub fn group_namesakes(tracks: [Track], tracks_in_home: Map<Text, Int>) -> List<Group> {
  claim if has_no_repeats(tracks) { hold_just(result, tracks) }

  join_in_stages(tracks, tracks_in_home, volumes.find(tracks, tracks_in_home))
}

// `with_sure_year` has the paths of the tracks whose year is known to be their release's.
pub fn join_in_stages(
  tracks: [Track],
  tracks_in_home: Map<Text, Int>,
  with_sure_year: Set<Text> = Set(),
) -> List<Group> {
  claim if has_no_repeats(tracks) { hold_just(result, tracks) }

  var groups = join_by_artist(tracks, usual_artists(tracks), tracks_in_home, with_sure_year)
  groups = join_songs_of_many_years(groups)
  groups = join(groups, is_sure_guest_spot)  // Before a compilation can take the guest.
  groups = compilations.join_scattered(groups)
  groups = join_songs_of_many_years(groups)  // This time for the compilations just found.
  groups = join(groups, is_mistagged_neighbor)
  join(groups, is_guest_spot)
}

// Returns the usual spelling for the key of each name in the tracks' credits.
pub fn usual_artists(tracks: [Track]) -> Map<Text, Name> {
  spelling.corrections(tracks.flat_map(track => track.artist.names + track.album_artist.names))
}

// The first stages, for tracks with one title: each folder by itself, and then each artist.
pub fn join_by_artist(
  tracks: [Track],
  artists: Map<Text, Name>,
  tracks_in_home: Map<Text, Int>,
  with_sure_year: Set<Text> = Set(),
) -> List<Group> {
  claim hold_just(result, tracks)

  is_title_common = titles.is_common_for(tracks)
  has_compilation = compilations.has_tagged_compilation(tracks)
  var groups = List<Group>()
  by_home = tracks.group_by(track => track.home)
  for home, here in by_home {
    invariant every track: Track {
      holders(groups, track) == if _rest.has(track.home) { 0 } else { tracks.count_of(track) }
    }

    prove every track: Track {
      here.count_of(track) == if track.home == home { tracks.count_of(track) } else { 0 }
    }

    var local =
      join(join_tagged_alike(here, artists, with_sure_year, is_title_common), is_same_album)
    if is_album_folder(home, here.size, tracks_in_home[home]) {
      local = join_in_album_folder(local, has_compilation)
    }

    groups.append(local)
  }

  join(groups, is_same_album)
}

// Makes one folder's first groups, of the tracks that have one lead artist and look as if they were
// tagged together. A remembered album is a release already, so it's one group whatever its tags.
fn join_tagged_alike(
  tracks: [Track],
  artists: Map<Text, Name>,
  with_sure_year: Set<Text>,
  is_title_common: Bool,
) -> List<Group> {
  claim hold_just(result, tracks)

  var groups = List<Group>()
  by_lead = tracks.group_by(track => tagging_key(track))
  for _, alike in by_lead {
    invariant every track: Track {
      holders(groups, track)
        == if _rest.has(tagging_key(track)) { 0 } else { tracks.count_of(track) }
    }

    singles =
      alike.map(track => Group.of(track, artists, with_sure_year.has(track.path), is_title_common))
    prove hold_just(singles, alike)
    differences = if alike[0].is_remembered() { any_differences } else { 0 }
    groups.append(join_closest(singles, differences, (_, _) => true))
  }

  groups
}

fn tagging_key(track: Track) -> (Text, Bool)? {
  if track.is_remembered() { none } else { some((track.artist.lead.key, track.is_compilation)) }
}

// A folder is evidence only if it's mostly given over to one title. The top of the heap never is.
// It takes more than the two thirds that fill in a blank, since this overrules years and artists:
// two namesakes and one other song in a pile aren't an album.
pub fn is_album_folder(home: Str, tracks_with_title: Int, all_tracks: Int) -> Bool {
  not home.is_empty() and is_over_two_thirds(tracks_with_title, all_tracks)
}

fn is_same_album(host: Group, part: Group) -> Bool {
  host.is_by_same_artist(part) and host.is_consistent_with(part)
}

// In an album's own folder, years don't matter, and nor does the total on a few of its tracks.
// But if a compilation has the album's title, the artist's tracks from that may be filed there too.
fn join_in_album_folder(take groups: List<Group>, has_compilation: Bool) -> List<Group> {
  claim have_same_tracks(result, old groups)

  by_artist = join(groups, (host, part) => {
    host.is_by_same_artist(part)
      and (host.compare_track_totals(part) != :disagrees or host.outweighs(part))
      and not (has_compilation and compilations.are_album_and_part(host, part))
  })

  has_many_artists =
    Set.of(by_artist.flat_map(group => group.leads.keys())).size >= artists_on_compilation
  join(by_artist, (host, part) => {
    is_guest_in_album_folder(host, part, has_many_artists)
      and not (has_compilation and compilations.are_album_and_part(host, part))
  })
}

// A few tracks with the wrong year or total, which lie beside the album and fill its gaps.
fn is_mistagged_neighbor(host: Group, part: Group) -> Bool {
  host.outweighs(part)
    and host.is_by_same_artist(part)
    and compare(host.homes, part.homes) == :agrees
    and host.expects(part)
}

// On a collection, each song may be tagged with the year that it first came out. For one artist,
// two years are more likely two editions.
fn join_songs_of_many_years(take groups: List<Group>) -> List<Group> {
  claim if are_disjoint(old groups) { have_same_tracks(result, old groups) }

  join_on_trial(
    groups,
    (host, part) => host.is_by_same_artist(part) and host.has_compatible_totals(part),
    joined => (joined.years.size >= years_on_collection
        or (joined.is_various() and joined.has_track_totals()))
      and joined.is_whole(),
  )
}
