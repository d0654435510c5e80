// Decides which tracks form a release. Each track starts alone, and groups with the same album
// title are joined in stages, with the strongest evidence first.
import ./files
import ./group { Group, compare }
import ./release { Release }
import ./spelling
import ./track { Track }

// Every track needs an album title.
pub fn releases(tracks: [Track]) -> List<Release> {
  // By stem, so that "Song.mp3" gets its place before "Song (1).mp3" does.
  ordered = tracks.sorted_by(
    track => (files.folder_of(track.path), files.stem_of(track.path), track.path[..])
  )
  var tracks_in_home = Map<Text, Int>()
  for track in ordered { tracks_in_home.increment(track.home) }

  var found = List<Release>()
  for _, namesakes in ordered.group_by(track => track.album.key) {
    for group in group_namesakes(namesakes, tracks_in_home) { found.push(group.release) }
  }

  found
}

fn group_namesakes(tracks: [Track], tracks_in_home: Map<Text, Int>) -> List<Group> {
  artists =
    spelling.corrections(tracks.flat_map(track => track.artist.names + track.album_artist.names))
  var groups = List<Group>()
  for home, here in tracks.group_by(track => track.home) {
    var local = List<Group>()
    for _, batch in here.group_by(track => track.artist.lead.key) {
      local.append(join_closest(batch.map(track => Group.of(track, artists)), 0, (_, _) => true))
    }

    local = join(local, is_same_album)
    if is_album_folder(home, here.size, tracks_in_home[home]) {
      local = join_in_album_folder(local)
    }

    groups.append(local)
  }

  groups = join(groups, is_same_album)
  join(groups, is_mistagged_neighbor)
}

// A folder is evidence only if it's mostly given over to one title. The top of the heap never is.
fn is_album_folder(home: Str, tracks_with_title: Int, all_tracks: Int) -> Bool {
  not home.is_empty() and tracks_with_title * 3 > all_tracks * 2
}

fn is_same_album(host: Group, part: Group) -> Bool {
  host.is_by_same_artist(part) and host.is_consistent_with(part)
}

// In an album's own folder, years don't matter, and nor does the total on a few of its tracks.
fn join_in_album_folder(take groups: List<Group>) -> List<Group> {
  join(groups, (host, part) => {
    host.is_by_same_artist(part)
      and (host.compare_track_totals(part) != :disagrees or host.outweighs(part))
  })
}

// A few tracks with the wrong year or total, which lie beside the album and fill its gaps.
fn is_mistagged_neighbor(host: Group, part: Group) -> Bool {
  host.outweighs(part)
    and host.is_by_same_artist(part)
    and compare(host.homes, part.homes) == :agrees
    and host.expects(part)
}

// Joins groups for as long as any belong together. Those that look most alike go first, so that
// the discs of a FLAC copy find each other before one of them meets a disc of the MP3 copy.
fn join(take groups: List<Group>, belongs: fn(Group, Group) -> Bool) -> List<Group> {
  var joined = groups
  loop {
    joined.sort_by(group => -group.size())
    differences = fewest_differences(joined, belongs) else return joined
    joined = join_closest(joined, differences, belongs)
  }
}

// Looks at each pair that could be joined, and returns none if there's no such pair.
fn fewest_differences(groups: [Group], belongs: fn(Group, Group) -> Bool) -> Int? {
  var fewest: Int? = none
  for at, part in groups {
    for host in groups[..at] {
      if not (belongs(host, part) and host.has_room_for(part)) { continue }
      differences = host.differences(part)
      if differences == 0 { return 0 }
      fewest = min(differences, fewest else differences)
    }
  }

  fewest
}

// Each group goes into the first one before it that will have it.
fn join_closest(
  take groups: List<Group>,
  differences: Int,
  belongs: fn(Group, Group) -> Bool,
) -> List<Group> {
  var hosts = List<Group>()
  for part in take groups {
    found = hosts.find_where(host => {
      belongs(host, part) and host.has_room_for(part) and host.differences(part) <= differences
    })

    if found is some(at) { hosts[at].absorb(part) } else { hosts.push(part) }
  }

  hosts
}
