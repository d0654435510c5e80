// Finds the compilations whose tracks were filed under their artists, or lie loose among other
// music. Each artist's tracks are a group by now, and the evidence that's needed goes by its size:
// - A small part, of one or two tracks, looks like no album by itself. So it needs no compilation
//   tag, if the years, totals or numbers fit well enough.
// - A large part, of three or more, may well be the artist's own album with that title. So it needs
//   the tag, and a compilation that's convincing in other ways too.
import ./group { Group }
import ./grouping
import ./joining { are_disjoint, have_same_tracks, join_on_trial }
import ./track { Track }

pub const artists_on_compilation = 3

pub fn join_scattered(take groups: List<Group>) -> List<Group> {
  claim if are_disjoint(old groups) { have_same_tracks(result, old groups) }

  join_large_parts(join_small_parts(groups))
}

fn join_small_parts(take groups: List<Group>) -> List<Group> {
  claim if are_disjoint(old groups) { have_same_tracks(result, old groups) }

  of_one_year = join_on_trial(
    groups,
    (host, part) => may_take_small_part(host, part) and host.is_consistent_with(part),
    is_convincing_in_one_year,
  )
  join_on_trial(
    of_one_year,
    (host, part) => may_take_small_part(host, part) and host.has_compatible_totals(part),
    is_convincing_across_years,
  )
}

fn may_take_small_part(host: Group, part: Group) -> Bool {
  part.is_small()
    and (host.is_small() or host.is_various())
    and not is_tagged_as_artists_album(host)
    and not is_tagged_as_artists_album(part)
}

// An album artist says whose album it is, unless the tags also say that it's a compilation.
fn is_tagged_as_artists_album(group: Group) -> Bool {
  group.has_album_artist() and not group.is_tagged_as_compilation()
}

// For small parts whose years agree, the tag is enough, however little of the compilation is there.
fn is_convincing_in_one_year(group: Group) -> Bool {
  if group.is_tagged_as_compilation() { return true }
  if not has_enough_artists(group) { return false }

  is_tagged_alike = group.years.size == 1 and group.has_track_totals()
  if not group.has_common_title { return is_tagged_alike or group.is_mostly_present() }
  group.is_mostly_present()
    and (is_tagged_alike
      or (group.is_whole() and (group.homes.size == 1 or group.has_track_totals())))
}

// For small parts whose songs have their own years, most of the numbers have to be there.
fn is_convincing_across_years(group: Group) -> Bool {
  // Stray tracks from many artists' "Greatest Hits" would sooner or later make up a whole album.
  if group.has_common_title { return group.is_tagged_as_compilation() and group.is_whole() }
  group.is_mostly_present() and (group.is_tagged_as_compilation() or has_enough_artists(group))
}

// An artist's own album may have the tag too. So tracks that look like a whole one are tried last,
// and two years are then an album's and a compilation's.
fn join_large_parts(take groups: List<Group>) -> List<Group> {
  claim if are_disjoint(old groups) { have_same_tracks(result, old groups) }

  // Lone tracks have been tried as small parts.
  if groups.all(group => group.size() == 1 or not group.is_tagged_as_compilation()) {
    return groups
  }

  without_albums =
    join_tagged(groups, group => not looks_like_album(group), is_convincing_with_large_parts)
  join_tagged(
    without_albums,
    _ => true,
    joined => is_convincing_with_large_parts(joined) and joined.years.size != 2,
  )
}

fn looks_like_album(group: Group) -> Bool {
  not (group.is_small() or group.is_various() or group.has_gaps())
}

// Joins the tagged groups that may take part, and first those of one year.
fn join_tagged(
  take groups: List<Group>,
  takes_part: fn(Group) -> Bool,
  is_convincing: fn(Group) -> Bool,
) -> List<Group> {
  claim if are_disjoint(old groups) { have_same_tracks(result, old groups) }

  of_one_year = join_on_trial(
    groups,
    (host, part) => are_tagged_and_compatible(host, part)
      and host.is_consistent_with(part)
      and takes_part(host)
      and takes_part(part),
    is_convincing,
  )
  join_on_trial(
    of_one_year,
    (host, part) => are_tagged_and_compatible(host, part)
      and not are_two_compilations(host, part)
      and takes_part(host)
      and takes_part(part),
    is_convincing,
  )
}

fn are_tagged_and_compatible(host: Group, part: Group) -> Bool {
  host.is_tagged_as_compilation()
    and part.is_tagged_as_compilation()
    and host.has_compatible_totals(part)
}

// Whether each could stand as a compilation by itself.
fn are_two_compilations(host: Group, part: Group) -> Bool {
  not part.is_small() and has_no_main_artist(host) and has_no_main_artist(part)
}

fn has_no_main_artist(group: Group) -> Bool { group.leads.size != 1 and group.is_various() }

// Here the tag is never enough. Parts of a few artists' albums may happen to fit, so with gaps it
// needs under three tracks for each artist.
fn is_convincing_with_large_parts(group: Group) -> Bool {
  has_one_year = group.years.size <= 1
  if not (has_enough_artists(group) and (has_one_year or group.is_various())) { return false }
  if group.is_whole() { return true }

  is_collection = group.years.size >= grouping.years_on_collection
    and group.is_mostly_present()
    and not group.has_common_title
  group.size() < group.leads.size * 3 and (has_one_year or is_collection)
}

fn has_enough_artists(group: Group) -> Bool { group.leads.size >= artists_on_compilation }

// Whether enough artists have the tag on these tracks to show that a compilation has their title.
pub fn has_tagged_compilation(namesakes: [Track]) -> Bool {
  artists =
    namesakes.filter_map(track => if track.is_compilation { track.artist.lead.key } else { none })
  Set.of(artists).size >= artists_on_compilation
}

// Whether one is an artist's own album, and the other that artist's part of a compilation. They
// then differ in the compilation tag, and also in the year or the total.
pub fn are_album_and_part(a: Group, b: Group) -> Bool {
  a.is_tagged_as_compilation() != b.is_tagged_as_compilation()
    and not (a.is_various() or b.is_various())
    and a.is_by_same_artist(b)
    and not a.is_consistent_with(b)
}
