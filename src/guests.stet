// Judges whether tracks that are credited only to other artists are guest spots on an album.
import ./group { Group, compare }

// Whether another artist's tracks in an album's own folder are on that album. A guest's track often
// has the album artist, the year and the total of the record that it first came out on.
pub fn is_guest_in_album_folder(host: Group, part: Group, has_many_artists: Bool) -> Bool {
  is_title_common = host.has_common_title or part.has_common_title
  years = compare(host.years, part.years)
  totals = host.compare_track_totals(part)
  if totals == :disagrees {
    return host.outweighs(part) and (host.expects(part) or years == :agrees)
  }

  if host.outweighs(part) { return true }
  if part.size() < host.size() and (totals == :agrees or not is_title_common) { return true }

  has_other_owner = compare(host.album_artists, part.album_artists) == :disagrees
  if has_many_artists { return not has_other_owner or part.is_small() }
  not (has_other_owner or years == :disagrees or is_title_common)  // Two artists share a record.
}

// A guest who has the year and the total of what's clearly one artist's album.
pub fn is_sure_guest_spot(host: Group, part: Group) -> Bool {
  not (host.is_small() or host.is_various())
    and host.outweighs(part)
    and host.has_compatible_totals(part)
    and host.expects(part)
    and compare(host.years, part.years) == :agrees
    and host.compare_track_totals(part) == :agrees
}

// Tracks that are credited to guests alone, and fill gaps in the album. If the title is a common
// one, or the tracks name an album artist of their own, both their year and their total have to
// agree, and they have to be few.
pub fn is_guest_spot(host: Group, part: Group) -> Bool {
  if not host.has_compatible_totals(part) { return false }

  years = compare(host.years, part.years)
  totals = host.compare_track_totals(part)
  are_few = host.outweighs(part) or may_be_guests(part, host) or may_be_guests(host, part)
  if host.has_common_title or part.has_common_title or part.has_album_artist() {
    return are_few and host.expects(part) and years == :agrees and totals == :agrees
  }

  if years == :agrees and (totals == :agrees or host.lacks_discs_of(part)) { return true }
  if not (are_few and host.expects(part)) { return false }
  if part.numbered_count == 0 and not host.expects_positions(part) { return years == :agrees }
  years != :disagrees or (totals == :agrees and compare(host.homes, part.homes) == :agrees)
}

// Several guests on one album look like a compilation, but one with no tag. If they have a folder
// of their own, the album's artist is in it too.
fn may_be_guests(group: Group, album: Group) -> Bool {
  group.is_various()
    and not group.is_tagged_as_compilation()
    and (group.homes.size > 1
      or compare(group.homes, album.homes) == :agrees
      or compare(group.leads, album.leads) == :agrees)
}
