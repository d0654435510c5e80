// A release while it's being put together, with a summary of what its tracks' tags say.
import ./credit { Credit, various_key }
import ./missing { Missing }
import ./release { Release }
import ./spelling { Name }
import ./track { Track }

pub type Group {
  pub readonly release: Release,
  pub readonly homes: Set<Text>,
  pub readonly years: Set<Int>,
  pub readonly leads: Set<Text>,
  pub readonly album_artists: Set<Text>,
  pub readonly has_common_title: Bool,  // Whether unrelated albums may well have its title too.
  remembered_in: Set<Text>,  // The folder of any remembered tracks.
  sure_years: Set<Int>,  // A year that's known to be the release's, and not only a song's.
  front_names: Set<Text>,
  tracks_by_name: Map<Text, Int>,
  tracks_by_lead: Map<Text, Int>,  // The same, but for appearances as a guest.
  top_lead_count: Int,             // The largest count in tracks_by_lead.
  compilation_count: Int,          // How many tracks are tagged as being on a compilation.
  pub readonly numbered_count: Int,
  position_count: Int,
  formats: Set<Text>,
  discs: Map<Int, Disc>,
  disc_totals: Set<Int>,
  numbered_titles: Set<Text>,
  position_titles: Set<Text>,
  bare_titles: Set<Text>,  // Of the tracks with no number or position.
}

// `sides` has the highest number on each side of a record.
type Disc { highest: Int = 0, sides: Map<u8, Int> = Map(), totals: Set<Int> = Set() }

fn Disc.of(track: Track) -> Disc {
  var disc = Disc { highest: track.number else 0, totals: set_of(track.track_total) }
  if track.position is some(position) { disc.sides[position.side] = position.number }
  disc
}

fn Disc.absorb(edit self, other: Disc) {
  @highest = max(@highest, other.highest)
  @totals.add_all(other.totals)
  for side, highest in other.sides { @sides[side] = max(@sides.get(side) else 0, highest) }
}

// How many tracks its positions call for.
fn Disc.size_of_sides(self) -> i128 { @sides.values().sum(highest => i128(highest)) }

// `artists` gives the usual spelling for the key of each name in the track's credits. The flags say
// what all the tracks with its title show of its year and of that title.
pub fn Group.of(
  track: Track,
  artists: Map<Text, Name>,
  is_year_sure: Bool = false,
  is_title_common: Bool = false,
) -> Group {
  claim every other: Track { result.release.has(other) == (other == track) }

  credits: List<Credit> = if track.album_artist.is_various() {
    [track.album_artist]
  } else {
    [track.album_artist, track.artist]
  }

  names = usual_keys(credits.flat_map(credit => credit.names), artists)
  lead_names = usual_keys(credits.flat_map(credit => copy credit.names_without_guests()), artists)

  // "Gold (1999)" says much more than "Gold" does, even once the year has been taken off.
  has_common_title = is_title_common and track.written.title_year is none
  Group {
    release: Release.of(track),
    homes: Set.of([track.home]),
    has_common_title,
    remembered_in: if track.is_remembered() { Set.of([track.home]) } else { Set() },
    sure_years: set_of(
      if is_year_sure { track.written.title_year else track.year } else { track.written.title_year }
    ),
    years: set_of(track.year),
    leads: usual_keys(track.artist.names.first_items(1), artists),
    album_artists: usual_keys(track.album_artist.names.first_items(1), artists),
    front_names: usual_keys(credits.flat_map(credit => credit.front_names()), artists),
    tracks_by_name: Map.of(names.keys(), name => (name, 1)),
    tracks_by_lead: Map.of(lead_names.keys(), name => (name, 1)),
    top_lead_count: min(lead_names.size, 1),
    compilation_count: if track.is_compilation or track.album_artist.is_various() { 1 } else { 0 },
    numbered_count: if track.number is none { 0 } else { 1 },
    position_count: if track.position is none { 0 } else { 1 },
    formats: Set.of([track.format]),
    discs: Map.of_pairs([(track.disc, Disc.of(track))]),
    disc_totals: set_of(track.disc_total),
    numbered_titles: if track.number is none { Set() } else { Set.of([track.title.key]) },
    position_titles: if track.position is none { Set() } else { Set.of([track.title.key]) },
    bare_titles: if track.is_numbered() { Set() } else { Set.of([track.title.key]) },
  }
}

fn usual_keys(names: [Name], artists: Map<Text, Name>) -> Set<Text> {
  Set.of(names.map(name => artists[name.key].key))
}

fn set_of(number: Int?) -> Set<Int> {
  if number is some(n) { Set.of([n]) } else { Set() }
}

pub fn Group.size(self) -> Int { @release.tracks.size }

pub fn Group.is_small(self) -> Bool { @size() <= 2 }

// Two tracks with one title are taken for copies, unless both have numbers or both have positions.
pub fn Group.has_room_for(self, other: Group) -> Bool {
  @release.has_room_for(other.release)
    and compare(@remembered_in, other.remembered_in) != :disagrees
    and compare(@sure_years, other.sure_years) != :disagrees
    and not other.numbered_titles.any(
      title => @position_titles.has(title) or @bare_titles.has(title)
    )
    and not other.position_titles.any(
      title => @numbered_titles.has(title) or @bare_titles.has(title)
    )
    and not other.bare_titles.any(
      title => @numbered_titles.has(title) or @position_titles.has(title) or @bare_titles.has(title)
    )
}

pub fn Group.absorb(edit self, other: Group) {
  claim every track: Track {
    Int(@release.has(track)) == Int((old @release).has(track)) + Int(other.release.has(track))
  }

  @release.absorb(other.release)
  @homes.add_all(other.homes)
  @remembered_in.add_all(other.remembered_in)
  @sure_years.add_all(other.sure_years)
  @years.add_all(other.years)
  @leads.add_all(other.leads)
  @album_artists.add_all(other.album_artists)
  @front_names.add_all(other.front_names)
  @formats.add_all(other.formats)
  @disc_totals.add_all(other.disc_totals)
  @numbered_titles.add_all(other.numbered_titles)
  @position_titles.add_all(other.position_titles)
  @bare_titles.add_all(other.bare_titles)
  @compilation_count += other.compilation_count
  @has_common_title = @has_common_title or other.has_common_title
  @numbered_count += other.numbered_count
  @position_count += other.position_count
  for name, count in other.tracks_by_name { @tracks_by_name.get_or_insert(name, 0) += count }
  for name, count in other.tracks_by_lead {
    edit total = @tracks_by_lead.get_or_insert(name, 0)
    total += count
    @top_lead_count = max(@top_lead_count, total)
  }

  for number, theirs in other.discs { @discs.get_or_insert(number, Disc {}).absorb(theirs) }
}

// What two groups' tags say about being the same release. They're silent if either has no such tag.
pub type Evidence = agrees | silent | disagrees

pub fn compare<T: Key>(ours: Set<T>, theirs: Set<T>) -> Evidence {
  if ours.is_empty() or theirs.is_empty() { return :silent }
  if theirs.any(value => ours.has(value)) { :agrees } else { :disagrees }
}

fn Disc.exceeds(self, other: Disc) -> Bool {
  not other.totals.is_empty() and other.totals.all(total => total < @highest)
}

pub fn Group.compare_track_totals(self, other: Group) -> Evidence {
  var evidence = Evidence.silent
  for number, theirs in other.discs {
    ours = @discs.get(number) else continue
    match compare(ours.totals, theirs.totals) {
      :agrees => evidence = :agrees
      :disagrees => return :disagrees
      :silent => if ours.exceeds(theirs) or theirs.exceeds(ours) { return :disagrees }
    }
  }

  evidence
}

pub fn Group.has_compatible_totals(self, other: Group) -> Bool {
  @compare_track_totals(other) != :disagrees
    and compare(@disc_totals, other.disc_totals) != :disagrees
}

pub fn Group.is_consistent_with(self, other: Group) -> Bool {
  @has_compatible_totals(other) and compare(@years, other.years) != :disagrees
}

fn is_different<T: Key>(ours: Set<T>, theirs: Set<T>) -> Bool {
  compare(ours, theirs) != :agrees and not (ours.is_empty() and theirs.is_empty())
}

// Counts the ways in which the groups don't look as if they were tagged together.
pub fn Group.differences(self, other: Group) -> Int {
  [
    is_different(@formats, other.formats),
    is_different(@years, other.years),
    is_different(@leads, other.leads),
    is_different(@album_artists, other.album_artists),
    is_different(@disc_totals, other.disc_totals),
    other.discs.any(
      (number, theirs) => @discs.get(number) is some(ours)
        and is_different(ours.totals, theirs.totals)
    ),
  ].count(differs => differs)
}

fn Group.is_mostly_by(self, name: Str) -> Bool { (@tracks_by_name.get(name) else 0) * 2 > @size() }

pub fn Group.is_various(self) -> Bool {
  @is_mostly_by(various_key) or (@leads.size > 1 and @top_lead_count * 2 <= @size())
}

pub fn Group.is_tagged_as_compilation(self) -> Bool { @compilation_count * 2 > @size() }

// Whether the tags name someone in particular as the album's artist.
pub fn Group.has_album_artist(self) -> Bool { @album_artists.any(key => key != various_key) }

// Whether it has more than half of the tracks that its numbers call for.
pub fn Group.is_mostly_present(self) -> Bool {
  i128(@numbered_count + @position_count) * 2 > @full_size()
}

// Whether the preview would call nothing missing.
pub fn Group.is_whole(self) -> Bool { Missing.of(@release.in_order()).is_empty() }

pub fn Group.has_gaps(self) -> Bool { i128(@numbered_count + @position_count) < @full_size() }

fn Group.full_size(self) -> i128 {
  @discs.values().sum(
    disc => max(disc.size_of_sides(), i128(max(disc.highest, disc.totals.keys().max() else 0)))
  )
}

pub fn Group.has_track_totals(self) -> Bool { @discs.all((_, disc) => not disc.totals.is_empty()) }

// Whether one artist is on most tracks of both, and in front on some. Two albums that merely have a
// guest in common aren't by the same artist.
pub fn Group.is_by_same_artist(self, other: Group) -> Bool {
  if @tracks_by_name.is_empty() and other.tracks_by_name.is_empty() { return true }
  if @is_various() and other.is_various() { return true }
  other.tracks_by_name.any((name, _) => {
    @is_mostly_by(name)
      and other.is_mostly_by(name)
      and (@front_names.has(name) or other.front_names.has(name))
  })
}

// Whether the other group is so much smaller that its tags may be the odd ones out.
pub fn Group.outweighs(self, other: Group) -> Bool { other.size() * 2 <= @size() }

// Whether the other group's numbers are within this one's totals. Where there's no total, they may
// also come straight after its last track.
pub fn Group.expects(self, other: Group) -> Bool {
  other.discs.all((number, theirs) => {
    ours = @discs.get(number) else return false
    if ours.totals.is_empty() {
      theirs.highest - other.size() <= ours.highest
    } else {
      not theirs.exceeds(ours)
    }
  })
}

// The same for a group of positions, which only a record can expect.
pub fn Group.expects_positions(self, other: Group) -> Bool {
  other.position_count == other.size() and other.discs.all((number, theirs) => {
    ours = @discs.get(number) else return false
    if ours.sides.is_empty() { return false }
    if ours.totals.is_empty() {
      return theirs.sides.all(
        (side, highest) => highest - other.size() <= (ours.sides.get(side) else 0)
      )
    }

    var both = copy ours
    both.absorb(theirs)
    ours.totals.any(total => both.size_of_sides() <= total)
  })
}

// Whether the groups have the same disc total, and no disc in common.
pub fn Group.lacks_discs_of(self, other: Group) -> Bool {
  compare(@disc_totals, other.disc_totals) == :agrees
    and other.discs.all((number, _) => not @discs.has(number))
}
