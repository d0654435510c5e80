// Finds the tracks with no album tag that only happen to lie with an album.
import ./common { commonest }
import ./spelling { Name }
import ./track { Slot, Track }

// Returns the paths of those in one folder that mustn't take their neighbors' title.
pub fn find(here: [Track]) -> Set<Text> {
  if not here.any(lacks_only_album) { return Set() }

  usual = commonest(here.map(track => track.album.key)) else return Set()
  if usual.is_empty() { return Set() }

  album = here.filter(track => track.album.key == usual)
  years = Set.of(album.map(track => track.year))
  artists = Set.of(album.flat_map(names_on))
  var taken = Set.of(album.map(track => track.slot())), strangers = List<Track>()
  for track in here {
    if not track.album.is_empty() { continue }
    is_akin = years.has(track.year)
      or names_on(track).any(name => artists.any(artist => artist.is_like(name)))
    if is_akin or not lacks_only_album(track) {
      taken.add(track.slot())
    } else {
      strangers.push(track)
    }
  }

  // In this order, one guest may come next after another.
  var found = Set<Text>()
  for track in strangers.sorted_by(track => place_of(track.slot()).1) {
    if not (is_expected(track.slot(), album, taken) and taken.add(track.slot())) {
      found.add(track.path)
    }
  }

  found
}

fn lacks_only_album(track: Track) -> Bool {
  track.album.is_empty() and not track.owner().lead.is_empty() and track.year is not none
}

fn names_on(track: Track) -> List<Name> { track.artist.names + track.album_artist.names }

// Returns its side, if it's on a record, and its number, or 0 if it has none.
fn place_of(slot: Slot) -> (u8?, Int) {
  match slot.place {
    :numbered(number) => (none, number)
    :on_side(position) => (position.side, position.number)
    :titled(_) => (none, 0)
  }
}

// Whether it's within its disc's total, or where there's none, no further than the next number.
fn is_expected(slot: Slot, album: [Track], taken: Set<Slot>) -> Bool {
  if not album.any(track => track.disc == slot.disc) { return false }

  // Numbers such as 203 may not have been split yet.
  (side, number) = place_of(slot)
  if number <= 100 and album.all(track => (track.number else 0) > 100) { return false }

  totals = album.filter_map(track => if track.disc == slot.disc { track.track_total } else { none })
  if totals.max() is some(total) { return number <= total }
  number == 1 or taken.any(other => {
    other.disc == slot.disc and place_of(other).0 == side and place_of(other).1 >= number - 1
  })
}
