// One edition of an album. However the tracks were grouped, they get in only through this module.
import ./track { Place, Slot, Track }

pub type Release { pub readonly edition: Text, pub readonly tracks: Map<Slot, Track> }
  claim @tracks.size > 0
  claim every slot, track in @tracks { track.slot() == slot and track.edition.key == @edition }

pub fn Release.has(self, track: Track) -> Bool { @tracks.get(track.slot()) == track }

pub fn Release.of(take track: Track) -> Release {
  claim result.tracks.size == 1 and result.tracks.get((old track).slot()) == old track
  claim every other: Track { result.has(other) == (other == old track) }

  var tracks = Map<Slot, Track>()
  edition = track.edition.key
  tracks.put(track.slot(), track)
  Release { edition, tracks }
}

pub fn Release.has_room_for(self, other: Release) -> Bool {
  claim result
    == (@edition == other.edition and every slot, _ in other.tracks { not @tracks.has(slot) })

  @edition == other.edition and other.tracks.all((slot, _) => not @tracks.has(slot))
}

pub fn Release.absorb(edit self, other: Release) {
  require @has_room_for(other)

  // Every track of both is kept, and there are no others.
  claim every slot: Slot {
    @tracks.get(slot) == ((old @tracks).get(slot) else other.tracks.get(slot))
  }

  claim every slot, track in other.tracks { @tracks.get(slot) == track }
  claim every track: Track {
    Int(@has(track)) == Int((old self).has(track)) + Int(other.has(track))
  }

  for slot, track in other.tracks { @tracks[slot] = track }
}

// No album gets two files at the same disc and number or position, or files of two editions.
pub proof fn tracks_never_compete(release: Release, first: Slot, second: Slot) {
  require first != second and release.tracks.has(first) and release.tracks.has(second)

  spec a = release.tracks[first]
  spec b = release.tracks[second]
  claim not (a.disc == b.disc and a.number is not none and a.number == b.number)
  claim not (a.disc == b.disc and a.position is not none and a.position == b.position)
  claim a.edition.key == b.edition.key
}

// Returns the tracks by disc, and then by number or by side and number, with any that have neither
// last on their disc.
pub fn Release.in_order(self) -> List<Track> {
  claim every track: Track { result.count_of(track) == Int(@has(track)) }
  claim every track in result { track.edition.key == @edition }
  claim result.all_distinct(track => track.slot())

  prove every track: Track { @tracks.values().count_of(track) == Int(@has(track)) } by {
    is_listed_once(self, track)
  }

  @tracks.values().sorted_by(track => (track.disc, rank(track.slot().place), track.path[..]))
}

fn rank(place: Place) -> (Int, u8, Int) {
  match place {
    :numbered(number) => (0, 0, number)
    :on_side(position) => (1, position.side, position.number)
    :titled(_) => (2, 0, 0)
  }
}

proof fn is_listed_once(release: Release, track: Track) {
  claim release.tracks.values().count_of(track) == Int(release.has(track))

  spec all = release.tracks.values()
  prove all.has(track) == release.has(track)
}
