// Reads a track number such as 203 as disc 2, track 3, unless its album may really count that high.
import ./album_title { Ordinal, total_for }
import ./files
import ./folder_hints
import ./titles
import ./track { Track, times_in }

// Beside a remembered 101, a higher number is nearer to that than to the start of a disc.
const highest_number_on_disc = 50

pub fn split(take tracks: List<Track>) -> List<Track> {
  claim every path: Text { times_in(result, path) == times_in(old tracks, path) }

  if not tracks.any(track => split_number(track) is not none or was_split(track)) { return tracks }

  // A folder may give a track its title or its disc.
  hinted = folder_hints.apply(tracks)
  var disc_totals = Map<Text, Ordinal?>()
  for namesakes in titles.gather(hinted) {
    if are_plain(namesakes) { continue }
    for track in namesakes { disc_totals[track.path] = track.disc_total }
  }

  tracks.map(track => {
    if disc_totals.get(track.path) is some(total) {
      on_its_disc(track, total)
    } else {
      unsplit(track)
    }
  })
}

fn split_number(track: Track) -> (Ordinal, Ordinal)? {
  number = try track.number
  if number > 999 { return none }
  (try Ordinal.of(number / 100), try Ordinal.of(number % 100))
}

fn on_its_disc(track: Track, disc_total: Ordinal?) -> Track {
  claim result.path == track.path
  claim result == track
    or (result.number is some(own)
      and own < 100
      and track.number is some(whole)
      and whole == result.disc * 100 + own)

  (disc, number) = split_number(track) else return track
  Track {
    ..track,
    disc,
    is_disc_sure: true,
    number,
    track_total: total_for(number, track.written.total),
    disc_total: total_for(disc, disc_total),
  }
}

// Whether it's remembered as a track such as 2-03, though it was numbered 203.
fn was_split(track: Track) -> Bool {
  track.is_remembered() and track.written.number != track.number
}

fn unsplit(track: Track) -> Track {
  claim result.path == track.path

  if not was_split(track) or track.position is not none { return track }
  Track {
    ..track,
    disc: if track.written.has_disc { track.disc } else { 1 },
    is_disc_sure: track.written.has_disc,
    number: track.written.number,
    track_total: none,
  }
}

// Whether any of the tracks with one title shows that their numbers are only numbers.
fn are_plain(namesakes: [Track]) -> Bool {
  excuses = Excuses.of(namesakes)

  // A lone "CD1" folder isn't shelved as a set, so the shelf would lose what it says.
  is_set =
    namesakes.any(track => track.is_disc_sure or track.disc > 1 or (track.disc_total else 1) > 1)

  // A remembered album keeps its reading, so one that was split gives no sign of its own.
  namesakes.any(
    track => not was_split(track)
      and (is_remembered_as_plain(track)
        or (has_low_number(track) and not excuses.cover(track))
        or has_high_number_with_no_disc(track)
        or has_total_as_high_as_number(track)
        or (is_set and contradicts_known_disc(track)))
  )
}

fn is_remembered_as_plain(track: Track) -> Bool {
  track.is_remembered() and (track.number else 0) > 100
}

fn has_low_number(track: Track) -> Bool { track.number is some(number) and number < 100 }

// That's a round hundred, or a number above 999.
fn has_high_number_with_no_disc(track: Track) -> Bool {
  (track.number else 0) >= 100 and split_number(track) is none
}

fn has_total_as_high_as_number(track: Track) -> Bool {
  split_number(track) is not none and (track.written.total else 0) >= (track.number else 0)
}

// The disc is known if it was written, or if a folder such as "CD2" gave it.
fn contradicts_known_disc(track: Track) -> Bool {
  (disc, _) = split_number(track) else return false
  is_from_folder = not track.is_disc_sure and track.home != files.folder_of(track.path)
  (track.written.has_disc or is_from_folder) and track.disc != disc
}

// The two ways in which a set that's numbered like 203 comes to have low numbers too.
type Excuses {
  has_remembered_set: Bool,  // A late track for it may be numbered 3.
  has_shelf_names: Bool,  // On the shelf, a track that had 203 only in its name is called "2-03".
}

fn Excuses.of(namesakes: [Track]) -> Excuses {
  Excuses {
    has_remembered_set: namesakes.any(was_split),
    has_shelf_names: namesakes.all(track => {
      split_number(track) is none or track.written.name_in_hundreds == track.number
    }),
  }
}

fn Excuses.cover(self, low: Track) -> Bool {
  (@has_remembered_set and (low.number else 0) <= highest_number_on_disc)
    or (@has_shelf_names and not low.written.is_tagged)
}
