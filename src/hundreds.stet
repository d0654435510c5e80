// Reads a track number such as 203 as disc 2, track 3, unless its album may really count that high.
import ./album_title { Ordinal, total_for }
import ./files
import ./folder_hints
import ./titles
import ./track { Track, times_in }

// Beside a remembered 101, a higher number is nearer to that than to the start of a disc.
const highest_number_on_disc = 50

pub fn split(take tracks: List<Track>) -> List<Track> {
  claim every path: Text { times_in(result, path) == times_in(old tracks, path) }

  if not tracks.any(track => split_number(track) is not none or was_split(track)) { return tracks }

  // A folder may give a track its title or its disc.
  hinted = folder_hints.apply(tracks)
  var disc_totals = Map<Text, Ordinal?>()
  for namesakes in titles.gather(hinted) {
    if are_plain(namesakes) { continue }
    for track in namesakes { disc_totals[track.path] = track.disc_total }
  }

  tracks.map(track => {
    if disc_totals.get(track.path) is some(total) {
      on_its_disc(track, total)
    } else {
      unsplit(track)
    }
  })
}

fn split_number(track: Track) -> (Ordinal, Ordinal)? {
  number = try track.number
  if number > 999 { return none }
  (try Ordinal.of(number / 100), try Ordinal.of(number % 100))
}

fn on_its_disc(track: Track, disc_total: Ordinal?) -> Track {
  claim result.path == track.path
  claim result == track
    or (result.number is some(own)
      and own < 100
      and track.number is some(whole)
      and whole == result.disc * 100 + own)

  (disc, number) = split_number(track) else return track
  Track {
    ..track,
    disc,
    is_disc_sure: true,
    number,
    track_total: total_for(number, track.written.total),
    disc_total: total_for(disc, disc_total),
  }
}

// Whether it's remembered as a track such as 2-03, though it was numbered 203.
fn was_split(track: Track) -> Bool {
  track.is_remembered() and track.written.number != track.number
}

fn unsplit(track: Track) -> Track {
  claim result.path == track.path

  if not was_split(track) or track.position is not none { return track }
  Track {
    ..track,
    disc: if track.written.has_disc { track.disc } else { 1 },
    is_disc_sure: track.written.has_disc,
    number: track.written.number,
    track_total: none,
  }
}

// Whether any of the tracks with one title shows that their numbers are only numbers.
fn are_plain(namesakes: [Track]) -> Bool {
  // On the shelf, a track that had 203 only in its name is "2-03", beside those that are
  // tagged 203.
  have_shelf_names = namesakes.all(track => {
    split_number(track) is none or track.written.name_in_hundreds == track.number
  })

  // A lone "CD1" folder isn't shelved as a set, so the shelf would lose what it says.
  is_set =
    namesakes.any(track => track.is_disc_sure or track.disc > 1 or (track.disc_total else 1) > 1)

  has_remembered_set = namesakes.any(was_split)
  namesakes.any(track => {
    number = track.number else return false

    // A remembered album keeps its reading, and a late track may be numbered 3 and not 203.
    if was_split(track) { return false }
    if track.is_remembered() and number > 100 { return true }
    if has_remembered_set and number <= highest_number_on_disc { return false }

    (disc, _) = split_number(track)
      else return track.written.is_tagged or number >= 100 or not have_shelf_names
    is_disc_known = track.written.has_disc
      or (not track.is_disc_sure and track.home != files.folder_of(track.path))
    (track.written.total else 0) >= number or (is_set and is_disc_known and track.disc != disc)
  })
}
