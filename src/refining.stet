// The steps between reading the tracks and grouping them. `Track.read` sees one row at a time, and
// these steps work out what only other tracks or a folder can show.
//
// Tags are corrected before blanks are filled in, since a folder's hints go by the titles, numbers
// and editions of the tracks in it. The correcting steps need those hints too, so each one tries
// them on a copy, and keeps only its own correction.
import ./bonus_discs
import ./destination { Destination }
import ./editions
import ./folder_hints { all_keep_tags, are_same_files }
import ./hundreds
import ./strays
import ./title_years
import ./track { Track, times_in }

// These steps may change what was read from a track's tags.
pub fn correct_tags(take tracks: List<Track>) -> List<Track> {
  claim every path: Text { times_in(result, path) == times_in(old tracks, path) }

  // Titles come first, since every later step compares the tracks that have one title.
  titled = title_years.take_off(tracks)

  // Then discs, since a bonus disc looks for its set's disc 1, and for its own place to be free.
  on_discs = hundreds.split(titled)
  bonus_discs.match_editions(on_discs)
}

// These steps only fill in what the tags leave out.
pub fn fill_blanks(tagged: [Track]) -> List<Track> {
  claim every path: Text { times_in(result, path) == times_in(tagged, path) }
  claim all_keep_tags(result, tagged)

  // Each track is first taken to belong where it lies, which shows what albums and gaps there are.
  as_they_lie = folder_hints.apply(tagged)

  // Strays go before editions, since one that's back with its album closes a gap there.
  without_strays = send(as_they_lie, tagged, strays.find(as_they_lie, tagged))
  send(without_strays, tagged, editions.find_misplaced(without_strays, tagged))
}

// A track with a destination loses what its own folder said, and takes what's said there.
fn send(
  take hinted: List<Track>,
  tagged: [Track],
  destinations: Map<Text, Destination>,
) -> List<Track> {
  proved require are_same_files(hinted, tagged) and all_keep_tags(hinted, tagged)
  claim are_same_files(result, tagged) and all_keep_tags(result, tagged)

  var tracks = hinted
  tracks.retain(track => not destinations.has(track.path))

  for at, track in tagged {
    invariant every path: Text {
      times_in(tracks, path)
        == if destinations.has(path) {
          times_in(tagged[..at], path)
        } else {
          times_in(tagged, path)
        }
    }

    if destinations.get(track.path) is some(destination) { tracks.push(destination.receive(track)) }
  }

  tracks
}
