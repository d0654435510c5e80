// Tells which tracks have one album title, allowing for typos, and whether that title is a common
// one.
import graph
import ./spelling { Name }
import ./track { Track }

// Tracks whose titles are spelled alike are never parted here. So a guest's track stays with its
// album, even if the guest has another whose title is one letter off.
pub fn gather(tracks: [Track]) -> List<List<Track>> {
  claim every track: Track {
    result.sum(part => part.count_of(track)) == tracks.count_of(track)
  }

  var parts = List<List<Track>>()
  by_title = gather_indexes(tracks)
  for done, indexes in by_title {
    invariant every track: Track {
      parts.sum(part => part.count_of(track))
        == by_title[..done].sum(earlier => earlier.count(at => tracks.get(at) == track))
    }

    parts.push(indexes.map(at => tracks[at]))
  }

  parts
}

// The same, but it returns where the tracks are in the list.
pub fn gather_indexes(tracks: [Track]) -> List<List<Size>> {
  claim every indexes in result {
    every at in indexes { at < tracks.size }
  }

  claim every track: Track {
    result.sum(indexes => indexes.count(at => tracks.get(at) == track)) == tracks.count_of(track)
  }

  labels = label(tracks)
  var by_title = Map<Size, List<Size>>()
  for done in 0..tracks.size {
    invariant every _, indexes in by_title {
      every at in indexes { at < tracks.size }
    }

    invariant every track: Track {
      by_title.values().sum(indexes => indexes.count(at => tracks.get(at) == track))
        == tracks[..done].count_of(track)
    }

    by_title.get_or_insert(labels[done], []).push(done)
  }

  by_title.values()
}

// Returns a label for each track, which is the same for spellings of one album title.
fn label(tracks: [Track]) -> List<Size> {
  var same = graph.UnionFind.new()
  var first_uses = Map<Text, Size>(), titles_by_tie = Map<Tie, List<Name>>()
  for at, track in tracks {
    _ = same.union(at, first_uses.get_or_insert(track.album.key, at))
    for tie in ties_of(track) { titles_by_tie.get_or_insert(tie, []).push(track.album) }
  }

  for _, titles in titles_by_tie {
    for key, usual in spelling.corrections(titles) {
      _ = same.union(first_uses[key], first_uses[usual.key])
    }
  }

  same.labels(tracks.size)
}

// What two tracks have to share, for one's album title to be taken for a typo of the other's.
type Tie = home(Text) | artist(Text) | year_and_total(Int, Int)

fn ties_of(track: Track) -> List<Tie> {
  var ties: List<Tie> = [:home(track.home), :artist(track.owner().lead.key)]
  for name in track.owner().names { ties.push_unique(:artist(name.key)) }
  if (track.year, track.track_total) is (some(year), some(total)) {
    ties.push(:year_and_total(year, total))
  }

  ties
}

// Words of which titles are made that many unrelated albums share, such as "The Very Best Of".
const common_words: List<Text> = [
  "the", "of", "in", "and", "greatest", "hits", "best", "very", "live", "concert", "unplugged",
  "collection", "anthology", "essential", "ultimate", "definitive", "gold", "platinum", "singles",
  "demo", "demos", "ep", "remixes", "untitled", "christmas", "album", "vol", "volume", "i", "ii",
  "iii",
]

fn is_common(title: Name) -> Bool {
  spelling.words(title.text)
    .all(word => common_words.has(word) or (word.size == 1 and word[0].is_digit()))
}

// Whether the title that the tracks share is a common one, in any of its spellings.
pub fn is_common_for(tracks: [Track]) -> Bool { tracks.any(track => is_common(track.album)) }
