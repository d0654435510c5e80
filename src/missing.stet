// Works out which discs and tracks a release lacks.
import ./album_title { Ordinal }
import ./common { commonest }
import ./release { Release }
import ./track { Track }

part missing_proofs

pub data Span { first: Int, last: Int }

// A record is a disc whose tracks all have positions. `unplaced_by_disc` counts the further tracks
// that a record's total calls for.
pub data Missing {
  discs: List<Span>,
  tracks_by_disc: Map<Int, List<Span>>,
  tracks_by_side: Map<Side, List<Span>>,
  unplaced_by_disc: Map<Int, Int>,
}

pub data Side { disc: Ordinal, letter: u8 }

pub fn Missing.is_empty(self) -> Bool {
  @discs.is_empty()
    and @tracks_by_disc.is_empty()
    and @tracks_by_side.is_empty()
    and @unplaced_by_disc.is_empty()
}

// Whether it could be one of the tracks that are missing.
pub fn Missing.includes(self, track: Track) -> Bool {
  if is_spanned(@discs, track.disc) { return true }
  if track.number is some(number) {
    return is_spanned(@tracks_by_disc.get(track.disc) else [], number)
  }

  position = track.position else return false
  is_spanned(
    @tracks_by_side.get(Side { disc: track.disc, letter: position.side }) else [],
    position.number,
  ) or @unplaced_by_disc.has(track.disc)
}

fn is_spanned(spans: [Span], number: Int) -> Bool {
  spans.any(span => span.first <= number <= span.last)
}

spec fn is_in(span: Span, number: Int) -> Bool { span.first <= number <= span.last }

spec fn covers(spans: [Span], number: Int) -> Bool {
  any span in spans { is_in(span, number) }
}

// Returns the runs of numbers from 1 to `last` that aren't present.
fn gaps(present: [Ordinal], last: Int) -> List<Span> {
  require present.is_sorted() and present.all(number => number <= last)
  claim every span in result { 1 <= span.first <= span.last <= last }
  claim every span in result {
    every number in present { not is_in(span, number) }
  }

  claim every number in 1..=last {
    present.has(number) or any span in result { is_in(span, number) }
  }

  var found = List<Span>(), previous = 0
  for at, number in present {
    invariant previous == if at == 0 { 0 } else { present[at - 1] }

    if number - 1 > previous { found.push(Span { first: previous + 1, last: number - 1 }) }
    previous = number
  }

  if last > previous { found.push(Span { first: previous + 1, last }) }
  found
}

// The numbers that are present out of a series, and the total that most of their tags give.
type Series { numbers: List<Ordinal>, total: Ordinal? }

fn Series.of(numbers: [Ordinal], totals: [Ordinal]) -> Series {
  claim result.numbers.is_sorted()
    and every number: Ordinal { result.numbers.has(number) == numbers.has(number) }
  claim if result.total is some(total) { totals.has(total) } else { totals.is_empty() }

  // In a tie the larger total wins, since a false alarm does less harm than a hidden gap.
  Series { numbers: numbers.sorted(), total: commonest(totals.sorted().reversed()) }
}

fn Series.last(self) -> Int { max(@numbers.last() else 0, @total else 0) }

fn Series.gaps(self) -> List<Span> {
  claim every number: Ordinal {
    covers(result, number) == (number <= @last() and not @numbers.has(number))
  }

  gaps(@numbers, @last())
}

fn disc_series(tracks: [Track]) -> Series {
  claim every disc: Ordinal {
    result.numbers.has(disc) == any track in tracks { track.disc == disc }
  }

  claim every track in tracks { track.disc <= result.last() }
  claim every disc: Ordinal {
    if is_disc_expected(tracks, disc) { disc <= result.last() }
  }

  Series.of(tracks.map(track => track.disc), tracks.filter_map(track => track.disc_total))
}

fn track_series(tracks: [Track], disc: Ordinal) -> Series {
  claim result.describes(tracks, disc)

  if is_record(tracks, disc) { return Series.of([], []) }

  on_disc = tracks.filter(track => track.disc == disc)
  Series.of(
    on_disc.filter_map(track => track.number),
    on_disc.filter_map(track => track.track_total),
  )
}

fn is_record(tracks: [Track], disc: Ordinal) -> Bool {
  claim result == has_only_positions(tracks, disc)

  tracks.all(track => track.disc != disc or track.position is not none)
}

fn side_of(track: Track) -> Side? { Side { disc: track.disc, letter: (try track.position).side } }

fn side_series(tracks: [Track], side: Side) -> Series {
  claim every number: Ordinal {
    result.numbers.has(number) == has_position(tracks, side, number)
  }

  claim every number: Ordinal { (number <= result.last()) == reaches(tracks, side, number) }

  on_side = tracks.filter(track => side_of(track) == side)
  Series.of(on_side.filter_map(track => track.position?.number), [])
}

fn gaps_by_side(tracks: [Track]) -> Map<Side, List<Span>> {
  claim lists_just_gaps(result, tracks)

  var found = Map<Side, List<Span>>()
  sides = Set.of(tracks.filter_map(track => side_of(track))).keys()
  prove every side: Side {
    every number: Ordinal {
      if reaches(tracks, side, number) { sides.has(side) }
    }
  }

  for at, side in sides {
    invariant every other: Side {
      every number: Ordinal {
        names(found, other, number) == (sides[..at].has(other) and is_gap(tracks, other, number))
      }
    }

    spans = side_series(tracks, side).gaps()
    if is_record(tracks, side.disc) and not spans.is_empty() { found[side] = spans }
  }

  found
}

// The total may be that of the whole set.
fn unplaced_count(tracks: [Track], disc: Ordinal) -> Int? {
  if not is_record(tracks, disc) { return none }

  on_disc = tracks.filter(track => track.disc == disc)
  total = try Series.of([], on_disc.filter_map(track => track.track_total)).total
  sides = Set.of(on_disc.filter_map(track => side_of(track))).keys()
  placed = sides.sum(side => i128(side_series(on_disc, side).last()))
  if total <= placed or total == tracks.size { none } else { total - Int(placed) }
}

pub fn disc_count(release: Release) -> Int { disc_series(release.in_order()).last() }

// Some sets are numbered straight through, so that disc 2 begins where disc 1 ends.
fn is_numbered_through(discs: [(Ordinal, Series)]) -> Bool {
  claim if result {
    every at in 1..discs.size { follows(discs[at - 1], discs[at]) }
  }

  for at in 1..discs.size {
    (earlier_disc, earlier) = discs[at - 1]
    (disc, series) = discs[at]
    last = earlier.numbers.last() else return false
    first = series.numbers.first() else return false
    if disc - 1 != earlier_disc or first - 1 != last or series.total != earlier.total {
      return false
    }
  }

  true
}

// The tracks are a release's, in order.
pub fn Missing.of(tracks: [Track]) -> Missing {
  claim result.is_right_for(tracks)

  numbers = Set.of(tracks.map(track => track.disc)).keys()
  discs = numbers.map(disc => (disc, track_series(tracks, disc)))
  is_one_series = is_numbered_through(discs)
  prove every track in tracks { numbers.has(track.disc) }
  prove every entry in discs { entry.1.describes(tracks, entry.0) }
  prove if is_one_series and discs.size > 1 { not is_numbered_by_disc(tracks) } by {
    runs_on(tracks, discs)
  }

  var tracks_by_disc = Map<Int, List<Span>>()
  for at, (disc, series) in discs {
    invariant every track in tracks {
      if track.number is some(number) { not lists(tracks_by_disc, track.disc, number) }
    }

    invariant if is_numbered_by_disc(tracks) {
      every done in discs[..at] {
        every number: Ordinal {
          if is_expected(tracks, done.0, number) {
            is_present(tracks, done.0, number) or lists(tracks_by_disc, done.0, number)
          }
        }
      }
    }

    var spans = series.gaps()
    if is_one_series {
      if at > 0 { spans.retain(span => span.first > series.numbers[0]) }
      if at < discs.size - 1 {
        spans.retain(span => span.last < series.numbers[series.numbers.size - 1])
      }
    }

    if not spans.is_empty() { tracks_by_disc[disc] = spans }
  }

  Missing {
    discs: disc_series(tracks).gaps(),
    tracks_by_disc,
    tracks_by_side: gaps_by_side(tracks),
    unplaced_by_disc: Map.of_pairs(
      numbers.filter_map(disc => (Int(disc), try unplaced_count(tracks, disc)))
    ),
  }
}

// Returns the phrases for each disc that lacks tracks, and one for the discs that are missing
// whole.
pub fn Missing.phrases(self, is_multi_disc: Bool) -> List<Text> {
  var positions = Map<Int, List<Text>>()
  for side, spans in @tracks_by_side {
    positions.get_or_insert(side.disc, []).append(spans.flat_map(span => positions_in(span, side)))
  }

  by_disc = @tracks_by_disc.map((disc, spans) => (disc, listed("track", spans)))
    + positions.map((disc, names) => (disc, listed_positions(names)))
    + @unplaced_by_disc.map((disc, count) => (disc, "tracks of unknown position: {count}"))
  var phrases = by_disc.sorted_by(entry => entry.0).map(((disc, phrase)) => {
    if is_multi_disc { "disc {disc} {phrase}" } else { phrase }
  })

  if not @discs.is_empty() { phrases.push(listed("disc", @discs)) }
  phrases
}

fn listed(noun: Str, spans: [Span]) -> Text {
  if spans is [only] and only.first == only.last { return "{noun} {only.first}" }
  runs = spans.map(span => if span.first == span.last {
    "{span.first}"
  } else {
    "{span.first}-{span.last}"
  })

  "{noun}s {runs.join(", ")}"
}

// Only a mistaken tag leaves so long a gap on a side, and its number may be of any size.
const longest_gap_spelled_out = 99

fn positions_in(span: Span, side: Side) -> List<Text> {
  letter = Char(side.letter)
  size = span.last - span.first + 1
  if size > longest_gap_spelled_out { return ["{letter}{span.first}-{letter}{span.last}"] }
  List.filled_by(size, at => "{letter}{span.first + at}")
}

fn listed_positions(names: [Text]) -> Text {
  if names is [only] and not only.has('-') { "track {only}" } else { "tracks {names.join(", ")}" }
}
