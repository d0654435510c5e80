// Works out which discs and tracks a release lacks.
import ./album_title { Ordinal }
import ./common { commonest }
import ./release { Release }
import ./track { Track }

part missing_proofs

pub data Span { first: Int, last: Int }

pub data Missing { discs: List<Span>, tracks_by_disc: Map<Int, List<Span>> }

pub fn Missing.is_empty(self) -> Bool { @discs.is_empty() and @tracks_by_disc.is_empty() }

spec fn is_in(span: Span, number: Int) -> Bool { span.first <= number <= span.last }

spec fn covers(spans: [Span], number: Int) -> Bool {
  any span in spans { is_in(span, number) }
}

// Returns the runs of numbers from 1 to `last` that aren't present.
fn gaps(present: [Ordinal], last: Int) -> List<Span> {
  require present.is_sorted() and present.all(number => number <= last)
  claim every span in result { 1 <= span.first <= span.last <= last }
  claim every span in result {
    every number in present { not is_in(span, number) }
  }

  claim every number in 1..=last {
    present.has(number) or any span in result { is_in(span, number) }
  }

  var found = List<Span>(), previous = 0
  for at, number in present {
    invariant previous == if at == 0 { 0 } else { present[at - 1] }

    if number - 1 > previous { found.push(Span { first: previous + 1, last: number - 1 }) }
    previous = number
  }

  if last > previous { found.push(Span { first: previous + 1, last }) }
  found
}

// The numbers that are present out of a series, and the total that most of their tags give.
type Series { numbers: List<Ordinal>, total: Ordinal? }

fn Series.of(numbers: [Ordinal], totals: [Ordinal]) -> Series {
  claim result.numbers.is_sorted()
    and every number: Ordinal { result.numbers.has(number) == numbers.has(number) }
  claim if result.total is some(total) { totals.has(total) } else { totals.is_empty() }

  // In a tie the larger total wins, since a false alarm does less harm than a hidden gap.
  Series { numbers: numbers.sorted(), total: commonest(totals.sorted().reversed()) }
}

fn Series.last(self) -> Int { max(@numbers.last() else 0, @total else 0) }

fn Series.gaps(self) -> List<Span> {
  claim every number: Ordinal {
    covers(result, number) == (number <= @last() and not @numbers.has(number))
  }

  gaps(@numbers, @last())
}

fn disc_series(tracks: [Track]) -> Series {
  claim every disc: Ordinal {
    result.numbers.has(disc) == any track in tracks { track.disc == disc }
  }

  claim every track in tracks { track.disc <= result.last() }
  claim every disc: Ordinal {
    if is_disc_expected(tracks, disc) { disc <= result.last() }
  }

  Series.of(tracks.map(track => track.disc), tracks.filter_map(track => track.disc_total))
}

fn track_series(tracks: [Track], disc: Ordinal) -> Series {
  claim result.describes(tracks, disc)

  on_disc = tracks.filter(track => track.disc == disc)
  Series.of(
    on_disc.filter_map(track => track.number),
    on_disc.filter_map(track => track.track_total),
  )
}

pub fn disc_count(release: Release) -> Int { disc_series(release.in_order()).last() }

// Some sets are numbered straight through, so that disc 2 begins where disc 1 ends.
fn is_numbered_through(discs: [(Ordinal, Series)]) -> Bool {
  claim if result {
    every at in 1..discs.size { follows(discs[at - 1], discs[at]) }
  }

  for at in 1..discs.size {
    (earlier_disc, earlier) = discs[at - 1]
    (disc, series) = discs[at]
    last = earlier.numbers.last() else return false
    first = series.numbers.first() else return false
    if disc - 1 != earlier_disc or first - 1 != last or series.total != earlier.total {
      return false
    }
  }

  true
}

// The tracks are a release's, in order.
pub fn Missing.of(tracks: [Track]) -> Missing {
  claim result.is_right_for(tracks)

  numbers = Set.of(tracks.map(track => track.disc)).keys()
  discs = numbers.map(disc => (disc, track_series(tracks, disc)))
  is_one_series = is_numbered_through(discs)
  prove every track in tracks { numbers.has(track.disc) }
  prove every entry in discs { entry.1.describes(tracks, entry.0) }
  prove if is_one_series and discs.size > 1 { not is_numbered_by_disc(tracks) } by {
    runs_on(tracks, discs)
  }

  var tracks_by_disc = Map<Int, List<Span>>()
  for at, (disc, series) in discs {
    invariant every track in tracks {
      if track.number is some(number) { not lists(tracks_by_disc, track.disc, number) }
    }

    invariant if is_numbered_by_disc(tracks) {
      every done in discs[..at] {
        every number: Ordinal {
          if is_expected(tracks, done.0, number) {
            is_present(tracks, done.0, number) or lists(tracks_by_disc, done.0, number)
          }
        }
      }
    }

    var spans = series.gaps()
    if is_one_series {
      if at > 0 { spans.retain(span => span.first > series.numbers[0]) }
      if at < discs.size - 1 {
        spans.retain(span => span.last < series.numbers[series.numbers.size - 1])
      }
    }

    if not spans.is_empty() { tracks_by_disc[disc] = spans }
  }

  Missing { discs: disc_series(tracks).gaps(), tracks_by_disc }
}

// Returns a phrase for each disc that lacks tracks, and one for the discs that are missing whole.
pub fn Missing.phrases(self, is_multi_disc: Bool) -> List<Text> {
  var phrases = @tracks_by_disc.map((disc, spans) => {
    if is_multi_disc { "disc {disc} {listed("track", spans)}" } else { listed("track", spans) }
  })

  if not @discs.is_empty() { phrases.push(listed("disc", @discs)) }
  phrases
}

fn listed(noun: Str, spans: [Span]) -> Text {
  if spans is [only] and only.first == only.last { return "{noun} {only.first}" }
  runs = spans.map(span => if span.first == span.last {
    "{span.first}"
  } else {
    "{span.first}-{span.last}"
  })

  "{noun}s {runs.join(", ")}"
}
