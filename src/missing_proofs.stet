// What it means for a list of missing tracks to be right, and the lemma that shows it.
part of missing

// Nothing that's present is called missing. Each absent disc that the tags call for is, and so is
// each such track, unless the set may be numbered straight through. On a record, just the gaps
// below each side's highest are named.
pub spec fn Missing.is_right_for(self, tracks: [Track]) -> Bool {
  opaque
  (every track in tracks { not covers(@discs, track.disc) })
    and (every track in tracks {
      if track.number is some(number) { not lists(@tracks_by_disc, track.disc, number) }
    })
    and (every disc: Ordinal {
      if is_disc_expected(tracks, disc) {
        covers(@discs, disc) or any track in tracks { track.disc == disc }
      }
    })
    and lists_just_gaps(@tracks_by_side, tracks)
    and if is_numbered_by_disc(tracks) {
      every disc: Ordinal {
        every number: Ordinal {
          if is_expected(tracks, disc, number) {
            is_present(tracks, disc, number) or lists(@tracks_by_disc, disc, number)
          }
        }
      }
    }
}

spec fn lists(tracks_by_disc: Map<Int, List<Span>>, disc: Int, number: Int) -> Bool {
  tracks_by_disc.get(disc) is some(spans) and covers(spans, number)
}

spec fn is_present(tracks: [Track], disc: Int, number: Int) -> Bool {
  any track in tracks {
    track.disc == disc and track.number is some(own) and own == number
  }
}

spec fn has_only_positions(tracks: [Track], disc: Int) -> Bool {
  every track in tracks { track.disc != disc or track.position is not none }
}

spec fn has_position(tracks: [Track], side: Side, number: Int) -> Bool {
  any track in tracks {
    track.disc == side.disc
      and track.position is some(own)
      and own.side == side.letter
      and own.number == number
  }
}

spec fn reaches(tracks: [Track], side: Side, number: Int) -> Bool {
  any track in tracks {
    track.disc == side.disc
      and track.position is some(own)
      and own.side == side.letter
      and own.number >= number
  }
}

spec fn is_gap(tracks: [Track], side: Side, number: Int) -> Bool {
  has_only_positions(tracks, side.disc)
    and reaches(tracks, side, number)
    and not has_position(tracks, side, number)
}

spec fn names(tracks_by_side: Map<Side, List<Span>>, side: Side, number: Int) -> Bool {
  tracks_by_side.get(side) is some(spans) and covers(spans, number)
}

spec fn lists_just_gaps(tracks_by_side: Map<Side, List<Span>>, tracks: [Track]) -> Bool {
  every side: Side {
    every number: Ordinal {
      names(tracks_by_side, side, number) == is_gap(tracks, side, number)
    }
  }
}

// Whether the disc has a number that high, or isn't a record and has totals that all reach it.
spec fn is_expected(tracks: [Track], disc: Int, number: Int) -> Bool {
  (any track in tracks {
    track.disc == disc and track.number is some(own) and own >= number
  })
    or (not has_only_positions(tracks, disc)
      and (any track in tracks { track.disc == disc and track.track_total is not none })
      and every track in tracks {
        if track.disc == disc and track.track_total is some(total) { total >= number }
      })
}

spec fn is_disc_expected(tracks: [Track], disc: Int) -> Bool {
  (any track in tracks { track.disc >= disc })
    or ((any track in tracks { track.disc_total is not none }) and every track in tracks {
      if track.disc_total is some(total) { total >= disc }
    })
}

// Whether there's just one disc, or the numbers start again from some disc to the next.
spec fn is_numbered_by_disc(tracks: [Track]) -> Bool {
  (every a in tracks {
    every b in tracks { a.disc == b.disc }
  })
    or any a in tracks {
      any b in tracks { starts_again(a, b) }
    }
}

spec fn starts_again(a: Track, b: Track) -> Bool {
  b.disc == a.disc + 1
    and a.number is some(earlier)
    and b.number is some(later)
    and later <= earlier
}

spec fn Series.describes(self, tracks: [Track], disc: Int) -> Bool {
  @numbers.is_sorted()
    and (every number: Ordinal { @numbers.has(number) == is_present(tracks, disc, number) })
    and every number: Ordinal {
      if is_expected(tracks, disc, number) { number <= @last() }
    }
}

spec fn follows(earlier: (Ordinal, Series), later: (Ordinal, Series)) -> Bool {
  later.0 == earlier.0 + 1
    and earlier.1.numbers.last() is some(last)
    and later.1.numbers.first() is some(first)
    and first == last + 1
}

proof fn runs_on(tracks: [Track], discs: [(Ordinal, Series)]) {
  require discs.size > 1 and every at in 1..discs.size { follows(discs[at - 1], discs[at]) }
  require every entry in discs { entry.1.describes(tracks, entry.0) }
  require every track in tracks {
    any entry in discs { entry.0 == track.disc }
  }

  claim not is_numbered_by_disc(tracks)

  prove every at in 0..discs.size { discs[at].0 == discs[0].0 + at }
  prove every a in tracks {
    every b in tracks { not starts_again(a, b) }
  } by {
    if starts_again(a, b) {
      spec at = b.disc - discs[0].0
      prove 1 <= at < discs.size and follows(discs[at - 1], discs[at])
      prove a.number is some(number) and discs[at - 1].1.numbers.has(number)
      prove b.number is some(number) and discs[at].1.numbers.has(number)
    }
  }
}
