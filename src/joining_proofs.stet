// The terms and lemmas that show that joining neither loses a track nor repeats one.
part of joining

pub spec fn holders(groups: [Group], track: Track) -> Int {
  groups.count(group => group.release.has(track))
}

pub spec fn are_disjoint(groups: [Group]) -> Bool {
  every track: Track { holders(groups, track) <= 1 }
}

pub spec fn have_same_tracks(a: [Group], b: [Group]) -> Bool {
  every track: Track { holders(a, track) == holders(b, track) }
}

pub spec fn hold_just(groups: [Group], tracks: [Track]) -> Bool {
  every track: Track { holders(groups, track) == tracks.count_of(track) }
}

spec fn is_within(part: Group, whole: Group) -> Bool {
  every track: Track {
    if part.release.has(track) { whole.release.has(track) }
  }
}

// Whether none of the parts has been split.
spec fn are_within(parts: [Group], wholes: [Group]) -> Bool {
  every part in parts {
    any whole in wholes { is_within(part, whole) }
  }
}

// The groups that are kept, and the parts of those that aren't, have each track just once.
proof fn taking_apart_keeps(track: Track, parts: [Group], joined: [Group], kept: [Group]) {
  require parts.size <= Size.max_items() and kept.size <= Size.max_items()
  require are_disjoint(parts) and have_same_tracks(joined, parts) and are_within(parts, joined)
  require holders(kept, track) <= holders(joined, track)
  require every whole in kept {
    any other in joined { identical(other, whole) }
  }

  claim holders(kept, track) + holders(parts.filter(part => not is_taken(part, kept)), track)
    == holders(parts, track)

  prove every part in parts {
    if part.release.has(track) { is_taken(part, kept) == (holders(kept, track) > 0) }
  } by {
    spec first = part.release.tracks.value_at(0)
    if joined.first_where(whole => is_within(part, whole)) is some(whole) {
      go_together(first, track, whole, joined, kept)
      go_together(track, first, whole, joined, kept)
    }
  }
}

// Two tracks of one group are both kept, or neither is.
proof fn go_together(a: Track, b: Track, whole: Group, joined: [Group], kept: [Group]) {
  require whole.release.has(a) and whole.release.has(b) and holders(joined, a) <= 1
  require any other in joined { identical(other, whole) }
  require every one in kept {
    any other in joined { identical(other, one) }
  }

  claim if holders(kept, a) > 0 { holders(kept, b) > 0 }

  prove every i, x in joined {
    every j, y in joined {
      if x.release.has(a) and y.release.has(a) { i == j }
    }
  }
}
