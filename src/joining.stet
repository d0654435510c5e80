// Joins groups by a rule that the caller gives. Whatever the rule, no track is lost or repeated,
// and groups are joined only if one has room for the other.
import ./group { Group }
import ./track { Track }

part joining_proofs

// Joins groups for as long as any belong together. Those that look most alike go first, so that
// the discs of a FLAC copy find each other before one of them meets a disc of the MP3 copy.
pub fn join(take groups: List<Group>, belongs: fn(Group, Group) -> Bool) -> List<Group> {
  claim have_same_tracks(result, old groups) and are_within(old groups, result)

  var joined = groups
  loop {
    invariant have_same_tracks(joined, old groups) and are_within(old groups, joined)

    joined.sort_by(group => -group.size())
    differences = fewest_differences(joined, belongs) else return joined
    joined = join_closest(joined, differences, belongs)
  }
}

// Looks at each pair that could be joined, and returns none if there's no such pair.
fn fewest_differences(groups: [Group], belongs: fn(Group, Group) -> Bool) -> Int? {
  var fewest: Int? = none
  for at, part in groups {
    for host in groups[..at] {
      if not (belongs(host, part) and host.has_room_for(part)) { continue }
      differences = host.differences(part)
      if differences == 0 { return 0 }
      fewest = min(differences, fewest else differences)
    }
  }

  fewest
}

// For `join_closest`, it lets groups be joined however much their tags differ.
pub const any_differences = Int.max_value()

// Each group goes into the first one before it that will have it, and has at most this many
// `differences` from it.
pub fn join_closest(
  take groups: List<Group>,
  differences: Int,
  belongs: fn(Group, Group) -> Bool,
) -> List<Group> {
  claim have_same_tracks(result, old groups) and are_within(old groups, result)

  var hosts = List<Group>()
  for done, part in take groups {
    invariant have_same_tracks(hosts, (old groups)[..done])
      and are_within((old groups)[..done], hosts)

    found = hosts.find_where(host => {
      belongs(host, part) and host.has_room_for(part) and host.differences(part) <= differences
    })

    if found is some(at) { hosts[at].absorb(part) } else { hosts.push(part) }
  }

  hosts
}

// Joins groups where only the outcome can show that they belong together, and takes apart again
// each one that isn't convincing.
pub fn join_on_trial(
  take groups: List<Group>,
  belongs: fn(Group, Group) -> Bool,
  is_convincing: fn(Group) -> Bool,
) -> List<Group> {
  claim if are_disjoint(old groups) { have_same_tracks(result, old groups) }

  if groups.size == 1 { return groups }

  var kept = join(groups, belongs)
  spec joined = kept
  kept.retain(is_convincing)
  rest = groups.filter(part => not is_taken(part, kept))
  prove if are_disjoint(groups) {
    every track: Track {
      holders(kept, track) + holders(rest, track) == holders(groups, track)
    }
  } by {
    prove every track: Track {
      holders(kept, track) + holders(rest, track) == holders(groups, track)
    } by {
      taking_apart_keeps(track, groups, joined, kept)
    }
  }

  kept + rest
}

// A part is never split, so one of its tracks shows where it went.
fn is_taken(part: Group, wholes: [Group]) -> Bool {
  wholes.any(whole => whole.release.has(part.release.tracks.value_at(0)))
}
