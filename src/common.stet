// Returns the value that occurs most often. A tie goes to the one that comes first.
pub fn commonest<T: Key + Copy>(values: [T]) -> T? {
  claim if result is some(found) { values.has(found) } else { values.is_empty() }

  var counts = Map<T, Int>()
  for value in values { counts.increment(value) }
  try values.max_by(value => counts[value])
}

// How much of a folder's music has to agree, to speak for the rest. Two tracks outvote one stray.
pub fn is_two_thirds(part: Int, whole: Int) -> Bool { part * 3 >= whole * 2 }

pub fn is_over_two_thirds(part: Int, whole: Int) -> Bool { part * 3 > whole * 2 }

expect is_two_thirds(2, 3) and not is_two_thirds(3, 5)
expect is_over_two_thirds(3, 4) and not is_over_two_thirds(2, 3)
expect commonest([1, 2, 2, 3, 3]) == 2
expect commonest(List<Int>()) is none
