// Returns the value that occurs most often. A tie goes to the one that comes first.
pub fn commonest<T: Key + Copy>(values: [T]) -> T? {
  claim if result is some(found) { values.has(found) } else { values.is_empty() }

  var counts = Map<T, Int>()
  for value in values { counts.increment(value) }
  try values.max_by(value => counts[value])
}

expect commonest([1, 2, 2, 3, 3]) == 2
expect commonest(List<Int>()) is none
