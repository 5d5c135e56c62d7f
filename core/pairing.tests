expect pair(["a", "b", "c"], ["c", "d", "a"]) == [2, none, 0]
expect pair(["a", "a", "a"], ["a", "b", "a"]) == [0, 2, none]

type Letter = a | b | c

test "the nth of some equal items is paired with the nth" (
  before: List<Letter>,
  after: List<Letter>,
) {
  targets = pair(before, after)
  expect targets.size == before.size
  for index, letter in before {
    var places = List<Size>()
    for place, other in after {
      if other == letter { places.push(place) }
    }

    expect targets[index] == places.get(before[..index].count(other => other == letter))
  }
}
