// Finds where each item of an old list has gone in a new one.

// Returns the new index of each old item, or none if it's gone. Equal items are paired in order:
// the first with the first, the second with the second, and so on.
pub fn pair<Item: Key + Copy>(before: [Item], after: [Item]) -> List<Size?> {
  // Equal items of `after` form a chain, which ends at `after.size`.
  var first_free = Map<Item, Size>(), next_equal = List<Size>.filled(after.size, after.size)
  for index, item in reverse after {
    if first_free.put(item, index) is some(later) { next_equal[index] = later }
  }

  var targets = List<Size?>()
  for item in before {
    if edit first_free.get(item) is some(index) and index < after.size {
      targets.push(index)
      index = next_equal[index]
    } else {
      targets.push(none)
    }
  }

  targets
}
