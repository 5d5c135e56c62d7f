// Finds where each item of an old list has gone in a new one.

// Returns the new index of each old item, or none if it's gone. Equal items are paired in order:
// the first with the first, the second with the second, and so on.
pub fn pair<Item: Key + Copy>(before: [Item], after: [Item]) -> List<Size?> {
  claim result.size == before.size

  // Only equal items are paired, and no new item is paired twice.
  claim every i, target in result {
    if target is some(j) { j < after.size and after[j] == before[i] }
  }

  claim every i, target in result {
    target is none or every k in 0..i { result[k] != target }
  }

  // An old item isn't given up while an equal new one is free.
  claim every i, target in result {
    if target is none {
      every j, item in after {
        if item == before[i] { result.has(j) }
      }
    }
  }

  // Equal items of `after` form a chain, which ends at `after.size`.
  var first_free = Map<Item, Size>(), next_equal = List<Size>.filled(after.size, after.size)
  for index, item in reverse after {
    invariant next_equal.size == after.size
    invariant every key, j in first_free { index <= j < after.size and after[j] == key }
    invariant every j in index..after.size {
      first_free.get(after[j]) is some(first) and first <= j
    }

    invariant every j in index..after.size { is_next_equal(after, j, next_equal[j]) }

    if first_free.put(item, index) is some(later) { next_equal[index] = later }
  }

  var targets = List<Size?>()
  for at, item in before {
    invariant targets.size == at
    invariant every key, j in first_free { j >= after.size or after[j] == key }
    invariant every j in 0..after.size { first_free.has(after[j]) }
    invariant every j in 0..after.size {
      if j < first_free[after[j]] { targets.has(j) }
    }

    invariant every i, target in targets {
      if target is some(j) {
        j < after.size and after[j] == before[i] and j < first_free[after[j]]
      }
    }

    invariant every i, target in targets {
      if target is none and first_free.get(before[i]) is some(j) { j >= after.size }
    }

    if edit first_free.get(item) is some(index) and index < after.size {
      targets.push(index)
      index = next_equal[index]
    } else {
      targets.push(none)
    }
  }

  targets
}

spec fn is_next_equal<Item: Key + Copy>(items: [Item], index: Int, next: Int) -> Bool {
  0 <= index < next <= items.size
    and (next == items.size or items[next] == items[index])
    and every between in index + 1..next { items[between] != items[index] }
}
