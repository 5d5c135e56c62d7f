// Finds where each item of an old list has gone in a new one.

// Returns the new index of each old item, or none if it's gone. Equal items are paired in order:
// the first with the first, the second with the second, and so on.
pub fn pair<Item: Key + Copy>(before: [Item], after: [Item]) -> List<Size?> {
  claim result.size == before.size

  // Only equal items are paired, and no new item is paired twice.
  claim every i, target in result {
    if target is some(j) { j < after.size and after[j] == before[i] }
  }

  claim every i, target in result {
    target is none or every k in 0..i { result[k] != target }
  }

  // An old item isn't given up while an equal new one is free.
  claim every i, target in result {
    if target is none {
      every j, item in after {
        if item == before[i] { result.has(j) }
      }
    }
  }

  // The nth of some equal items is paired with the nth.
  claim every i, target in result {
    every j in 0..after.size { (target == j) == are_counterparts(before, i, after, j) }
  }

  // Equal items of `after` form a chain, which ends at `after.size`.
  var first_free = Map<Item, Size>(), next_equal = List<Size>.filled(after.size, after.size)
  for index, item in reverse after {
    invariant next_equal.size == after.size
    invariant every key, j in first_free { index <= j < after.size and after[j] == key }
    invariant every j in index..after.size {
      first_free.get(after[j]) is some(first) and first <= j
    }

    invariant every j in index..after.size { is_next_equal(after, j, next_equal[j]) }

    if first_free.put(item, index) is some(later) { next_equal[index] = later }
  }

  prove every key, j in first_free { not after[..j].has(key) and after[..j].count_of(key) == 0 }
  var targets = List<Size?>()
  for at, item in before {
    invariant targets.size == at
    invariant every key, j in first_free { j >= after.size or after[j] == key }
    invariant every j in 0..after.size { first_free.has(after[j]) }
    invariant every j in 0..after.size {
      if j < first_free[after[j]] { targets.has(j) }
    }

    invariant every i, target in targets {
      if target is some(j) {
        j < after.size and after[j] == before[i] and j < first_free[after[j]]
      }
    }

    invariant every i, target in targets {
      if target is none and first_free.get(before[i]) is some(j) { j >= after.size }
    }

    invariant every key, j in first_free {
      j <= after.size
        and after[..j].count_of(key) == min(before[..at].count_of(key), after.count_of(key))
    }

    invariant every i, target in targets {
      if target is some(j) {
        are_counterparts(before, i, after, j)
      } else {
        before[..i].count_of(before[i]) >= after.count_of(before[i])
      }
    }

    proof if first_free.get(item) is some(j) and j < after.size {
      one_more(after, j, next_equal[j])
    }

    prove first_free.has(item) or after.count_of(item) == 0
    prove every key: Item {
      before[..at + 1].count_of(key) == before[..at].count_of(key) + if key == item { 1 } else { 0 }
    }

    if edit first_free.get(item) is some(index) and index < after.size {
      targets.push(index)
      index = next_equal[index]
    } else {
      targets.push(none)
    }
  }

  proof counts_rise(after)
  targets
}

// The two items are equal, and each has as many equal ones before it.
pub spec fn are_counterparts<Item: Key + Copy>(
  before: [Item],
  i: Int,
  after: [Item],
  j: Int,
) -> Bool {
  0 <= i < before.size
    and 0 <= j < after.size
    and before[i] == after[j]
    and before[..i].count_of(before[i]) == after[..j].count_of(after[j])
}

pub proof fn counts_rise<Item: Key + Copy>(items: [Item]) {
  claim every i, item in items { items[..i].count_of(item) < items.count_of(item) }
  claim every j, item in items {
    every i in 0..j {
      items[i] != item or items[..i].count_of(item) < items[..j].count_of(item)
    }
  }
}

proof fn one_more<Item: Key + Copy>(items: [Item], index: Int, next: Int) {
  require is_next_equal(items, index, next)
  claim items[..next].count_of(items[index]) == items[..index].count_of(items[index]) + 1
  claim items[..next].count_of(items[index]) <= items.count_of(items[index])
}

spec fn is_next_equal<Item: Key + Copy>(items: [Item], index: Int, next: Int) -> Bool {
  0 <= index < next <= items.size
    and (next == items.size or items[next] == items[index])
    and every between in index + 1..next { items[between] != items[index] }
}
