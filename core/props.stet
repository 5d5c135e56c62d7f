// Compares a node's old properties with its new ones.

// A value of none removes the property.
pub data Change<Value: Owned> { name: Text, value: Value? }

// Returns the changes that turn `current` into `wanted`. Removals come first, since on some hosts
// removing one property, such as a shorthand, resets others.
pub fn diff<Value: Owned + Copy + Equal>(
  current: Map<Text, Value>,
  wanted: Map<Text, Value>,
) -> List<Change<Value>> {
  // A property is changed exactly if it differs, and then to what's wanted.
  claim every change in result { change.value == wanted.get(change.name) }
  claim every change in result { change.value != current.get(change.name) }
  claim every name: Text {
    current.get(name) == wanted.get(name) or mentions(result, name)
  }

  // No property is changed twice.
  claim every j in 0..result.size {
    every i in 0..j { result[i].name != result[j].name }
  }

  var changes = List<Change<Value>>()
  for name, _ in current {
    // Only names that are done are listed, so none is listed twice.
    invariant every change in changes { not _rest.has(change.name) }

    if not wanted.has(name) { changes.push(Change { name, value: none }) }
  }

  for name, value in wanted {
    // Every removal is listed already.
    invariant every other, _ in current { wanted.has(other) or mentions(changes, other) }

    // So is each difference among the names that are done.
    invariant every other, _ in wanted {
      _rest.has(other) or current.get(other) == wanted.get(other) or mentions(changes, other)
    }

    invariant every change in changes { not _rest.has(change.name) }

    if current.get(name) != value { changes.push(Change { name, value }) }
  }

  changes
}

// Whether they have the same names in the same order, until one of them ends.
pub fn start_alike<Value: Owned>(current: Map<Text, Value>, wanted: Map<Text, Value>) -> Bool {
  for at in 0..min(current.size, wanted.size) {
    if current.key_at(at) != wanted.key_at(at) { return false }
  }

  true
}

spec fn mentions<Value: Owned>(changes: [Change<Value>], name: Text) -> Bool {
  any change in changes { change.name == name }
}
