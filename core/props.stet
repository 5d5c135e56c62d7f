// Compares a node's old properties with its new ones.

// A value of none removes the property.
pub data Change<Value: Owned> { name: Text, value: Value? }

// Returns the changes that turn `current` into `wanted`. Removals come first, since on some hosts
// removing one property, such as a shorthand, resets others.
pub fn diff<Value: Owned + Copy + Equal>(
  current: Map<Text, Value>,
  wanted: Map<Text, Value>,
) -> List<Change<Value>> {
  var changes = List<Change<Value>>()
  for name, _ in current {
    if not wanted.has(name) { changes.push(Change { name, value: none }) }
  }

  for name, value in wanted {
    if current.get(name) != value { changes.push(Change { name, value }) }
  }

  changes
}
