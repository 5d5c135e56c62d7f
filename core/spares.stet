// Holds the nodes that no view in their own fragment continues, until they're adopted or destroyed.
part of tree

// How far a view looks for a spare: in fragments with the same keys as its own, or in any. Before
// either, it looks in the former for one with its tag.
type Reach = same_tag | same_scope | any_scope

// What a spare and the view that adopts it have in common. A scope or a tag of none stands for any.
data SpareLabel<Kind: Owned> { identity: Identity<Kind>, scope: Scope?, tag: Size? }

// A node with no key of its own stays in its scope, or a new row would inherit what was typed into
// a deleted one.
fn Mounted.spare_label(self, scope: Scope, reach: Reach) -> SpareLabel<Kind> {
  can_leave = reach == :any_scope and @identity.key is not none
  SpareLabel {
    identity: @identity,
    scope: if can_leave { none } else { scope },
    tag: if reach == :same_tag { @tag } else { none },
  }
}

// A node, with the scope that it came from and the fragment keys that the scope stands for.
type Spare<Kind: Owned + Copy + Key, Value: Owned + Copy + Equal> {
  mounted: Mounted<Kind, Value>,
  scope: Scope,
  keys: ProofOnly<FragmentKeys>,
}

fn Spare.label(self, reach: Reach) -> SpareLabel<Kind> { @mounted.spare_label(@scope, reach) }

spec fn Spare.has_label(self, label: SpareLabel<Kind>) -> Bool {
  label == @label(:same_tag) or label == @label(:same_scope) or label == @label(:any_scope)
}

type Spares<Kind: Owned + Copy + Key, Value: Owned + Copy + Equal> {
  // They're in the host's order. One that's adopted leaves its slot empty.
  slots: List<Spare<Kind, Value>?> = [],
  // The slots for each label. A node may have several, so a slot that's listed may be empty.
  listed: Map<SpareLabel<Kind>, Deque<Size>> = Map(),
  has_tags: Bool = false,
}
  // A spare is only listed under its own labels, and can always be found by the wider one.
  claim every label, queue in @listed {
    every at in queue.items() {
      at < @slots.size and if @slots[at] is some(spare) { spare.has_label(label) } else { true }
    }
  }
  claim every at, slot in @slots {
    if slot is some(spare) {
      @listed.get(spare.label(:any_scope)) is some(queue) and queue.items().has(at)
    }
  }

fn Spares.add(edit self, take spare: Spare<Kind, Value>) {
  claim @slots.size == old @slots.size + 1 and identical(@slots[..old @slots.size], old @slots[..])
  claim @slots.last() is some(some(added)) and identical(added, old spare)

  @listed.get_or_insert(spare.label(:same_scope), Deque()).push_back(@slots.size)
  if spare.mounted.identity.key is not none {
    @listed.get_or_insert(spare.label(:any_scope), Deque()).push_back(@slots.size)
  }

  if spare.mounted.tag is not none {
    @listed.get_or_insert(spare.label(:same_tag), Deque()).push_back(@slots.size)
    @has_tags = true
  }

  @slots.push(spare)
}

// Removes the first spare that has this label.
fn Spares.remove(edit self, label: SpareLabel<Kind>) -> Spare<Kind, Value>? {
  claim terminates
  claim if result is some(spare) {
    spare.has_label(label) and any at, slot in old @slots {
      identical(slot, result) and identical(@slots[..], (old @slots).with_item_at(at, none))
    }
  } else {
    identical(@slots, old @slots) and every slot in @slots {
      if slot is some(spare) { spare.label(:any_scope) != label }
    }
  }

  edit queue = try @listed.get(label)
  while queue.pop_front() is some(at) {
    if @slots[at] is not none { return @slots[at].take() }
  }

  none
}

fn Spares.destroy(take self, edit recorder: Recorder<Kind, Value>) {
  spec slots = old @slots

  claim identical(recorder.commands[..], old recorder.commands + teardown_of(nodes_in(slots)))
  claim recorder.created == old recorder.created

  // A loop that took the slots would need more stack, at every level of the tree.
  for edit slot in @slots {
    if slot.take() is some(spare) { spare.mounted.destroy(edit recorder) }
  }
}
