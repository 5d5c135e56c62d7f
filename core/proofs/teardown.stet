// Why a host can run the commands that tear down a subtree, and has nothing left of it afterward.
part of tree

spec fn teardown_of<Kind: Owned + Copy + Key, Value: Owned + Copy + Equal>(
  children: [Mounted<Kind, Value>],
) -> [Command<Kind, Value>] {
  children.flat_map(child => child.teardown())
}

spec fn can_tear_down<Kind: Owned + Copy + Key, Value: Owned + Copy + Equal>(
  children: [Mounted<Kind, Value>],
  host: Host<Kind, Value>,
  parent: Handle,
) -> Bool {
  host.is_sound()
    and host.node(parent).is_live
    and are_backed(children, host, parent)
    and every node in handles_of(children) { host.node(parent).children.has(node) }
}

// The host has lost these children of the parent, with all that's in them, and nothing else.
spec fn are_torn_down<Kind: Owned + Copy + Key, Value: Owned + Copy + Equal>(
  children: [Mounted<Kind, Value>],
  before: Host<Kind, Value>,
  after: Host<Kind, Value>,
  parent: Handle,
) -> Bool {
  siblings = before.node(parent).children
  left = after.node(parent).children
  after.follows(before)
    and after.node(parent).is_like(before.node(parent))
    and (every fact: Fact<Kind, Value> {
      after.count_apart(parent, fact) == before.count_apart(parent, fact) - held(children, fact)
    })
    and is_subsequence(left, siblings)
    and every node: Handle {
      left.has(node) == (siblings.has(node) and not handles_of(children).has(node))
    }
}

proof fn tearing_down<Kind: Owned + Copy + Key, Value: Owned + Copy + Equal>(
  children: [Mounted<Kind, Value>],
  host: Host<Kind, Value>,
  parent: Handle,
) {
  require can_tear_down(children, host, parent)
  claim are_torn_down(children, host, host.run_all(teardown_of(children)), parent)

  prove every n in 0..=children.size {
    are_torn_down(children[..n], host, host.run_all(teardown_of(children[..n])), parent)
  } by {
    if n > 0 {
      child = children[n - 1]
      middle = host.run_all(teardown_of(children[..n - 1]))
      after = middle.run_all(child.teardown())
      next_can_be_torn_down(children, n - 1, host, middle, parent)
      inside_can_be_torn_down(child, middle, parent)
      tearing_down(child.children, middle, child.inner_parent(parent))
      tearing_down_one(child, middle, parent)
      tearing_down_in_turn(children[..n - 1], [child], host, middle, after, parent)
      model.running_in_turn(host, teardown_of(children[..n - 1]), child.teardown())
    }
  }
}

// The host parent of its children.
spec fn Mounted.inner_parent(self, parent: Handle) -> Handle {
  if @node is some(node) { node.handle } else { parent }
}

proof fn next_can_be_torn_down<Kind: Owned + Copy + Key, Value: Owned + Copy + Equal>(
  children: [Mounted<Kind, Value>],
  at: Int,
  before: Host<Kind, Value>,
  host: Host<Kind, Value>,
  parent: Handle,
) {
  require 0 <= at < children.size and can_tear_down(children, before, parent)
  require are_torn_down(children[..at], before, host, parent)
  claim can_tear_down([children[at]], host, parent)

  prove handles_of(children)
    == handles_of(children[..at]) + handles_of([children[at]]) + handles_of(children[at + 1..])

  backed_nodes_are_live(children, before, parent)
}

proof fn inside_can_be_torn_down<Kind: Owned + Copy + Key, Value: Owned + Copy + Equal>(
  child: Mounted<Kind, Value>,
  host: Host<Kind, Value>,
  parent: Handle,
) {
  require can_tear_down([child], host, parent)
  claim can_tear_down(child.children, host, child.inner_parent(parent))

  if child.node is some(node) { node_is_backed(child, host, node.handle) }
}

proof fn tearing_down_one<Kind: Owned + Copy + Key, Value: Owned + Copy + Equal>(
  child: Mounted<Kind, Value>,
  host: Host<Kind, Value>,
  parent: Handle,
) {
  spec emptied = host.run_all(teardown_of(child.children))

  require can_tear_down([child], host, parent)
  require are_torn_down(child.children, host, emptied, child.inner_parent(parent))

  claim are_torn_down([child], host, host.run_all(child.teardown()), parent)

  prove every fact: Fact<Kind, Value> { held([child], fact) == child.tally(:fact(fact)) }
  prove handles_of([child]) == child.handles()
  if child.node is some(node) {
    node_is_backed(child, host, node.handle)
    backed_nodes_are_live([child], host, parent)
    prove node.handle != parent
    node_is_untouched(host, emptied, parent)
    prove emptied.node(node.handle).children.is_empty()
    model.destroying(emptied, parent, node.handle)
  }
}

proof fn tearing_down_in_turn<Kind: Owned + Copy + Key, Value: Owned + Copy + Equal>(
  first: [Mounted<Kind, Value>],
  second: [Mounted<Kind, Value>],
  before: Host<Kind, Value>,
  middle: Host<Kind, Value>,
  after: Host<Kind, Value>,
  parent: Handle,
) {
  require are_torn_down(first, before, middle, parent)
    and are_torn_down(second, middle, after, parent)
  claim are_torn_down(first + second, before, after, parent)
}

// The spares, in the order in which they're destroyed.
spec fn nodes_in<Kind: Owned + Copy + Key, Value: Owned + Copy + Equal>(
  slots: [Spare<Kind, Value>?],
) -> [Mounted<Kind, Value>] {
  slots.filter_map(slot => slot?.mounted)
}

proof fn spares_add_up<Kind: Owned + Copy + Key, Value: Owned + Copy + Equal>(
  matcher: Matcher<Kind, Value>,
) {
  claim every item: Item<Kind, Value> {
    tally(nodes_in(matcher.spares.slots), item) == matcher.tally(item)
  }

  slots = matcher.spares.slots
  prove every item: Item<Kind, Value> {
    every n in 0..=slots.size {
      tally(nodes_in(slots[..n]), item)
        == slots[..n].sum(slot => if slot is some(spare) { spare.mounted.tally(item) } else { 0 })
    }
  }
}
