// Ties the tree to the host by counting. Each node of the tree holds the facts about its host node,
// and every fact is held as often as it's true: once or never. So no handle is in the tree twice,
// and no host node is missing from it. A step that changes both counts alike keeps that so, and
// needs to say nothing about the rest of the tree.
part of tree

// Something to count in a tree: a fact about any of its nodes, or a node at its top level.
spec type Item<Kind: Owned + Copy + Key, Value: Owned + Copy + Equal> =
  | fact(Fact<Kind, Value>)
  | sibling(Handle)

// What its host node has to be like.
spec fn Mounted.as_host_node(self) -> HostNode<Kind, Value> {
  HostNode {
    is_live: true,
    kind: @identity.kind,
    props: SpecMap.of(@props),
    children: handles_of(@children),
  }
}

spec fn Mounted.tally(self, item: Item<Kind, Value>) -> Int {
  claim result >= 0

  inside = @children.sum(child => child.tally(item))
  node = @node else return inside
  match item {
    :fact(fact) => inside
      + if fact.node == node.handle and @as_host_node().has(fact.detail) { 1 } else { 0 }
    :sibling(handle) => if handle == node.handle { 1 } else { 0 }
  }
}

spec fn tally<Kind: Owned + Copy + Key, Value: Owned + Copy + Equal>(
  children: [Mounted<Kind, Value>],
  item: Item<Kind, Value>,
) -> Int {
  claim result >= 0

  children.sum(child => child.tally(item))
}

spec fn Matcher.tally(self, item: Item<Kind, Value>) -> Int {
  @spares.entry_list().sum(entry => entry.value.items().sum(spare => spare.tally(item)))
}

proof fn tally_of_prefix<Kind: Owned + Copy + Key, Value: Owned + Copy + Equal>(
  children: [Mounted<Kind, Value>],
  at: Int,
) {
  require 0 <= at < children.size
  claim every item: Item<Kind, Value> {
    tally(children[..at + 1], item) == tally(children[..at], item) + children[at].tally(item)
  }
}

proof fn tally_after_replacing<Kind: Owned + Copy + Key, Value: Owned + Copy + Equal>(
  before: [Mounted<Kind, Value>],
  after: [Mounted<Kind, Value>],
  at: Int,
) {
  require 0 <= at < before.size and after.size == before.size
  require identical(after, before.with_item_at(at, after[at]))
  claim every item: Item<Kind, Value> {
    tally(after, item) == tally(before, item) - before[at].tally(item) + after[at].tally(item)
  }
}
