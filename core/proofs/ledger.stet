// Ties the tree to the host by counting. Each node of the tree holds the facts about its host node,
// and every fact is held as often as it's true: once or never. So no handle is in the tree twice,
// and no host node is missing from it. A step that changes both counts alike keeps that so, and
// needs to say nothing about the rest of the tree.
part of tree

// Something to count in a tree: a fact about any of its nodes, or a node at its top level.
spec type Item<Kind: Owned + Copy + Key, Value: Owned + Copy + Equal> =
  | fact(Fact<Kind, Value>)
  | sibling(Handle)

// What its host node has to be like.
spec fn Mounted.as_host_node(self) -> HostNode<Kind, Value> {
  HostNode {
    is_live: true,
    kind: @identity.kind,
    props: SpecMap.of(@props),
    children: handles_of(@children),
  }
}

spec fn Mounted.tally(self, item: Item<Kind, Value>) -> Int {
  claim result >= 0

  inside = @children.sum(child => child.tally(item))
  node = @node else return inside
  match item {
    :fact(fact) => inside
      + if fact.node == node.handle and @as_host_node().has(fact.detail) { 1 } else { 0 }
    :sibling(handle) => if handle == node.handle { 1 } else { 0 }
  }
}

spec fn tally<Kind: Owned + Copy + Key, Value: Owned + Copy + Equal>(
  children: [Mounted<Kind, Value>],
  item: Item<Kind, Value>,
) -> Int {
  claim result >= 0

  children.sum(child => child.tally(item))
}

spec fn Matcher.tally(self, item: Item<Kind, Value>) -> Int {
  @spares.slots.sum(slot => if slot is some(spare) { spare.mounted.tally(item) } else { 0 })
}

spec fn held<Kind: Owned + Copy + Key, Value: Owned + Copy + Equal>(
  children: [Mounted<Kind, Value>],
  fact: Fact<Kind, Value>,
) -> Int {
  tally(children, :fact(fact))
}

// All that the children hold is true of the host, and none of it is about their parent.
spec fn are_backed<Kind: Owned + Copy + Key, Value: Owned + Copy + Equal>(
  children: [Mounted<Kind, Value>],
  host: Host<Kind, Value>,
  parent: Handle,
) -> Bool {
  every fact: Fact<Kind, Value> { held(children, fact) <= host.count_apart(parent, fact) }
}

// A node that the host backs is on the host, just as it's remembered.
proof fn node_is_backed<Kind: Owned + Copy + Key, Value: Owned + Copy + Equal>(
  mounted: Mounted<Kind, Value>,
  host: Host<Kind, Value>,
  handle: Handle,
) {
  require mounted.node is some(node) and node.handle == handle
  require every fact: Fact<Kind, Value> { mounted.tally(:fact(fact)) <= host.count(fact) }
  claim host.node(handle).is_like(mounted.as_host_node())
  claim host.node(handle).children == handles_of(mounted.children)
  claim every fact: Fact<Kind, Value> {
    mounted.tally(:fact(fact)) - held(mounted.children, fact)
      == host.count(fact) - host.count_apart(handle, fact)
  }

  model.facts_decide(host, handle, mounted.as_host_node())
}

// A node that neither list holds is left as it was.
proof fn node_is_untouched<Kind: Owned + Copy + Key, Value: Owned + Copy + Equal>(
  before: Host<Kind, Value>,
  after: Host<Kind, Value>,
  handle: Handle,
) {
  require before.node(handle).is_live
  require every fact: Fact<Kind, Value> {
    fact.node != handle or before.count(fact) <= after.count(fact)
  }

  claim after.node(handle).is_like(before.node(handle))
  claim after.node(handle).children == before.node(handle).children
  claim every fact: Fact<Kind, Value> {
    fact.node != handle or before.count(fact) == after.count(fact)
  }

  model.facts_decide(after, handle, before.node(handle))
}

proof fn siblings_are_tallied<Kind: Owned + Copy + Key, Value: Owned + Copy + Equal>(
  children: [Mounted<Kind, Value>],
  handle: Handle,
) {
  claim tally(children, :sibling(handle)) == handles_of(children).count_of(handle)
  claim tally(children, :sibling(handle))
    <= held(children, Fact<Kind, Value> { node: handle, detail: :is_live })
  claim not handles_of(children).has(root)

  prove every child in children {
    child.tally(:sibling(handle)) == child.handles().count_of(handle)
      and child.tally(:sibling(handle))
        <= child.tally(:fact(Fact<Kind, Value> { node: handle, detail: :is_live }))
      and not child.handles().has(root)
  } by {
    siblings_are_tallied(child.children, handle)
  }

  prove every n in 0..=children.size {
    tally(children[..n], :sibling(handle)) == handles_of(children[..n]).count_of(handle)
  }
}

proof fn backed_nodes_are_live<Kind: Owned + Copy + Key, Value: Owned + Copy + Equal>(
  children: [Mounted<Kind, Value>],
  host: Host<Kind, Value>,
  parent: Handle,
) {
  require are_backed(children, host, parent)
  claim is_distinct(handles_of(children))
  claim every node in handles_of(children) { host.can_command(node) and node != parent }

  prove every node in handles_of(children) {
    handles_of(children).count_of(node) == 1 and host.can_command(node) and node != parent
  } by {
    siblings_are_tallied(children, node)
  }

  lists.single_nodes_are_distinct(handles_of(children))
}
