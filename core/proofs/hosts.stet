// What each command does to the model of a host, in the terms that the other proofs use.
part of model

// It has run every command, and each parent lists its children once, and no others.
pub spec fn Host.is_sound(self) -> Bool {
  opaque

  not @is_broken
    and every parent: Handle { is_distinct(@node(parent).children) }
    and every parent: Handle {
      every child: Handle {
        @node(parent).children.has(child)
          == (@node(child).is_live and @node(child).parent == parent)
      }
    }
}

pub proof fn stays_sound<Kind: Owned + Equal, Value: Owned + Equal>(
  host: Host<Kind, Value>,
  command: Command<Kind, Value>,
) {
  require host.is_sound() and host.can_run(command)
  claim host.run(command).is_sound()

  if command is :place(node, parent, before) {
    lists.removing(host.node(parent).children, node)
    lists.inserting(removed(host.node(parent).children, node), node, before)
  }

  if command is :destroy(node) {
    lists.removing(host.node(host.node(node).parent else root).children, node)
  }
}

pub spec fn Host.place_all(
  self,
  nodes: [Handle],
  parent: Handle,
  before: Handle?,
) -> Host<Kind, Value> {
  last = nodes.last() else return self
  @place_all(nodes[..nodes.size - 1], parent, before).run(:place(last, parent, before))
}

pub proof fn placing_in_turn<Kind: Owned + Equal, Value: Owned + Equal>(
  host: Host<Kind, Value>,
  first: [Handle],
  second: [Handle],
  parent: Handle,
  before: Handle?,
) {
  claim identical(
    host.place_all(first + second, parent, before),
    host.place_all(first, parent, before).place_all(second, parent, before),
  )

  if not second.is_empty() {
    placing_in_turn(host, first, second[..second.size - 1], parent, before)
  }
}

// `nodes` has all of the parent's children, and its other nodes have no parent yet.
pub spec fn Host.can_arrange(self, parent: Handle, nodes: [Handle]) -> Bool {
  @is_sound()
    and @node(parent).is_live
    and is_distinct(nodes)
    and (every child in @node(parent).children { nodes.has(child) })
    and every node in nodes {
      @can_command(node)
        and node != parent
        and (@node(node).parent is none or @node(parent).children.has(node))
    }
}

// It's like `start`, except that some of `nodes` have been placed in the parent.
pub spec fn Host.rearranges(
  self,
  start: Host<Kind, Value>,
  parent: Handle,
  nodes: [Handle],
) -> Bool {
  @is_sound() and @nodes.size == start.nodes.size and every handle: Handle {
    now = @node(handle)
    was = start.node(handle)
    now.is_live == was.is_live
      and now.kind == was.kind
      and identical(now.props, was.props)
      and (handle == parent or now.children == was.children)
      and (now.parent == was.parent
        or (was.parent is none and now.parent == parent and nodes.has(handle)))
  }
}

// Placing some nodes before the first of `rest` puts them between `done` and `rest`.
pub proof fn placing<Kind: Owned + Equal, Value: Owned + Equal>(
  start: Host<Kind, Value>,
  host: Host<Kind, Value>,
  parent: Handle,
  nodes: [Handle],
  done: [Handle],
  moving: [Handle],
  rest: [Handle],
) {
  require start.can_arrange(parent, nodes) and host.rearranges(start, parent, nodes)
  require is_distinct(moving)
    and every node in moving { nodes.has(node) and not (done + rest).has(node) }
  require is_subsequence(done + rest, host.node(parent).children)
  decreases moving.size
  claim host.place_all(moving, parent, rest.first()).rearranges(start, parent, nodes)
  claim is_subsequence(
    done + moving + rest,
    host.place_all(moving, parent, rest.first()).node(parent).children,
  )

  if moving.last() is some(node) {
    earlier = moving[..moving.size - 1]
    placing(start, host, parent, nodes, done, earlier, rest)
    placing_one(
      start,
      host.place_all(earlier, parent, rest.first()),
      parent,
      nodes,
      done + earlier,
      node,
      rest,
    )
  }
}

proof fn placing_one<Kind: Owned + Equal, Value: Owned + Equal>(
  start: Host<Kind, Value>,
  host: Host<Kind, Value>,
  parent: Handle,
  nodes: [Handle],
  done: [Handle],
  node: Handle,
  rest: [Handle],
) {
  require start.can_arrange(parent, nodes) and host.rearranges(start, parent, nodes)
  require nodes.has(node) and not (done + rest).has(node)
  require is_subsequence(done + rest, host.node(parent).children)
  claim host.run(:place(node, parent, rest.first())).rearranges(start, parent, nodes)
  claim is_subsequence(
    done + [node] + rest,
    host.run(:place(node, parent, rest.first())).node(parent).children,
  )

  command = Command<Kind, Value>.place(node, parent, rest.first())
  siblings = host.node(parent).children
  stays_sound(host, command)
  lists.removing_keeps_order(siblings, node, done + rest)
  lists.inserting_keeps_order(removed(siblings, node), done, node, rest)
}

pub proof fn all_placed<Kind: Owned + Equal, Value: Owned + Equal>(
  start: Host<Kind, Value>,
  host: Host<Kind, Value>,
  parent: Handle,
  nodes: [Handle],
) {
  require start.can_arrange(parent, nodes) and host.rearranges(start, parent, nodes)
  require is_subsequence(nodes, host.node(parent).children)
  claim host.node(parent).children == nodes

  lists.same_nodes_in_order(nodes, host.node(parent).children)
}

pub proof fn knows_its_children<Kind: Owned + Equal, Value: Owned + Equal>(
  host: Host<Kind, Value>,
  parent: Handle,
) {
  require host.is_sound()
  claim not host.is_broken and is_distinct(host.node(parent).children)
  claim every child: Handle {
    host.node(parent).children.has(child)
      == (host.node(child).is_live and host.node(child).parent == parent)
  }
}

// One thing that may be true of a live node.
pub spec data Fact<Kind: Owned + Equal, Value: Owned + Equal> {
  node: Handle,
  detail: Detail<Kind, Value>,
}

pub spec type Detail<Kind: Owned + Equal, Value: Owned + Equal> =
  | is_live
  | has_kind(Kind?)
  | has_prop(Text, Value?)
  | has_children(List<Handle>)

pub spec fn HostNode.has(self, detail: Detail<Kind, Value>) -> Bool {
  @is_live and match detail {
    :is_live => true
    :has_kind(kind) => @kind == kind
    :has_prop(name, value) => @props.get(name) == value
    :has_children(children) => @children == children
  }
}

// This is 1 if the fact is true, and otherwise 0.
pub spec fn Host.count(self, fact: Fact<Kind, Value>) -> Int {
  if @node(fact.node).has(fact.detail) { 1 } else { 0 }
}

// The same, but it leaves out the parent whose children are being updated.
pub spec fn Host.count_apart(self, parent: Handle, fact: Fact<Kind, Value>) -> Int {
  if fact.node == parent { 0 } else { @count(fact) }
}

// They're alike, apart from their parents and children.
pub spec fn HostNode.is_like(self, other: HostNode<Kind, Value>) -> Bool {
  @is_live == other.is_live
    and @kind == other.kind
    and every name: Text { @props.get(name) == other.props.get(name) }
}

// If all that's true of `known` is true of the host's node, they're alike.
pub proof fn facts_decide<Kind: Owned + Equal, Value: Owned + Equal>(
  host: Host<Kind, Value>,
  handle: Handle,
  known: HostNode<Kind, Value>,
) {
  require known.is_live
  require every fact: Fact<Kind, Value> {
    if fact.node == handle and known.has(fact.detail) { host.count(fact) == 1 }
  }

  claim host.node(handle).is_like(known) and host.node(handle).children == known.children

  prove host.count(Fact { node: handle, detail: :has_kind(known.kind) }) == 1
  prove host.count(Fact { node: handle, detail: :has_children(known.children) }) == 1
  prove every name: Text { host.node(handle).props.get(name) == known.props.get(name) } by {
    prove host.count(Fact { node: handle, detail: :has_prop(name, known.props.get(name)) }) == 1
  }
}

pub proof fn running_in_turn<Kind: Owned + Equal, Value: Owned + Equal>(
  host: Host<Kind, Value>,
  first: [Command<Kind, Value>],
  second: [Command<Kind, Value>],
) {
  claim identical(host.run_all(first + second), host.run_all(first).run_all(second))

  if not second.is_empty() { running_in_turn(host, first, second[..second.size - 1]) }
}

// It's still sound, and none of the nodes that `earlier` had has another parent.
pub spec fn Host.follows(self, earlier: Host<Kind, Value>) -> Bool {
  @is_sound() and @nodes.size >= earlier.nodes.size and every handle: Handle {
    not earlier.knows(handle) or @node(handle).parent == earlier.node(handle).parent
  }
}

// Only the node and its parent's list of children change.
pub proof fn destroying<Kind: Owned + Equal, Value: Owned + Equal>(
  host: Host<Kind, Value>,
  parent: Handle,
  node: Handle,
) {
  spec after = host.run(:destroy(node))
  spec siblings = host.node(parent).children

  require host.is_sound() and host.node(parent).is_live and siblings.has(node)
  require node != root and node != parent and host.node(node).children.is_empty()

  claim after.follows(host)
    and after.node(parent).is_like(host.node(parent))
    and not after.node(node).is_live
  claim every other: Handle {
    other == node or other == parent or identical(after.node(other), host.node(other))
  }

  claim is_subsequence(after.node(parent).children, siblings)
  claim every other: Handle {
    after.node(parent).children.has(other) == (siblings.has(other) and other != node)
  }

  knows_its_children(host, parent)
  stays_sound(host, :destroy(node))
}

// It's like `earlier`, except that the node may have been created, or had properties set.
pub spec fn Host.only_prepares(self, earlier: Host<Kind, Value>, node: Handle) -> Bool {
  @follows(earlier)
    and @node(node).is_live
    and @node(node).parent == earlier.node(node).parent
    and @node(node).children == earlier.node(node).children
    and every other: Handle {
      other == node or identical(@node(other), earlier.node(other))
    }
}

pub proof fn creating<Kind: Owned + Equal, Value: Owned + Equal>(
  host: Host<Kind, Value>,
  node: Handle,
  kind: Kind,
) {
  spec after = host.run(:create(node, kind))

  require host.is_sound() and Int(node) == host.nodes.size

  claim after.only_prepares(host, node)
    and after.node(node).kind == kind
    and after.node(node).props.is_empty()
}

pub proof fn setting<Kind: Owned + Equal, Value: Owned + Equal>(
  host: Host<Kind, Value>,
  node: Handle,
  name: Text,
  value: Value?,
) {
  spec after = host.run(:set(node, name, value))

  require host.is_sound() and host.can_command(node) and host.node(node).props.get(name) != value

  claim after.only_prepares(host, node) and after.node(node).kind == host.node(node).kind
  claim every other: Text {
    after.node(node).props.get(other)
      == if other == name { value } else { host.node(node).props.get(other) }
  }
}
