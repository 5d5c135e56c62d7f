// What a host that's in step with the tree looks like.
part of tree

proof fn showing<Kind: Owned + Copy + Key, Value: Owned + Copy + Equal>(
  children: [Mounted<Kind, Value>],
  views: [View<Kind, Value>],
  host: Host<Kind, Value>,
) {
  require are_built(children) and all_mirror(children, views) and can_update(children, host)
  claim host.shows(handles_of(children), pictures_of(views))

  prove every i, child in children { host.shows(child.handles(), views[i].pictures()) } by {
    child_is_backed(children, i, host)
    showing(child.children, views[i].children, host)
  }

  prove every n in 0..=children.size {
    host.shows(handles_of(children[..n]), pictures_of(views[..n]))
  } by {
    if n > 0 {
      prove handles_of(children[..n]) == handles_of(children[..n - 1]) + children[n - 1].handles()
      prove identical(
        pictures_of(views[..n]),
        pictures_of(views[..n - 1]) + views[n - 1].pictures(),
      )
      showing_in_turn(
        host,
        handles_of(children[..n - 1]),
        pictures_of(views[..n - 1]),
        children[n - 1].handles(),
        views[n - 1].pictures(),
      )
    }
  }
}

proof fn showing_in_turn<Kind: Owned + Copy + Key, Value: Owned + Copy + Equal>(
  host: Host<Kind, Value>,
  nodes: [Handle],
  pictures: [Picture<Kind, Value>],
  more_nodes: [Handle],
  more_pictures: [Picture<Kind, Value>],
) {
  require host.shows(nodes, pictures) and host.shows(more_nodes, more_pictures)
  claim host.shows(nodes + more_nodes, pictures + more_pictures)
}

proof fn child_is_backed<Kind: Owned + Copy + Key, Value: Owned + Copy + Equal>(
  children: [Mounted<Kind, Value>],
  at: Int,
  host: Host<Kind, Value>,
) {
  require 0 <= at < children.size and can_update(children, host)
  claim can_update(children[at].children, host)
  claim if children[at].node is some(node) {
    host.node(node.handle).is_like(children[at].as_host_node())
      and host.node(node.handle).children == handles_of(children[at].children)
  }

  child = children[at]
  if child.node is some(node) { node_is_backed(child, host, node.handle) }
}

proof fn held_nodes_are_reached<Kind: Owned + Copy + Key, Value: Owned + Copy + Equal>(
  children: [Mounted<Kind, Value>],
  host: Host<Kind, Value>,
  node: Handle,
  levels: Int,
) {
  spec fact = Fact<Kind, Value> { node, detail: :is_live }

  require can_update(children, host) and levels >= children.sum(child => child.size())

  claim if held(children, fact) > 0 { host.reaches(handles_of(children), node, levels) }

  prove every i, child in children {
    if child.tally(:fact(fact)) > 0 { host.reaches(handles_of(children), node, levels) }
  } by {
    child_is_backed(children, i, host)
    prove every inner in child.handles() { handles_of(children).has(inner) }
    held_nodes_are_reached(
      child.children,
      host,
      node,
      if child.node is none { levels } else { levels - 1 },
    )
  }
}

// The tree holds all that's true of the host.
spec fn account_for<Kind: Owned + Copy + Key, Value: Owned + Copy + Equal>(
  top: [Mounted<Kind, Value>],
  host: Host<Kind, Value>,
) -> Bool {
  every fact: Fact<Kind, Value> { held(top, fact) == host.count_apart(root, fact) }
}

proof fn no_node_is_left_behind<Kind: Owned + Copy + Key, Value: Owned + Copy + Equal>(
  top: [Mounted<Kind, Value>],
  host: Host<Kind, Value>,
) {
  require are_shown(top, host, root) and account_for(top, host)
  claim host.has_no_strays()

  depth = model.Depth { levels: top.sum(child => child.size()) }
  prove every node: Handle {
    if host.can_command(node) { host.reaches(handles_of(top), node, depth.levels) }
  } by {
    held_nodes_are_reached(top, host, node, depth.levels)
  }
}
