// Why the host keeps in step with the tree through an update.
part of tree

// The host has just these children under the parent, and all that they hold is true.
spec fn are_shown<Kind: Owned + Copy + Key, Value: Owned + Copy + Equal>(
  children: [Mounted<Kind, Value>],
  host: Host<Kind, Value>,
  parent: Handle,
) -> Bool {
  host.is_sound()
    and host.node(parent).is_live
    and host.node(parent).children == handles_of(children)
    and are_backed(children, host, parent)
}

// A parent's children have changed from `was` to `now`, and the host has changed in just that way.
spec fn are_replaced<Kind: Owned + Copy + Key, Value: Owned + Copy + Equal>(
  was: [Mounted<Kind, Value>],
  now: [Mounted<Kind, Value>],
  before: Host<Kind, Value>,
  after: Host<Kind, Value>,
  parent: Handle,
) -> Bool {
  after.follows(before)
    and after.node(parent).is_like(before.node(parent))
    and after.node(parent).children == handles_of(now)
    and every fact: Fact<Kind, Value> {
      after.count_apart(parent, fact) - held(now, fact)
        == before.count_apart(parent, fact) - held(was, fact)
    }
}

// The same, except that their parent is left alone. No top node is gone, and the new ones are still
// to be placed.
spec fn are_updated<Kind: Owned + Copy + Key, Value: Owned + Copy + Equal>(
  was: [Mounted<Kind, Value>],
  now: [Mounted<Kind, Value>],
  before: Host<Kind, Value>,
  after: Host<Kind, Value>,
) -> Bool {
  after.follows(before)
    and (every fact: Fact<Kind, Value> {
      after.count(fact) - held(now, fact) == before.count(fact) - held(was, fact)
    })
    and (every node in handles_of(was) { handles_of(now).has(node) })
    and every node in handles_of(now) {
      handles_of(was).has(node)
        or (not before.knows(node) and after.knows(node) and after.node(node).parent is none)
    }
}

spec fn can_update<Kind: Owned + Copy + Key, Value: Owned + Copy + Equal>(
  children: [Mounted<Kind, Value>],
  host: Host<Kind, Value>,
) -> Bool {
  host.is_sound() and every fact: Fact<Kind, Value> { held(children, fact) <= host.count(fact) }
}

proof fn updating_in_turn<Kind: Owned + Copy + Key, Value: Owned + Copy + Equal>(
  was: [Mounted<Kind, Value>],
  now: [Mounted<Kind, Value>],
  last_was: Mounted<Kind, Value>,
  last_now: Mounted<Kind, Value>,
  before: Host<Kind, Value>,
  middle: Host<Kind, Value>,
  after: Host<Kind, Value>,
) {
  require are_updated(was, now, before, middle)
    and are_updated([last_was], [last_now], middle, after)
  claim are_updated(was + [last_was], now + [last_now], before, after)

  prove handles_of(was + [last_was]) == handles_of(was) + handles_of([last_was])
}

proof fn one_child<Kind: Owned + Copy + Key, Value: Owned + Copy + Equal>(
  mounted: Mounted<Kind, Value>,
) {
  claim handles_of([mounted]) == mounted.handles()
  claim every fact: Fact<Kind, Value> { held([mounted], fact) == mounted.tally(:fact(fact)) }
  claim if mounted.node is none {
    every fact: Fact<Kind, Value> { held([mounted], fact) == held(mounted.children, fact) }
  }
}

// The node is the one that `was` had, or else a new one.
spec fn Mounted.continues_as(self, node: Handle, before: Host<Kind, Value>) -> Bool {
  if @node is some(live) { live.handle == node } else { @is_blank() and not before.knows(node) }
}

proof fn entering_a_node<Kind: Owned + Copy + Key, Value: Owned + Copy + Equal>(
  was: Mounted<Kind, Value>,
  node: Handle,
  before: Host<Kind, Value>,
  host: Host<Kind, Value>,
) {
  require can_update([was], before)
    and was.continues_as(node, before)
    and host.only_prepares(before, node)
  claim are_shown(was.children, host, node)
  claim every fact: Fact<Kind, Value> {
    host.count_apart(node, fact) - held(was.children, fact)
      == before.count(fact) - held([was], fact)
  }

  if was.node is not none { node_is_backed(was, before, node) }
}

proof fn leaving_a_node<Kind: Owned + Copy + Key, Value: Owned + Copy + Equal>(
  was: Mounted<Kind, Value>,
  now: Mounted<Kind, Value>,
  node: Handle,
  before: Host<Kind, Value>,
  host: Host<Kind, Value>,
  after: Host<Kind, Value>,
) {
  require can_update([was], before)
    and was.continues_as(node, before)
    and host.only_prepares(before, node)
  require now.node is some(live)
    and live.handle == node
    and host.node(node).is_like(now.as_host_node())
  require are_replaced(was.children, now.children, host, after, node)
  claim are_updated([was], [now], before, after)

  entering_a_node(was, node, before, host)
}

// Updating the children does nothing to their parent.
proof fn parent_is_untouched<Kind: Owned + Copy + Key, Value: Owned + Copy + Equal>(
  was: [Mounted<Kind, Value>],
  now: [Mounted<Kind, Value>],
  before: Host<Kind, Value>,
  after: Host<Kind, Value>,
  parent: Handle,
) {
  require before.node(parent).is_live
    and are_backed(was, before, parent)
    and are_updated(was, now, before, after)
  claim after.node(parent).is_like(before.node(parent))
    and after.node(parent).children == before.node(parent).children
  claim every fact: Fact<Kind, Value> {
    after.count_apart(parent, fact) - held(now, fact)
      == before.count_apart(parent, fact) - held(was, fact)
  }

  node_is_untouched(before, after, parent)
}

// Matching has shared the old children out between `kept` and `spares`.
spec fn are_shared_out<Kind: Owned + Copy + Key, Value: Owned + Copy + Equal>(
  was: [Mounted<Kind, Value>],
  kept: [Mounted<Kind, Value>],
  spares: [Mounted<Kind, Value>],
) -> Bool {
  every item: Item<Kind, Value> { tally(kept, item) + tally(spares, item) == tally(was, item) }
}

proof fn destroying_the_spares<Kind: Owned + Copy + Key, Value: Owned + Copy + Equal>(
  was: [Mounted<Kind, Value>],
  kept: [Mounted<Kind, Value>],
  spares: [Mounted<Kind, Value>],
  before: Host<Kind, Value>,
  parent: Handle,
) {
  spec after = before.run_all(teardown_of(spares))

  require are_shown(was, before, parent) and are_shared_out(was, kept, spares)

  claim are_torn_down(spares, before, after, parent) and are_backed(kept, after, parent)
  claim every node: Handle {
    after.node(parent).children.has(node) == handles_of(kept).has(node)
  }

  prove every node: Handle {
    handles_of(was).has(node) == (handles_of(kept).has(node) or handles_of(spares).has(node))
      and not (handles_of(kept).has(node) and handles_of(spares).has(node))
  } by {
    siblings_are_tallied(was, node)
    siblings_are_tallied(kept, node)
    siblings_are_tallied(spares, node)
  }

  tearing_down(spares, before, parent)
}

// The children are ready to be placed once the spares are gone, and the rest are updated.
proof fn ready_to_place<Kind: Owned + Copy + Key, Value: Owned + Copy + Equal>(
  kept: [Mounted<Kind, Value>],
  now: [Mounted<Kind, Value>],
  by_rank: [List<Handle>],
  before: Host<Kind, Value>,
  cleared: Host<Kind, Value>,
  updated: Host<Kind, Value>,
  parent: Handle,
) {
  spec shown = cleared.node(parent).children

  require before.is_sound() and before.node(parent).children == joined(by_rank)
  require cleared.follows(before)
    and cleared.node(parent).is_live
    and are_backed(kept, cleared, parent)
  require is_subsequence(shown, before.node(parent).children)
  require every node: Handle { shown.has(node) == handles_of(kept).has(node) }
  require are_updated(kept, now, cleared, updated)
    and are_built(now)
    and are_recorded(ranked_of(now), by_rank)

  claim updated.can_arrange(parent, handles_of(now))
  claim ranks_follow(pieces_of(now), updated.node(parent).children)

  parent_is_untouched(kept, now, cleared, updated, parent)
  backed_nodes_are_live(now, updated, parent)
  ranks_follow_the_host(now, by_rank, shown)
}

proof fn after_placing<Kind: Owned + Copy + Key, Value: Owned + Copy + Equal>(
  was: [Mounted<Kind, Value>],
  kept: [Mounted<Kind, Value>],
  spares: [Mounted<Kind, Value>],
  now: [Mounted<Kind, Value>],
  before: Host<Kind, Value>,
  cleared: Host<Kind, Value>,
  updated: Host<Kind, Value>,
  after: Host<Kind, Value>,
  parent: Handle,
) {
  require before.node(parent).is_live and are_shared_out(was, kept, spares)
  require are_torn_down(spares, before, cleared, parent) and are_backed(kept, cleared, parent)
  require every node in handles_of(kept) { cleared.node(parent).children.has(node) }
  require are_updated(kept, now, cleared, updated)
  require after.rearranges(updated, parent, handles_of(now))
    and after.node(parent).children == handles_of(now)
  claim are_replaced(was, now, before, after, parent)

  parent_is_untouched(kept, now, cleared, updated, parent)
  prove every fact: Fact<Kind, Value> { held(kept, fact) + held(spares, fact) == held(was, fact) }
  prove every fact: Fact<Kind, Value> {
    after.count_apart(parent, fact) == updated.count_apart(parent, fact)
  }
}
