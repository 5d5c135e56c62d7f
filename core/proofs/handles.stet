// The rule on handles, and why it follows from what matching does with names.
part of tree

// Each of a parent's nodes is one that it had, or is new. A new one is never made while an old one
// with its name is given up. `created` is the last handle that had been handed out.
spec fn keep_handles<Kind: Owned + Equal>(
  was: [Outline<Kind>],
  now: [Outline<Kind>],
  created: Int,
) -> Bool {
  every node in now {
    (any earlier in was { node.continues(earlier, created) })
      or (node.is_new(created) and every earlier in was {
        earlier.name != node.name or any other in now { other.continues(earlier, created) }
      })
  }
}

spec fn Outline.continues<Kind: Owned + Equal>(self, earlier: Outline<Kind>, created: Int) -> Bool {
  @handle == earlier.handle
    and @name == earlier.name
    and keep_handles(earlier.children, @children, created)
}

spec fn Outline.is_new(self, created: Int) -> Bool {
  @handle is some(handle) and Int(handle) > created
}

// Each node that was matched is continued, and each blank has become a new node.
spec fn are_continued<Kind: Owned + Equal>(
  matched: [Outline<Kind>],
  now: [Outline<Kind>],
  created: Int,
) -> Bool {
  now.size == matched.size and every i, earlier in matched {
    if earlier.handle is none {
      now[i].name == earlier.name and now[i].is_new(created)
    } else {
      now[i].continues(earlier, created)
    }
  }
}

spec fn continue_from<Kind: Owned + Copy + Key, Value: Owned + Copy + Equal>(
  now: [Mounted<Kind, Value>],
  matched: [Mounted<Kind, Value>],
  created: Int,
) -> Bool {
  every keys: FragmentKeys {
    are_continued(outlines_of(matched, keys), outlines_of(now, keys), created)
  }
}

proof fn unchanged_nodes_keep_handles<Kind: Owned + Equal>(nodes: [Outline<Kind>], created: Int) {
  claim every node in nodes { node.continues(node, created) }

  prove every node in nodes { node.continues(node, created) } by {
    unchanged_nodes_keep_handles(node.children, created)
  }
}

proof fn new_since_earlier<Kind: Owned + Equal>(
  node: Outline<Kind>,
  earlier: Outline<Kind>,
  first: Int,
  later: Int,
) {
  require first <= later
  claim if node.continues(earlier, later) { node.continues(earlier, first) }

  prove every child in node.children {
    every other in earlier.children {
      if child.continues(other, later) { child.continues(other, first) }
    }
  } by {
    new_since_earlier(child, other, first, later)
  }
}

proof fn continuing_in_turn<Kind: Owned + Copy + Key, Value: Owned + Copy + Equal>(
  matched: [Mounted<Kind, Value>],
  now: [Mounted<Kind, Value>],
  last_matched: Mounted<Kind, Value>,
  last_now: Mounted<Kind, Value>,
  first: Int,
  later: Int,
) {
  require first <= later
    and continue_from(now, matched, first)
    and continue_from([last_now], [last_matched], later)
  claim continue_from(now + [last_now], matched + [last_matched], first)

  prove every keys: FragmentKeys {
    are_continued(
      outlines_of(matched + [last_matched], keys),
      outlines_of(now + [last_now], keys),
      first,
    )
  } by {
    before = outlines_of([last_matched], keys)
    after = outlines_of([last_now], keys)
    prove every i in 0..before.size {
      if after[i].continues(before[i], later) { after[i].continues(before[i], first) }
    } by {
      new_since_earlier(after[i], before[i], first, later)
    }
  }
}

proof fn skipped_nodes_continue<Kind: Owned + Copy + Key, Value: Owned + Copy + Equal>(
  mounted: Mounted<Kind, Value>,
  created: Int,
) {
  require mounted.is_built()
  claim continue_from([mounted], [mounted], created)

  prove every keys: FragmentKeys {
    are_continued(outlines_of([mounted], keys), outlines_of([mounted], keys), created)
  } by {
    built_nodes_have_handles([mounted], keys)
    unchanged_nodes_keep_handles(outlines_of([mounted], keys), created)
  }
}

proof fn fragment_continues<Kind: Owned + Copy + Key, Value: Owned + Copy + Equal>(
  was: Mounted<Kind, Value>,
  now: Mounted<Kind, Value>,
  created: Int,
) {
  require was.identity.kind is none
    and now.identity == was.identity
    and continue_from(now.children, was.children, created)
  claim continue_from([now], [was], created)

  prove every keys: FragmentKeys {
    are_continued(outlines_of([was], keys), outlines_of([now], keys), created)
  } by {
    prove outlines_of([was], keys) == outlines_of(was.children, keys.within(was.identity.key))
  }
}

proof fn node_continues<Kind: Owned + Copy + Key, Value: Owned + Copy + Equal>(
  was: Mounted<Kind, Value>,
  now: Mounted<Kind, Value>,
  created: Int,
) {
  require was.identity.kind is not none and now.identity == was.identity
  require now.node is some(node)
    and if was.node is some(earlier) {
      earlier.handle == node.handle
        and keep_handles(
          outlines_of(was.children, :no_keys),
          outlines_of(now.children, :no_keys),
          created,
        )
    } else {
      Int(node.handle) > created
    }

  claim continue_from([now], [was], created)
}

proof fn occurring<Kind: Owned + Copy + Key, Value: Owned + Copy + Equal>(
  children: [Mounted<Kind, Value>],
  keys: FragmentKeys,
  outline: Outline<Kind>,
) {
  claim outlines_of(children, keys).has(outline) == (occurrences(children, keys, outline) > 0)
  claim outlines_of(children, keys).has(outline)
    == any child in children { child.occurrences(keys, outline) > 0 }

  prove every child in children {
    child.outlines(keys).has(outline) == (child.occurrences(keys, outline) > 0)
  } by {
    occurring(child.children, keys.within(child.identity.key), outline)
  }
}

proof fn built_nodes_have_handles<Kind: Owned + Copy + Key, Value: Owned + Copy + Equal>(
  children: [Mounted<Kind, Value>],
  keys: FragmentKeys,
) {
  require are_built(children)
  claim every outline in outlines_of(children, keys) { outline.handle is not none }

  prove every outline in outlines_of(children, keys) { outline.handle is not none } by {
    occurring(children, keys, outline)
    prove every child in children {
      outline.handle is not none or child.occurrences(keys, outline) == 0
    } by {
      built_has_no_blanks(child, keys)
    }
  }
}

// Matching has made up no node, and has kept every old one that has the name of a blank.
spec fn are_fairly_matched<Kind: Owned + Equal>(
  was: [Outline<Kind>],
  matched: [Outline<Kind>],
) -> Bool {
  every node in matched {
    if node.handle is none {
      every earlier in was {
        earlier.name != node.name or (matched.has(earlier) and earlier.handle is not none)
      }
    } else {
      was.has(node)
    }
  }
}

proof fn matching_is_fair<Kind: Owned + Copy + Key, Value: Owned + Copy + Equal>(
  was: [Mounted<Kind, Value>],
  kept: [Mounted<Kind, Value>],
  matcher: Matcher<Kind, Value>,
) {
  require are_built(was) and every child in kept { matcher.has_nothing_for(child, :no_keys) }
  require every outline: Outline<Kind> {
    outline.handle is none
      or occurrences(kept, :no_keys, outline) + matcher.occurrences(outline)
        == occurrences(was, :no_keys, outline)
  }

  claim are_fairly_matched(outlines_of(was, :no_keys), outlines_of(kept, :no_keys))

  before = outlines_of(was, :no_keys)
  matched = outlines_of(kept, :no_keys)
  built_nodes_have_handles(was, :no_keys)
  prove every node in matched {
    if node.handle is none { not matcher.has_spare(node.name) } else { before.has(node) }
  } by {
    occurring(kept, :no_keys, node)
    occurring(was, :no_keys, node)
  }

  prove every earlier in before { matched.has(earlier) or matcher.has_spare(earlier.name) } by {
    occurring(kept, :no_keys, earlier)
    occurring(was, :no_keys, earlier)
  }
}
