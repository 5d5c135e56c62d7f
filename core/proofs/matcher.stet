// Gathers what the Matcher's methods claim, so that each can say it in a few words.
part of tree

// A child only gets a view with its identity, and no two get the same.
spec fn is_matching<Kind: Owned + Copy + Key, Value: Owned + Copy + Equal>(
  targets: [Size?],
  children: [Mounted<Kind, Value>],
  views: [View<Kind, Value>],
) -> Bool {
  targets.size == children.size and every i, target in targets {
    if target is some(j) {
      j < views.size
        and views[j].identity == children[i].identity
        and every k in 0..i { targets[k] != target }
    }
  }
}

// Between the children and the spares, it has all the nodes that it had, with the same names.
spec fn Matcher.conserves(
  self,
  children: [Mounted<Kind, Value>],
  before: Matcher<Kind, Value>,
  was: [Mounted<Kind, Value>],
  keys: FragmentKeys,
) -> Bool {
  @keeps_names(children, before, was, keys) and every item: Item<Kind, Value> {
    tally(children, item) + @tally(item) == tally(was, item) + before.tally(item)
  }
}

// It has no node that's on the host.
spec fn Mounted.holds_nothing(self) -> Bool {
  @ranked().is_empty()
    and (every item: Item<Kind, Value> { @tally(item) == 0 })
    and every keys: FragmentKeys {
      every outline: Outline<Kind> { outline.handle is none or @occurrences(keys, outline) == 0 }
    }
}

// It's ready to be updated and placed. If `is_trusted`, whatever will be skipped is right.
spec fn Matcher.has_matched(
  self,
  child: Mounted<Kind, Value>,
  view: View<Kind, Value>,
  is_trusted: Bool,
) -> Bool {
  child.is_matched_with(view)
    and are_recorded(child.ranked(), @by_rank)
    and (not is_trusted or child.is_safe_for(view))
}

// Adopting spares has undone none of the matching, and has left no blank that could have one,
// if it reached into any scope.
spec fn Matcher.has_filled(
  self,
  child: Mounted<Kind, Value>,
  was: Mounted<Kind, Value>,
  view: View<Kind, Value>,
  keys: FragmentKeys,
  reach: Reach,
) -> Bool {
  @has_matched(child, view, was.is_safe_for(view))
    and (reach != :any_scope or @has_nothing_for(child, keys))
    and every earlier: Mounted<Kind, Value> {
      every region: Region<Kind, Value> {
        if was.stands_for(earlier, view, region) { child.stands_for(earlier, view, region) }
      }
    }
}

proof fn counting_one_more<Kind: Owned + Copy + Key, Value: Owned + Copy + Equal>(
  children: [Mounted<Kind, Value>],
  at: Int,
  keys: FragmentKeys,
) {
  require 0 <= at < children.size
  claim every item: Item<Kind, Value> {
    tally(children[..at + 1], item) == tally(children[..at], item) + tally([children[at]], item)
  }

  claim every outline: Outline<Kind> {
    occurrences(children[..at + 1], keys, outline)
      == occurrences(children[..at], keys, outline) + occurrences([children[at]], keys, outline)
  }
}

proof fn replacing_a_child<Kind: Owned + Copy + Key, Value: Owned + Copy + Equal>(
  before: [Mounted<Kind, Value>],
  after: [Mounted<Kind, Value>],
  at: Int,
  keys: FragmentKeys,
) {
  require 0 <= at < before.size and after.size == before.size
  require identical(after, before.with_item_at(at, after[at]))
  claim every item: Item<Kind, Value> {
    tally(after, item) == tally(before, item) - tally([before[at]], item) + tally([after[at]], item)
  }

  claim every outline: Outline<Kind> {
    occurrences(after, keys, outline)
      == occurrences(before, keys, outline)
        - occurrences([before[at]], keys, outline)
        + occurrences([after[at]], keys, outline)
  }
}
