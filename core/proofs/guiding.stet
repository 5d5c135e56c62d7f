// Why the tags that matching goes by only part the children and views that regions.stet lets off.
part of tree

// It's the nth unkeyed fragment of these lists.
spec fn Facing.is_in(self, lists: Lists<Kind, Value>, n: Int) -> Bool {
  claim if result {
    identical(Lists { was: @children(), views: @views() }, lists.inner(n))
  }

  identical(@child, lists.old_fragments().get(n)) and identical(@view, lists.new_fragments().get(n))
}

spec fn Lists.has_fragments(self, fragments: [Facing<Kind, Value>]) -> Bool {
  fragments.size == @fragment_count() and every n, fragment in fragments { fragment.is_in(self, n) }
}

spec fn Lists.has_growth(self, growth: Map<Identity<Kind>, Int>) -> Bool {
  every identity: Identity<Kind> {
    if is_unkeyed_fragment(identity) {
      not growth.has(identity)
    } else {
      (growth.get(identity) else 0)
        == @identities(:after).count_of(identity) - @identities(:before).count_of(identity)
    }
  }
}

// To what it had before, it has added these lists and their first `count` unkeyed fragments.
spec fn Survey.extends<Kind: Owned + Copy + Key, Value: Owned + Copy + Equal>(
  self,
  before: Survey<Kind>,
  lists: Lists<Kind, Value>,
  count: Int,
) -> Bool {
  (every identity in @lost {
    before.lost.has(identity) or lists.surplus_of(:before, count).has(identity)
  })
    and (every identity in @gained {
      before.gained.has(identity) or lists.surplus_of(:after, count).has(identity)
    })
    and every version: Int {
      @old_versions.has(version)
          == (before.old_versions.has(version) or lists.versions_of(:before, count).has(version))
        and @new_versions.has(version)
          == (before.new_versions.has(version) or lists.versions_of(:after, count).has(version))
    }
}

spec fn Survey.knows_twins<Kind: Owned + Copy + Key, Value: Owned + Copy + Equal>(
  self,
  whole: Lists<Kind, Value>,
) -> Bool {
  every version: Int {
    (@old_versions.has(version) and @new_versions.has(version)) == whole.has_twins(version)
  }
}

// They're where the cursor's list is in the layout, and so on down through its opened fragments.
spec fn Positions.follow<Kind: Owned + Copy + Key, Value: Owned + Copy + Equal>(
  self,
  cursor: Cursor<Kind, Value>,
) -> Bool {
  @inside.size == cursor.identities().size and every i, inner in @inside { inner.is_at(cursor, i) }
}

// The same for the ith of the list.
spec fn Positions.is_at<Kind: Owned + Copy + Key, Value: Owned + Copy + Equal>(
  self,
  cursor: Cursor<Kind, Value>,
  i: Int,
) -> Bool {
  if cursor.identities().get(i) is some(identity) and not is_unkeyed_fragment(identity) {
    @own is some(own) and own == cursor.position(i)
  } else {
    @own is none and (cursor.lists.skips(cursor.fragments_before(i)) or @follow(cursor.inside(i)))
  }
}

// A loose child and a view have the same tag, unless they're to be separated.
spec fn Rewrapping.is_right_for<Kind: Owned + Copy + Key, Value: Owned + Copy + Equal>(
  self,
  whole: Lists<Kind, Value>,
) -> Bool {
  every identity in @loose {
    not is_unkeyed_fragment(identity) and every from: Int {
      every to: Int {
        whole.separates(identity, from, to) or @tags.are_shared(from, to)
      }
    }
  }
}

// It points at these lists, as the region does.
spec fn Guide.follows<Kind: Owned + Copy + Key, Value: Owned + Copy + Equal>(
  self,
  region: Region<Kind, Value>,
  was: [Mounted<Kind, Value>],
  views: [View<Kind, Value>],
) -> Bool {
  opaque

  region.is_at(was, views)
    and (@rewrapping.loose.is_empty()
      or (@rewrapping.is_right_for(region.whole)
        and @child.follow(region.before)
        and @view.follow(region.after)))
}

spec fn Region.is_at(self, was: [Mounted<Kind, Value>], views: [View<Kind, Value>]) -> Bool {
  @before.side == :before
    and @after.side == :after
    and identical(@before.lists, Lists { was, views })
    and identical(@after.lists, Lists { was, views })
}

// Once a survey has seen something change lists, the layouts alone decide what's separated.
proof fn separating<Kind: Owned + Copy + Key, Value: Owned + Copy + Equal>(
  survey: Survey<Kind>,
  whole: Lists<Kind, Value>,
  before: LayoutModel<Identity<Kind>>,
  after: LayoutModel<Identity<Kind>>,
) {
  require survey.extends(Survey {}, whole, whole.fragment_count())
  require any identity in survey.lost { survey.gained.has(identity) }
  require identical(before, whole.cursor(:before).layout())
  require identical(after, whole.cursor(:after).layout())
  claim every identity: Identity<Kind> {
    every from: Int {
      every to: Int {
        if survey.lost.has(identity) or survey.gained.has(identity) {
          whole.separates(identity, from, to) == before.separates(after, identity, from, to)
        }
      }
    }
  }
}

proof fn guiding_into_a_fragment<Kind: Owned + Copy + Key, Value: Owned + Copy + Equal>(
  guide: Guide<Kind>,
  region: Region<Kind, Value>,
  was: [Mounted<Kind, Value>],
  i: Int,
  views: [View<Kind, Value>],
  j: Int,
) {
  require guide.follows(region, was, views) and faces(was, i, views, j)
  require is_unkeyed_fragment(was[i].identity) and not was[i].skips(views[j])
  claim guide.at_child(i).at_view(j).follows(region.at(i, j), was[i].children, views[j].children)

  lists = Lists { was, views }
  counting_fragments(lists, :before, i)
  counting_fragments(lists, :after, j)
  n = region.before.fragments_before(i)
  prove n == region.after.fragments_before(j) and not lists.skips(n)
  if not guide.rewrapping.loose.is_empty() {
    prove guide.child.inside[i].is_at(region.before, i)
      and guide.view.inside[j].is_at(region.after, j)
  }
}

// An unkeyed fragment that has n others before it is the nth.
proof fn counting_fragments<Kind: Owned + Copy + Key, Value: Owned + Copy + Equal>(
  lists: Lists<Kind, Value>,
  side: Side,
  index: Int,
) {
  spec identities = lists.identities(side)
  spec n = lists.cursor(side).fragments_before(index)

  require 0 <= index < identities.size and is_unkeyed_fragment(identities[index])

  claim n == identities[..index].count_of(identities[index]) and n < lists.fragment_count()
  claim if side is :before {
    identical(lists.old_fragments().get(n), some(lists.was[index]))
  } else {
    identical(lists.new_fragments().get(n), some(lists.views[index]))
  }

  if side is :before {
    prove every k in 0..=index {
      lists.was[..k].filter(child => is_unkeyed_fragment(child.identity)).size
        == identities[..k].count(identity => is_unkeyed_fragment(identity))
    }

    filter_join(
      lists.was[..index + 1],
      lists.was[index + 1..],
      child => is_unkeyed_fragment(child.identity),
    )
  } else {
    prove every k in 0..=index {
      lists.views[..k].filter(view => is_unkeyed_fragment(view.identity)).size
        == identities[..k].count(identity => is_unkeyed_fragment(identity))
    }

    filter_join(
      lists.views[..index + 1],
      lists.views[index + 1..],
      view => is_unkeyed_fragment(view.identity),
    )
  }
}
