// What becomes of a view that stays in its fragment, from before matching to the end of the update.
part of tree

// The ith old child and the jth view have one identity, and each is the nth sibling that has it.
spec fn faces<Kind: Owned + Copy + Key, Value: Owned + Copy + Equal>(
  was: [Mounted<Kind, Value>],
  i: Int,
  views: [View<Kind, Value>],
  j: Int,
) -> Bool {
  opaque

  claim if result {
    0 <= i < was.size and 0 <= j < views.size and was[i].identity == views[j].identity
  }

  pairing.are_counterparts(was.map(child => child.identity), i, views.map(view => view.identity), j)
}

// If the view's version is unchanged, it's just as it was, whatever the view holds. Otherwise it
// has the same handle, and this goes for each of its children that has to be matched with a view.
spec fn Mounted.carries_over(
  self,
  was: Mounted<Kind, Value>,
  view: View<Kind, Value>,
  outer: Region<Kind, Value>,
) -> Bool {
  region = outer.inside(was, view)
  if was.skips(view) {
    @is_only_ranked(was)
  } else {
    identical(@node, was.node)
      and @children.size == view.children.size
      and every j, child in @children {
        every i, earlier in was.children {
          if region.matches(was.children, i, view.children, j) {
            child.carries_over(earlier, view.children[j], region.at(i, j))
          }
        }
      }
  }
}

spec fn carry_over<Kind: Owned + Copy + Key, Value: Owned + Copy + Equal>(
  children: [Mounted<Kind, Value>],
  was: [Mounted<Kind, Value>],
  views: [View<Kind, Value>],
  region: Region<Kind, Value>,
) -> Bool {
  children.size == views.size and every j, child in children {
    every i, earlier in was {
      if region.matches(was, i, views, j) { child.carries_over(earlier, views[j], region.at(i, j)) }
    }
  }
}

// It's what matching leaves of `was`, which is all of it unless that's a fragment that's opened.
spec fn Mounted.stands_for(
  self,
  was: Mounted<Kind, Value>,
  view: View<Kind, Value>,
  outer: Region<Kind, Value>,
) -> Bool {
  region = outer.inside(was, view)
  if was.opens(view) {
    @opens(view)
      and identical(@node, was.node)
      and @children.size == view.children.size
      and every j, child in @children {
        every i, earlier in was.children {
          if region.matches(was.children, i, view.children, j) {
            child.stands_for(earlier, view.children[j], region.at(i, j))
          }
        }
      }
  } else {
    @is_built() and @is_only_ranked(was)
  }
}

spec fn stand_for<Kind: Owned + Copy + Key, Value: Owned + Copy + Equal>(
  children: [Mounted<Kind, Value>],
  was: [Mounted<Kind, Value>],
  views: [View<Kind, Value>],
  region: Region<Kind, Value>,
) -> Bool {
  children.size == views.size and every j, child in children {
    every i, earlier in was {
      if region.matches(was, i, views, j) { child.stands_for(earlier, views[j], region.at(i, j)) }
    }
  }
}

spec fn Mounted.is_only_ranked(self, was: Mounted<Kind, Value>) -> Bool {
  identical(self, Mounted { ..was, rank: @rank })
}

proof fn lined_up_children_stand_for_themselves<Kind: Owned + Copy + Key, Value: Owned + Copy + Equal>(
  children: [Mounted<Kind, Value>],
  views: [View<Kind, Value>],
  region: Region<Kind, Value>,
) {
  require are_built(children) and are_ready(children, views)
  claim stand_for(children, children, views, region)

  identities = children.map(child => child.identity)
  prove identities == views.map(view => view.identity)
  pairing.counts_rise(identities)

  prove every j, child in children { child.stands_for(child, views[j], region.at(j, j)) } by {
    if child.opens(views[j]) {
      lined_up_children_stand_for_themselves(
        child.children,
        views[j].children,
        region.at(j, j).inside(child, views[j]),
      )
    }
  }
}
