// Why the tree ends up as the views describe it, although some of it is skipped.
part of tree

spec fn Mounted.mirrors(self, view: View<Kind, Value>) -> Bool {
  @identity == view.identity
    and @version == view.version
    and (@identity.kind is none or @props == view.props)
    and @children.size == view.children.size
    and every i, child in @children { child.mirrors(view.children[i]) }
}

// However its children are matched with the view's, whatever is skipped is already right.
spec fn Mounted.can_trust(self, view: View<Kind, Value>) -> Bool {
  if @skips(view) {
    @mirrors(view)
  } else {
    every child in @children {
      every inner in view.children { child.identity != inner.identity or child.can_trust(inner) }
    }
  }
}

// The same, once the children of the fragments that are opened have been matched.
spec fn Mounted.is_safe_for(self, view: View<Kind, Value>) -> Bool {
  if @opens(view) {
    @children.size == view.children.size
      and every i, child in @children { child.is_safe_for(view.children[i]) }
  } else {
    @can_trust(view)
  }
}

spec fn all_mirror<Kind: Owned + Copy + Key, Value: Owned + Copy + Equal>(
  children: [Mounted<Kind, Value>],
  views: [View<Kind, Value>],
) -> Bool {
  children.size == views.size and every i, child in children { child.mirrors(views[i]) }
}

spec fn can_trust<Kind: Owned + Copy + Key, Value: Owned + Copy + Equal>(
  children: [Mounted<Kind, Value>],
  views: [View<Kind, Value>],
) -> Bool {
  every child in children {
    every view in views { child.identity != view.identity or child.can_trust(view) }
  }
}

spec fn are_safe<Kind: Owned + Copy + Key, Value: Owned + Copy + Equal>(
  children: [Mounted<Kind, Value>],
  views: [View<Kind, Value>],
) -> Bool {
  children.size == views.size and every i, child in children { child.is_safe_for(views[i]) }
}

proof fn forgotten_can_trust<Kind: Owned + Copy + Key, Value: Owned + Copy + Equal>(
  mounted: Mounted<Kind, Value>,
  view: View<Kind, Value>,
) {
  require mounted.is_built() and mounted.is_forgotten
  claim mounted.can_trust(view)

  prove every child in mounted.children {
    every inner in view.children { child.can_trust(inner) }
  } by {
    forgotten_can_trust(child, inner)
  }
}

proof fn mirrors_the_same<Kind: Owned + Copy + Key, Value: Owned + Copy + Equal>(
  mounted: Mounted<Kind, Value>,
  before: View<Kind, Value>,
  view: View<Kind, Value>,
) {
  require mounted.mirrors(before) and view.is_same_as(before)
  claim mounted.mirrors(view)

  prove every i, child in mounted.children { child.mirrors(view.children[i]) } by {
    mirrors_the_same(child, before.children[i], view.children[i])
  }
}

proof fn promises_give_trust<Kind: Owned + Copy + Key, Value: Owned + Copy + Equal>(
  children: [Mounted<Kind, Value>],
  earlier: [View<Kind, Value>],
  later: [View<Kind, Value>],
) {
  require all_mirror(children, earlier) and keeps_promises(earlier, later)
  claim can_trust(children, later)

  prove every i, child in children {
    every view in later { child.identity != view.identity or child.can_trust(view) }
  } by {
    if child.skips(view) {
      mirrors_the_same(child, earlier[i], view)
    } else {
      promises_give_trust(child.children, earlier[i].children, view.children)
    }
  }
}
