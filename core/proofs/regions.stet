// Which children may be matched with another view than the one that they face, as an unkeyed
// fragment comes or goes.
part of tree

// The old children of a node or a keyed fragment, and its views.
spec data Region<Kind: Owned + Copy + Key, Value: Owned + Copy + Equal> {
  was: List<Mounted<Kind, Value>>,
  views: List<View<Kind, Value>>,
}

spec fn is_wrapper<Kind: Owned>(identity: Identity<Kind>) -> Bool {
  identity.kind is none and identity.key is none and not identity.is_global
}

// The region that a child's own children are in.
spec fn Region.inside(
  self,
  child: Mounted<Kind, Value>,
  view: View<Kind, Value>,
) -> Region<Kind, Value> {
  if is_wrapper(child.identity) {
    self
  } else {
    Region { was: child.children, views: view.children }
  }
}

// Among the children, or in their unkeyed fragments, one with this identity faces no view.
spec fn has_extra_child<Kind: Owned + Copy + Key, Value: Owned + Copy + Equal>(
  was: [Mounted<Kind, Value>],
  views: [View<Kind, Value>],
  identity: Identity<Kind>,
) -> Bool {
  any i, child in was {
    ((every j in 0..views.size { not faces(was, i, views, j) })
        and (child.identity == identity
          or (is_wrapper(child.identity) and has_extra_child(child.children, [], identity))))
      or (is_wrapper(child.identity) and any j, view in views {
        faces(was, i, views, j)
          and child.opens(view)
          and has_extra_child(child.children, view.children, identity)
      })
  }
}

// The same for a view that faces no child.
spec fn has_extra_view<Kind: Owned + Copy + Key, Value: Owned + Copy + Equal>(
  was: [Mounted<Kind, Value>],
  views: [View<Kind, Value>],
  identity: Identity<Kind>,
) -> Bool {
  any j, view in views {
    ((every i in 0..was.size { not faces(was, i, views, j) })
        and (view.identity == identity
          or (is_wrapper(view.identity) and has_extra_view([], view.children, identity))))
      or (is_wrapper(view.identity) and any i, child in was {
        faces(was, i, views, j)
          and child.opens(view)
          and has_extra_view(child.children, view.children, identity)
      })
  }
}

spec fn has_extra<Kind: Owned + Copy + Key, Value: Owned + Copy + Equal>(
  was: [Mounted<Kind, Value>],
  views: [View<Kind, Value>],
  identity: Identity<Kind>,
) -> Bool {
  has_extra_child(was, views, identity) or has_extra_view(was, views, identity)
}

// An unkeyed fragment has come or gone, something else has left one fragment for another, and some
// fragment has more or fewer with this identity than it had.
spec fn Region.may_rematch(self, identity: Identity<Kind>) -> Bool {
  opaque

  (any other: Identity<Kind> { is_wrapper(other) and has_extra(@was, @views, other) })
    and (any other: Identity<Kind> {
      not is_wrapper(other)
        and has_extra_child(@was, @views, other)
        and has_extra_view(@was, @views, other)
    })
    and not is_wrapper(identity)
    and has_extra(@was, @views, identity)
}

// The ith old child has to be matched with the jth view.
spec fn Region.matches(
  self,
  was: [Mounted<Kind, Value>],
  i: Int,
  views: [View<Kind, Value>],
  j: Int,
) -> Bool {
  opaque

  claim if result { faces(was, i, views, j) }
  claim if result {
    0 <= i < was.size and 0 <= j < views.size and was[i].identity == views[j].identity
  }

  faces(was, i, views, j) and (was[i].skips(views[j]) or not @may_rematch(was[i].identity))
}

spec fn Region.allows(self, loose: Set<Identity<Kind>>) -> Bool {
  every identity in loose { @may_rematch(identity) }
}
