// A description of what the host should show.

// What tells a view from its siblings. A fragment has no kind, and a global key never matches an
// ordinary one.
pub data Identity<Kind: Owned> { kind: Kind?, key: Text?, is_global: Bool = false }

pub fn Identity.is_unkeyed_fragment(self) -> Bool {
  @kind is none and @key is none and not @is_global
}

// Copies of a view share its children, so it's cheap to keep one and hand it over again.
pub type View<Kind: Owned, Value: Owned> {
  internal identity: Identity<Kind>,
  internal version: Int?,
  internal props: Map<Text, Value>,
  internal children: Frozen<List<View<Kind, Value>>>,
  // A node with a global key is described apart. To its parent it's only a seat, with no properties
  // or children.
  internal global: Frozen<GlobalView<Kind, Value>>? = none,
}

pub data GlobalView<Kind: Owned, Value: Owned> {
  kind: Kind,
  key: Text,
  // Just the node, as the top of a tree of its own.
  top: List<View<Kind, Value>>,
}

pub fn describe<Kind: Owned, Value: Owned>(
  take identity: Identity<Kind>,
  version: Int?,
  take props: List<(Text, Value)>,
  take children: List<View<Kind, Value>>,
) -> View<Kind, Value> {
  View { identity, version, props: Map.of_pairs(props), children: Frozen.of(children) }
}

pub fn describe_global<Kind: Owned + Copy, Value: Owned>(
  take kind: Kind,
  take key: Text,
  version: Int?,
  take props: List<(Text, Value)>,
  take children: List<View<Kind, Value>>,
) -> View<Kind, Value> {
  node = describe(Identity { kind, key: none }, version, props, children)
  var seat = describe<Kind, Value>(Identity { kind, key, is_global: true }, version, [], [])
  seat.global = Frozen.of(GlobalView { kind, key, top: [node] })
  seat
}

// How many views it has, itself included.
internal spec fn View.size(self) -> Int {
  claim result >= 1

  1 + @children.sum(child => child.size())
}

// Whether no view in it has a global key.
internal spec fn View.is_plain(self) -> Bool {
  @global is none and every child in @children { child.is_plain() }
}

pub spec fn are_plain<Kind: Owned, Value: Owned>(views: [View<Kind, Value>]) -> Bool {
  every view in views { view.is_plain() }
}

// The caller's rule: a view with the same path and version as one in `earlier` is the same as it.
pub spec fn keeps_promises<Kind: Owned + Equal, Value: Owned + Equal>(
  earlier: [View<Kind, Value>],
  views: [View<Kind, Value>],
) -> Bool {
  every before in earlier {
    every view in views {
      before.identity != view.identity or view.keeps_promise(before)
    }
  }
}

internal spec fn View.keeps_promise<Kind: Owned + Equal, Value: Owned + Equal>(
  self,
  before: View<Kind, Value>,
) -> Bool {
  if @version is some(version) and before.version == version {
    @is_same_as(before)
  } else {
    every earlier in before.children {
      every inner in @children {
        earlier.identity != inner.identity or inner.keeps_promise(earlier)
      }
    }
  }
}

internal spec fn View.is_same_as<Kind: Owned + Equal, Value: Owned + Equal>(
  self,
  other: View<Kind, Value>,
) -> Bool {
  @identity == other.identity
    and @version == other.version
    and @props == other.props
    and @children.size == other.children.size
    and every i, child in @children { child.is_same_as(other.children[i]) }
}

// A node as a view describes it, with no fragments, keys or versions.
pub spec data Picture<Kind: Owned + Equal, Value: Owned + Equal> {
  kind: Kind,
  props: Map<Text, Value>,
  children: List<Picture<Kind, Value>>,
}

// The nodes that it puts in its host parent.
internal spec fn View.pictures<Kind: Owned + Equal, Value: Owned + Equal>(
  self,
) -> [Picture<Kind, Value>] {
  inside = @children.flat_map(child => child.pictures())
  if @identity.kind is some(kind) {
    [Picture { kind, props: @props, children: inside }]
  } else {
    inside
  }
}

pub spec fn pictures_of<Kind: Owned + Equal, Value: Owned + Equal>(
  views: [View<Kind, Value>],
) -> [Picture<Kind, Value>] {
  views.flat_map(view => view.pictures())
}

// The view has just what it was given. If a property is named twice, the last value counts.
pub spec fn is_made_of<Kind: Owned, Value: Owned>(
  view: View<Kind, Value>,
  identity: Identity<Kind>,
  version: Int?,
  props: [(Text, Value)],
  children: [View<Kind, Value>],
) -> Bool {
  identical(view.identity, identity)
    and view.global is none
    and view.version == version
    and identical(view.children[..], children)
    and (every name, _ in view.props {
      any pair in props { pair.0 == name }
    })
    and every i, pair in props {
      (any later in i + 1..props.size { props[later].0 == pair.0 })
        or (view.props.get(pair.0) is some(value) and identical(value, pair.1))
    }
}

// The same for a node with a global key.
pub spec fn is_seat_for<Kind: Owned, Value: Owned>(
  seat: View<Kind, Value>,
  kind: Kind,
  key: Text,
  version: Int?,
  props: [(Text, Value)],
  children: [View<Kind, Value>],
) -> Bool {
  identical(seat.identity, Identity { kind, key, is_global: true })
    and seat.version == version
    and seat.global is some(global)
    and identical(global.kind, kind)
    and global.key == key
    and global.top.size == 1
    and is_made_of(global.top[0], Identity { kind, key: none }, version, props, children)
}
