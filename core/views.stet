// A description of what the host should show.

// What tells a view from its siblings. A fragment has no kind.
pub data Identity<Kind: Owned> { kind: Kind?, key: Text? }

// Copies of a view share its children, so it's cheap to keep one and hand it over again.
pub type View<Kind: Owned, Value: Owned> {
  internal identity: Identity<Kind>,
  internal version: Int?,
  internal props: Map<Text, Value>,
  internal children: Frozen<List<View<Kind, Value>>>,
}

pub fn describe<Kind: Owned, Value: Owned>(
  take identity: Identity<Kind>,
  version: Int?,
  take props: List<(Text, Value)>,
  take children: List<View<Kind, Value>>,
) -> View<Kind, Value> {
  View { identity, version, props: Map.of_pairs(props), children: Frozen.of(children) }
}
