// Says which children wrapping takes away from the views that they face. It's a slow, plain model,
// which shares no code with wrapping.stet or surveying.stet.
part of tree

// This says what the code's `Identity.is_unkeyed_fragment` has to mean.
spec fn is_unkeyed_fragment<Kind: Owned>(identity: Identity<Kind>) -> Bool {
  identity.kind is none and identity.key is none and not identity.is_global
}

// The old children of a node or a keyed fragment, and its views, down through their unkeyed
// fragments. It also says which two of those lists are being matched.
spec data Region<Kind: Owned + Copy + Key, Value: Owned + Copy + Equal> {
  whole: Lists<Kind, Value>,
  before: Cursor<Kind, Value>,
  after: Cursor<Kind, Value>,
}

spec fn Region.of(was: [Mounted<Kind, Value>], views: [View<Kind, Value>]) -> Region<Kind, Value> {
  opaque

  whole = Lists { was, views }
  Region { whole, before: whole.cursor(:before), after: whole.cursor(:after) }
}

// Goes on to what's in the ith child and the jth view.
spec fn Region.at(self, i: Int, j: Int) -> Region<Kind, Value> {
  opaque

  Region { ..self, before: @before.inside(i), after: @after.inside(j) }
}

// The region that a child's own children are in.
spec fn Region.inside(
  self,
  child: Mounted<Kind, Value>,
  view: View<Kind, Value>,
) -> Region<Kind, Value> {
  if is_unkeyed_fragment(child.identity) { self } else { Region.of(child.children, view.children) }
}

// The ith old child has to be matched with the jth view.
spec fn Region.matches(
  self,
  was: [Mounted<Kind, Value>],
  i: Int,
  views: [View<Kind, Value>],
  j: Int,
) -> Bool {
  opaque

  claim if result { faces(was, i, views, j) }
  claim if result {
    0 <= i < was.size and 0 <= j < views.size and was[i].identity == views[j].identity
  }

  faces(was, i, views, j) and (was[i].skips(views[j]) or not @rematches(was[i].identity, i, j))
}

// Wrapping takes the ith child away from the jth view, which both have this identity.
spec fn Region.rematches(self, identity: Identity<Kind>, i: Int, j: Int) -> Bool {
  @whole.separates(identity, @before.position(i), @after.position(j))
}

// Some old children, and their views.
spec data Lists<Kind: Owned + Copy + Key, Value: Owned + Copy + Equal> {
  was: List<Mounted<Kind, Value>>,
  views: List<View<Kind, Value>>,
}

// Something has left one list for another, some list has more or fewer with this identity than it
// had, and pairing those in order doesn't pair these two positions.
spec fn Lists.separates(self, identity: Identity<Kind>, from: Int, to: Int) -> Bool {
  opaque

  (lost, gained) = (@surplus(:before), @surplus(:after))
  (any other in lost { gained.has(other) })
    and (lost.has(identity) or gained.has(identity))
    and @cursor(:before).layout().separates(@cursor(:after).layout(), identity, from, to)
}

// The nodes and keyed fragments that this side has more of than the other has, here or in an
// unkeyed fragment that's opened.
spec fn Lists.surplus(self, side: Side) -> [Identity<Kind>] { @surplus_of(side, @fragment_count()) }

// The same, with only the first `count` of those fragments.
spec fn Lists.surplus_of(self, side: Side, count: Int) -> [Identity<Kind>] {
  decreases (@size(), max(count, 0))
  claim every identity in result { not is_unkeyed_fragment(identity) }

  if 0 < count <= @fragment_count() {
    inner = @inner(count - 1)
    return @surplus_of(side, count - 1)
      + if @skips(count - 1) { [] } else { inner.surplus_of(side, inner.fragment_count()) }
  }

  own = @identities(side)
  other = @identities(if side is :before { :after } else { :before })
  own.filter(
    identity => not is_unkeyed_fragment(identity)
      and own.count_of(identity) > other.count_of(identity)
  )
}

// Each side has an unkeyed fragment with this version that's opened.
spec fn Lists.has_twins(self, version: Int) -> Bool {
  @versions_of(:before, @fragment_count()).has(version)
    and @versions_of(:after, @fragment_count()).has(version)
}

// The versions of a side's first `count` unkeyed fragments and of those in them, if they're opened.
spec fn Lists.versions_of(self, side: Side, count: Int) -> [Int] {
  decreases (@size(), max(count, 0))

  if not (0 < count <= @fragment_count()) { return [] }
  earlier = @versions_of(side, count - 1)
  if @skips(count - 1) { return earlier }
  inner = @inner(count - 1)
  inside = inner.versions_of(side, inner.fragment_count())
  if @version(side, count - 1) is some(own) { earlier + [own] + inside } else { earlier + inside }
}

spec fn Lists.identities(self, side: Side) -> [Identity<Kind>] {
  match side {
    :before => @was.map(child => child.identity)
    :after => @views.map(view => view.identity)
  }
}

spec fn Lists.old_fragments(self) -> [Mounted<Kind, Value>] {
  @was.filter(child => is_unkeyed_fragment(child.identity))
}

spec fn Lists.new_fragments(self) -> [View<Kind, Value>] {
  @views.filter(view => is_unkeyed_fragment(view.identity))
}

spec fn Lists.fragment_count(self) -> Int { max(@old_fragments().size, @new_fragments().size) }

// This and the next two are about the nth unkeyed fragment on each side.
spec fn Lists.version(self, side: Side, n: Int) -> Int? {
  match side {
    :before => @old_fragments().get(n)?.version
    :after => @new_fragments().get(n)?.version
  }
}

spec fn Lists.skips(self, n: Int) -> Bool {
  @version(:before, n) is not none and @version(:before, n) == @version(:after, n)
}

spec fn Lists.inner(self, n: Int) -> Lists<Kind, Value> {
  claim result.size() < @size() or @size() == 0

  Lists {
    was: if @old_fragments().get(n) is some(child) { child.children } else { [] },
    views: if @new_fragments().get(n) is some(view) { view.children } else { [] },
  }
}

spec fn Lists.size(self) -> Int {
  claim result >= @was.size + @views.size

  @was.sum(child => child.size()) + @views.sum(view => view.size())
}

// One side of some lists that are in `whole`, and the layout of all that comes before them.
spec data Cursor<Kind: Owned + Copy + Key, Value: Owned + Copy + Equal> {
  whole: Lists<Kind, Value>,
  lists: Lists<Kind, Value>,
  side: Side,
  earlier: LayoutModel<Identity<Kind>>,
}

spec fn Lists.cursor(self, side: Side) -> Cursor<Kind, Value> {
  Cursor { whole: self, lists: self, side, earlier: LayoutModel {} }
}

spec fn Cursor.identities(self) -> [Identity<Kind>] { @lists.identities(@side) }

// How many unkeyed fragments come before this index.
spec fn Cursor.fragments_before(self, index: Int) -> Int {
  if not (0 <= index <= @identities().size) { return 0 }
  @identities()[..index].count(identity => is_unkeyed_fragment(identity))
}

// What the nth unkeyed fragment adds after `earlier`. If it's skipped that's none, unless both
// sides open a twin with its version. Then it's the old children.
spec fn Cursor.enter(self, n: Int, earlier: LayoutModel<Identity<Kind>>) -> Cursor<Kind, Value>? {
  claim if result is some(inner) {
    inner.lists.size() < @lists.size() or @identities().is_empty()
  }

  inner = @lists.inner(n)
  if not @lists.skips(n) { return Cursor { ..self, lists: inner, earlier } }
  version = try @lists.version(:before, n)
  if not @whole.has_twins(version) { return none }
  Cursor { ..self, lists: Lists { ..inner, views: [] }, side: :before, earlier }
}

// The layout once it has the first `count` of the list.
spec fn Cursor.layout_of(self, count: Int) -> LayoutModel<Identity<Kind>> {
  decreases (@lists.size(), max(count, 0))

  identity = @identities().get(count - 1) else return @earlier
  earlier = @layout_of(count - 1)
  if not is_unkeyed_fragment(identity) { return earlier.with_item(identity) }
  inner = @enter(@fragments_before(count - 1), earlier) else return earlier
  inner.layout_of(inner.identities().size).with_fragment(earlier.items.size)
}

spec fn Cursor.layout(self) -> LayoutModel<Identity<Kind>> { @layout_of(@identities().size) }

spec fn Cursor.position(self, index: Int) -> Int { @layout_of(index).items.size }

spec fn Cursor.inside(self, index: Int) -> Cursor<Kind, Value> {
  Cursor { ..self, lists: @lists.inner(@fragments_before(index)), earlier: @layout_of(index) }
}
