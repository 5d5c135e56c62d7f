// Looks through the unkeyed fragments of some children and their views, for wrapping.stet.
part of tree

// What can be seen of a change without hashing or allocating. It spares most updates a survey.
type Glance {
  // Whether the unkeyed fragments aren't nested as they were.
  has_other_fragments: Bool = false,
  // Whether some list may have lost a child, and whether some list may have gained one.
  may_lose: Bool = false,
  may_gain: Bool = false,
}

fn Glance.may_be_rewrapped(self) -> Bool { @has_other_fragments and @may_lose and @may_gain }

fn Glance.add<Kind: Owned + Copy + Key, Value: Owned + Copy + Equal>(
  edit self,
  children: [Mounted<Kind, Value>],
  views: [View<Kind, Value>],
) {
  same = count_same_at_ends(children, views)
  if same < children.size { @may_lose = true }
  if same < views.size { @may_gain = true }

  var next: Size = 0
  for child in children {
    if not child.identity.is_unkeyed_fragment() { continue }
    at = next_fragment(views, next)
    if at == views.size {
      @has_other_fragments = true
      return
    }

    if child.needs_opening(views[at]) { @add(child.children, views[at].children) }
    next = at + 1
  }

  if next_fragment(views, next) < views.size { @has_other_fragments = true }
}

// The index of the first unkeyed fragment from `start` on, or else the number of views.
fn next_fragment<Kind: Owned + Copy + Key, Value: Owned + Copy + Equal>(
  views: [View<Kind, Value>],
  start: Size,
) -> Size {
  for at in start..views.size {
    if views[at].identity.is_unkeyed_fragment() { return at }
  }

  views.size
}

// How many children, at the start and at the end, have the identities of the views there.
fn count_same_at_ends<Kind: Owned + Copy + Key, Value: Owned + Copy + Equal>(
  children: [Mounted<Kind, Value>],
  views: [View<Kind, Value>],
) -> Int {
  most = min(children.size, views.size)
  var first = 0, last = 0
  while first < most and children[first].identity == views[first].identity { first += 1 }
  while first + last < most
      and children[children.size - 1 - last].identity == views[views.size - 1 - last].identity {
    last += 1
  }

  first + last
}

// The nth unkeyed fragment among some children, and the nth among their views. Matching pairs
// those. If the lists have different numbers of them, one is missing.
type Facing<Kind: Owned + Copy + Key, Value: Owned + Copy + Equal> {
  child: read Mounted<Kind, Value>?,
  view: read View<Kind, Value>?,
}

fn Facing.children(self) -> [Mounted<Kind, Value>] {
  if @child is some(child) { child.children } else { [] }
}

fn Facing.views(self) -> [View<Kind, Value>] {
  if @view is some(view) { view.children } else { [] }
}

fn Facing.is_skipped(self) -> Bool {
  @child is some(child) and @view is some(view) and child.is_unchanged(view)
}

fn facing_fragments<Kind: Owned + Copy + Key, Value: Owned + Copy + Equal>(
  children: [Mounted<Kind, Value>],
  views: [View<Kind, Value>],
) -> List<Facing<Kind, Value>> {
  claim Lists { was: children, views }.has_fragments(result)

  var fragments = List<Facing<Kind, Value>>(), count: Size = 0
  for index, child in children {
    invariant Lists { was: children[..index], views: [] }.has_fragments(fragments)

    if child.identity.is_unkeyed_fragment() { fragments.push(Facing { child, view: none }) }
  }

  for index, view in views {
    spec done = Lists { was: children, views: views[..index] }

    invariant done.has_fragments(fragments) and count == done.new_fragments().size

    if not view.identity.is_unkeyed_fragment() { continue }
    if count == fragments.size { fragments.push(Facing { child: none, view: none }) }
    fragments[count].view = view
    count += 1
  }

  fragments
}

// What matching within fragments would make of some children, down through those that are opened.
type Survey<Kind: Owned + Copy + Key> {
  // The nodes and keyed fragments that some list has fewer of than it had, and more of.
  lost: Set<Identity<Kind>> = Set(),
  gained: Set<Identity<Kind>> = Set(),
  // The versions of the unkeyed fragments that aren't skipped.
  old_versions: Set<Int> = Set(),
  new_versions: Set<Int> = Set(),
}

fn Survey.add<Kind: Owned + Copy + Key, Value: Owned + Copy + Equal>(
  edit self,
  children: [Mounted<Kind, Value>],
  views: [View<Kind, Value>],
) {
  spec lists = Lists { was: children, views }

  decreases lists.size()
  claim terminates
  claim @extends(old self, lists, lists.fragment_count())

  for identity, growth in growth_of(children, views) {
    if growth < 0 { @lost.add(identity) }
    if growth > 0 { @gained.add(identity) }
  }

  for index, fragment in facing_fragments(children, views) {
    invariant @extends(old self, lists, index)

    if fragment.is_skipped() { continue }
    prove lists.inner(index).size() < lists.size()
    if fragment.child?.version is some(version) { @old_versions.add(version) }
    if fragment.view?.version is some(version) { @new_versions.add(version) }

    // allow(deep-input): This goes only as deep as the views that the caller built.
    @add(fragment.children(), fragment.views())
  }
}

// How many more views than children there are with each identity, unkeyed fragments apart.
fn growth_of<Kind: Owned + Copy + Key, Value: Owned + Copy + Equal>(
  children: [Mounted<Kind, Value>],
  views: [View<Kind, Value>],
) -> Map<Identity<Kind>, Int> {
  claim Lists { was: children, views }.has_growth(result)

  var growth = Map<Identity<Kind>, Int>()
  for index, child in children {
    invariant Lists { was: children[..index], views: [] }.has_growth(growth)

    if not child.identity.is_unkeyed_fragment() { growth.get_or_insert(child.identity, 0) -= 1 }
  }

  for index, view in views {
    invariant Lists { was: children, views: views[..index] }.has_growth(growth)

    if not view.identity.is_unkeyed_fragment() { growth.get_or_insert(view.identity, 0) += 1 }
  }

  growth
}

// Whether a skipped fragment's version is also that of a child and a view that aren't skipped. One
// view is then used twice, and each may have the other's nodes.
fn Survey.has_twin<Kind: Owned + Copy + Key, Value: Owned + Copy + Equal>(
  self,
  skipped: Facing<Kind, Value>,
) -> Bool {
  skipped.child?.version is some(version)
    and @old_versions.has(version)
    and @new_versions.has(version)
}

// The children, or their views.
type Side = before | after

// Where a child or a view is in its layout, or where each one is that's inside an unkeyed fragment.
data Positions { own: Size? = none, inside: List<Positions> = [] }

// What's in a keyed fragment shares its position.
fn Positions.at(self, index: Int) -> read Positions { @inside.get(index) else self }

// Adds one side's nodes and keyed fragments to a layout, and returns where they are in it.
fn Survey.lay_out<Kind: Owned + Copy + Key, Value: Owned + Copy + Equal>(
  self,
  side: Side,
  children: [Mounted<Kind, Value>],
  views: [View<Kind, Value>],
  edit layout: Layout<Identity<Kind>>,
  whole: ProofOnly<Lists<Kind, Value>>,
) -> Positions {
  spec cursor = Cursor {
    whole,
    lists: Lists { was: children, views },
    side,
    earlier: (old layout).model(),
  }

  proved require @knows_twins(whole)
  decreases (Lists { was: children, views }.size(), 1)
  claim terminates
  claim layout.items.size >= old layout.items.size
  claim identical(layout.model(), cursor.layout()) and result.own is none and result.follow(cursor)

  identities = match side {
    :before => children.map(child => child.identity)
    :after => views.map(view => view.identity)
  }

  fragments = facing_fragments(children, views)
  var positions = Positions {}, count: Size = 0
  for index, identity in take identities {
    invariant layout.items.size >= old layout.items.size
    invariant identical(layout.model(), cursor.layout_of(index))
    invariant count == cursor.fragments_before(index) and positions.inside.size == index
    invariant every i, inner in positions.inside { inner.is_at(cursor, i) }

    if identity.is_unkeyed_fragment() {
      proof counting_fragments(cursor.lists, side, index)

      // allow(deep-input): This goes only as deep as the views that the caller built.
      positions.inside.push(
        @lay_out_fragment(
          side,
          fragments[count],
          edit layout,
          proof_only(cursor),
          proof_only(index),
        )
      )
      count += 1
    } else {
      positions.inside.push(Positions { own: layout.add_item(identity) })
    }
  }

  positions
}

// A skipped fragment keeps its nodes, so it's left out, and its size doesn't count. With a twin,
// though, those nodes count toward the order. Its view isn't to be looked into, so they stand for
// both sides.
fn Survey.lay_out_fragment<Kind: Owned + Copy + Key, Value: Owned + Copy + Equal>(
  self,
  side: Side,
  fragment: Facing<Kind, Value>,
  edit layout: Layout<Identity<Kind>>,
  cursor: ProofOnly<Cursor<Kind, Value>>,
  index: ProofOnly<Int>,
) -> Positions {
  proved require @knows_twins(cursor.whole) and cursor.side == side
  proved require cursor.identities().get(index) is some(identity) and is_unkeyed_fragment(identity)
  proved require fragment.is_in(cursor.lists, cursor.fragments_before(index))
  proved require identical(layout.model(), cursor.layout_of(index))
  decreases (cursor.lists.size(), 0)
  claim terminates
  claim layout.items.size >= old layout.items.size
  claim identical(layout.model(), cursor.layout_of(index + 1)) and result.is_at(cursor, index)

  spec inner = cursor.lists.inner(cursor.fragments_before(index))
  prove inner.size() < cursor.lists.size()
  prove Lists { ..inner, views: [] }.size() <= inner.size()
  start = layout.items.size
  positions = if not fragment.is_skipped() {
    @lay_out(side, fragment.children(), fragment.views(), edit layout, proof_only(cursor.whole))
  } else if @has_twin(fragment) {
    @lay_out(:before, fragment.children(), [], edit layout, proof_only(cursor.whole))
  } else {
    return Positions {}
  }

  layout.add_fragment(start)
  positions
}
