// Keeps alike siblings from trading nodes when an unkeyed fragment comes or goes.
//
// Matching within fragments would then be off by whatever was wrapped. So the siblings are first
// paired in order, straight through the unkeyed fragments, and each pair gets a tag for matching to
// go by. That's done for the children of each node and of each keyed fragment.
part of tree

// The tag of a child or a view, or of each that's inside an unkeyed fragment.
data Tags { own: Size? = none, inside: List<Tags> = [] }

// What's in a keyed fragment shares its tag.
fn Tags.at(self, index: Int) -> read Tags { @inside.get(index) else self }

// A tag that has no new number is removed.
fn Tags.renumber(edit self, numbers: Map<Size, Size>) {
  claim terminates

  if @own is some(tag) { @own = numbers.get(tag) }

  // allow(deep-input): This goes only as deep as the views that the caller built.
  for edit inner in @inside { inner.renumber(numbers) }
}

type Rewrapping<Kind: Owned + Copy + Key> {
  // Children with these identities are paired by their tags, and not by their order in a fragment.
  loose: Set<Identity<Kind>> = Set(),
  before: Tags = Tags {},
  after: Tags = Tags {},
}

// The part of a Rewrapping that's about one list of children, and its views.
type Guide<Kind: Owned + Copy + Key> {
  loose: read Set<Identity<Kind>>,
  before: read Tags,
  after: read Tags,
}

fn Rewrapping.guide(self) -> Guide<Kind> { Guide { loose: @loose, before: @before, after: @after } }

fn Guide.inside(self, child: Int, view: Int) -> Guide<Kind> {
  Guide { loose: @loose, before: @before.at(child), after: @after.at(view) }
}

fn find_rewrapping<Kind: Owned + Copy + Key, Value: Owned + Copy + Equal>(
  children: [Mounted<Kind, Value>],
  views: [View<Kind, Value>],
) -> Rewrapping<Kind> {
  claim Region { was: children, views }.allows(result.loose)

  var glance = Glance {}
  glance.add(children, views)
  if not (glance.has_other_fragments and glance.may_lose and glance.may_gain) {
    return Rewrapping {}
  }

  var before = Survey<Kind> {}, after = Survey<Kind> {}
  var found = Rewrapping<Kind> {
    before: before.add_children(children, views),
    after: after.add_views(views, children),
  }

  // Unless something changes fragment, the fragments have only come or gone along with their nodes.
  if not before.unmatched.has_any(after.unmatched) { return Rewrapping {} }
  unmatched = before.unmatched.union(after.unmatched)

  // A fragment may be skipped in place of its twin, and then its nodes count toward the order.
  twins = before.opened.intersection(after.opened)
  if before.skipped.has_any(twins) {
    before = Survey { twins }
    after = Survey { twins }
    found.before = before.add_children(children, views)
    found.after = after.add_views(views, children)
  }

  targets = layouts.pair_through(before.layout, after.layout)
  found.before.renumber(targets)
  found.after.renumber(Map.of(targets.values(), target => (target, target)))
  for position, identity in before.layout.items {
    if targets.has(position) and unmatched.has(identity) { found.loose.add(identity) }
  }

  found
}

// What can be seen of a change without hashing anything. It spares most updates a survey.
type Glance {
  // Whether the unkeyed fragments aren't nested as they were.
  has_other_fragments: Bool = false,
  // Whether some list may have lost a child, and whether some list may have gained one.
  may_lose: Bool = false,
  may_gain: Bool = false,
}

fn Glance.add<Kind: Owned + Copy + Key, Value: Owned + Copy + Equal>(
  edit self,
  children: [Mounted<Kind, Value>],
  views: [View<Kind, Value>],
) {
  spec wrapper = Identity<Kind> { kind: none, key: none }
  spec before = children.map(child => child.identity)
  spec after = views.map(view => view.identity)

  claim not @has_other_fragments or old @has_other_fragments or has_extra(children, views, wrapper)

  same = count_same_at_ends(children, views)
  if same < children.size { @may_lose = true }
  if same < views.size { @may_gain = true }

  proof pairing.counts_rise(before)
  proof pairing.counts_rise(after)
  var next: Size = 0
  for index, child in children {
    invariant next <= views.size
      and before[..index].count_of(wrapper) == after[..next].count_of(wrapper)

    if not child.identity.is_unkeyed_fragment() { continue }
    at = next_fragment(views, next)
    if at == views.size {
      @has_other_fragments = true
      return
    }

    prove faces(children, index, views, at)
    if child.needs_opening(views[at]) { @add(child.children, views[at].children) }
    next = at + 1
  }

  if next_fragment(views, next) < views.size { @has_other_fragments = true }
}

// How many children, at the start and at the end, have the identities of the views there.
fn count_same_at_ends<Kind: Owned + Copy + Key, Value: Owned + Copy + Equal>(
  children: [Mounted<Kind, Value>],
  views: [View<Kind, Value>],
) -> Int {
  most = min(children.size, views.size)
  var first = 0, last = 0
  while first < most and children[first].identity == views[first].identity { first += 1 }
  while first + last < most
      and children[children.size - 1 - last].identity == views[views.size - 1 - last].identity {
    last += 1
  }

  first + last
}

// The index of the first unkeyed fragment from `start` on, or else the number of views.
fn next_fragment<Kind: Owned + Copy + Key, Value: Owned + Copy + Equal>(
  views: [View<Kind, Value>],
  start: Size,
) -> Size {
  spec wrapper = Identity<Kind> { kind: none, key: none }
  spec identities = views.map(view => view.identity)

  proved require start <= views.size
  claim result == views.size or (result < views.size and views[result].identity == wrapper)
  claim identities[..result].count_of(wrapper) == identities[..start].count_of(wrapper)

  for at in start..views.size {
    if views[at].identity.is_unkeyed_fragment() { return at }
  }

  views.size
}

// What a list of children or views holds, down through its unkeyed fragments.
type Survey<Kind: Owned + Copy + Key> {
  // A skipped fragment is left out, unless it has one of these versions.
  twins: Set<Int> = Set(),
  layout: Layout<Identity<Kind>> = Layout.new(),
  // The nodes and keyed fragments that have no match in their own fragments.
  unmatched: Set<Identity<Kind>> = Set(),
  // The versions of the unkeyed fragments that it has gone into, and of those that are skipped.
  opened: Set<Int> = Set(),
  skipped: Set<Int> = Set(),
}

// Returns the children's positions in the layout.
fn Survey.add_children<Kind: Owned + Copy + Key, Value: Owned + Copy + Equal>(
  edit self,
  children: [Mounted<Kind, Value>],
  views: [View<Kind, Value>],
) -> Tags {
  claim @layout.items.size >= old @layout.items.size
  claim every identity in @unmatched {
    (old @unmatched).has(identity)
      or (not is_wrapper(identity) and has_extra_child(children, views, identity))
  }

  targets = pairing.pair(children.map(child => child.identity), views.map(view => view.identity))
  prove every i, target in targets {
    every j in 0..views.size { faces(children, i, views, j) == (target == j) }
  }

  var tags = Tags {}
  for index, child in children {
    target = targets[index]
    if not child.identity.is_unkeyed_fragment() {
      tags.inside.push(@add_item(child.identity, is_matched: target is not none))
    } else if target is some(at) and child.is_unchanged(views[at]) {
      tags.inside.push(@add_skipped(child))
    } else {
      start = @layout.items.size
      inner: [View<Kind, Value>] = if target is some(at) { views[at].children } else { [] }
      tags.inside.push(@add_children(child.children, inner))
      @add_fragment(start, child.version)
    }
  }

  tags
}

// The same for the views.
fn Survey.add_views<Kind: Owned + Copy + Key, Value: Owned + Copy + Equal>(
  edit self,
  views: [View<Kind, Value>],
  children: [Mounted<Kind, Value>],
) -> Tags {
  claim @layout.items.size >= old @layout.items.size
  claim every identity in @unmatched {
    (old @unmatched).has(identity)
      or (not is_wrapper(identity) and has_extra_view(children, views, identity))
  }

  sources = pairing.pair(views.map(view => view.identity), children.map(child => child.identity))
  prove every j, source in sources {
    every i in 0..children.size { faces(children, i, views, j) == (source == i) }
  }

  var tags = Tags {}
  for index, view in views {
    source = sources[index]
    if not view.identity.is_unkeyed_fragment() {
      tags.inside.push(@add_item(view.identity, is_matched: source is not none))
    } else if source is some(at) and children[at].is_unchanged(view) {
      tags.inside.push(@add_skipped(children[at]))
    } else {
      start = @layout.items.size
      inner: [Mounted<Kind, Value>] = if source is some(at) { children[at].children } else { [] }
      tags.inside.push(@add_views(view.children, inner))
      @add_fragment(start, view.version)
    }
  }

  tags
}

fn Survey.add_item(edit self, identity: Identity<Kind>, is_matched: Bool) -> Tags {
  if not is_matched { @unmatched.add(identity) }
  Tags { own: @layout.add_item(identity) }
}

fn Survey.add_fragment(edit self, start: Size, version: Int?) {
  require start <= @layout.items.size

  @layout.add_fragment(start)
  if version is some(given) { @opened.add(given) }
}

// A skipped fragment keeps its nodes, so they need no tags.
fn Survey.add_skipped<Kind: Owned + Copy + Key, Value: Owned + Copy + Equal>(
  edit self,
  fragment: Mounted<Kind, Value>,
) -> Tags {
  if fragment.version is some(version) {
    @skipped.add(version)
    if @twins.has(version) { fragment.add_to(edit @layout) }
  }

  Tags {}
}

fn Mounted.add_to(self, edit layout: Layout<Identity<Kind>>) {
  claim layout.items.size >= old layout.items.size

  if @identity.is_unkeyed_fragment() {
    start = layout.items.size
    for child in @children { child.add_to(edit layout) }
    layout.add_fragment(start)
  } else {
    _ = layout.add_item(@identity)
  }
}

// Takes the view that each child faces in its own fragment, and corrects those of the loose
// children by their tags. One that's left with no view becomes a spare.
fn Guide.correct<Kind: Owned + Copy + Key, Value: Owned + Copy + Equal>(
  self,
  edit targets: List<Size?>,
  children: [Mounted<Kind, Value>],
  views: [View<Kind, Value>],
  region: ProofOnly<Region<Kind, Value>>,
) {
  proved require region.allows(@loose) and is_matching(targets, children, views)
  claim is_matching(targets, children, views)
  claim every i, target in old targets {
    if target is some(j) and region.matches(children, i, views, j) { targets[i] == j }
  }

  if @loose.is_empty() { return }

  var is_taken = List.filled(views.size, false)
  for index, child in children {
    invariant every i in 0..index {
      if targets[i] is some(j) { is_taken[j] }
    }

    target = targets[index] else continue
    if child.is_unchanged(views[target]) or not @loose.has(child.identity) {
      is_taken[target] = true
    } else {
      targets[index] = none
    }
  }

  // A child that stays in this fragment isn't made a spare, since it would lose its versions.
  var by_tag = Map<Size, Size>()
  for index in 0..views.size {
    invariant every _, j in by_tag { j < views.size }

    if @after.at(index).own is some(tag) { by_tag[tag] = index }
  }

  for index, child in children {
    invariant every i, target in targets {
      if target is some(j) {
        j < views.size and is_taken[j] and every k in 0..i { targets[k] != target }
      }
    }

    tag = @before.at(index).own else continue
    target = by_tag.get(tag) else continue
    if targets[index] is none
        and not is_taken[target]
        and child.identity == views[target].identity {
      is_taken[target] = true
      targets[index] = target
    }
  }
}
