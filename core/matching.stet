// Decides which of a host parent's old children each new view continues.
//
// Views are first matched within their own fragments, so two lists can use the same keys. The nodes
// that are left over are spares, which views in other fragments may then adopt: first those views
// whose fragments have the same keys as the spare's had, and then any. If an unkeyed fragment has
// come or gone, wrapping.stet says which of several alike children each view should get.
part of tree

type Matcher<Kind: Owned + Copy + Key, Value: Owned + Copy + Equal> {
  spares: Spares<Kind, Value> = Spares {},
  scopes: Scopes = Scopes {},
  rank_count: Size = 0,
  // The nodes of the piece that has each rank.
  by_rank: ProofOnly<List<List<Handle>>> = proof_only([]),
}
  claim @by_rank.size == @rank_count
  claim every slot in @spares.slots {
    if slot is some(spare) {
      spare.mounted.is_spare()
        and are_recorded(spare.mounted.ranked(), @by_rank)
        and @scopes.has(spare.scope)
        and @scopes.keys_of(spare.scope) == spare.keys
    }
  }

fn Matcher.inner_scope(edit self, outer: Scope, fragment: Identity<Kind>) -> Scope {
  proved require @scopes.has(outer)
  claim @scopes.extends(old @scopes) and @scopes.has(result)
  claim @scopes.keys_of(result) == (old @scopes).keys_of(outer).within(fragment.key)

  @scopes.inner(outer, fragment.key)
}

// An unchanged fragment is matched and placed as one piece, however many nodes it has.
fn Mounted.needs_opening(self, view: View<Kind, Value>) -> Bool {
  @is_fragment() and not @is_unchanged(view)
}

// Whether each view, down through fragments, already faces a child with its identity.
fn lines_up<Kind: Owned + Copy + Key, Value: Owned + Copy + Equal>(
  children: [Mounted<Kind, Value>],
  views: [View<Kind, Value>],
) -> Bool {
  proved require are_built(children)
  claim result == are_ready(children, views)
  claim if result and can_trust(children, views) { are_safe(children, views) }

  if children.size != views.size { return false }
  for index, view in views {
    invariant every i in 0..index { children[i].is_ready_for(views[i]) }
    invariant if can_trust(children, views) {
      every i in 0..index { children[i].is_safe_for(views[i]) }
    }

    child = children[index]
    if child.identity != view.identity { return false }
    if child.needs_opening(view) and not lines_up(child.children, view.children) { return false }
  }

  true
}

// Gives each view its child, or a blank. The spares that are left are to be destroyed.
fn match_children<Kind: Owned + Copy + Key, Value: Owned + Copy + Equal>(
  edit children: List<Mounted<Kind, Value>>,
  views: [View<Kind, Value>],
) -> Matcher<Kind, Value> {
  proved require are_built(children)

  var matcher = Matcher<Kind, Value> {}
  rewrapping = find_rewrapping(children, views)
  spec region = Region.of(children, views)
  matcher.line_up(edit children, views, top_scope, rewrapping.guide(), proof_only(region))

  // Every row takes back its own nodes before any takes another's.
  matcher.adopt_spares(edit children, proof_only(views), top_scope, :same_tag)
  matcher.adopt_spares(edit children, proof_only(views), top_scope, :same_scope)
  matcher.adopt_spares(edit children, proof_only(views), top_scope, :any_scope)
  matcher
}

// Rearranges `children` to line up with `views`, with a blank for each view that has no match.
fn Matcher.line_up(
  edit self,
  edit children: List<Mounted<Kind, Value>>,
  views: [View<Kind, Value>],
  scope: Scope,
  guide: Guide<Kind>,
  region: ProofOnly<Region<Kind, Value>>,
) {
  spec was = old children
  spec keys = (old @scopes).keys_of(scope)
  spec is_trusted = can_trust(old children, views)

  proved require are_built(children)
    and @scopes.has(scope)
    and guide.follows(region, children, views)
  claim stand_for(children, was, views, region)
  claim every j, child in children { @has_matched(child, views[j], is_trusted) }
  claim @conserves(children, old self, was, keys) and @has_ranked(old self, handles_of(was))

  before = replace(edit children, views.map(view => Mounted { identity: view.identity }))
  targets = pair_children(before, views, guide, region)

  var is_matched = List.filled(views.size, false)
  for index, child in take before {
    invariant @conserves(children, old self, was[..index], keys)

    // Whether they're kept or spare, the old children get their ranks in the host's order.
    invariant @has_ranked(old self, handles_of(was[..index]))
    invariant every j in 0..views.size {
      is_matched[j] == any i in 0..index { targets[i] == j }
    }

    invariant every j, view in views {
      if is_matched[j] {
        @has_matched(children[j], view, is_trusted)
      } else {
        children[j].is_empty_for(view)
      }
    }

    invariant every i in 0..index {
      if targets[i] is some(j) { children[j].stands_for(was[i], views[j], region.at(i, j)) }
    }

    spec earlier = children
    proof counting_one_more(was, index, keys)
    if targets[index] is some(target) {
      prove not is_matched[target] and children[target].holds_nothing()
      proof if is_unkeyed_fragment(was[index].identity) and not was[index].skips(views[target]) {
        guiding_into_a_fragment(guide, region, was, index, views, target)
      }

      is_matched[target] = true
      children[target] = child
      @keep(
        edit children[target],
        views[target],
        scope,
        guide.at_child(index).at_view(target),
        proof_only(region.at(index, target)),
      )
      proof replacing_a_child(earlier, children, target, keys)
    } else {
      @add_spares(child, scope, guide.at_child(index))
    }
  }

  for index, view in views {
    invariant children.size == views.size and @conserves(children, old self, was, keys)
    invariant every j in 0..views.size {
      if is_matched[j] or j < index {
        @has_matched(children[j], views[j], is_trusted)
      } else {
        children[j].is_empty_for(views[j])
      }
    }

    spec earlier = children
    if not is_matched[index] { children[index].fill_with_blanks(view, guide.at_view(index)) }

    proof replacing_a_child(earlier, children, index, keys)
  }
}

// Returns the index of the view that each child is matched with, or none if it's to be a spare.
// Alike children are paired with their views in order, unless wrapping says otherwise.
fn pair_children<Kind: Owned + Copy + Key, Value: Owned + Copy + Equal>(
  children: [Mounted<Kind, Value>],
  views: [View<Kind, Value>],
  guide: Guide<Kind>,
  region: ProofOnly<Region<Kind, Value>>,
) -> List<Size?> {
  proved require guide.follows(region, children, views)
  claim is_matching(result, children, views)
  claim every i, target in result {
    if target is some(j) and is_unkeyed_fragment(children[i].identity) {
      faces(children, i, views, j)
    }
  }

  claim every i, target in result {
    every j in 0..views.size {
      if region.matches(children, i, views, j) { target == j }
    }
  }

  // A list that's new, or is being emptied, needs no hashing.
  if children.is_empty() or views.is_empty() { return List.filled(children.size, none) }

  var targets =
    pairing.pair(children.map(child => child.identity), views.map(view => view.identity))
  guide.correct(edit targets, children, views, region)
  targets
}

// This is called in the children's old order, so that their ranks follow the host's.
fn Matcher.keep(
  edit self,
  edit child: Mounted<Kind, Value>,
  view: View<Kind, Value>,
  scope: Scope,
  guide: Guide<Kind>,
  region: ProofOnly<Region<Kind, Value>>,
) {
  proved require child.is_built() and child.identity == view.identity and @scopes.has(scope)
  proved require if is_unkeyed_fragment(child.identity) and not child.skips(view) {
    guide.follows(region, child.children, view.children)
  }

  claim child.stands_for(old child, view, region)
    and @has_matched(child, view, (old child).can_trust(view))
  claim @conserves([child], old self, [old child], (old @scopes).keys_of(scope))
  claim @has_ranked(old self, (old child).handles())

  if child.needs_opening(view) {
    child.rank = none
    inner_scope = @inner_scope(scope, child.identity)
    if child.identity.is_unkeyed_fragment() {
      @line_up(edit child.children, view.children, inner_scope, guide, region)
    } else {
      rewrapping = find_rewrapping(child.children, view.children)
      spec inner = region.inside(child, view)
      @line_up(
        edit child.children,
        view.children,
        inner_scope,
        rewrapping.guide(),
        proof_only(inner),
      )
    }
  } else {
    child.rank = @next_rank(proof_only(child.handles()))
  }
}

fn Mounted.fill_with_blanks(edit self, view: View<Kind, Value>, guide: Guide<Kind>) {
  proved require @is_empty_for(view)
  decreases view.size()
  claim terminates
  claim @is_matched_with(view) and @is_safe_for(view) and @holds_nothing()

  @tag = guide.view_tag()
  if not @is_fragment() { return }
  for index, inner in view.children {
    var blank = Mounted<Kind, Value> { identity: inner.identity }

    // allow(deep-input): This goes only as deep as the views that the caller built.
    blank.fill_with_blanks(inner, guide.at_view(index))
    @children.push(blank)
  }
}

fn Matcher.add_spares(
  edit self,
  take child: Mounted<Kind, Value>,
  scope: Scope,
  guide: Guide<Kind>,
) {
  spec keys = (old @scopes).keys_of(scope)

  proved require child.is_built() and @scopes.has(scope)
  decreases child.size()
  claim terminates
  claim @conserves([], old self, [child], keys) and @has_ranked(old self, child.handles())

  if child.is_fragment() {
    inner_scope = @inner_scope(scope, child.identity)
    spec inside = child.children
    spec inner_keys = keys.within(child.identity.key)
    for index, inner in take child.children {
      invariant @scopes.has(inner_scope) and @scopes.keys_of(inner_scope) == inner_keys
      invariant @conserves([], old self, inside[..index], inner_keys)

      proof counting_one_more(inside, index, inner_keys)

      // allow(deep-input): This goes only as deep as the views that the caller built.
      @add_spares(inner, inner_scope, guide.at_child(index))
    }
  } else {
    child.rank = @next_rank(proof_only(child.handles()))
    child.tag = guide.child_tag()
    @spares.add(Spare { mounted: child, scope, keys: proof_only(keys) })
  }
}

// Replaces each blank node with a spare, if one fits.
fn Matcher.adopt_spares(
  edit self,
  edit children: [Mounted<Kind, Value>],
  views: ProofOnly<List<View<Kind, Value>>>,
  scope: Scope,
  reach: Reach,
) {
  spec was = old children
  spec keys = (old @scopes).keys_of(scope)

  proved require children.size == views.size and @scopes.has(scope)
  proved require every j, child in children { @has_matched(child, views[j], false) }
  claim terminates
  claim every j, child in children { @has_filled(child, was[j], views[j], keys, reach) }
  claim @conserves(children, old self, was, keys) and @has_no_new_spares(old self)
  claim @by_rank == old @by_rank

  if @spares.slots.is_empty() or (reach == :same_tag and not @spares.has_tags) { return }
  for index, edit child in children {
    invariant @conserves(children, old self, was, keys) and @has_no_new_spares(old self)

    spec earlier = children

    // allow(deep-input): This goes only as deep as the views that the caller built.
    @adopt_spares_in(edit child, proof_only(views[index]), scope, reach)
    proof replacing_a_child(earlier, children, index, keys)
  }
}

fn Matcher.adopt_spares_in(
  edit self,
  edit child: Mounted<Kind, Value>,
  view: ProofOnly<View<Kind, Value>>,
  scope: Scope,
  reach: Reach,
) {
  spec keys = (old @scopes).keys_of(scope)

  proved require @has_matched(child, view, false) and @scopes.has(scope)
  claim terminates
  claim @has_filled(child, old child, view, keys, reach)
  claim @conserves([child], old self, [old child], keys) and @has_no_new_spares(old self)
  claim @by_rank == old @by_rank

  if child.rank is not none {
    proof built_has_no_blanks(child, keys)
  } else if child.is_fragment() {
    inner_scope = @inner_scope(scope, child.identity)

    // allow(deep-input): This goes only as deep as the views that the caller built.
    @adopt_spares(edit child.children, proof_only(view.children), inner_scope, reach)
  } else if reach != :same_tag or child.tag is not none {
    spare = @spares.remove(child.spare_label(scope, reach)) else return
    child = take spare.mounted
    child.forget_versions()
    proof forgotten_can_trust(child, view)
  }
}

// Two lists may number their keys and versions alike, so a version from another fragment says
// nothing about this one's view.
fn Mounted.forget_versions(edit self) {
  proved require @is_built()
  claim terminates
  claim @is_built() and @is_forgotten
  claim @identity == old @identity and @rank == old @rank and @handles() == (old self).handles()
  claim every keys: FragmentKeys { @outlines(keys) == (old self).outlines(keys) }
  claim every item: Item<Kind, Value> { @tally(item) == (old self).tally(item) }

  // A node may be adopted at every level, and each would walk all that's below it again.
  if @is_forgotten { return }

  @version = none
  @is_forgotten = true

  // allow(deep-input): This goes only as deep as the views that the caller built.
  for edit child in @children { child.forget_versions() }
}

fn Matcher.next_rank(edit self, nodes: ProofOnly<List<Handle>>) -> Size {
  @by_rank = proof_only(@by_rank + [nodes])
  @rank_count += 1
  @rank_count - 1
}
