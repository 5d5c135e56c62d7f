// Decides which of a host parent's old children each new view continues.
//
// Views are first matched within their own fragments, so two lists can use the same keys. The nodes
// that are left over are spares, which views in other fragments may then adopt.
part of tree

type Matcher<Kind: Owned + Copy + Key, Value: Owned + Copy + Equal> {
  spares: Map<SpareLabel<Kind>, Deque<Mounted<Kind, Value>>> = Map(),
  scopes: Map<(Scope, Text), Scope> = Map(),
  rank_count: Size = 0,
  // The nodes of the piece that has each rank.
  runs: ProofOnly<List<List<Handle>>> = proof_only([]),
}
  claim @runs.size == @rank_count
  claim every _, queue in @spares {
    every spare in queue.items() { are_recorded(spare.ranked(), @runs) }
  }
  claim every label, queue in @spares {
    every spare in queue.items() { spare.is_spare() and spare.identity == label.identity }
  }

// Stands for the keys of the fragments around a node, up to its host parent.
type Scope = distinct Int

const outermost = Scope(0)

// What a spare and the view that adopts it have in common.
data SpareLabel<Kind: Owned> { identity: Identity<Kind>, scope: Scope }

// A node with no key of its own stays in its scope, or a new row would inherit what was typed into
// a deleted one.
fn Mounted.spare_label(self, scope: Scope) -> SpareLabel<Kind> {
  SpareLabel { identity: @identity, scope: if @identity.key is none { scope } else { outermost } }
}

fn Matcher.inner_scope(edit self, outer: Scope, fragment: Identity<Kind>) -> Scope {
  key = fragment.key else return outer
  @scopes.get_or_insert((outer, key), Scope(@scopes.size + 1))
}

// An unchanged fragment is matched and placed as one piece, however many nodes it has.
fn Mounted.needs_opening(self, view: View<Kind, Value>) -> Bool {
  @is_fragment() and not @is_unchanged(view)
}

// Whether each view, down through fragments, already faces a child with its identity.
fn lines_up<Kind: Owned + Copy + Key, Value: Owned + Copy + Equal>(
  children: [Mounted<Kind, Value>],
  views: [View<Kind, Value>],
) -> Bool {
  proved require are_built(children)
  claim result == are_ready(children, views)
  claim if result and can_trust(children, views) { are_safe(children, views) }

  if children.size != views.size { return false }
  for index, view in views {
    invariant every i in 0..index { children[i].is_ready_for(views[i]) }
    invariant if can_trust(children, views) {
      every i in 0..index { children[i].is_safe_for(views[i]) }
    }

    child = children[index]
    if child.identity != view.identity { return false }
    if child.needs_opening(view) and not lines_up(child.children, view.children) { return false }
  }

  true
}

// Rearranges `children` to line up with `views`, with a blank for each view that has no match.
fn Matcher.line_up(
  edit self,
  edit children: List<Mounted<Kind, Value>>,
  views: [View<Kind, Value>],
  scope: Scope,
) {
  proved require are_built(children)
  claim are_matched(children, views) and stand_for(children, old children, views)
  claim if can_trust(old children, views) { are_safe(children, views) }
  claim @has_ranked(old self, handles_of(old children)) and are_recorded(ranked_of(children), @runs)
  claim every item: Item<Kind, Value> {
    tally(children, item) + @tally(item) == tally(old children, item) + (old self).tally(item)
  }

  before = replace(edit children, views.map(view => Mounted { identity: view.identity }))
  targets = pairing.pair(before.map(child => child.identity), views.map(view => view.identity))
  prove every i, target in targets {
    every j in 0..views.size {
      if faces(before, i, views, j) { target == j }
    }
  } by {
    unfold faces(before, i, views, j)
  }

  var is_matched = List.filled(views.size, false)
  for index, child in take before {
    invariant children.size == views.size and is_matched.size == views.size
    invariant every j in 0..views.size {
      is_matched[j] == any i in 0..index { targets[i] == j }
    }

    invariant every j in 0..views.size {
      if is_matched[j] {
        children[j].is_matched_with(views[j])
      } else {
        children[j].is_empty_for(views[j])
      }
    }

    invariant if can_trust(old children, views) {
      every j in 0..views.size {
        if is_matched[j] { children[j].is_safe_for(views[j]) }
      }
    }

    invariant every item: Item<Kind, Value> {
      tally(children, item) + @tally(item)
        == tally((old children)[..index], item) + (old self).tally(item)
    }

    invariant every i in 0..index {
      if targets[i] is some(j) { children[j].stands_for((old children)[i], views[j]) }
    }

    invariant @has_ranked(old self, handles_of((old children)[..index]))
    invariant every j in 0..views.size { are_recorded(children[j].ranked(), @runs) }

    spec earlier = children
    proof tally_of_prefix(old children, index)
    if targets[index] is some(target) {
      prove not is_matched[target] and children[target].is_empty_for(views[target])
      prove every item: Item<Kind, Value> { children[target].tally(item) == 0 }
      is_matched[target] = true
      children[target] = child
      @keep(edit children[target], views[target], scope)
      proof tally_after_replacing(earlier, children, target)
    } else {
      @add_spares(child, scope)
    }
  }

  for index, view in views {
    invariant children.size == views.size
    invariant every j in 0..views.size {
      if is_matched[j] or j < index {
        children[j].is_matched_with(views[j])
      } else {
        children[j].is_empty_for(views[j])
      }
    }

    invariant if can_trust(old children, views) {
      every j in 0..views.size {
        if is_matched[j] or j < index { children[j].is_safe_for(views[j]) }
      }
    }

    invariant every item: Item<Kind, Value> {
      tally(children, item) + @tally(item) == tally(old children, item) + (old self).tally(item)
    }

    invariant every j in 0..views.size { are_recorded(children[j].ranked(), @runs) }
    invariant every i, target in targets {
      if target is some(j) {
        is_matched[j] and children[j].stands_for((old children)[i], views[j])
      }
    }

    if not is_matched[index] { children[index].fill_with_blanks(view) }
  }
}

// This is called in the children's old order, so that their ranks follow the host's.
fn Matcher.keep(
  edit self,
  edit child: Mounted<Kind, Value>,
  view: View<Kind, Value>,
  scope: Scope,
) {
  proved require child.is_built() and child.identity == view.identity
  claim child.is_matched_with(view) and child.stands_for(old child, view)
  claim if (old child).can_trust(view) { child.is_safe_for(view) }
  claim @has_ranked(old self, (old child).handles()) and are_recorded(child.ranked(), @runs)
  claim every item: Item<Kind, Value> {
    child.tally(item) + @tally(item) == (old child).tally(item) + (old self).tally(item)
  }

  if child.needs_opening(view) {
    child.rank = none
    inner_scope = @inner_scope(scope, child.identity)
    @line_up(edit child.children, view.children, inner_scope)
  } else {
    child.rank = @next_rank(proof_only(child.handles()))
  }
}

fn Mounted.fill_with_blanks(edit self, view: View<Kind, Value>) {
  proved require @is_empty_for(view)
  claim @is_matched_with(view) and @is_safe_for(view) and @ranked().is_empty()
  claim every item: Item<Kind, Value> { @tally(item) == 0 }

  if not @is_fragment() { return }
  for index, inner in view.children {
    invariant are_matched(@children, view.children[..index])
    invariant are_safe(@children, view.children[..index])
    invariant ranked_of(@children).is_empty()
    invariant every item: Item<Kind, Value> { tally(@children, item) == 0 }

    var blank = Mounted<Kind, Value> { identity: inner.identity }
    blank.fill_with_blanks(inner)
    @children.push(blank)
  }
}

fn Matcher.add_spares(edit self, take child: Mounted<Kind, Value>, scope: Scope) {
  proved require child.is_built()
  claim terminates
  claim @has_ranked(old self, child.handles())
  claim every item: Item<Kind, Value> { @tally(item) == (old self).tally(item) + child.tally(item) }

  if child.is_fragment() {
    inner_scope = @inner_scope(scope, child.identity)

    // allow(deep-input): This goes only as deep as the views that the caller built.
    for inner in take child.children { @add_spares(inner, inner_scope) }
  } else {
    child.rank = @next_rank(proof_only(child.handles()))
    label = child.spare_label(scope)
    @spares.get_or_insert(label, Deque()).push_back(child)
  }
}

// Replaces each blank node with a spare, if one fits.
fn Matcher.adopt_spares(
  edit self,
  edit children: [Mounted<Kind, Value>],
  views: ProofOnly<List<View<Kind, Value>>>,
  scope: Scope,
) {
  proved require are_matched(children, views)
  claim terminates
  claim are_matched(children, views)
  claim if are_safe(old children, views) { are_safe(children, views) }
  claim every j in 0..children.size {
    every earlier: Mounted<Kind, Value> {
      if (old children)[j].stands_for(earlier, views[j]) {
        children[j].stands_for(earlier, views[j])
      }
    }
  }

  claim @runs == old @runs
  claim if are_recorded(ranked_of(old children), @runs) { are_recorded(ranked_of(children), @runs) }
  claim every item: Item<Kind, Value> {
    tally(children, item) + @tally(item) == tally(old children, item) + (old self).tally(item)
  }

  if @spares.is_empty() { return }
  for index, edit child in children {
    invariant are_matched(children, views)
    invariant if are_safe(old children, views) { are_safe(children, views) }
    invariant every j in 0..children.size {
      every earlier: Mounted<Kind, Value> {
        if (old children)[j].stands_for(earlier, views[j]) {
          children[j].stands_for(earlier, views[j])
        }
      }
    }

    invariant @runs == old @runs
    invariant if are_recorded(ranked_of(old children), @runs) {
      every j in 0..children.size { are_recorded(children[j].ranked(), @runs) }
    }

    invariant every item: Item<Kind, Value> {
      tally(children, item) + @tally(item) == tally(old children, item) + (old self).tally(item)
    }

    if child.rank is not none { continue }
    if child.is_fragment() {
      inner_scope = @inner_scope(scope, child.identity)

      // allow(deep-input): This goes only as deep as the views that the caller built.
      @adopt_spares(edit child.children, proof_only(views[index].children), inner_scope)
    } else if @take_spare(child.spare_label(scope)) is some(spare) {
      child = spare
      child.forget_versions()
      proof forgotten_can_trust(child, views[index])
    }
  }
}

// Two lists may number their keys and versions alike, so a version from another fragment says
// nothing about this one's view.
fn Mounted.forget_versions(edit self) {
  proved require @is_built()
  claim terminates
  claim @is_built() and @is_forgotten
  claim @identity == old @identity and @rank == old @rank and @handles() == (old self).handles()
  claim every item: Item<Kind, Value> { @tally(item) == (old self).tally(item) }

  // A node may be adopted at every level, and each would walk all that's below it again.
  if @is_forgotten { return }

  @version = none
  @is_forgotten = true

  // allow(deep-input): This goes only as deep as the views that the caller built.
  for edit child in @children { child.forget_versions() }
}

fn Matcher.take_spare(edit self, label: SpareLabel<Kind>) -> Mounted<Kind, Value>? {
  claim every item: Item<Kind, Value> {
    (old self).tally(item)
      == @tally(item) + if result is some(spare) { spare.tally(item) } else { 0 }
  }

  edit queue = try @spares.get(label)
  queue.pop_front()
}

fn Matcher.destroy_spares(take self, edit recorder: Recorder<Kind, Value>) {
  claim identical(recorder.commands[..], old recorder.commands + teardown_of(@spare_list()))

  proof spares_add_up(self)
  spec entries = @spares.entry_list()
  spec var done = 0
  for _, edit queue in @spares {
    invariant 0 <= done <= entries.size and _rest.entry_list().size == entries.size - done
    invariant every i in done..entries.size { identical(@spares.entry_list()[i], entries[i]) }
    invariant identical(
      recorder.commands[..],
      old recorder.commands + entries[..done].flat_map(entry => teardown_of(entry.value.items())),
    )

    prove identical(queue, entries[done].value)
    spec wanted = recorder.commands + teardown_of(queue.items())
    while queue.pop_front() is some(spare) {
      invariant identical(wanted, recorder.commands + teardown_of(queue.items()))

      spare.destroy(edit recorder)
    }

    spec done += 1
  }
}

fn Matcher.next_rank(edit self, nodes: ProofOnly<List<Handle>>) -> Size {
  @runs = proof_only(@runs + [nodes])
  @rank_count += 1
  @rank_count - 1
}
