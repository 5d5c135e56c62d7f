// Keeps the tree that the host is showing, and brings it up to date one host parent at a time.
part matching
part placing
part proofs/content
part proofs/ledger
part proofs/order
part proofs/ranks
part proofs/shape
part proofs/teardown

import ./commands { Command, Handle, LiveNode, Recorder, root }
import ./lists { all_precede, is_distinct, is_subsequence }
import ./model { Detail, Fact, Host, HostNode }
import ./ordering { Run }
import ./pairing
import ./props
import ./views { Identity, View, keeps_promises }

// A node or a fragment, as the host has it.
type Mounted<Kind: Owned + Copy + Key, Value: Owned + Copy + Equal> {
  identity: Identity<Kind>,
  version: Int? = none,
  // Whether every version in it has been forgotten since it was last updated.
  is_forgotten: Bool = false,
  // This is none for a fragment, and for a node that's still to be created.
  node: LiveNode? = none,
  props: Map<Text, Value> = Map(),
  children: List<Mounted<Kind, Value>> = [],
  // How many nodes it puts in its host parent.
  width: Size = 0,
  // Where it came among its host parent's children. Matching sets this for placing to read. It's
  // none for a new node, and for a fragment that isn't skipped, whose children get the ranks.
  rank: Size? = none,
}

// What's under `root`, and the commands that put it there.
pub type Tree<Kind: Owned + Copy + Key, Value: Owned + Copy + Equal> {
  recorder: Recorder<Kind, Value>,
  top: List<Mounted<Kind, Value>>,
}
  claim are_built(@top)

pub fn Tree.new() -> Tree<Kind, Value> { Tree { recorder: Recorder.new(), top: [] } }

// Returns the commands that make the host show `views` under `root`.
pub fn Tree.show(edit self, views: [View<Kind, Value>]) -> List<Command<Kind, Value>> {
  claim every earlier: List<View<Kind, Value>> {
    if (old self).remembers(earlier) and keeps_promises(earlier, views) { @remembers(views) }
  }

  prove every earlier: List<View<Kind, Value>> {
    if @remembers(earlier) and keeps_promises(earlier, views) { can_trust(@top, views) }
  } by {
    promises_give_trust(@top, earlier, views)
  }

  update_children(edit @top, views, root, edit @recorder)
  @recorder.flush()
}

// Whether this is the tree that `views` describe.
pub spec fn Tree.remembers(self, views: [View<Kind, Value>]) -> Bool { all_mirror(@top, views) }

// Makes the children of the host node `parent` match `views`.
fn update_children<Kind: Owned + Copy + Key, Value: Owned + Copy + Equal>(
  edit children: List<Mounted<Kind, Value>>,
  views: [View<Kind, Value>],
  parent: Handle,
  edit recorder: Recorder<Kind, Value>,
) {
  proved require are_built(children)
  claim are_built(children)
  claim if can_trust(old children, views) { all_mirror(children, views) }

  if lines_up(children, views) { return update_each(edit children, views, edit recorder) }

  var matcher = Matcher<Kind, Value> {}
  matcher.line_up(edit children, views, outermost)
  matcher.adopt_spares(edit children, proof_only(views), outermost)
  rank_count = matcher.rank_count
  matcher.destroy_spares(edit recorder)
  update_each(edit children, views, edit recorder)
  place_children(children, rank_count, parent, edit recorder)
}

fn update_each<Kind: Owned + Copy + Key, Value: Owned + Copy + Equal>(
  edit children: [Mounted<Kind, Value>],
  views: [View<Kind, Value>],
  edit recorder: Recorder<Kind, Value>,
) {
  require children.size == views.size
  proved require are_ready(children, views)
  claim are_built(children)
  claim if are_matched(old children, views) { ranked_of(children) == ranked_of(old children) }
  claim if are_safe(old children, views) { all_mirror(children, views) }

  for index, view in views {
    invariant every i in 0..index { children[i].is_built() }
    invariant if are_safe(old children, views) {
      every i in 0..index { children[i].mirrors(views[i]) }
    }

    invariant if are_matched(old children, views) {
      ranked_of(children[..index]) == ranked_of((old children)[..index])
    }

    invariant every i in index..views.size { identical(children[i], (old children)[i]) }

    children[index].update(view, edit recorder)
  }
}

fn Mounted.update(edit self, view: View<Kind, Value>, edit recorder: Recorder<Kind, Value>) {
  proved require @is_ready_for(view)
  claim @is_built()
  claim if (old self).is_matched_with(view) { @ranked() == (old self).ranked() }
  claim if (old self).is_safe_for(view) { @mirrors(view) }
  claim if view.version is not none and view.version == old @version {
    identical(self, old self) and identical(recorder, old recorder)
  }

  if @is_unchanged(view) { return }

  @version = view.version
  @is_forgotten = false
  if @identity.kind is some(kind) and @node is none { @node = recorder.create(kind) }
  if @node is some(node) {
    changes = props.diff(@props, view.props)
    if not changes.is_empty() { @props = view.props }
    for change in take changes { recorder.set(node, change.name, change.value) }
    update_children(edit @children, view.children, node.handle, edit recorder)
    @width = 1
  } else {
    update_each(edit @children, view.children, edit recorder)
    proof widths_add_up(@children)
    @width = @children.sum(child => child.width)
  }
}

fn Mounted.destroy(take self, edit recorder: Recorder<Kind, Value>) {
  claim terminates
  claim identical(recorder.commands[..], old recorder.commands + (old self).teardown())

  for child in take @children {
    // allow(deep-input): This goes only as deep as the views that the caller built.
    child.destroy(edit recorder)
  }

  if take @node is some(node) { recorder.destroy(take node) }
}

// One `destroy` for each node of the subtree, with a node's coming after all of those below it.
spec fn Mounted.teardown(self) -> [Command<Kind, Value>] {
  below = @children.flat_map(child => child.teardown())
  if @node is some(node) { below + [Command<Kind, Value>.destroy(node.handle)] } else { below }
}

fn Mounted.is_fragment(self) -> Bool { @identity.kind is none }

fn Mounted.is_unchanged(self, view: View<Kind, Value>) -> Bool {
  view.version is not none and view.version == @version
}
