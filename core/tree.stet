// Keeps the tree that the host is showing, and brings it up to date one host parent at a time.
part matching
part placing
part scopes
part spares
part surveying
part vacancies
part wrapping
part proofs/content
part proofs/guiding
part proofs/handles
part proofs/identity
part proofs/ledger
part proofs/matcher
part proofs/order
part proofs/ranks
part proofs/regions
part proofs/shape
part proofs/showing
part proofs/skipping
part proofs/teardown
part proofs/updating

import ./commands { Changes, Command, Handle, LiveNode, Recorder, root }
import ./layouts { Layout, LayoutModel, Tags }
import ./lists { all_precede, is_distinct, is_subsequence }
import ./model { Detail, Fact, Host, HostNode }
import ./ordering { Piece }
import ./pairing
import ./props
import ./seating { Neighbor, Seating, Visit }
import ./views { Identity, Picture, View, are_plain, keeps_promises, pictures_of }

// A node or a fragment, as the host has it.
type Mounted<Kind: Owned + Copy + Key, Value: Owned + Copy + Equal> {
  identity: Identity<Kind>,
  version: Int? = none,
  // Whether every version in it has been forgotten since it was last updated.
  is_forgotten: Bool = false,
  // This is none for a fragment, and for a node that's still to be created.
  node: LiveNode? = none,
  props: Map<Text, Value> = Map(),
  children: List<Mounted<Kind, Value>> = [],
  // How many nodes it puts in its host parent.
  width: Size = 0,
  // Where it came among its host parent's children. Matching sets this for placing to read. It's
  // none for a new node, and for a fragment that isn't skipped, whose children get the ranks.
  rank: Size? = none,
  // Which spare a blank should adopt, if an unkeyed fragment has come or gone.
  tag: Size? = none,
}

// What's under `root`, and the commands that put it there.
pub type Tree<Kind: Owned + Copy + Key, Value: Owned + Copy + Equal> {
  recorder: Recorder<Kind, Value>,
  top: List<Mounted<Kind, Value>>,
}
  claim @recorder.commands.is_empty()
  claim are_built(@top)
    and are_shown(@top, @recorder.host, root)
    and account_for(@top, @recorder.host)

pub fn Tree.new() -> Tree<Kind, Value> {
  claim identical(result.host(), Host<Kind, Value>.empty()) and result.remembers([])

  Tree { recorder: Recorder.new(), top: [] }
}

// How many handles it has handed out.
pub fn Tree.created(self) -> Size { @recorder.created }

// Lists its nodes and seats, each with a copy of its properties.
pub fn Tree.nodes(self) -> List<(Handle, Map<Text, Value>)> {
  var nodes = List<(Handle, Map<Text, Value>)>()
  for child in @top { child.add_nodes(edit nodes) }
  nodes
}

fn Mounted.add_nodes(self, edit nodes: List<(Handle, Map<Text, Value>)>) {
  if @node is some(node) { nodes.push((node.handle, @props)) }

  // allow(deep-input): This goes only as deep as the views that the caller built.
  for child in @children { child.add_nodes(edit nodes) }
}

// Returns the changes that make the host show `views` under `root`. Of a node with a global key
// that's only the seat, and the rest is left to the caller, in `seating`.
pub fn Tree.show(
  edit self,
  views: [View<Kind, Value>],
  edit seating: Seating<Kind, Value>,
) -> Changes<Kind, Value> {
  claim terminates

  // It can only run out of stack, or overflow a count of nodes.
  claim never panics except [
    "deep recursion",
    Recorder.record,
    Matcher.next_rank,
    width_of,
    ordering.Chain.extended,
    prelude.Slice.sum,
  ]
  claim identical(@host(), (old self).host().run_all(result.commands))
  claim not @host().is_broken and @host().has_no_strays()
  claim @carries_over(old self, views) and @keeps_handles(old self)
  claim if are_plain(views) { seating.visits.size == old seating.visits.size }
  claim if views.is_empty() { @remembers(views) }
  claim if @remembers(views) {
    @host().shows(@host().node(root).children, pictures_of(views))
  }

  claim every earlier: List<View<Kind, Value>> {
    if (old self).remembers(earlier) and keeps_promises(earlier, views) { @remembers(views) }
  }

  prove every earlier: List<View<Kind, Value>> {
    if @remembers(earlier) and keeps_promises(earlier, views) { can_trust(@top, views) }
  } by {
    promises_give_trust(@top, earlier, views)
  }

  update_children(edit @top, views, root, edit @recorder, edit seating)
  proof model.knows_its_children(@recorder.host, root)
  proof no_node_is_left_behind(@top, @recorder.host)
  proof if all_mirror(@top, views) { showing(@top, views, @recorder.host) }
  @recorder.flush()
}

// The host, once it has run all the commands so far.
pub spec fn Tree.host(self) -> Host<Kind, Value> { @recorder.host }

pub spec fn Tree.carries_over(self, was: Tree<Kind, Value>, views: [View<Kind, Value>]) -> Bool {
  carry_over(@top, was.top, views, Region.of(was.top, views))
}

pub spec fn Tree.keeps_handles(self, was: Tree<Kind, Value>) -> Bool {
  keep_handles(outlines_of(was.top, :no_keys), outlines_of(@top, :no_keys), was.recorder.created)
}

// Whether this is the tree that `views` describe.
pub spec fn Tree.remembers(self, views: [View<Kind, Value>]) -> Bool { all_mirror(@top, views) }

// Makes the children of the host node `parent` match `views`.
fn update_children<Kind: Owned + Copy + Key, Value: Owned + Copy + Equal>(
  edit children: List<Mounted<Kind, Value>>,
  views: [View<Kind, Value>],
  parent: Handle,
  edit recorder: Recorder<Kind, Value>,
  edit seating: Seating<Kind, Value>,
) {
  spec start = old recorder.host
  spec region = Region.of(old children, views)

  proved require are_built(children) and are_shown(children, recorder.host, parent)
  claim are_built(children) and are_replaced(old children, children, start, recorder.host, parent)
  claim carry_over(children, old children, views, region)
  claim keep_handles(
    outlines_of(old children, :no_keys),
    outlines_of(children, :no_keys),
    old recorder.created,
  )
  claim if can_trust(old children, views) { all_mirror(children, views) }
  claim if are_plain(views) { seating.visits.size == old seating.visits.size }

  if lines_up(children, views) {
    proof lined_up_children_stand_for_themselves(children, views, region)
    update_each(edit children, views, edit recorder, edit seating)
    proof parent_is_untouched(old children, children, start, recorder.host, parent)
    proof built_nodes_have_handles(old children, :no_keys)
    return
  }

  var matcher = match_children(edit children, views)
  rank_count = matcher.rank_count
  spec kept = children
  spec spares = nodes_in(matcher.spares.slots)
  spec by_rank = matcher.by_rank
  prove start.node(parent).children == joined(by_rank)
  proof matching_is_fair(old children, kept, matcher)
  proof spares_add_up(matcher)
  proof destroying_the_spares(old children, kept, spares, start, parent)
  proof model.running_in_turn(recorder.flushed, recorder.commands, teardown_of(spares))

  if edit seating.vacated.get(parent) is some(seats) {
    matcher.spares.drop_from_vacated(edit seats)
  }

  matcher.spares.destroy(edit recorder)
  spec cleared = recorder.host
  update_each(edit children, views, edit recorder, edit seating)
  spec updated = recorder.host
  proof pieces_are_ranked(children, by_rank)
  proof ready_to_place(kept, children, by_rank, start, cleared, updated, parent)

  place_children(children, rank_count, seating.vacated.get(parent), parent, edit recorder)
  if seating.can_lose_nodes { add_neighbors(children, edit seating.neighbors) }
  proof after_placing(
    old children,
    kept,
    spares,
    children,
    start,
    cleared,
    updated,
    recorder.host,
    parent,
  )
}

fn update_each<Kind: Owned + Copy + Key, Value: Owned + Copy + Equal>(
  edit children: [Mounted<Kind, Value>],
  views: [View<Kind, Value>],
  edit recorder: Recorder<Kind, Value>,
  edit seating: Seating<Kind, Value>,
) {
  spec was = old children
  spec start = old recorder.host

  require children.size == views.size
  proved require are_ready(children, views) and can_update(children, recorder.host)
  claim are_built(children) and are_updated(was, children, start, recorder.host)
  claim continue_from(children, was, old recorder.created)
  claim if are_built(was) { handles_of(children) == handles_of(was) }
  claim if are_matched(was, views) { ranked_of(children) == ranked_of(was) }
  claim if are_safe(was, views) { all_mirror(children, views) }
  claim if are_plain(views) { seating.visits.size == old seating.visits.size }
  claim every j in 0..views.size {
    every earlier: Mounted<Kind, Value> {
      every region: Region<Kind, Value> {
        if was[j].stands_for(earlier, views[j], region) {
          children[j].carries_over(earlier, views[j], region)
        }
      }
    }
  }

  for index, view in views {
    invariant every i in index..views.size { identical(children[i], was[i]) }

    // Each child that's done is built, and like its view if the versions were safe.
    invariant every i in 0..index {
      children[i].is_built() and (not are_safe(was, views) or children[i].mirrors(views[i]))
    }

    invariant are_updated(was[..index], children[..index], start, recorder.host)

    spec done = children[..index]
    spec middle = recorder.host
    children[index].update(view, edit recorder, edit seating)
    proof updating_in_turn(
      was[..index],
      done,
      was[index],
      children[index],
      start,
      middle,
      recorder.host,
    )
    proof continuing_in_turn(
      was[..index],
      done,
      was[index],
      children[index],
      old recorder.created,
      middle.nodes.size - 1,
    )
  }
}

fn Mounted.update(
  edit self,
  view: View<Kind, Value>,
  edit recorder: Recorder<Kind, Value>,
  edit seating: Seating<Kind, Value>,
) {
  spec start = old recorder.host

  proved require @is_ready_for(view) and can_update([self], recorder.host)
  claim @is_built() and are_updated([old self], [self], start, recorder.host)
  claim continue_from([self], [old self], old recorder.created)
  claim if (old self).is_built() { @handles() == (old self).handles() }
  claim if (old self).is_matched_with(view) { @ranked() == (old self).ranked() }
  claim if (old self).is_safe_for(view) { @mirrors(view) }
  claim if view.is_plain() { seating.visits.size == old seating.visits.size }
  claim every earlier: Mounted<Kind, Value> {
    every region: Region<Kind, Value> {
      if (old self).stands_for(earlier, view, region) { @carries_over(earlier, view, region) }
    }
  }

  claim if view.version is not none and view.version == old @version {
    identical(self, old self) and identical(recorder, old recorder)
  }

  proof if @skips(view) { skipped_nodes_continue(self, recorder.created) }
  if @is_unchanged(view) { return }

  proof if @node is some(node) { node_is_backed(self, start, node.handle) }
  @version = view.version
  @is_forgotten = false
  if @identity.kind is some(kind) and @node is none {
    proof model.creating(start, Handle(recorder.created + 1), kind)
    @node = recorder.create(kind)
  }

  if @node is some(node) {
    if view.global is some(global) {
      seating.visits.push(Visit { seat: node.handle, view: global })
    }

    update_props(edit @props, view.props, node, edit recorder)
    spec prepared = recorder.host

    // A node that was already there takes no handle. The proof is slow without this.
    prove (old @node) is none or recorder.created == old recorder.created
    proof entering_a_node(old self, node.handle, start, prepared)
    update_children(edit @children, view.children, node.handle, edit recorder, edit seating)
    @width = 1
    proof node_continues(old self, self, old recorder.created)
    proof leaving_a_node(old self, self, node.handle, start, prepared, recorder.host)
  } else {
    update_each(edit @children, view.children, edit recorder, edit seating)
    @width = width_of(@children)
    proof one_child(self)
    proof fragment_continues(old self, self, old recorder.created)
  }
}

fn width_of<Kind: Owned + Copy + Key, Value: Owned + Copy + Equal>(
  children: [Mounted<Kind, Value>],
) -> Size {
  proved require are_built(children)
  claim result == handles_of(children).size

  proof widths_add_up(children)
  children.sum(child => child.width)
}

fn update_props<Kind: Owned + Copy + Key, Value: Owned + Copy + Equal>(
  edit current: Map<Text, Value>,
  wanted: Map<Text, Value>,
  node: LiveNode,
  edit recorder: Recorder<Kind, Value>,
) {
  spec start = old recorder.host

  proved require recorder.host.is_sound() and recorder.host.node(node.handle).is_live
  proved require every name: Text {
    recorder.host.node(node.handle).props.get(name) == current.get(name)
  }

  claim current == wanted and recorder.host.only_prepares(start, node.handle)
  claim recorder.host.node(node.handle).kind == start.node(node.handle).kind
  claim recorder.created == old recorder.created
  claim every name: Text {
    recorder.host.node(node.handle).props.get(name) == current.get(name)
  }

  changes = props.diff(current, wanted)
  is_reordered = not props.start_alike(current, wanted)
  if is_reordered { recorder.reorder(node, wanted.keys()) }
  if is_reordered or not changes.is_empty() { current = wanted }
  spec all = changes
  for index, change in take changes {
    invariant recorder.host.only_prepares(start, node.handle)

    // A `set` leaves the kind alone. The proof is slow without this.
    invariant recorder.host.node(node.handle).kind == start.node(node.handle).kind
    invariant every name: Text {
      is_set = any i in 0..index { all[i].name == name }
      recorder.host.node(node.handle).props.get(name)
        == if is_set { wanted.get(name) } else { (old current).get(name) }
    }

    proof model.setting(recorder.host, node.handle, change.name, change.value)
    recorder.set(node, change.name, change.value)
  }
}

fn Mounted.destroy(take self, edit recorder: Recorder<Kind, Value>) {
  claim terminates
  claim identical(recorder.commands[..], old recorder.commands + (old self).teardown())
  claim recorder.created == old recorder.created

  for child in take @children {
    // allow(deep-input): This goes only as deep as the views that the caller built.
    child.destroy(edit recorder)
  }

  if take @node is some(node) { recorder.destroy(take node) }
}

// One `destroy` for each node of the subtree, with a node's coming after all of those below it.
spec fn Mounted.teardown(self) -> [Command<Kind, Value>] {
  below = @children.flat_map(child => child.teardown())
  if @node is some(node) { below + [Command<Kind, Value>.destroy(node.handle)] } else { below }
}

fn Mounted.is_fragment(self) -> Bool { @identity.kind is none }

fn Mounted.is_unchanged(self, view: View<Kind, Value>) -> Bool {
  view.version is not none and view.version == @version
}
