// Turns successive descriptions of an interface tree into commands for any host.
//
// `Kind` is the toolkit's type for kinds of node, and `Value` its type for the values of
// properties.

pub module

import ./core/commands
import ./core/globals { Globals }
import ./core/model { Host }
import ./core/reports { Reports }
import ./core/seating { Seating }
import ./core/tree { Tree }
import ./core/views { Identity, are_plain, keeps_promises, pictures_of }

pub type Handle = commands.Handle
pub type Command<Kind, Value> = commands.Command<Kind, Value>
pub type View<Kind, Value> = views.View<Kind, Value>

// The host's own container, which holds the top of the tree. It's never created or destroyed.
pub const root: Handle = commands.root

// Describes a host node. If `props` repeats a name, the last value counts.
//
// A version is a promise that lets the view be skipped: if any view in the previous update had the
// same path and version, it had the same content. A path is the view's kind and key, and those of
// every node and fragment above it. So if items count their own versions, give keys to them, and
// to the lists that they're in.
pub fn node<Kind: Owned, Value: Owned>(
  take kind: Kind,
  take props: List<(Text, Value)> = [],
  take children: List<View<Kind, Value>> = [],
  take key: Text? = none,
  version: Int? = none,
) -> View<Kind, Value> {
  claim views.is_made_of(result, Identity { kind, key }, version, props, children)

  views.describe(Identity { kind, key }, version, props, children)
}

// Describes a host node with a global key, which names it across the reconciler's whole screen. It
// keeps its handle wherever it moves, as long as each update shows it with the same kind. No other
// node should have that key, though a repeat is harmless.
//
// A version works as in `node`, but the paths of this view and of those inside it start here.
pub fn global_node<Kind: Owned + Copy, Value: Owned>(
  take kind: Kind,
  take key: Text,
  take props: List<(Text, Value)> = [],
  take children: List<View<Kind, Value>> = [],
  version: Int? = none,
) -> View<Kind, Value> {
  claim views.is_seat_for(result, kind, key, version, props, children)

  views.describe_global(kind, key, version, props, children)
}

// Describes a group that has no node of its own: its children go straight into the nearest node
// above it. A key identifies the group, and with it those children that have no keys. A version
// works as a node's does.
pub fn fragment<Kind: Owned, Value: Owned>(
  take children: List<View<Kind, Value>>,
  take key: Text? = none,
  version: Int? = none,
) -> View<Kind, Value> {
  claim views.is_made_of(result, Identity<Kind> { kind: none, key }, version, [], children)

  views.describe(Identity { kind: none, key }, version, [], children)
}

// Remembers what one host is showing. It's unique because a copy would command the same nodes.
pub unique type Reconciler<Kind: Owned + Copy + Key, Value: Owned + Copy + Equal> {
  tree: Tree<Kind, Value>,
  // This is none until a global key is used. Till then the tree's commands are the host's.
  globals: Globals<Kind, Value>? = none,
  // This is none until the first report, so that a program which makes none doesn't pay for it.
  reports: Reports<Kind, Value>? = none,
}

// Starts with nothing under `root`.
pub fn Reconciler.new() -> Reconciler<Kind, Value> {
  claim identical(result.host(), Host<Kind, Value>.empty()) and result.is_showing([])
  claim result.is_plain()

  Reconciler { tree: Tree.new() }
}

// Returns the commands that make the host show `view` under `root`. The host has to run them all,
// in order, before those of the next call.
pub fn Reconciler.update(edit self, view: View<Kind, Value>) -> List<Command<Kind, Value>> {
  // Until a global key is used or a report is made, `host()` is the caller's host. After that the
  // other claims only speak of the outermost tree, before its commands are translated or corrected.
  claim if (old self).is_plain() and are_plain([view]) {
    @is_plain() and identical(@host(), (old self).host().run_all(result))
  }

  // The host can run every command, and no node is left behind.
  claim not @host().is_broken and @host().has_no_strays()

  // It then shows the view, if the rule on versions was kept.
  claim every earlier: List<View<Kind, Value>> {
    if (old self).is_showing(earlier) and keeps_promises(earlier, [view]) { @is_showing([view]) }
  }

  // A node keeps its handle while its parent, kind and key stay the same, whatever fragment it's
  // in. If it has no key, those of its fragments have to stay the same.
  claim @tree.keeps_handles(old @tree)

  // Each view that stays in its fragment keeps its node. If its version is unchanged, all that's in
  // it is left as it was, whatever the view holds. Alike siblings are matched in order within their
  // fragment, except for one that wrapping takes away from its view, as `Region.rematches` says.
  claim @tree.carries_over(old @tree, [view])

  @show([view])
}

// Returns the commands that destroy every node. The reconciler can then be used again.
pub fn Reconciler.clear(edit self) -> List<Command<Kind, Value>> {
  claim if (old self).is_plain() {
    @is_plain() and identical(@host(), (old self).host().run_all(result))
  }

  claim not @host().is_broken and @host().has_no_strays() and @is_showing([])

  @show([])
}

// Returns the handle of the node that has this global key now, or none if no node has it.
pub fn Reconciler.handle_of(self, global_key: Str) -> Handle? {
  (try @globals).handle_of(global_key)
}

// Reports that the host has changed a property by itself, to `value`, or removed it if that's none.
// The next update takes that as the value that the node has, even if the node is skipped. A report
// on the root, or on a handle that no node has now, is ignored.
pub fn Reconciler.report(edit self, handle: Handle, name: Str, take value: Value?) {
  if @reports is none { @reports = Reports.new(@host_nodes()) }
  if edit @reports is some(reports) { reports.add(handle, name, value) }
}

fn Reconciler.host_nodes(self) -> List<(Handle, Map<Text, Value>)> {
  if @globals is some(table) { table.host_nodes(@tree) } else { @tree.nodes() }
}

fn Reconciler.show(edit self, top: [View<Kind, Value>]) -> List<Command<Kind, Value>> {
  // So without global keys or reports, a call ends and doesn't panic just as `Tree.show` claims.
  claim if (old self).is_plain() and are_plain(top) {
    Globals.update never called and Reports.correct never called
  }

  created = @tree.created()
  var seating = Seating<Kind, Value> {}
  own = @tree.show(top, edit seating)
  if @globals is none and not seating.visits.is_empty() { @globals = Globals.new(created) }
  changes = if edit @globals is some(table) { table.update(own, seating.visits) } else { own }
  if edit @reports is some(reports) { reports.correct(changes) } else { changes.commands }
}

// Whether no global key has been used so far, and no report made.
internal spec fn Reconciler.is_plain(self) -> Bool { @globals is none and @reports is none }

// A strict host that has run all the commands so far, if it's plain.
internal spec fn Reconciler.host(self) -> Host<Kind, Value> { @tree.host() }

// Whether `top` is what it remembers, and what the host has under `root`.
internal spec fn Reconciler.is_showing(self, top: [View<Kind, Value>]) -> Bool {
  @tree.remembers(top) and @host().shows(@host().node(root).children, pictures_of(top))
}

// Whether no report is waiting for an update.
internal spec fn Reconciler.has_no_reports(self) -> Bool {
  if @reports is some(reports) { reports.are_used() } else { true }
}

// Whether they're the same, apart from reports.
internal spec fn Reconciler.has_trees_of(self, other: Reconciler<Kind, Value>) -> Bool {
  identical(@tree, other.tree) and identical(@globals, other.globals)
}
