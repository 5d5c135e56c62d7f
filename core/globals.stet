// Keeps the nodes that have global keys.
//
// Each is the top of a Tree of its own, and has a seat in another tree. Every tree numbers its own
// nodes and seats, so their commands are translated here into one list for the host.
part losses
part moving

import sorted { SortedSet }
import ./commands { Changes, Command, Handle, PropOrder, root }
import ./seating { Neighbor, Seating, Visit }
import ./tree { Tree }
import ./views { GlobalView }

// Names a tree, and the global node at its top. An older one has a lower number.
type TreeId = distinct Int

// The reconciler's own tree, which has no global node at its top.
const outermost = TreeId(0)

// A node or a seat, by the handle that its tree knows it by.
data Local { tree: TreeId, handle: Handle }

// A global node is the first that its tree creates.
fn top_of(tree: TreeId) -> Local { Local { tree, handle: Handle(1) } }

type Global<Kind: Owned + Copy + Key, Value: Owned + Copy + Equal> {
  kind: Kind,
  key: Text,
  seat: Local,
  tree: Tree<Kind, Value>,
}

type Seat<Kind: Owned, Value: Owned> {
  // What it was last asked to show.
  view: Frozen<GlobalView<Kind, Value>>,
  // This is only none during an update, before it's filled or once its node has left.
  occupant: TreeId? = none,
  // Where a replacement would go: the node that its tree has placed it in, and the sibling after
  // it. The outermost tree's seats need no replacements, so it doesn't say what comes after them.
  parent: Handle = root,
  next: Handle? = none,
  // Whether its tree has destroyed it, in the update that's under way.
  is_gone: Bool = false,
}

pub type Globals<Kind: Owned + Copy + Key, Value: Owned + Copy + Equal> {
  nodes: Map<TreeId, Global<Kind, Value>> = Map(),
  seats: Map<Local, Seat<Kind, Value>> = Map(),
  // The nodes that have each key, oldest first.
  by_key: SortedSet<(Text, Int)> = SortedSet.new(),
  // The host's handle for each node that has been created since the first global key was used.
  handles: Map<Local, Handle> = Map(),
  // How many were created before that. The host knows those as the outermost tree does.
  untranslated: Size,
  created: Size,
  tree_count: Size = 0,
}

// Takes over from a tree that has created this many nodes, and no seats.
pub fn Globals.new(created: Size) -> Globals<Kind, Value> {
  Globals { untranslated: created, created }
}

pub fn Globals.handle_of(self, key: Str) -> Handle? { @on_host(top_of(try @oldest(key))) }

// Lists the nodes of every tree by the host's handles, each with a copy of its properties.
pub fn Globals.host_nodes(self, own: Tree<Kind, Value>) -> List<(Handle, Map<Text, Value>)> {
  var nodes = @host_nodes_in(outermost, own)
  for id, global in @nodes { nodes.append(@host_nodes_in(id, global.tree)) }
  nodes
}

fn Globals.host_nodes_in(
  self,
  id: TreeId,
  tree: Tree<Kind, Value>,
) -> List<(Handle, Map<Text, Value>)> {
  var nodes = List<(Handle, Map<Text, Value>)>()
  for (handle, props) in take tree.nodes() {
    local = Local { tree: id, handle }
    if not @seats.has(local) { nodes.push((@on_host(local), props)) }
  }

  nodes
}

fn Globals.oldest(self, key: Str) -> TreeId? {
  var rest = @by_key.iter().at_least((key, 0))
  first = try rest.next()
  if first.0 == key { TreeId(first.1) } else { none }
}

// Adds a global node, with nothing in its tree yet.
fn Globals.add(edit self, view: GlobalView<Kind, Value>, seat: Local) -> TreeId {
  @tree_count += 1
  id = TreeId(@tree_count)
  @nodes[id] = Global { kind: view.kind, key: view.key, seat, tree: Tree.new() }
  _ = @by_key.add((view.key, Int(id)))
  id
}

// The host's handle for a node, or for the one that's in a seat.
fn Globals.on_host(self, local: Local) -> Handle {
  if local.tree == outermost and Int(local.handle) <= @untranslated { return local.handle }
  seat = @seats.get(local) else return @handles[local]
  @handles[top_of(seat.occupant else panic("a seat is filled before it's used"))]
}

// Adds what one of a tree's commands means for the host.
fn Globals.translate(
  edit self,
  tree: TreeId,
  take command: Command<Kind, Value>,
  edit output: List<Command<Kind, Value>>,
) {
  match take command {
    :create(handle, kind) => {
      if @seats.has(Local { tree, handle }) { return }
      @created += 1
      @handles[Local { tree, handle }] = Handle(@created)
      output.push(:create(Handle(@created), kind))
    }
    :set(handle, name, value) => output.push(:set(@on_host(Local { tree, handle }), name, value))
    :place(handle, parent, before) => {
      // A global node goes where its seat is, and not under its own tree's root.
      if tree != outermost and parent == root { return }
      output.push(
        :place(
          @on_host(Local { tree, handle }),
          @on_host(Local { tree, handle: parent }),
          before.map(next => @on_host(Local { tree, handle: next })),
        )
      )
    }
    :destroy(handle) => {
      local = Local { tree, handle }
      if @seats.swap_remove(local) is some(seat) {
        // allow(may-not-terminate): Each call takes a node out of the table.
        if seat.occupant is some(id) { @destroy(id, edit output) }
      } else {
        output.push(:destroy(@on_host(local)))
        @handles.swap_remove(local)
      }
    }
  }
}

// Adds a tree's new orders of properties, by the host's handles.
fn Globals.translate_orders(
  self,
  tree: TreeId,
  take orders: List<PropOrder>,
  edit output: List<PropOrder>,
) {
  for order in take orders {
    output.push(PropOrder {
      node: @on_host(Local { tree, handle: order.node }),
      names: take order.names,
    })
  }
}

// Destroys a global node, with all that's still in it.
fn Globals.destroy(edit self, id: TreeId, edit output: List<Command<Kind, Value>>) {
  var node = @nodes.swap_remove(id) else panic("a seat holds a live node")
  _ = @by_key.remove((node.key, Int(id)))
  var seating = Seating<Kind, Value> {}
  changes = node.tree.show([], edit seating)
  for command in take changes.commands { @translate(id, command, edit output) }
}
