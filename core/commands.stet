// The commands that a host runs, and the only code that writes them.
import ./model { Host }

// Names a host node. Handles count up from 1, and are never used again.
pub type Handle = distinct Int

// The host's own container, which holds the top of the tree. It's never created or destroyed.
pub const root = Handle(0)

pub type Command<Kind: Owned, Value: Owned> =
  // Make a node with no properties, children or parent.
  | create(node: Handle, kind: Kind)
  // Give a property a value, or remove it if the value is none.
  | set(node: Handle, name: Text, value: Value?)
  // Put the node just before a sibling, or last if that's none. If it's already there, move it. If
  // it's in another parent, as only a node with a global key can be, take it out of that first.
  | place(node: Handle, parent: Handle, before: Handle?)
  // Take the node out of its parent, and free it. It has no children by now.
  | destroy(node: Handle)

Command<Kind: Owned + Shown, Value: Owned + Shown> is Shown {
  fn text(self) -> Text {
    match self {
      :create(node, kind) => "create {node} as {kind}"
      :set(node, name, some(value)) => "set {name} of {node} to {value}"
      :set(node, name, none) => "remove {name} of {node}"
      :place(node, parent, some(before)) => "place {node} in {parent} before {before}"
      :place(node, parent, none) => "place {node} last in {parent}"
      :destroy(node) => "destroy {node}"
    }
  }
}

// The names of a node's properties, as they're now described.
pub data PropOrder { node: Handle, names: List<Text> }

// What an update has done. A new order of properties takes no command, but reports.stet has to know
// of it. So there's one for each node whose names have changed, unless some only came or went at
// the end.
pub data Changes<Kind: Owned, Value: Owned> {
  commands: List<Command<Kind, Value>> = [],
  orders: List<PropOrder> = [],
}

// The right to command a host node. It can't be copied, only `create` makes one and `destroy` uses
// it up, so code that could destroy a node twice, or set or move a destroyed one, doesn't compile.
pub unique type LiveNode { pub readonly handle: Handle }
  claim @handle != root

pub type Recorder<Kind: Owned + Equal, Value: Owned + Equal> {
  pub readonly commands: List<Command<Kind, Value>>,
  orders: List<PropOrder> = [],
  pub readonly created: Size,
  // The host once it has run the commands that were handed over, and once it has run these too.
  pub readonly flushed: ProofOnly<Host<Kind, Value>>,
  pub readonly host: ProofOnly<Host<Kind, Value>>,
}
  claim identical(@host, @flushed.run_all(@commands))
  claim @host.nodes.size == @created + 1
  claim every pub method { @created >= old @created }

pub fn Recorder.new() -> Recorder<Kind, Value> {
  spec empty = Host<Kind, Value>.empty()
  Recorder { commands: [], created: 0, flushed: proof_only(empty), host: proof_only(empty) }
}

pub fn Recorder.create(edit self, take kind: Kind) -> LiveNode {
  // The handle is above the root's and every earlier one, since `created` never falls.
  claim old @created < Int(result.handle) <= @created
  claim @commands.last() is some(:create(node, _)) and node == result.handle

  handle = Handle(@created + 1)
  @record(:create(handle, kind))
  LiveNode { handle }
}

pub fn Recorder.set(edit self, node: LiveNode, take name: Text, take value: Value?) {
  @record(:set(node.handle, name, value))
}

pub fn Recorder.reorder(edit self, node: LiveNode, take names: List<Text>) {
  @orders.push(PropOrder { node: node.handle, names })
}

pub fn Recorder.place(edit self, node: LiveNode, parent: Handle, before: Handle?) {
  @record(:place(node.handle, parent, before))
}

pub fn Recorder.destroy(edit self, take node: LiveNode) { @record(:destroy(node.handle)) }

inline fn Recorder.record(edit self, take command: Command<Kind, Value>) {
  proved require if command is :create(node, _) { Int(node) == @created + 1 } else { true }

  if command is :create(_, _) { @created += 1 }
  @host = proof_only(@host.run(command))
  @commands.push(command)
}

// Hands over what was recorded since the last call.
pub fn Recorder.flush(edit self) -> Changes<Kind, Value> {
  @flushed = proof_only(@host)
  Changes { commands: replace(edit @commands, []), orders: replace(edit @orders, []) }
}
