// The commands that a host runs, and the only code that writes them.

// Names a host node. Handles count up from 1, and are never used again.
pub type Handle = distinct Int

// The host's own container, which holds the top of the tree. It's never created or destroyed.
pub const root = Handle(0)

pub type Command<Kind: Owned, Value: Owned> =
  // Make a node with no properties, children or parent.
  | create(node: Handle, kind: Kind)
  // Give a property a value, or remove it if the value is none.
  | set(node: Handle, name: Text, value: Value?)
  // Put the node just before a sibling, or last if that's none. If it's already there, move it.
  | place(node: Handle, parent: Handle, before: Handle?)
  // Take the node out of its parent, and free it. It has no children by now.
  | destroy(node: Handle)

Command<Kind: Owned + Shown, Value: Owned + Shown> is Shown {
  fn text(self) -> Text {
    match self {
      :create(node, kind) => "create {node} as {kind}"
      :set(node, name, some(value)) => "set {name} of {node} to {value}"
      :set(node, name, none) => "remove {name} of {node}"
      :place(node, parent, some(before)) => "place {node} in {parent} before {before}"
      :place(node, parent, none) => "place {node} last in {parent}"
      :destroy(node) => "destroy {node}"
    }
  }
}

// The right to command a host node. It can't be copied, only `create` makes one and `destroy` uses
// it up, so code that could destroy a node twice, or set or move a destroyed one, doesn't compile.
pub unique type LiveNode { pub readonly handle: Handle }

pub type Recorder<Kind: Owned, Value: Owned> {
  pub readonly commands: List<Command<Kind, Value>>,
  pub readonly created: Size,
}
  claim every pub method { @created >= old @created }

pub fn Recorder.new() -> Recorder<Kind, Value> { Recorder { commands: [], created: 0 } }

pub fn Recorder.create(edit self, take kind: Kind) -> LiveNode {
  // The handle is above the root's and every earlier one, since `created` never falls.
  claim old @created < Int(result.handle) <= @created
  claim @commands.last() is some(:create(node, _)) and node == result.handle

  @created += 1
  handle = Handle(@created)
  @commands.push(:create(handle, kind))
  LiveNode { handle }
}

pub fn Recorder.set(edit self, node: LiveNode, take name: Text, take value: Value?) {
  @commands.push(:set(node.handle, name, value))
}

pub fn Recorder.place(edit self, node: LiveNode, parent: Handle, before: Handle?) {
  @commands.push(:place(node.handle, parent, before))
}

pub fn Recorder.destroy(edit self, take node: LiveNode) { @commands.push(:destroy(node.handle)) }

// Hands over the commands that were recorded since the last call.
pub fn Recorder.flush(edit self) -> List<Command<Kind, Value>> { replace(edit @commands, []) }
