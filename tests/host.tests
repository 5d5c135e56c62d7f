// A host that fails the test at any command that a real one couldn't run, or that changes nothing.
import reconciler { Command, Handle, Reconciler, View, root }

pub type Kind = box | text | label | input | checkbox

// Nearly every test has text for values.
pub type Host = HostOf<Text>
pub type Screen = ScreenOf<Text>
pub type Commands = List<Command<Kind, Text>>

pub data HostNode<Value: Owned + Copy + Equal> {
  kind: Kind,
  props: Map<Text, Value> = Map(),
  parent: Handle? = none,
  children: List<Handle> = [],
}

fn HostNode.put(edit self, name: Str, value: Value?) {
  if value is some(given) { @props[name] = given } else { _ = @props.swap_remove(name) }
}

pub data HostOf<Value: Owned + Copy + Equal> {
  nodes: Map<Handle, HostNode<Value>>,
  ever_used: Set<Handle>,
}

pub fn HostOf.new() -> HostOf<Value> {
  HostOf {
    nodes: Map.of_pairs([(root, HostNode<Value> { kind: :box })]),
    ever_used: Set.of([root]),
  }
}

pub fn HostOf.run(edit self, commands: [Command<Kind, Value>]) {
  for command in commands { @run_one(command) }
  expect @nodes.all((handle, node) => (handle == root) == (node.parent is none))
}

fn HostOf.run_one(edit self, command: Command<Kind, Value>) {
  match command {
    :create(node, kind) => {
      expect not @ever_used.has(node) and Int(node) == @ever_used.size
      @ever_used.add(node)
      @nodes[node] = HostNode { kind }
    }
    :set(node, name, value) => {
      expect node != root and @nodes[node].props.get(name) != value
      @nodes[node].put(name, value)
    }
    :place(node, parent, before) => {
      expect node != root and not @is_within(parent, node)
      @detach(node)
      @nodes[node].parent = parent
      edit siblings = @nodes[parent].children
      index = if before is some(next) { siblings.find(next) } else { siblings.size }
      siblings.insert(index else panic("a node goes before a sibling"), node)
    }
    :destroy(node) => {
      expect node != root and @nodes[node].children.is_empty()
      expect @nodes[node].parent is not none
      @detach(node)
      @nodes.swap_remove(node)
    }
  }
}

fn HostOf.detach(edit self, node: Handle) {
  parent = @nodes[node].parent else return
  @nodes[parent].children.retain(sibling => sibling != node)
}

fn HostOf.is_within(self, node: Handle, outer: Handle) -> Bool {
  node == outer or (@nodes[node].parent is some(parent) and @is_within(parent, outer))
}

// Writes out what's under `parent`, with each node's handle, as in "box1(text2 text3)".
pub fn HostOf.outline(self, parent: Handle = root) -> Text {
  parts = @nodes[parent].children.map(child => {
    inside = if @nodes[child].children.is_empty() { "" } else { "({@outline(child)})" }
    "{@nodes[child].kind.name}{child}{inside}"
  })

  parts.join(" ")
}

// A reconciler, and the host that it commands.
pub type ScreenOf<Value: Owned + Copy + Equal> {
  reconciler: Reconciler<Kind, Value>,
  pub readonly host: HostOf<Value>,
}

pub fn ScreenOf.new() -> ScreenOf<Value> {
  ScreenOf { reconciler: Reconciler.new(), host: HostOf.new() }
}

pub fn ScreenOf.showing(view: View<Kind, Value>) -> ScreenOf<Value> {
  var screen = ScreenOf<Value>.new()
  screen.show(view)
  screen
}

pub fn ScreenOf.show(edit self, view: View<Kind, Value>) -> ignorable List<Command<Kind, Value>> {
  commands = @reconciler.update(view)
  @host.run(commands)
  commands
}

pub fn ScreenOf.clear(edit self) -> ignorable List<Command<Kind, Value>> {
  commands = @reconciler.clear()
  @host.run(commands)
  commands
}

// Has the host change a property by itself, if it has that node, and reports it either way.
pub fn ScreenOf.report(edit self, node: Handle, name: Str, value: Value?) {
  if node != root and edit @host.nodes.get(node) is some(shown) { shown.put(name, value) }
  @reconciler.report(node, name, value)
}

pub fn ScreenOf.handle_of(self, key: Str) -> Handle? { @reconciler.handle_of(key) }
