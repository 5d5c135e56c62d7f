// A host that fails the test at any command that a real one couldn't run, or that changes nothing.
import reconciler { Command, Handle, Reconciler, View, root }

pub type Kind = box | text
pub type Commands = List<Command<Kind, Int>>

pub data HostNode {
  kind: Kind,
  props: Map<Text, Int> = Map(),
  parent: Handle? = none,
  children: List<Handle> = [],
}

fn HostNode.put(edit self, name: Str, value: Int?) {
  if value is some(given) { @props[name] = given } else { _ = @props.swap_remove(name) }
}

pub data Host { nodes: Map<Handle, HostNode>, ever_used: Set<Handle> }

pub fn Host.new() -> Host {
  Host { nodes: Map.of_pairs([(root, HostNode { kind: :box })]), ever_used: Set.of([root]) }
}

pub fn Host.run(edit self, commands: Commands) {
  for command in commands { @run_one(command) }
  expect @nodes.all((handle, node) => (handle == root) == (node.parent is none))
}

fn Host.run_one(edit self, command: Command<Kind, Int>) {
  match command {
    :create(node, kind) => {
      expect not @ever_used.has(node) and Int(node) == @ever_used.size
      @ever_used.add(node)
      @nodes[node] = HostNode { kind }
    }
    :set(node, name, value) => {
      expect node != root and @nodes[node].props.get(name) != value
      @nodes[node].put(name, value)
    }
    :place(node, parent, before) => {
      expect node != root and not @is_within(parent, node)
      @detach(node)
      @nodes[node].parent = parent
      edit siblings = @nodes[parent].children
      index = if before is some(next) { siblings.find(next) } else { siblings.size }
      siblings.insert(index else panic("a node goes before a sibling"), node)
    }
    :destroy(node) => {
      expect node != root and @nodes[node].children.is_empty()
      expect @nodes[node].parent is not none
      @detach(node)
      @nodes.swap_remove(node)
    }
  }
}

fn Host.detach(edit self, node: Handle) {
  parent = @nodes[node].parent else return
  @nodes[parent].children.retain(sibling => sibling != node)
}

fn Host.is_within(self, node: Handle, outer: Handle) -> Bool {
  node == outer or (@nodes[node].parent is some(parent) and @is_within(parent, outer))
}

// Writes out what's under `parent`, with each node's handle, as in "box1(text2 text3)".
pub fn Host.outline(self, parent: Handle = root) -> Text {
  parts = @nodes[parent].children.map(child => {
    inside = if @nodes[child].children.is_empty() { "" } else { "({@outline(child)})" }
    "{@nodes[child].kind.name}{child}{inside}"
  })

  parts.join(" ")
}

// A reconciler, and the host that it commands.
pub type Screen { reconciler: Reconciler<Kind, Int>, pub readonly host: Host }

pub fn Screen.new() -> Screen { Screen { reconciler: Reconciler.new(), host: Host.new() } }

pub fn Screen.show(edit self, view: View<Kind, Int>) -> ignorable Commands {
  commands = @reconciler.update(view)
  @host.run(commands)
  commands
}

pub fn Screen.clear(edit self) -> ignorable Commands {
  commands = @reconciler.clear()
  @host.run(commands)
  commands
}

// Has the host change a property by itself, if it has that node, and reports it either way.
pub fn Screen.report(edit self, node: Handle, name: Str, value: Int?) {
  if node != root and edit @host.nodes.get(node) is some(shown) { shown.put(name, value) }
  @reconciler.report(node, name, value)
}

pub fn Screen.handle_of(self, key: Str) -> Handle? { @reconciler.handle_of(key) }

pub fn text(key: Text? = none) -> View<Kind, Int> { reconciler.node(:text, key: key) }

pub fn box(children: List<View<Kind, Int>>, key: Text? = none) -> View<Kind, Int> {
  reconciler.node(:box, children: children, key: key)
}
