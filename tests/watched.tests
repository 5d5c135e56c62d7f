// Checks the rules in NOTES.md at each update of a screen, by looking only at the host.
import reconciler { Handle, View, root }
import ./host { Commands, Host, Kind, Screen }
import ./sketch { Sketch }

// A node's kind and key, and the keys of the fragments around it, up to its parent.
data Name { kind: Kind, key: Text?, is_global: Bool, fragment_keys: List<Text> }
data Expected { name: Name, sketch: Sketch }

// What can't change while a node has its handle. A keyed node may move to other fragments.
fn Name.lasting(self) -> Name {
  if @key is none { self } else { Name { ..self, fragment_keys: [] } }
}

fn flatten(sketches: [Sketch], fragment_keys: List<Text> = []) -> List<Expected> {
  var nodes = List<Expected>()
  for sketch in sketches {
    if sketch.kind is some(kind) {
      key = sketch.global() else sketch.key
      name = Name { kind, key, is_global: sketch.global() is not none, fragment_keys }
      nodes.push(Expected { name, sketch })
    } else if sketch.key is some(key) {
      nodes.append(flatten(sketch.children, fragment_keys + [key]))
    } else {
      nodes.append(flatten(sketch.children, fragment_keys))
    }
  }

  nodes
}

// Lists where the unkeyed fragments are, up to the next nodes. A path has the key of each fragment
// on the way, and how many siblings before that one have the same.
fn fragment_paths(sketches: [Sketch], outer: Str = "") -> Set<Text> {
  var paths = Set<Text>(), counts = Map<Text?, Int>()
  for sketch in sketches {
    if sketch.kind is not none { continue }
    counts.increment(sketch.key)
    path = "{outer}/{sketch.key else ""}#{counts[sketch.key]}"
    if sketch.key is none { paths.add(path) }
    paths.add_all(fragment_paths(sketch.children, path))
  }

  paths
}

data Frame {
  host: Host,
  names: Map<Handle, Name> = Map(),
  // Each node's properties, in the order that they're described.
  props: Map<Handle, Map<Text, Text>> = Map(),
  // Where the unkeyed fragments are among each node's children.
  fragments: Map<Handle, Set<Text>> = Map(),
  // The nodes that have each global key.
  globals: Map<Text, List<Handle>> = Map(),
}

// Expects the host to have exactly what's described, and notes how each handle is described.
fn Frame.expect_shown(edit self, parent: Handle, sketches: [Sketch]) {
  @fragments[parent] = fragment_paths(sketches)
  nodes = flatten(sketches)
  expect @host.nodes[parent].children.size == nodes.size
  for index, wanted in nodes {
    handle = @host.nodes[parent].children[index]
    expect @host.nodes[handle].kind == wanted.name.kind
    expect @host.nodes[handle].props == wanted.sketch.props
    @names[handle] = wanted.name
    @props[handle] = wanted.sketch.props
    @expect_shown(handle, wanted.sketch.children)
  }
}

fn Frame.has_repeats(self) -> Bool { @globals.any((_, handles) => handles.size > 1) }

// Whether the node and all those above it have the parents that they had.
fn has_stayed(node: Handle, before: Frame, after: Frame) -> Bool {
  parent = before.host.nodes[node].parent else return true
  after.host.nodes.get(node)?.parent == parent and has_stayed(parent, before, after)
}

// A repeated global key may lose its place under a parent that's on the move.
fn may_be_replaced(node: Handle, before: Frame, after: Frame) -> Bool {
  name = before.names[node]
  name.is_global
    and (after.globals.get(name.key else "") is some(handles) and handles.size > 1)
    and not has_stayed(before.host.nodes[node].parent else root, before, after)
}

// No handle changes its lasting name, or its parent unless it has a global key. No node is replaced
// by one with the same parent and lasting name.
fn expect_handles_kept(before: Frame, after: Frame) {
  var lost = Set<(Handle?, Name)>()
  for handle, name in before.names {
    if after.names.has(handle) {
      expect after.names[handle].lasting() == name.lasting()
      expect name.is_global or after.host.nodes[handle].parent == before.host.nodes[handle].parent
    } else if not may_be_replaced(handle, before, after) {
      lost.add((before.host.nodes[handle].parent, name.lasting()))
    }
  }

  for handle, name in after.names {
    parent = after.host.nodes[handle].parent
    expect before.names.has(handle) or not lost.has((parent, name.lasting()))
  }
}

// A row or a list never loses a node, by its being destroyed or going elsewhere, while it gets
// another of the same kind and key.
fn expect_fragments_keep_their_own(before: Frame, after: Frame) {
  var lost = Set<(Handle?, Name)>()
  for handle, name in before.names {
    if not has_same_place(handle, before, after) and not may_be_replaced(handle, before, after) {
      lost.add((before.host.nodes[handle].parent, name))
    }
  }

  for handle, name in after.names {
    expect has_same_place(handle, before, after)
      or not lost.has((after.host.nodes[handle].parent, name))
  }
}

fn has_same_place(node: Handle, before: Frame, after: Frame) -> Bool {
  before.names.get(node) == after.names.get(node)
    and before.host.nodes.get(node)?.parent == after.host.nodes.get(node)?.parent
}

// Only a key's oldest node changes parent, and it isn't destroyed while a view of its kind gets a
// new one. So a key that isn't repeated keeps its handle.
fn expect_globals_kept(before: Frame, after: Frame) {
  for key, was in before.globals {
    now = after.globals.get(key) else continue
    oldest = was.min() else panic("a key that's listed has a node")
    for handle in now {
      if was.has(handle) {
        expect handle == oldest
          or after.host.nodes[handle].parent == before.host.nodes[handle].parent
      } else {
        expect now.has(oldest) or after.names[handle].kind != before.names[oldest].kind
      }
    }
  }
}

fn expect_in_phases(commands: Commands) {
  phases = commands.map(command => match command {
    :create(_, _) | :set(_, _, _) => 0
    :place(_, _, _) => 1
    :destroy(_) => 2
  })

  expect phases.is_sorted()
}

// No node with a global key is placed after something has been placed inside it, at any depth.
fn expect_globals_placed_first(frame: Frame, commands: Commands) {
  var entered = Set<Handle>()
  for command in commands {
    :place(node, parent, _) = command else continue
    expect not (frame.names[node].is_global and entered.has(node))
    var above: Handle? = parent
    while above is some(outer) and entered.add(outer) { above = frame.host.nodes[outer].parent }
  }
}

// Each node's removals come first, and then its other sets in the order that they're described.
fn expect_sets_in_order(frame: Frame, commands: Commands) {
  var positions = Map<Handle, List<Int>>()
  for command in commands {
    :set(node, name, _) = command else continue
    positions.get_or_insert(node, []).push(frame.props[node].position(name) else -1)
  }

  expect positions.all((_, order) => order.is_sorted())
}

// Every child has to be placed, apart from the most that were in the same order before.
pub fn expect_fewest_placed(before: Host, after: Host, commands: Commands) {
  var needed = 0
  for handle, node in after.nodes {
    needed += node.children.size
    if before.nodes.get(handle) is some(earlier) {
      needed -= longest_common(earlier.children, node.children)
    }
  }

  expect commands.count(command => command is :place(_, _, _)) == needed
}

fn longest_common(a: [Handle], b: [Handle]) -> Int {
  var best = List.filled(a.size + 1, List.filled(b.size + 1, 0))
  for i in 0..a.size {
    for j in 0..b.size {
      best[i + 1][j + 1] = if a[i] == b[j] {
        best[i][j] + 1
      } else {
        max(best[i][j + 1], best[i + 1][j])
      }
    }
  }

  best[a.size][b.size]
}

// A screen whose every update is checked, and another that's shown the same with no versions.
pub type Watched {
  pub screen: Screen,
  unskipped: Screen,
  last: Frame,
  // Skipping can change which repeat of a global key is met first.
  has_had_repeats: Bool = false,
  // It can also change which of several alike nodes a view gets as an unkeyed fragment comes or
  // goes. This is set once it has.
  has_wrapped_differently: Bool = false,
}

pub fn Watched.new() -> Watched {
  Watched { screen: Screen.new(), unskipped: Screen.new(), last: Frame { host: Host.new() } }
}

pub fn Watched.show(edit self, sketch: Sketch, view: View<Kind, Text>) -> ignorable Commands {
  commands = @screen.show(view)
  var frame = Frame { host: @screen.host }
  frame.expect_shown(root, [sketch])
  for handle, name in frame.names {
    if name.is_global and name.key is some(key) {
      frame.globals.get_or_insert(key, []).push(handle)
    }
  }

  expect_handles_kept(@last, frame)
  expect_globals_kept(@last, frame)
  expect_fragments_keep_their_own(@last, frame)
  expect_fewest_placed(@last.host, frame.host, commands)
  expect_sets_in_order(frame, commands)
  expect_globals_placed_first(frame, commands)
  if not @last.globals.is_empty() or not frame.globals.is_empty() { expect_in_phases(commands) }

  for key in @last.globals.keys() + frame.globals.keys() {
    expect @screen.handle_of(key) == frame.globals.get(key).map(handles => handles.min() else root)
  }

  @unskipped.show(sketch.unversioned_view())
  @expect_same_without_versions(frame)
  @last = frame
  commands
}

// Skipping only saves time, with Watched's two exceptions. After either, the handles may differ for
// good.
fn Watched.expect_same_without_versions(edit self, frame: Frame) {
  if frame.has_repeats() { @has_had_repeats = true }
  if @has_had_repeats or @has_wrapped_differently or frame.host == @unskipped.host { return }

  expect frame.fragments.any(
    (node, now) => @last.fragments.get(node) is some(was)
      and was != now
      and frame.host.nodes[node].children != @unskipped.host.nodes.get(node)?.children
  )
  @has_wrapped_differently = true
}

pub fn Watched.clear(edit self) {
  @screen.clear()
  expect @screen.host.nodes.keys() == [root]
}
