// Checks the rules in NOTES.md on random histories, by looking only at the host.
import random
import reconciler { Handle, View, root }
import ./host { Commands, Host, Kind, Screen }
import ./sketch { Sketch }

// A node's kind and key, and the keys of the fragments around it, up to its parent.
data Name { kind: Kind, key: Text?, fragment_keys: List<Text> }
data Expected { name: Name, sketch: Sketch }

// What can't change while a node has its handle. A keyed node may move to other fragments.
fn Name.lasting(self) -> Name {
  if @key is none { self } else { Name { ..self, fragment_keys: [] } }
}

fn flatten(sketches: [Sketch], fragment_keys: List<Text> = []) -> List<Expected> {
  var nodes = List<Expected>()
  for sketch in sketches {
    if sketch.kind is some(kind) {
      nodes.push(Expected { name: Name { kind, key: sketch.key, fragment_keys }, sketch })
    } else if sketch.key is some(key) {
      nodes.append(flatten(sketch.children, fragment_keys + [key]))
    } else {
      nodes.append(flatten(sketch.children, fragment_keys))
    }
  }

  nodes
}

// Expects the host to have exactly what's described, and notes which name each handle has.
fn expect_shown(host: Host, parent: Handle, sketches: [Sketch], edit names: Map<Handle, Name>) {
  nodes = flatten(sketches)
  expect host.nodes[parent].children.size == nodes.size
  for index, handle in host.nodes[parent].children {
    wanted = nodes[index]
    expect host.nodes[handle].kind == wanted.name.kind
    expect host.nodes[handle].props == wanted.sketch.props
    names[handle] = wanted.name
    expect_shown(host, handle, wanted.sketch.children, edit names)
  }
}

data Frame { host: Host, names: Map<Handle, Name> = Map() }

// No handle changes its parent or lasting name, and no node is replaced by one with the same parent
// and lasting name.
fn expect_handles_kept(before: Frame, after: Frame) {
  var lost = Set<(Handle?, Name)>()
  for handle, name in before.names {
    if after.names.has(handle) {
      expect after.names[handle].lasting() == name.lasting()
      expect after.host.nodes[handle].parent == before.host.nodes[handle].parent
    } else {
      lost.add((before.host.nodes[handle].parent, name.lasting()))
    }
  }

  for handle, name in after.names {
    parent = after.host.nodes[handle].parent
    expect before.names.has(handle) or not lost.has((parent, name.lasting()))
  }
}

// A row or a list never loses a node, by its being destroyed or going elsewhere, while it gets
// another of the same kind and key.
fn expect_fragments_keep_their_own(before: Frame, after: Frame) {
  var lost = Set<(Handle?, Name)>()
  for handle, name in before.names {
    if after.names.get(handle) != name { lost.add((before.host.nodes[handle].parent, name)) }
  }

  for handle, name in after.names {
    expect before.names.get(handle) == name or not lost.has((after.host.nodes[handle].parent, name))
  }
}

// Every child has to be placed, apart from the most that were in the same order before.
fn expect_fewest_placed(before: Host, after: Host, commands: Commands) {
  var needed = 0
  for handle, node in after.nodes {
    needed += node.children.size
    if before.nodes.get(handle) is some(earlier) {
      needed -= longest_common(earlier.children, node.children)
    }
  }

  expect commands.count(command => command is :place(_, _, _)) == needed
}

fn longest_common(a: [Handle], b: [Handle]) -> Int {
  var best = List.filled(a.size + 1, List.filled(b.size + 1, 0))
  for i in 0..a.size {
    for j in 0..b.size {
      best[i + 1][j + 1] = if a[i] == b[j] {
        best[i][j] + 1
      } else {
        max(best[i][j + 1], best[i + 1][j])
      }
    }
  }

  best[a.size][b.size]
}

// A screen whose every update is checked, and another that's shown the same with no versions.
type Watched { screen: Screen, unskipped: Screen, last: Frame }

fn Watched.new() -> Watched {
  Watched { screen: Screen.new(), unskipped: Screen.new(), last: Frame { host: Host.new() } }
}

fn Watched.show(edit self, sketch: Sketch, view: View<Kind, Int>) {
  commands = @screen.show(view)
  var frame = Frame { host: @screen.host }
  expect_shown(frame.host, root, [sketch], edit frame.names)
  expect_handles_kept(@last, frame)
  expect_fragments_keep_their_own(@last, frame)
  expect_fewest_placed(@last.host, frame.host, commands)

  // Skipping only saves time.
  @unskipped.show(sketch.unversioned_view())
  expect frame.host == @unskipped.host

  @last = frame
}

fn Watched.clear(edit self) {
  @screen.clear()
  expect @screen.host.nodes.keys() == [root]
}

test "the rules hold through a random history" (seed: u64) {
  var rng = random.new(seed), clipboard = List<Sketch>(), versions = Map<Text, Int>()
  var sketch = Sketch.draw(edit rng, 3), watched = Watched.new()
  for _ in 0..12 {
    watched.show(sketch, sketch.view(edit versions))
    for _ in 0..rng.below(6) { sketch.change(edit rng, edit clipboard) }
  }

  watched.clear()
}

test "the rules hold if each item counts its own versions" (seed: u64) {
  var rng = random.new(seed), clipboard = List<Sketch>(), earlier = List<Sketch>()
  var sketch = Sketch.draw(edit rng, 3), watched = Watched.new()
  for _ in 0..12 {
    sketch.count_revisions(earlier)
    watched.show(sketch, sketch.counted_view())
    earlier = [sketch]
    for _ in 0..rng.below(6) { sketch.change(edit rng, edit clipboard) }
  }

  watched.clear()
}
