// Panics if a tree of the depth that README.md promises doesn't fit on the stack. For a target that
// isn't native, the depth is the argument.
import reconciler { Handle, Reconciler, View, fragment, global_node, node }

// What a tree's levels are.
type Shape = nodes | global_nodes | fragments | keyed_fragments | mixed

type Widget = box | custom(Text)
type Setting = flag(Bool) | number(Int) | text(Text) | choices(List<Text>)

type Trial<Kind: Owned + Copy + Key, Value: Owned + Copy + Equal> {
  kind: Kind,
  values: (Value, Value),
}

// Returns a tree with this many levels, and how many nodes it has. The last has a property.
fn Trial.tree(self, shape: Shape, depth: Int, value: Value) -> (View<Kind, Value>, Int) {
  var view = node(@kind, [("value", value)]), nodes = 1
  for level in 1..depth {
    own = if shape is :mixed { Shape.all[level % 4] } else { shape }
    if own is :nodes | :global_nodes { nodes += 1 }
    view = match own {
      :nodes | :mixed => node(@kind, children: [view])
      :global_nodes => global_node(@kind, "{level}", children: [view])
      :fragments => fragment([view])
      :keyed_fragments => fragment([view], "inner")
    }
  }

  (view, nodes)
}

fn check(count: Int, expected: Int) {
  if count != expected { panic("an update took the wrong number of commands") }
}

// Builds a tree, changes it, undoes a report, wraps it, unwraps it and clears it.
fn Trial.run(self, shape: Shape, depth: Int) {
  (first, nodes) = @tree(shape, depth, @values.0)
  (second, _) = @tree(shape, depth, @values.1)
  var screen = Reconciler<Kind, Value>.new()
  check(screen.update(first).size, 2 * nodes + 1)
  check(screen.update(second).size, 1)
  screen.report(Handle(nodes), "value", @values.0)
  check(screen.update(second).size, 1)
  check(screen.update(fragment([second])).size, 0)
  check(screen.update(second).size, 0)
  if shape is :global_nodes {
    // The tree moves, and loses its deepest global node to a repeat.
    _ = screen.update(node(@kind, children: [global_node(@kind, "1"), second]))
    _ = screen.update(second)
  }

  check(screen.clear().size, nodes)
}

const native_depth = 30_000

fn main() {
  depth = if Env.args() is [given] {
    given.to_int() else panic("a depth is a number")
  } else {
    native_depth
  }

  var screen = Reconciler<Text, Text>.new(), view = node<Text, Text>("box")
  for _ in 1..depth { view = node("box", children: [view]) }
  check(screen.update(view).size, 2 * depth)
  check(screen.clear().size, depth)

  for shape in Shape.all {
    Trial<Text, Text> { kind: "box", values: ("a", "b") }.run(shape, depth)
    Trial<Widget, Setting> { kind: :box, values: (:flag(true), :text("b")) }.run(shape, depth)
  }
}
