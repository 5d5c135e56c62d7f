// Keeps the tree that the host is showing, and brings it up to date one parent at a time.
import ./commands { Handle, LiveNode, Recorder }
import ./ordering { Run }
import ./pairing
import ./props
import ./views { Identity, View }

// A view as the host has it.
pub type Mounted<Kind: Owned + Copy + Key, Value: Owned + Copy + Equal> {
  identity: Identity<Kind>,
  // This is none until the node is created.
  node: LiveNode? = none,
  props: Map<Text, Value> = Map(),
  children: List<Mounted<Kind, Value>> = [],
  // While its parent's children are rearranged, this is where it came among them before.
  rank: Size? = none,
}

// Makes the children of the host node `parent` match `views`.
pub fn update_children<Kind: Owned + Copy + Key, Value: Owned + Copy + Equal>(
  edit children: List<Mounted<Kind, Value>>,
  views: [View<Kind, Value>],
  parent: Handle,
  edit recorder: Recorder<Kind, Value>,
) {
  before = replace(edit children, views.map(view => Mounted { identity: view.identity }))
  targets = pairing.pair(before.map(child => child.identity), views.map(view => view.identity))
  for index, child in take before {
    if targets[index] is some(target) {
      children[target] = child
      children[target].rank = index
    } else {
      child.destroy(edit recorder)
    }
  }

  for index, view in views { children[index].update(view, edit recorder) }

  stays =
    ordering.choose_staying(children.map(child => Run { rank: child.rank, nodes: 1 }), targets.size)
  var start = 0
  for end in 0..=children.size {
    if end < children.size and not stays[end] { continue }
    anchor = children.get(end)?.node?.handle
    for child in children[start..end] {
      if child.node is some(node) { recorder.place(node, parent, anchor) }
    }

    start = end + 1
  }
}

fn Mounted.update(edit self, view: View<Kind, Value>, edit recorder: Recorder<Kind, Value>) {
  if @node is none { @node = recorder.create(@identity.kind) }
  if @node is some(node) {
    changes = props.diff(@props, view.props)
    if not changes.is_empty() { @props = view.props }
    for change in take changes { recorder.set(node, change.name, change.value) }
    update_children(edit @children, view.children, node.handle, edit recorder)
  }
}

fn Mounted.destroy(take self, edit recorder: Recorder<Kind, Value>) {
  for child in take @children { child.destroy(edit recorder) }
  if take @node is some(node) { recorder.destroy(take node) }
}
