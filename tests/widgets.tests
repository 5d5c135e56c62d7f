// The views that the hand-written cases are made of.
import reconciler { View, fragment, global_node, node }
import ./host { Kind }

pub type Views = List<View<Kind, Text>>

pub fn text(key: Text? = none) -> View<Kind, Text> { node(:text, key: key) }

pub fn box(children: Views, key: Text? = none) -> View<Kind, Text> {
  node(:box, children: children, key: key)
}

pub fn label(content: Text, version: Int? = none) -> View<Kind, Text> {
  node(:label, [("text", content)], version: version)
}

pub fn input(name: Text, version: Int? = none) -> View<Kind, Text> {
  node(:input, [("name", name)], version: version)
}

// A box with a global key.
pub fn card(key: Text, children: Views = [], version: Int? = none) -> View<Kind, Text> {
  global_node(:box, key, children: children, version: version)
}

// Two columns, side by side.
pub fn board(todo: Views, done: Views) -> View<Kind, Text> {
  fragment([box(todo, "todo"), box(done, "done")])
}
