// Several of these change a view and not its version, since only that shows what's skipped.
import reconciler { Handle, View, fragment, node }
import ./host { Kind, Screen }
import ./widgets { box, text }

// A box with this many children, and a property that says so.
fn panel(size: Int, version: Int?, key: Text? = none) -> View<Kind, Text> {
  node(:box, [("size", "{size}")], List.filled(size, text()), key, version)
}

test "a subtree is skipped until its version changes, up or down" {
  var screen = Screen.new()
  screen.show(panel(1, 7))
  expect screen.show(panel(2, 7)).is_empty()
  screen.show(panel(2, 6))
  expect screen.host.outline() == "box1(text2 text3)"
}

test "a version is forgotten when a view comes without one" {
  var screen = Screen.new()
  screen.show(panel(1, 7))
  screen.show(panel(2, none))
  expect screen.host.outline() == "box1(text2 text3)"
  screen.show(panel(1, 7))
  expect screen.host.outline() == "box1(text2)"
}

test "a version doesn't hide a change of key or kind" {
  var screen = Screen.new()
  screen.show(panel(0, 7, "a"))
  screen.show(panel(1, 7, "b"))
  expect screen.host.outline() == "box2(text3)"
  screen.show(node(:text, key: "b", version: 7))
  expect screen.host.outline() == "text4"
}

test "a skipped subtree can be moved, and later destroyed" {
  var screen = Screen.new()
  screen.show(box([panel(1, 7, "a"), text("b"), text("c")]))
  moved = screen.show(box([text("b"), text("c"), panel(5, 7, "a")]))
  expect moved == [:place(Handle(2), Handle(1), none)]
  expect screen.show(box([text("b"), text("c")])) == [:destroy(Handle(3)), :destroy(Handle(2))]
}

test "a skipped fragment stays or moves as a whole, whichever moves fewer nodes" {
  var screen = Screen.new()
  skipped: View<Kind, Text> = fragment([], "pair", 7)
  screen.show(box([fragment([fragment([]), fragment([text()]), text()], "pair", 7), text("a")]))
  expect screen.show(box([text("a"), skipped])) == [:place(Handle(4), Handle(1), Handle(2))]
  screen.show(box([text("a"), text("b"), text("c"), skipped]))
  expect screen.show(box([skipped, text("a"), text("b"), text("c")])).size == 2
  expect screen.host.outline() == "box1(text2 text3 text4 text5 text6)"
}

test "nodes are placed past a skipped fragment that's empty" {
  var screen = Screen.new()
  screen.show(box([fragment([], version: 7), text("b")]))
  screen.show(box([text("a"), fragment([], version: 7), text("b")]))
  expect screen.host.outline() == "box1(text3 text2)"
}

test "versions are forgotten again each time that a node moves to another fragment" {
  var screen = Screen.new()
  for size, list in ["users", "groups", "roles"] {
    screen.show(fragment([node(:box, [], [panel(size, 0)], "1", 0)], list))
    expect screen.host.nodes[Handle(2)].props["size"] == "{size}"
  }
}

test "a list that replaces another is shown, though their keys and versions are alike" {
  var screen = Screen.new()
  screen.show(fragment([node(:box, [], [panel(1, 0)], "1", 0)], "users"))
  screen.show(fragment([node(:box, [], [panel(2, 0)], "1", 0)], "groups"))
  expect screen.host.outline() == "box1(box2(text3 text4))"
}

// A list of one label, which has key "1" and version 0 whatever its size is.
fn list_of_one(size: Int, key: Text?, kind: Kind? = none) -> View<Kind, Text> {
  item: View<Kind, Text> = node(:label, [("size", "{size}")], key: "1", version: 0)
  if kind is some(given) { node(given, children: [item], key: key) } else { fragment([item], key) }
}

fn label_sizes(screen: Screen) -> List<Text> {
  screen.host.nodes.filter_map((_, shown) => shown.props.get("size"))
}

test "lists whose items count alike are told apart by their own keys" {
  kind: Kind? = each(none, :box)
  var screen = Screen.new()
  screen.show(box([list_of_one(1, "users", kind), list_of_one(2, "groups", kind)]))
  screen.show(box([list_of_one(2, "groups", kind)]))
  expect label_sizes(screen) == ["2"]
}

// README.md warns of this. The two labels have the same path and version, so the caller has
// promised that they're the same.
test "without those keys, one list's item is taken for the other's" {
  kind: Kind? = each(none, :box)
  var screen = Screen.new()
  screen.show(box([list_of_one(1, none, kind), list_of_one(2, none, kind)]))
  screen.show(box([list_of_one(2, none, kind)]))
  expect label_sizes(screen) == ["1"]
}

test "a list that takes another's place needs a key too, though they're never siblings" {
  has_keys = each(true, false)
  var screen = Screen.new()
  screen.show(list_of_one(1, if has_keys { "users" } else { none }, :box))
  screen.show(list_of_one(2, if has_keys { "groups" } else { none }, :box))
  expect label_sizes(screen) == [if has_keys { "2" } else { "1" }]
}
