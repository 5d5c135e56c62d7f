import reconciler { Handle, View, fragment, global_node, node, root }
import ./host { Kind, Screen, box, text }

type Views = List<View<Kind, Int>>

fn card(key: Text, children: Views = [], version: Int? = none) -> View<Kind, Int> {
  global_node(:box, key, children: children, version: version)
}

// Two columns, side by side.
fn board(todo: Views, done: Views) -> View<Kind, Int> {
  fragment([box(todo, "todo"), box(done, "done")])
}

test "a global key never matches an ordinary key" {
  var screen = Screen.new()
  screen.show(board([box([], "c1")], []))
  expect screen.handle_of("c1") is none
  screen.show(board([], [box([], "c1")]))
  expect screen.host.outline() == "box1 box3(box4)"
  screen.show(board([], [card("c1")]))
  expect screen.host.outline() == "box1 box3(box5)"
  expect screen.show(board([], [card("c1")])).is_empty()
  screen.show(board([], [box([], "c1")]))
  expect screen.host.outline() == "box1 box3(box6)"
}

test "asking gives the node that has the key now" {
  var screen = Screen.new()
  screen.show(board([card("c1")], []))
  expect screen.handle_of("c1") == screen.host.nodes[Handle(1)].children.first()
  expect screen.handle_of("c") is none and screen.handle_of("c11") is none
  expect screen.show(board([], [])) == [:destroy(Handle(3))]
  expect screen.handle_of("c1") is none

  screen.show(board([card("c1")], []))
  expect screen.handle_of("c1") == Handle(4)

  expect screen.show(board([global_node(:text, "c1")], []))
    == [:create(Handle(5), :text), :place(Handle(5), Handle(1), none), :destroy(Handle(4))]
  expect screen.handle_of("c1") == Handle(5)

  screen.clear()
  expect screen.handle_of("c1") is none
}

test "asking finds a node in a skipped subtree" {
  var screen = Screen.new()
  screen.show(node(:box, children: [card("outer", [box([card("inner")])])], version: 1))
  expect screen.show(node(:box, version: 1)).is_empty()
  expect screen.host.outline() == "box1(box2(box3(box4)))"
  expect screen.handle_of("outer") == Handle(2) and screen.handle_of("inner") == Handle(4)
}

test "a global node's properties and children are compared as usual" {
  var screen = Screen.new()
  screen.show(global_node(:box, "c1", [("size", 1)], [text("a"), text("b")]))
  expect screen.show(global_node(:box, "c1", [("size", 2)], [text("b"), card("c2")])) == [
    :set(Handle(1), "size", 2),
    :create(Handle(4), :box),
    :place(Handle(4), Handle(1), none),
    :destroy(Handle(2)),
  ]
  expect screen.clear() == [:destroy(Handle(3)), :destroy(Handle(4)), :destroy(Handle(1))]
}

test "the order of commands only gives way while there are global keys" {
  var screen = Screen.new()
  screen.show(text("a"))
  expect screen.show(card("c1", [box([text()])])) == [
    :create(Handle(2), :box),
    :create(Handle(3), :box),
    :create(Handle(4), :text),
    :place(Handle(2), root, none),
    :place(Handle(4), Handle(3), none),
    :place(Handle(3), Handle(2), none),
    :destroy(Handle(1)),
  ]
  screen.show(text("b"))
  expect screen.show(text("c"))
    == [:destroy(Handle(5)), :create(Handle(6), :text), :place(Handle(6), root, none)]
}
