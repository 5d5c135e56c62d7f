import reconciler { Handle, fragment, global_node, node, root }
import ./host { Screen }
import ./widgets { board, box, card, label, text }

test "a global key never matches an ordinary key" {
  var screen = Screen.new()
  screen.show(board([box([], "c1")], []))
  expect screen.handle_of("c1") is none
  screen.show(board([], [box([], "c1")]))
  expect screen.host.outline() == "box1 box3(box4)"
  screen.show(board([], [card("c1")]))
  expect screen.host.outline() == "box1 box3(box5)"
  expect screen.show(board([], [card("c1")])).is_empty()
  screen.show(board([], [box([], "c1")]))
  expect screen.host.outline() == "box1 box3(box6)"
}

test "asking gives the node that has the key now" {
  var screen = Screen.new()
  screen.show(board([card("c1")], []))
  expect screen.handle_of("c1") == screen.host.nodes[Handle(1)].children.first()
  expect screen.handle_of("c") is none and screen.handle_of("c11") is none
  expect screen.show(board([], [])) == [:destroy(Handle(3))]
  expect screen.handle_of("c1") is none

  screen.show(board([card("c1")], []))
  expect screen.handle_of("c1") == Handle(4)

  expect screen.show(board([global_node(:text, "c1")], []))
    == [:create(Handle(5), :text), :place(Handle(5), Handle(1), none), :destroy(Handle(4))]
  expect screen.handle_of("c1") == Handle(5)

  screen.clear()
  expect screen.handle_of("c1") is none
}

test "asking finds a node in a skipped subtree" {
  var screen = Screen.new()
  screen.show(node(:box, children: [card("outer", [box([card("inner")])])], version: 1))
  expect screen.show(node(:box, version: 1)).is_empty()
  expect screen.host.outline() == "box1(box2(box3(box4)))"
  expect screen.handle_of("outer") == Handle(2) and screen.handle_of("inner") == Handle(4)
}

test "a global node's properties and children are compared as usual" {
  var screen = Screen.new()
  screen.show(global_node(:box, "c1", [("size", "1")], [text("a"), text("b")]))
  expect screen.show(global_node(:box, "c1", [("size", "2")], [text("b"), card("c2")])) == [
    :set(Handle(1), "size", "2"),
    :create(Handle(4), :box),
    :place(Handle(4), Handle(1), none),
    :destroy(Handle(2)),
  ]
  expect screen.clear() == [:destroy(Handle(3)), :destroy(Handle(4)), :destroy(Handle(1))]
}

test "the order of commands only gives way while there are global keys" {
  var screen = Screen.new()
  screen.show(text("a"))
  expect screen.show(card("c1", [box([text()])])) == [
    :create(Handle(2), :box),
    :create(Handle(3), :box),
    :create(Handle(4), :text),
    :place(Handle(2), root, none),
    :place(Handle(4), Handle(3), none),
    :place(Handle(3), Handle(2), none),
    :destroy(Handle(1)),
  ]
  screen.show(text("b"))
  expect screen.show(text("c"))
    == [:destroy(Handle(5)), :create(Handle(6), :text), :place(Handle(6), root, none)]
}

test "a card moves to another column in one command, with what's in it" {
  var screen = Screen.new()
  c1 = card("c1", [text()])
  screen.show(board([c1], []))
  expect screen.host.outline() == "box1(box3(text4)) box2"
  expect screen.handle_of("c1") == Handle(3)
  expect screen.show(board([], [c1])) == [:place(Handle(3), Handle(2), none)]
  expect screen.handle_of("c1") == Handle(3)
  expect screen.show(board([c1], [])) == [:place(Handle(3), Handle(1), none)]
  expect screen.handle_of("c1") == Handle(3)
}

test "a card leaves before its column is destroyed" {
  var screen = Screen.new()
  screen.show(board([card("c1")], []))
  expect screen.show(box([card("c1")], "done"))
    == [:place(Handle(3), Handle(2), none), :destroy(Handle(1))]
}

test "a node can move into a new parent, and out again" {
  var screen = Screen.new()
  screen.show(card("v"))
  expect screen.show(box([card("v")]))
    == [:create(Handle(2), :box), :place(Handle(1), Handle(2), none), :place(Handle(2), root, none)]
  expect screen.show(card("v")) == [:place(Handle(1), root, none), :destroy(Handle(2))]
}

test "a card that moves is compared if its version has changed" {
  var screen = Screen.new()
  screen.show(board([card("c1", [label("1")], 7)], []))
  expect screen.show(board([], [card("c1", [label("2")], 8)]))
    == [:set(Handle(4), "text", "2"), :place(Handle(3), Handle(2), none)]
}

test "a card that moves is skipped if its version hasn't changed" {
  var screen = Screen.new()
  screen.show(board([card("c1", [label("1")], 7)], []))
  expect screen.show(board([], [card("c1", [label("2")], 7)]))
    == [:place(Handle(3), Handle(2), none)]
  expect screen.host.nodes[Handle(4)].props["text"] == "1"
}

test "a card is skipped even if a node above it moves to another fragment" {
  var screen = Screen.new()
  screen.show(fragment([box([label("1"), card("c1", [label("1")], 7)], "list")], "open"))
  expect screen.show(fragment([box([label("2"), card("c1", [label("2")], 7)], "list")], "done"))
    == [:set(Handle(2), "text", "2")]
}

test "what's inside a card that moves is skipped by its own version" {
  var screen = Screen.new()
  screen.show(board([card("c1", [label("1"), fragment([label("1")], version: 7)])], []))
  expect screen.show(board([], [card("c1", [label("2"), fragment([label("2")], version: 7)])]))
    == [:set(Handle(4), "text", "2"), :place(Handle(3), Handle(2), none)]
}

test "a repeat doesn't take a node from a skipped subtree" {
  var screen = Screen.new()
  done = node(:box, children: [card("c1")], key: "done", version: 3)
  screen.show(fragment([box([], "todo"), done]))
  expect screen.show(fragment([box([card("c1")], "todo"), done]))
    == [:create(Handle(4), :box), :place(Handle(4), Handle(1), none)]
  expect screen.handle_of("c1") == Handle(3)
  expect screen.show(fragment([box([], "todo"), done])) == [:destroy(Handle(4))]
  expect screen.handle_of("c1") == Handle(3)
}

test "a drag preview with a key of its own leaves the card its node" {
  var screen = Screen.new()
  screen.show(board([], []))
  screen.show(board([card("c1")], []))
  moved = board([], [card("c1")])
  expect screen.show(fragment([card("preview"), moved])) == [
    :create(Handle(4), :box),
    :place(Handle(3), Handle(2), none),
    :place(Handle(4), root, Handle(1)),
  ]
  expect screen.handle_of("c1") == Handle(3)
  expect screen.show(moved) == [:destroy(Handle(4))]
}

test "of several nodes with one key, the oldest is asked for, and only it changes parent" {
  var screen = Screen.new()
  screen.show(board([card("c1"), card("c1")], []))
  expect screen.host.outline() == "box1(box3 box4) box2"
  screen.show(board([], [card("c1"), card("c1")]))
  expect screen.host.outline() == "box1 box2(box3 box5)"
  screen.show(board([card("c1")], [card("c1"), card("c1")]))
  expect screen.host.outline() == "box1(box6) box2(box3 box5)"
  expect screen.handle_of("c1") == Handle(3)
  screen.show(board([card("c1")], []))
  expect screen.handle_of("c1") == Handle(6)
  expect screen.show(board([], [card("c1")])) == [:place(Handle(6), Handle(2), none)]
}

test "a node can swap places with its parent" {
  var screen = Screen.new()
  screen.show(card("a", [card("b")]))
  expect screen.show(card("b", [card("a")]))
    == [:place(Handle(2), root, none), :place(Handle(1), Handle(2), none)]
}

test "a node leaves before the global nodes around it are destroyed" {
  var screen = Screen.new()
  screen.show(card("a", [card("b", [box([card("c")])], 1)], 1))
  expect screen.show(card("c")) == [
    :place(Handle(4), root, none),
    :destroy(Handle(3)),
    :destroy(Handle(2)),
    :destroy(Handle(1)),
  ]
  expect screen.handle_of("b") is none
}

test "a node leaves its parent even if that's skipped, and is replaced there" {
  var screen = Screen.new()
  b = card("b", [label("1")])
  screen.show(board([], [card("a", [card("inner", [text(), b, label("2")], 1)], 1)]))
  expect screen.host.outline() == "box1 box2(box3(box4(text5 box7(label8) label6)))"

  // The skipped card is given with nothing in it, to show that it isn't looked into.
  screen.show(board([card("b"), card("a", [], 1)], []))
  expect screen.host.outline() == "box1(box7 box3(box4(text5 box9(label10) label6))) box2"
  expect screen.host.nodes[Handle(10)].props["text"] == "1"
  expect screen.handle_of("b") == Handle(7)
}

test "a node stays in a parent that moves, if that's described before the repeat" {
  var screen = Screen.new()
  a = card("a", [card("b")], 1)
  screen.show(board([], [a]))
  screen.show(board([a, card("b")], []))
  expect screen.host.outline() == "box1(box3(box4) box5) box2"
}

test "no node moves to make way for one that's replaced" {
  var screen = Screen.new()
  is_skipped = each(false, true)
  b = if is_skipped { fragment([card("b")], version: 1) } else { card("b") }
  (first, second) = each(([text(), b], [b, text()]), ([b, text()], [text(), b]))
  screen.show(box([card("a", first)]))
  commands = screen.show(fragment([card("b"), card("a", second)]))

  // Those are for a, b and the new b.
  expect commands.count(command => command is :place(_, _, _)) == 3
}

test "a card is placed before the node that replaces one which it has lost" {
  a = card("a", [card("b")], each(none, 1))
  var screen = Screen.new()
  screen.show(board([a], []))
  expect screen.show(board([], [card("b"), a])) == [
    :create(Handle(5), :box),
    :place(Handle(4), Handle(2), none),
    :place(Handle(3), Handle(2), none),
    :place(Handle(5), Handle(3), none),
  ]
}

test "so is a card that moves into the node which it has lost" {
  a = card("a", [card("b"), text()], each(none, 1))
  var screen = Screen.new()
  screen.show(a)
  expect screen.host.outline() == "box1(box3 text2)"
  expect screen.show(card("b", [a])) == [
    :create(Handle(4), :box),
    :place(Handle(3), root, none),
    :place(Handle(1), Handle(3), none),
    :place(Handle(4), Handle(1), Handle(2)),
  ]
}
