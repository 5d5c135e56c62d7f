import reconciler { Handle, node, root }
import ./host { Screen, ScreenOf }
import ./widgets { box, text }

test "a new subtree is finished before it's placed" {
  var screen = Screen.new()
  expect screen.show(box([node(:text, [("size", "12")])])) == [
    :create(Handle(1), :box),
    :create(Handle(2), :text),
    :set(Handle(2), "size", "12"),
    :place(Handle(2), Handle(1), none),
    :place(Handle(1), root, none),
  ]
}

test "only the properties that differ are set, and a repeated name has its last value" {
  var screen = Screen.new()
  screen.show(node(:text, [("x", "1"), ("y", "2"), ("z", "3")]))
  expect screen.show(node(:text, [("y", "9"), ("x", "1"), ("y", "4")]))
    == [:set(Handle(1), "z", none), :set(Handle(1), "y", "4")]
}

test "a NaN is set each time, and a change from 0.0 to -0.0 isn't sent" {
  var screen = ScreenOf<F64>.new()
  nan = 0.0 / 0.0
  screen.show(node(:text, [("x", nan), ("y", 0.0)]))
  expect screen.show(node(:text, [("x", nan), ("y", -0.0)])) is [:set(_, "x", some(_))]
}

test "the children that are gone are destroyed before any is created" {
  var screen = Screen.new()
  screen.show(box([text("a")]))
  expect screen.show(box([text("b")]))
    == [:destroy(Handle(2)), :create(Handle(3), :text), :place(Handle(3), Handle(1), none)]
}

test "keyed nodes keep their handles, and a rotation is one move" {
  var screen = Screen.new()
  screen.show(box([text("a"), text("b"), text("c")]))
  expect screen.show(box([text("c"), text("a"), text("b")])).size == 1
  expect screen.host.outline() == "box1(text4 text2 text3)"
  expect screen.show(box([text("a"), text("b"), text("c")])).size == 1
  expect screen.host.outline() == "box1(text2 text3 text4)"
}

test "a node with no key keeps its handle when other sorts of sibling appear before it" {
  var screen = Screen.new()
  screen.show(box([text()]))
  screen.show(box([box([]), text(""), text()]))
  expect screen.host.outline() == "box1(box3 text4 text2)"
}

test "another key, kind or parent makes another node" {
  var screen = Screen.new()
  screen.show(text("a"))
  screen.show(text("b"))
  expect screen.host.outline() == "text2"
  screen.show(box([], "b"))
  expect screen.host.outline() == "box3"
  screen.show(box([box([], "b")]))
  expect screen.host.outline() == "box4(box5)"
}

test "repeated keys are matched in order" {
  var screen = Screen.new()
  screen.show(box([text("a"), text("a"), text("a"), text("b")]))
  screen.show(box([text("a"), text("b"), text("a")]))
  expect screen.host.outline() == "box1(text2 text5 text3)"
}

test "clearing destroys each node once, children first, and handles aren't used again" {
  var screen = Screen.new()
  screen.show(box([box([text()]), text()]))
  expect screen.clear()
    == [:destroy(Handle(3)), :destroy(Handle(2)), :destroy(Handle(4)), :destroy(Handle(1))]
  expect screen.clear().is_empty()
  screen.show(box([]))
  expect screen.host.outline() == "box5"
}
