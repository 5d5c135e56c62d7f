import reconciler { View, fragment }
import ./host { Kind, Screen }
import ./widgets { box, text }

test "fragments create no nodes, even at the top" {
  var screen = Screen.new()
  expect screen.show(fragment([fragment([])])).is_empty()
  screen.show(fragment([text(), fragment([box([fragment([text()])]), fragment([])]), text()]))
  expect screen.host.outline() == "text1 box2(text3) text4"
}

test "wrapping nodes in a fragment, or unwrapping them, needs no commands" {
  var screen = Screen.new()
  screen.show(box([text("a"), text()]))
  expect screen.show(box([fragment([text("a"), fragment([text()])])])).is_empty()
  expect screen.show(box([text("a"), text()])).is_empty()
}

test "a keyed node keeps its handle from one fragment to another" {
  var screen = Screen.new()
  screen.show(box([fragment([text("a"), text("b")], "open"), fragment([text("c")], "done")]))
  after = box([fragment([text("b")], "open"), fragment([text("c"), text("a")], "done")])
  expect screen.show(after).size == 1
  expect screen.host.outline() == "box1(text3 text4 text2)"
}

test "keyed fragments take their nodes along, though both use the same keys" {
  var screen = Screen.new()
  screen.show(box([fragment([text("1"), text()], "a"), fragment([text("1"), text()], "b")]))
  screen.show(box([fragment([text("1"), text()], "b"), fragment([text("1"), text()], "a")]))
  expect screen.host.outline() == "box1(text4 text5 text2 text3)"
}

test "a new row doesn't inherit a deleted row's unkeyed nodes" {
  var screen = Screen.new()
  screen.show(box([fragment([text(), fragment([text()], "body")], "ann")]))
  screen.show(box([fragment([text(), fragment([text()], "body")], "bo")]))
  expect screen.host.outline() == "box1(text4 text5)"
}

test "a keyed fragment takes its unkeyed nodes through fragments that have no keys" {
  var screen = Screen.new()
  row = fragment([text()], "row1")
  screen.show(box([fragment([fragment([row]), fragment([])], "open")]))
  expect screen.show(box([fragment([fragment([]), fragment([row])], "open")])).is_empty()
  expect screen.show(box([fragment([row], "open")])).is_empty()
}

// Each row gives its editor the same key.
fn rows(names: [Str]) -> View<Kind, Text> {
  fragment(names.map(name => fragment([text("editor")], name)))
}

test "rows keep their own editors when the banner above them and the first row go together" {
  var screen = Screen.new()
  screen.show(box([fragment([box([])]), rows(["ann", "bo", "cy"])]))
  expect screen.host.outline() == "box1(box2 text3 text4 text5)"
  screen.show(box([rows(["bo", "cy"])]))
  expect screen.host.outline() == "box1(text4 text5)"
}

test "a new row doesn't take the editor of a later row that's being wrapped" {
  var screen = Screen.new()
  screen.show(box([rows(["bo"])]))
  screen.show(box([fragment([rows(["ann", "bo"])])]))
  expect screen.host.outline() == "box1(text3 text2)"
}

test "new rows inherit in order the keyed nodes that no row takes back" {
  var screen = Screen.new()
  screen.show(box([rows(["ann", "bo", "cy", "di"])]))
  screen.show(box([fragment([rows(["ed", "ann", "flo"])])]))
  expect screen.host.outline() == "box1(text3 text2 text4)"
}

test "a fragment that moves to another keyed fragment only keeps its keyed nodes" {
  var screen = Screen.new()
  row = fragment([text(), text("title")], "row1")
  screen.show(box([fragment([row], "open"), fragment([], "done")]))
  expect screen.host.outline() == "box1(text2 text3)"
  screen.show(box([fragment([], "open"), fragment([row], "done")]))
  expect screen.host.outline() == "box1(text4 text3)"
}

// README.md warns of this.
test "rows that swap keyed fragments trade editors, unless those have keys of their own" {
  has_own_keys = each(true, false)
  ann = fragment([text(if has_own_keys { "ann/editor" } else { "editor" })], "ann")
  bo = fragment([text(if has_own_keys { "bo/editor" } else { "editor" })], "bo")
  var screen = Screen.new()
  screen.show(box([fragment([ann], "open"), fragment([bo], "done")]))
  screen.show(box([fragment([bo], "open"), fragment([ann], "done")]))
  expect screen.host.outline()
    == if has_own_keys { "box1(text3 text2)" } else { "box1(text2 text3)" }
}

test "an empty fragment holds a place, so that what fills it doesn't take a neighbor's node" {
  var screen = Screen.new()
  screen.show(box([fragment([]), text()]))
  screen.show(box([fragment([text()]), text()]))
  expect screen.host.outline() == "box1(text3 text2)"
}

test "what fills a place takes the node of a neighbor that's leaving, unless the place has a key" {
  key: Text? = each("place", none)
  var screen = Screen.new()
  screen.show(box([fragment([], key), text()]))
  screen.show(box([fragment([text()], key)]))
  expect screen.host.outline() == if key is none { "box1(text2)" } else { "box1(text3)" }
}
