import reconciler { Command, Handle, View, fragment, global_node, node, root }
import ./host { Kind, Screen, ScreenOf }
import ./widgets { board, card }

// An input that the user types into.
fn text_field(text: Text, version: Int? = none) -> View<Kind, Text> {
  node(:input, [("text", text)], version: version)
}

// The first node that a form creates.
const first = Handle(1)

fn set_text(handle: Handle, take text: Text) -> Command<Kind, Text> { :set(handle, "text", text) }

test "a change that's refused is undone, once" {
  var form = Screen.showing(text_field("12"))
  form.report(first, "text", "12a")
  expect form.show(text_field("12")) == [set_text(first, "12")]
  expect form.show(text_field("12")).is_empty()
}

test "a change that's accepted takes no command" {
  var form = Screen.showing(text_field("12"))
  form.report(first, "text", "123")
  expect form.show(text_field("123")).is_empty()
  expect form.show(text_field("12")) == [set_text(first, "12")]
}

test "the last report counts, and a third value takes one set" {
  var form = Screen.showing(text_field("12"))
  form.report(first, "text", "12a")
  form.report(first, "text", "12")
  expect form.show(text_field("12")).is_empty()
  form.report(first, "text", "1")
  expect form.show(text_field("7")) == [set_text(first, "7")]
}

test "a property that the host removed is set again, unless it's no longer described" {
  var form = Screen.showing(text_field("12"))
  form.report(first, "text", none)
  expect form.show(text_field("12")) == [set_text(first, "12")]
  form.report(first, "text", none)
  expect form.show(node(:input)).is_empty()
}

test "a property that the host added is removed" {
  boxes: View<Kind, Text> = fragment([node(:checkbox, key: "a"), node(:checkbox, key: "b")])
  var form = Screen.showing(boxes)
  form.report(Handle(2), "checked", "yes")
  expect form.show(boxes) == [:set(Handle(2), "checked", none)]
}

test "a report on a destroyed node, or on the root, is ignored" {
  var form = Screen.showing(text_field("12"))
  if each(false, true) { form.report(first, "text", "12") }
  form.show(node(:label))
  form.report(first, "text", "12a")
  form.report(root, "text", "12a")
  expect form.show(node(:label)).is_empty()
}

test "a report on a handle that's still to be given out is ignored" {
  var form = Screen.showing(text_field("12"))
  for handle in [2, 3, -1, Int.max_value()] { form.report(Handle(handle), "text", "34") }
  expect form.show(fragment([text_field("12"), text_field("34"), node(:label)]))
      .filter(command => command is :set(_, _, _))
    == [set_text(Handle(2), "34")]
}

test "a node that the update destroys isn't set first" {
  var form = Screen.showing(text_field("12"))
  form.report(first, "text", "12a")
  commands = if each(false, true) { form.clear() } else { form.show(fragment([])) }
  expect commands == [:destroy(first)]
}

test "a report follows its node to another parent" {
  c1 = card("c1", [text_field("12")], each(none, 1))
  var form = Screen.showing(board([c1], []))
  form.report(Handle(4), "text", "12a")
  expect form.show(board([], [c1]))
    == [set_text(Handle(4), "12"), :place(Handle(3), Handle(2), none)]
}

test "a global node's own property can be reported" {
  c1: View<Kind, Text> = global_node(:box, "c1", [("text", "12")])
  var form = Screen.showing(c1)
  form.report(first, "text", "12a")
  expect form.show(c1) == [set_text(first, "12")]
}

test "a change in a skipped subtree is undone, without looking into the view" {
  var form = Screen.showing(fragment([text_field("12")], version: 1))
  form.report(first, "text", "12a")
  expect form.show(fragment([text_field("99")], version: 1)) == [set_text(first, "12")]
  expect form.show(fragment([text_field("99")], version: 1)).is_empty()
}

test "a change is undone to what was described last, even if that took no command" {
  var form = Screen.showing(text_field("12", 1))
  form.report(first, "text", "123")
  expect form.show(text_field("123", 2)).is_empty()
  form.report(first, "text", "123a")
  expect form.show(text_field("123", 2)) == [set_text(first, "123")]
}

test "a removal that's added comes first, and another set comes where it's described" {
  var form =
    Screen.showing(node(:input, [("text", "12"), ("size", "2"), ("hint", "age"), ("caret", "0")]))
  form.report(first, "caret", "3")
  form.report(first, "text", "12a")
  form.report(first, "style", "red")
  expect form.show(node(:input, [("text", "12"), ("size", "3"), ("caret", "0")], [node(:label)]))
    == [
      :set(first, "style", none),
      :set(first, "hint", none),
      set_text(first, "12"),
      :set(first, "size", "3"),
      :set(first, "caret", "0"),
      :create(Handle(2), :label),
      :place(Handle(2), first, none),
    ]
}

test "a reported value that's none isn't mistaken for a removal" {
  blank: View<Kind, Int?> = node(:input, [("number", none)])
  var form = ScreenOf<Int?>.showing(blank)
  form.report(first, "number", some(none))
  expect form.show(blank).is_empty()
  form.report(first, "number", none)
  expect form.show(blank) is [:set(_, "number", some(none))]
}

// The host moves the caret whenever the text is set, so the text is described first.
fn field_with_caret(text: Text, caret: Text, version: Int? = none) -> View<Kind, Text> {
  node(:input, [("text", text), ("caret", caret)], version: version)
}

test "a refused change is undone before a property that's described after it" {
  var form = Screen.showing(field_with_caret("12", "2"))
  form.report(first, "text", "a12")
  expect form.show(field_with_caret("12", "0"))
    == [set_text(first, "12"), :set(first, "caret", "0")]
}

test "a skipped node is put right in the order that it had when it was last compared" {
  var form = Screen.showing(node(:input, [("caret", "0")], version: 1))
  if each(false, true) { form.report(first, "caret", "0") }
  form.show(field_with_caret("12", "0", 2))
  form.report(first, "caret", "1")
  form.report(first, "text", "a12")
  expect form.show(field_with_caret("12", "0", 2))
    == [set_text(first, "12"), :set(first, "caret", "0")]
}

test "a new order counts though no value changes, in a global node or once that's gone" {
  is_in_card = each(false, true)
  before: View<Kind, Text> = node(:input, [("caret", "0"), ("text", "12")])
  views = [before, field_with_caret("12", "0")].map(view => {
    if is_in_card { card("c1", [view]) } else { view }
  })

  var form = Screen.showing(card("c1", [node(:label)]))
  form.show(views[0])
  field = Handle(3)
  form.report(field, "caret", "1")
  form.report(field, "text", "a12")
  expect form.show(views[1]) == [set_text(field, "12"), :set(field, "caret", "0")]
}
