import reconciler { Command, Handle, Reconciler, View, fragment, node, root }

type Field = input | label
type Views = List<View<Field, Text>>

fn input(name: Text) -> View<Field, Text> { node(:input, [("name", name)]) }

fn label(text: Text) -> View<Field, Text> { node(:label, [("text", text)]) }

// The commands that take a new reconciler from `start` to `next`, and those that take it back.
fn there_and_back(
  start: Views,
  next: Views,
  key: Text? = none,
) -> List<List<Command<Field, Text>>> {
  var form = Reconciler<Field, Text>.new()
  _ = form.update(fragment(start, key))
  [form.update(fragment(next, key)), form.update(fragment(start, key))]
}

test "wrapping the first of two inputs, or unwrapping it, takes no command" {
  (user, password) = (input("user"), input("password"))
  expect there_and_back([user, password], [fragment([user]), password], each(none, "row"))
    == [[], []]
}

test "a label can come and go with the wrapper" {
  (user, password) = (input("user"), input("password"))
  expect there_and_back([user, password], [fragment([user, label("required")]), password]) == [
    [
      :create(Handle(3), :label),
      :set(Handle(3), "text", "required"),
      :place(Handle(3), root, Handle(2)),
    ],
    [:destroy(Handle(3))],
  ]
}

test "several inputs can be wrapped, or none, or one that's beside a fragment" {
  (user, password, code) = (input("user"), input("password"), input("code"))
  apart: Views = [fragment([user]), fragment([password])]
  expect there_and_back([user, password, code], [fragment([user, password]), code]) == [[], []]
  expect there_and_back([user, fragment([password])], apart) == [[], []]
  expect there_and_back(apart, [fragment([])] + apart) == [[], []]
}

test "an input that comes with a wrapped label doesn't take another's node" {
  (title, rest) = (label("Sign in"), fragment([input("password")]))
  expect there_and_back([title, rest], [fragment([title, input("user")]), rest]) == [
    [
      :create(Handle(3), :input),
      :set(Handle(3), "name", "user"),
      :place(Handle(3), root, Handle(2)),
    ],
    [:destroy(Handle(3))],
  ]
}

test "if no fragment comes or goes, an input keeps its node while others come and go around it" {
  (user, password, code) = (input("user"), input("password"), input("code"))
  start: Views = [fragment([user]), password, fragment([])]
  expect there_and_back(start, [fragment([]), password, fragment([code])])[0]
    == [:set(Handle(1), "name", "code"), :place(Handle(1), root, none)]
}

test "a fragment that goes along with its input leaves the next input alone" {
  (user, password) = (input("user"), input("password"))
  expect there_and_back([fragment([user]), password], [password])[0] == [:destroy(Handle(1))]
}
