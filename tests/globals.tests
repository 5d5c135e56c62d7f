import reconciler { View, fragment, global_node }
import ./host { Kind, Screen, box }

type Views = List<View<Kind, Int>>

fn card(key: Text, children: Views = [], version: Int? = none) -> View<Kind, Int> {
  global_node(:box, key, children: children, version: version)
}

// Two columns, side by side.
fn board(todo: Views, done: Views) -> View<Kind, Int> {
  fragment([box(todo, "todo"), box(done, "done")])
}

test "a global key never matches an ordinary key" {
  var screen = Screen.new()
  screen.show(board([box([], "c1")], []))
  screen.show(board([], [box([], "c1")]))
  expect screen.host.outline() == "box1 box3(box4)"
  screen.show(board([], [card("c1")]))
  expect screen.host.outline() == "box1 box3(box5)"
  expect screen.show(board([], [card("c1")])).is_empty()
  screen.show(board([], [box([], "c1")]))
  expect screen.host.outline() == "box1 box3(box6)"
}
