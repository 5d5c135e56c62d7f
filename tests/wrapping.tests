import random
import reconciler { Handle, fragment, node, root }
import ./host { Commands, Screen }
import ./sketch { Sketch, bare, draw_screen, wrap_some, wrap_with_others }
import ./widgets { Views, board, box, card, input, label }

// The commands that take a new screen from `start` to `next`, and those that take it back.
fn there_and_back(start: Views, next: Views, key: Text? = none) -> List<Commands> {
  var form = Screen.showing(fragment(start, key))
  [form.show(fragment(next, key)), form.show(fragment(start, key))]
}

test "wrapping the first of two inputs, or unwrapping it, takes no command" {
  (user, password) = (input("user"), input("password"))
  expect there_and_back([user, password], [fragment([user]), password], each(none, "row"))
    == [[], []]
}

test "a label can come and go with the wrapper" {
  (user, password) = (input("user"), input("password"))
  expect there_and_back([user, password], [fragment([user, label("required")]), password]) == [
    [
      :create(Handle(3), :label),
      :set(Handle(3), "text", "required"),
      :place(Handle(3), root, Handle(2)),
    ],
    [:destroy(Handle(3))],
  ]
}

test "several inputs can be wrapped, or none, or one that's beside a fragment" {
  (user, password, code) = (input("user"), input("password"), input("code"))
  apart: Views = [fragment([user]), fragment([password])]
  expect there_and_back([user, password, code], [fragment([user, password]), code]) == [[], []]
  expect there_and_back([user, fragment([password])], apart) == [[], []]
  expect there_and_back(apart, [fragment([])] + apart) == [[], []]
}

test "an input that comes with a wrapped label doesn't take another's node" {
  (title, rest) = (label("Sign in"), fragment([input("password")]))
  expect there_and_back([title, rest], [fragment([title, input("user")]), rest]) == [
    [
      :create(Handle(3), :input),
      :set(Handle(3), "name", "user"),
      :place(Handle(3), root, Handle(2)),
    ],
    [:destroy(Handle(3))],
  ]
}

test "if no fragment comes or goes, an input keeps its node while others come and go around it" {
  (user, password, code) = (input("user"), input("password"), input("code"))
  start: Views = [fragment([user]), password, fragment([])]
  expect there_and_back(start, [fragment([]), password, fragment([code])])[0]
    == [:set(Handle(1), "name", "code"), :place(Handle(1), root, none)]
}

test "a fragment that goes along with its input leaves the next input alone" {
  (user, password) = (input("user"), input("password"))
  expect there_and_back([fragment([user]), password], [password])[0] == [:destroy(Handle(1))]
}

test "a neighbor that stays in its fragment is still skipped, and a wrapped view is compared" {
  (user, password) = (input("user", 1), input("password", 2))
  next: Views = [fragment([node(:input, version: 1)]), node(:input, version: 2)]
  expect there_and_back([user, password], next)[0] == [:set(Handle(1), "name", none)]
}

test "one keyed row can be wrapped while another is unwrapped" {
  plain: Views = [input("user"), input("password")]
  wrapped: Views = [fragment([input("user")]), input("password")]
  start: Views = [fragment(wrapped, "ann"), fragment(plain, "bo")]
  expect there_and_back(start, [fragment(plain, "ann"), fragment(wrapped, "bo")]) == [[], []]
}

test "a row can be wrapped while an input is wrapped in another row with the same key" {
  (user, second) = (input("user"), fragment([input("password")], "row"))
  start: Views = [fragment([label("Name"), user], "row"), second]
  next: Views = [fragment([label("Name"), fragment([user])], "row"), fragment([second])]
  expect there_and_back(start, next) == [[], []]
}

test "a fragment can come and go with a label, before two inputs that are each in a fragment" {
  apart: Views = [fragment([input("user")]), fragment([input("password")])]
  expect there_and_back(apart, [fragment([label("Sign-in")])] + apart) == [
    [
      :create(Handle(3), :label),
      :set(Handle(3), "text", "Sign-in"),
      :place(Handle(3), root, Handle(1)),
    ],
    [:destroy(Handle(3))],
  ]
}

test "what's in a box is still skipped when the next box is wrapped" {
  start: Views = [box([label("old", 1)]), box([])]
  expect there_and_back(start, [box([label("new", 1)]), fragment([box([])])])[0].is_empty()
}

test "a report follows an input that's wrapped" {
  (user, password) = (input("user"), input("password"))
  var form = Screen.showing(fragment([user, password]))
  form.report(Handle(1), "name", "x")
  expect form.show(fragment([fragment([user]), password])) == [:set(Handle(1), "name", "user")]
}

test "an input can be wrapped in a card that moves" {
  (user, password) = (input("user"), input("password"))
  var form = Screen.showing(board([], []))
  form.show(board([card("c1", [user, password])], []))
  expect form.show(board([], [card("c1", [fragment([user]), password])]))
    == [:place(Handle(3), Handle(2), none)]
}

// README.md warns of this.
test "if a fragment goes with its input while another input comes, that's an unwrapping" {
  (user, password, code) = (input("user"), input("password"), input("code"))
  expect there_and_back([fragment([user]), password], [password, code])[0]
    == [:set(Handle(1), "name", "password"), :set(Handle(2), "name", "code")]
}

// README.md warns of this.
test "if another input comes with the wrapper, the inputs are matched within their fragments" {
  (user, password, code) = (input("user"), input("password"), input("code"))
  commands = there_and_back([user, password], [fragment([user, code]), password])[0]
  expect commands.has(:set(Handle(1), "name", "password"))
}

fn handles_by_id(screen: Screen) -> Map<Text, Handle> {
  Map.of_pairs(screen.host.nodes.filter_map((handle, shown) => (try shown.props.get("id"), handle)))
}

// Shows `start`, `next` and `start` again, and expects each node of `start` that has an id to keep
// its handle. Returns how many commands the changes took.
fn expect_no_trades(start: Sketch, next: Sketch) -> ignorable Int {
  var screen = Screen.new(), versions = Map<Text, Int>(), count = 0
  screen.show(start.view(edit versions))
  handles = handles_by_id(screen)
  for sketch in [next, start] {
    count += screen.show(sketch.view(edit versions)).size
    now = handles_by_id(screen)
    expect handles.all((id, handle) => now[id] == handle)
  }

  count
}

test "wrapping any siblings, or unwrapping them, takes no command" (seed: u64) {
  set_time_limit(120s)
  var rng = random.new(seed)
  for _ in 0..20 {
    start = draw_screen(edit rng)
    var next = copy start
    for _ in 0..=rng.below(3) {
      next.change_a_list(edit rng, (siblings, dice) => wrap_some(edit siblings, edit dice))
    }

    expect expect_no_trades(start, next) == 0
  }
}

test "no node is traded if nodes of other kinds come and go with the wrapper" (seed: u64) {
  set_time_limit(120s)
  var rng = random.new(seed)
  for _ in 0..20 {
    start = draw_screen(edit rng)
    var next = copy start
    next.change_a_list(edit rng, (siblings, dice) => wrap_with_others(edit siblings, edit dice))
    expect_no_trades(start, next)
  }
}

// A shared divider has no id, since it may be skipped with another's node.
test "no other node is traded if a versioned view is used several times" (seed: u64) {
  set_time_limit(120s)
  divider = Sketch { ..each(bare(:text), bare(none, [bare(:text)])), is_versioned: true }
  var rng = random.new(seed)
  for _ in 0..10 {
    var start = draw_screen(edit rng)
    for _ in 0..6 {
      start.change_a_list(
        edit rng,
        (siblings, dice) => siblings.insert(dice.below(siblings.size + 1), divider),
      )
    }

    var next = copy start
    next.change_a_list(edit rng, (siblings, dice) => wrap_some(edit siblings, edit dice))
    expect_no_trades(start, next)
  }
}
