import random { Rng }
import reconciler { Handle, fragment, node, root }
import ./host { Commands, Kind, Screen }
import ./sketch { Sketch, drawn_kinds }
import ./widgets { Views, board, box, card, input, label }

// The commands that take a new screen from `start` to `next`, and those that take it back.
fn there_and_back(start: Views, next: Views, key: Text? = none) -> List<Commands> {
  var form = Screen.showing(fragment(start, key))
  [form.show(fragment(next, key)), form.show(fragment(start, key))]
}

test "wrapping the first of two inputs, or unwrapping it, takes no command" {
  (user, password) = (input("user"), input("password"))
  expect there_and_back([user, password], [fragment([user]), password], each(none, "row"))
    == [[], []]
}

test "a label can come and go with the wrapper" {
  (user, password) = (input("user"), input("password"))
  expect there_and_back([user, password], [fragment([user, label("required")]), password]) == [
    [
      :create(Handle(3), :label),
      :set(Handle(3), "text", "required"),
      :place(Handle(3), root, Handle(2)),
    ],
    [:destroy(Handle(3))],
  ]
}

test "several inputs can be wrapped, or none, or one that's beside a fragment" {
  (user, password, code) = (input("user"), input("password"), input("code"))
  apart: Views = [fragment([user]), fragment([password])]
  expect there_and_back([user, password, code], [fragment([user, password]), code]) == [[], []]
  expect there_and_back([user, fragment([password])], apart) == [[], []]
  expect there_and_back(apart, [fragment([])] + apart) == [[], []]
}

test "an input that comes with a wrapped label doesn't take another's node" {
  (title, rest) = (label("Sign in"), fragment([input("password")]))
  expect there_and_back([title, rest], [fragment([title, input("user")]), rest]) == [
    [
      :create(Handle(3), :input),
      :set(Handle(3), "name", "user"),
      :place(Handle(3), root, Handle(2)),
    ],
    [:destroy(Handle(3))],
  ]
}

test "if no fragment comes or goes, an input keeps its node while others come and go around it" {
  (user, password, code) = (input("user"), input("password"), input("code"))
  start: Views = [fragment([user]), password, fragment([])]
  expect there_and_back(start, [fragment([]), password, fragment([code])])[0]
    == [:set(Handle(1), "name", "code"), :place(Handle(1), root, none)]
}

test "a fragment that goes along with its input leaves the next input alone" {
  (user, password) = (input("user"), input("password"))
  expect there_and_back([fragment([user]), password], [password])[0] == [:destroy(Handle(1))]
}

test "a neighbor that stays in its fragment is still skipped, and a wrapped view is compared" {
  (user, password) = (input("user", 1), input("password", 2))
  next: Views = [fragment([node(:input, version: 1)]), node(:input, version: 2)]
  expect there_and_back([user, password], next)[0] == [:set(Handle(1), "name", none)]
}

test "one keyed row can be wrapped while another is unwrapped" {
  plain: Views = [input("user"), input("password")]
  wrapped: Views = [fragment([input("user")]), input("password")]
  start: Views = [fragment(wrapped, "ann"), fragment(plain, "bo")]
  expect there_and_back(start, [fragment(plain, "ann"), fragment(wrapped, "bo")]) == [[], []]
}

test "a row can be wrapped while an input is wrapped in another row with the same key" {
  (user, second) = (input("user"), fragment([input("password")], "row"))
  start: Views = [fragment([label("Name"), user], "row"), second]
  next: Views = [fragment([label("Name"), fragment([user])], "row"), fragment([second])]
  expect there_and_back(start, next) == [[], []]
}

test "a fragment can come and go with a label, before two inputs that are each in a fragment" {
  apart: Views = [fragment([input("user")]), fragment([input("password")])]
  expect there_and_back(apart, [fragment([label("Sign-in")])] + apart) == [
    [
      :create(Handle(3), :label),
      :set(Handle(3), "text", "Sign-in"),
      :place(Handle(3), root, Handle(1)),
    ],
    [:destroy(Handle(3))],
  ]
}

test "what's in a box is still skipped when the next box is wrapped" {
  start: Views = [box([label("old", 1)]), box([])]
  expect there_and_back(start, [box([label("new", 1)]), fragment([box([])])])[0].is_empty()
}

test "a report follows an input that's wrapped" {
  (user, password) = (input("user"), input("password"))
  var form = Screen.showing(fragment([user, password]))
  form.report(Handle(1), "name", "x")
  expect form.show(fragment([fragment([user]), password])) == [:set(Handle(1), "name", "user")]
}

test "an input can be wrapped in a card that moves" {
  (user, password) = (input("user"), input("password"))
  var form = Screen.showing(board([], []))
  form.show(board([card("c1", [user, password])], []))
  expect form.show(board([], [card("c1", [fragment([user]), password])]))
    == [:place(Handle(3), Handle(2), none)]
}

// README.md warns of this.
test "if a fragment goes with its input while another input comes, that's an unwrapping" {
  (user, password, code) = (input("user"), input("password"), input("code"))
  expect there_and_back([fragment([user]), password], [password, code])[0]
    == [:set(Handle(1), "name", "password"), :set(Handle(2), "name", "code")]
}

// README.md warns of this.
test "if another input comes with the wrapper, the inputs are matched within their fragments" {
  (user, password, code) = (input("user"), input("password"), input("code"))
  commands = there_and_back([user, password], [fragment([user, code]), password])[0]
  expect commands.has(:set(Handle(1), "name", "password"))
}

fn bare(kind: Kind?, take children: List<Sketch> = []) -> Sketch {
  Sketch { kind, key: none, is_versioned: false, props: Map(), children }
}

// Draws a tree that's dense in unkeyed fragments and in nodes that are alike. Each view has an id.
fn draw_form(edit rng: Rng, depth: Int) -> Sketch {
  var sketch = bare(drawn_kinds.get(rng.below(if depth == 0 { 3 } else { 5 })))
  sketch.props["id"] = "{rng.below(1 << 60)}"
  sketch.is_versioned = rng.chance(0.3)
  if rng.chance(0.15) { sketch.key = "same" }
  if rng.chance(0.1) { sketch.global_key = "same" }
  if depth > 0 {
    sketch.children = List.filled_by(rng.below(6), _ => draw_form(edit rng, rng.below(depth)))
  }

  sketch
}

fn draw_screen(edit rng: Rng) -> Sketch {
  bare(none, List.filled_by(5, _ => draw_form(edit rng, rng.below(4))))
}

// Changes the children of some view in it.
fn Sketch.change_a_list(edit self, edit rng: Rng, change: fn(edit List<Sketch>, edit Rng)) {
  if @children.is_empty() or rng.chance(0.6) { return change(edit @children, edit rng) }
  @children[rng.below(@children.size)].change_a_list(edit rng, change)
}

// Wraps any number of neighbors, even none, and returns where the wrapper is.
fn wrap_some(edit siblings: List<Sketch>, edit rng: Rng) -> ignorable Int {
  start = rng.below(siblings.size + 1)
  end = start + rng.below(siblings.size - start + 1)
  wrapper = bare(none, copy siblings[start..end])
  siblings.remove_range(start, end)
  siblings.insert(start, wrapper)
  start
}

fn handles_by_id(screen: Screen) -> Map<Text, Handle> {
  Map.of_pairs(screen.host.nodes.filter_map((handle, shown) => (try shown.props.get("id"), handle)))
}

// Shows `start`, `next` and `start` again, and expects each node of `start` that has an id to keep
// its handle. Returns how many commands the changes took.
fn expect_no_trades(start: Sketch, next: Sketch) -> ignorable Int {
  var screen = Screen.new(), versions = Map<Text, Int>(), count = 0
  screen.show(start.view(edit versions))
  handles = handles_by_id(screen)
  for sketch in [next, start] {
    count += screen.show(sketch.view(edit versions)).size
    now = handles_by_id(screen)
    expect handles.all((id, handle) => now[id] == handle)
  }

  count
}

test "wrapping any siblings, or unwrapping them, takes no command" (seed: u64) {
  set_time_limit(120s)
  var rng = random.new(seed)
  for _ in 0..20 {
    start = draw_screen(edit rng)
    var next = copy start
    for _ in 0..=rng.below(3) {
      next.change_a_list(edit rng, (siblings, dice) => wrap_some(edit siblings, edit dice))
    }

    expect expect_no_trades(start, next) == 0
  }
}

// The kinds of the unkeyed nodes that it holds, through unkeyed fragments.
fn Sketch.bare_kinds(self) -> List<Kind> {
  if @key is not none or @global() is not none { return [] }
  if @kind is some(kind) { [kind] } else { @children.flat_map(child => child.bare_kinds()) }
}

test "no node is traded if nodes of other kinds come and go with the wrapper" (seed: u64) {
  set_time_limit(120s)
  var rng = random.new(seed)
  for _ in 0..20 {
    start = draw_screen(edit rng)
    var next = copy start
    next.change_a_list(edit rng, (siblings, dice) => {
      at = wrap_some(edit siblings, edit dice)
      wrapped = siblings[at].bare_kinds()

      // Either they're like nodes outside the wrapper, or they're like none and go anywhere.
      if not wrapped.is_empty()
          and drawn_kinds.first_where(kind => not wrapped.has(kind)) is some(other) {
        edit inside = siblings[at].children
        for _ in 0..=dice.below(2) { inside.insert(dice.below(inside.size + 1), bare(other)) }
      } else {
        edit list = if dice.chance(0.5) { siblings[at].children } else { siblings }
        list.insert(dice.below(list.size + 1), Sketch { ..bare(:text), key: "new" })
      }
    })

    expect_no_trades(start, next)
  }
}

// A shared divider has no id, since it may be skipped with another's node.
test "no other node is traded if a versioned view is used several times" (seed: u64) {
  set_time_limit(120s)
  divider = Sketch { ..each(bare(:text), bare(none, [bare(:text)])), is_versioned: true }
  var rng = random.new(seed)
  for _ in 0..10 {
    var start = draw_screen(edit rng)
    for _ in 0..6 {
      start.change_a_list(
        edit rng,
        (siblings, dice) => siblings.insert(dice.below(siblings.size + 1), divider),
      )
    }

    var next = copy start
    next.change_a_list(edit rng, (siblings, dice) => wrap_some(edit siblings, edit dice))
    expect_no_trades(start, next)
  }
}
