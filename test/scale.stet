// Times updates of large trees, and panics if one takes the wrong number of commands, or too long.
import reconciler { Handle, Reconciler, View, fragment, global_node, node }

type Kind = list | row
type Screen = Reconciler<Kind, Int>
type Views = List<View<Kind, Int>>

fn row(id: Int) -> View<Kind, Int> { node(:row, [("id", id)], key: "{id}") }

// No update here needs half a second. One whose work grew with the square of the tree's size
// would need several seconds.
const time_limit = 2s

// Times some rounds of work, which count from 0. It stops as soon as they've taken too long.
fn time_rounds(name: Str, rounds: Size, work: fn(Int), limit: Duration = time_limit) {
  start = Clock.monotonic()
  for round in 0..rounds {
    work(round)
    if Clock.monotonic() - start > limit { panic("this took too long: {name}") }
  }

  Console.print("{name} in {Clock.monotonic() - start}")
}

fn show(edit screen: Screen, view: View<Kind, Int>, expected: Int) {
  if screen.update(view).size != expected { panic("an update took the wrong number of commands") }
}

fn measure(edit screen: Screen, name: Str, view: View<Kind, Int>, expected: Int) {
  time_rounds("{name.pad_end(24)} {expected} commands", 1, _ => show(edit screen, view, expected))
}

fn measure_wide(size: Size) {
  var screen = Screen.new(), rows = List.filled_by(size, row)
  measure(edit screen, "build", fragment(rows), 3 * size)
  measure(edit screen, "change nothing", fragment(rows), 0)
  rows.swap(1, size - 2)
  measure(edit screen, "swap two", fragment(rows), 2)
  rows.reverse()
  measure(edit screen, "reverse", fragment(rows), size - 1)
  kept = fragment(rows, key: "rows", version: 1)
  measure(edit screen, "change fragment", fragment([kept]), 0)
  measure(edit screen, "insert before skipped", fragment([row(-1), kept]), 3)
  measure(edit screen, "remove all", fragment([]), size + 1)
}

fn measure_deep(depth: Size) {
  var screen = Screen.new(), nodes = row(0), fragments = row(0)
  for level in 1..=depth {
    nodes = node(:list, children: [nodes])
    fragments = fragment([row(level), fragments], key: "rest")
  }

  measure(edit screen, "build deep nodes", nodes, 2 * depth + 3)
  measure(edit screen, "change nothing", nodes, 0)
  measure(edit screen, "remove all", fragment([]), depth + 1)
  measure(edit screen, "build deep fragments", fragments, 3 * depth + 3)
  measure(edit screen, "push all a level down", fragment([row(-1), fragments], key: "rest"), 3)
  measure(edit screen, "remove all", fragment([]), depth + 2)
}

// Keyed fragments and keyed nodes, one inside the other. Every view has a version.
fn alternating(depth: Size, fragment_key: Text) -> View<Kind, Int> {
  var view = row(0)
  for _ in 0..depth {
    inner = node(:list, children: [view], key: "list", version: 1)
    view = fragment([inner], key: fragment_key, version: 1)
  }

  view
}

// When the fragments' keys change, the node at each level moves to another fragment.
fn measure_alternating(depth: Size) {
  var screen = Screen.new()
  measure(edit screen, "build alternating", alternating(depth, "a"), 2 * depth + 3)
  measure(edit screen, "change every fragment", alternating(depth, "b"), 0)
  measure(edit screen, "change them back", alternating(depth, "a"), 0)
}

fn measure_wide_in_deep(size: Size, depth: Size) {
  var screen = Screen.new(), view = fragment(List.filled_by(size, row))
  for _ in 0..depth { view = fragment([view]) }
  measure(edit screen, "build wide in deep", view, 3 * size)
}

// Each row is a fragment that gives its node the same key, so the node would fit any row.
fn alike(ids: [Int]) -> View<Kind, Int> {
  fragment(ids.map(id => fragment([node(:row, [("id", id)], key: "editor")], key: "{id}")))
}

fn measure_alike(size: Size) {
  var screen = Screen.new()
  ids = List.filled_by(size, id => id)
  measure(edit screen, "build alike", alike(ids), 3 * size)
  measure(edit screen, "wrap and reverse", fragment([alike(ids.reversed())]), size - 1)
  measure(edit screen, "replace every row", fragment([alike(ids.map(id => id + size))]), size)
}

// The rows have no keys, so only their order tells them apart.
fn measure_wrapping(size: Size, depth: Size) {
  var screen = Screen.new()
  rows: Views = List.filled_by(size, id => node(:row, [("id", id)]))
  measure(edit screen, "build unkeyed", fragment(rows), 3 * size)
  measure(
    edit screen,
    "wrap the first half",
    fragment([fragment(rows[..size / 2])] + rows[size / 2..]),
    0,
  )
  measure(edit screen, "wrap each", fragment(rows.map(view => fragment([view]))), 0)
  measure(edit screen, "unwrap them all", fragment(rows), 0)

  var tower = fragment<Kind, Int>([])
  for view in rows[..depth] { tower = fragment([view, tower]) }
  _ = screen.clear()
  measure(edit screen, "build deep unkeyed", tower, 3 * depth)
  measure(edit screen, "wrap every level", fragment([tower]), 0)
  measure(edit screen, "unwrap every level", tower, 0)

  skipped = fragment(rows, version: 1)
  bare = fragment([skipped, rows[0], rows[1]])
  wrapped = fragment([skipped, fragment([rows[0]]), rows[1]])
  _ = screen.update(bare)
  time_rounds("10,000 updates that wrap beside what's skipped", 5_000, _ => {
    show(edit screen, wrapped, 0)
    show(edit screen, bare, 0)
  })
}

// If matching or placing looked inside what's skipped, these would take as long as many builds.
fn measure_skipping(size: Size) {
  rows = List.filled_by(size, row)
  skipped = fragment([fragment(rows, version: 1), node(:list, children: rows, version: 1)])
  var screen = Screen.new()
  measure(edit screen, "build what's skipped", fragment([skipped]), 6 * size + 2)
  time_rounds("10,000 updates that skip", 5_000, round => {
    // Each new row replaces the last.
    view = fragment([row(-1 - round), copy skipped])
    show(edit screen, view, if round == 0 { 3 } else { 4 })
    show(edit screen, view, 0)
  })
}

fn card(key: Text, children: Views = [], version: Int? = none) -> View<Kind, Int> {
  global_node(:row, key, children: children, version: version)
}

fn board(todo: Views, done: Views) -> View<Kind, Int> {
  fragment([node(:list, children: todo, key: "todo"), node(:list, children: done, key: "done")])
}

fn measure_moving(size: Size) {
  var screen = Screen.new()
  cards = List.filled_by(size, id => card("card {id}", [row(id)]))
  measure(edit screen, "build cards", board(cards, []), 5 * size + 4)
  measure(edit screen, "change nothing", board(cards, []), 0)
  measure(edit screen, "move every card", board([], cards), size)
  measure(edit screen, "move them back reversed", board(cards.reversed(), []), size)
  time_rounds("{size.with_commas()} handles asked for", size, id => {
    if screen.handle_of("card {id}") is none { panic("a card has no handle") }
  })

  measure(edit screen, "remove all", fragment([]), 2 * size + 2)
}

fn measure_repeats(size: Size) {
  var screen = Screen.new()
  cards = List.filled(size, card("same"))
  measure(edit screen, "build repeats", board(cards, []), 2 * size + 4)
  measure(edit screen, "move every repeat", board([], cards), 3 * size - 2)
}

// A deck moves, and loses every card to a repeat that's described before it.
fn measure_losses(size: Size, version: Int?) {
  var screen = Screen.new()
  cards = List.filled_by(size, id => card("{id}"))
  deck = card("deck", cards, version)
  measure(edit screen, "build a deck", board([deck], []), 2 * size + 6)
  measure(edit screen, "replace every card", board([], cards + [deck]), 3 * size + 1)
}

// Each card holds the one before it.
fn nested(ids: [Int]) -> View<Kind, Int> {
  var view = fragment<Kind, Int>([])
  for id in ids { view = card("{id}", [view]) }
  view
}

fn measure_deep_cards(depth: Size) {
  var screen = Screen.new()
  ids = List.filled_by(depth, id => id)
  measure(edit screen, "build deep cards", nested(ids), 2 * depth)
  measure(edit screen, "change nothing", nested(ids), 0)
  measure(edit screen, "turn them inside out", nested(ids.reversed()), depth)
  measure(edit screen, "remove all", fragment([]), depth)
}

// A skipped card full of cards goes from column to column. Every other time, it loses one of them
// to a repeat of its key.
fn measure_skipping_cards(size: Size) {
  cards = fragment(List.filled_by(size, id => card("{id}")), version: 1)
  deck = card("deck", [cards, card("joker")], 1)
  var screen = Screen.new()
  measure(edit screen, "build a deck", board([deck], []), 2 * size + 8)
  time_rounds("10,000 updates that move it", 5_000, _ => {
    show(edit screen, board([], [card("joker"), copy deck]), 4)
    show(edit screen, board([copy deck], []), 2)
  })
}

// Each keystroke is a report, and then an update that skips the whole screen and undoes it. The
// time includes the first report, which looks at every node.
fn measure_typing(name: Str, content: View<Kind, Int>) {
  view = fragment([content], version: 1)
  var screen = Screen.new()
  rows = screen.update(view).filter_map(command => {
    if command is :set(handle, _, _) { handle } else { none }
  })

  time_rounds("1,000 keystrokes in {name}", 1_000, stroke => {
    screen.report(rows[stroke * rows.size / 1_000], "id", -1)
    show(edit screen, view, 1)
  }, limit: 1s)
}

fn measure_reports(size: Size, depth: Size) {
  rows = fragment(List.filled_by(size, row))
  measure_typing("rows", rows)
  measure_typing("cards", fragment(List.filled_by(size, id => card("{id}", [row(id)]))))
  var tower = row(0)
  for _ in 0..depth { tower = node(:list, children: [tower]) }
  measure_typing("a deep tree", tower)

  var screen = Screen.new()
  screen.report(Handle(1), "id", 0)
  measure(edit screen, "build after a report", rows, 3 * size)
  for id in 1..=size { screen.report(Handle(id), "id", -1) }
  measure(edit screen, "undo a change in each", rows, size)
  measure(edit screen, "remove all", fragment([]), size)
}

// This is deeper than the 30,000 levels that README.md promises, which test/depth.sh checks. It's
// for timing: work that grew with the square of the depth takes nearly three times as long here, so
// it's likelier to go over the limit. It only fits on the stack with types as small as these.
const deep = 50_000

fn main() {
  measure_wide(100_000)
  measure_deep(deep)
  measure_alternating(20_000)
  measure_wide_in_deep(200_000, 30_000)
  measure_alike(100_000)
  measure_wrapping(100_000, 30_000)
  measure_skipping(100_000)
  measure_moving(100_000)
  measure_repeats(100_000)
  measure_losses(100_000, none)
  measure_losses(100_000, 1)
  measure_deep_cards(deep)
  measure_skipping_cards(100_000)
  measure_reports(100_000, deep)
}
