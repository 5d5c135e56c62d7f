// Random trees that change a little at a time, as screens do. All the drawing is in this file.
import random { Rng }
import reconciler { View, fragment, global_node, node }
import ./host { Kind }

// A description that tests can read and edit. A fragment has no kind.
pub data Sketch {
  kind: Kind?,
  key: Text?,
  // A node uses this in place of `key`, and a fragment ignores it.
  global_key: Text? = none,
  is_versioned: Bool,
  // The item's own count of its changes. It's none until `count_revisions` starts it.
  revision: Int? = none,
  props: Map<Text, Text>,
  children: List<Sketch>,
}

pub fn Sketch.global(self) -> Text? {
  if @kind is none { none } else { @global_key }
}

// Lists the nodes in it that have global keys, itself included.
pub fn Sketch.globals(self) -> List<Sketch> {
  inside = @children.flat_map(child => child.globals())
  if @global() is none { inside } else { [self] + inside }
}

fn Sketch.size(self) -> Int { 1 + @children.sum(child => child.size()) }

// Drawing a tree.

// There are only two, so that many siblings are alike.
const drawn_kinds: List<Kind> = [:box, :text]

pub fn Sketch.draw(edit rng: Rng, depth: Int) -> Sketch {
  count = if depth == 0 { 0 } else { rng.below(6) }
  Sketch {
    kind: drawn_kinds.get(rng.below(4)),
    key: draw_key(edit rng),
    is_versioned: rng.chance(0.4),
    props: draw_props(edit rng),
    children: List.filled_by(count, _ => Sketch.draw(edit rng, depth - 1)),
  }
}

// There are few keys, so that they often repeat.
fn draw_key(edit rng: Rng) -> Text? {
  if rng.chance(0.6) { "{rng.below(5)}" } else { none }
}

fn draw_props(edit rng: Rng) -> Map<Text, Text> {
  var props = Map<Text, Text>()
  for _ in 0..rng.below(4) { props["p{rng.below(3)}"] = "{rng.below(2)}" }
  props
}

pub fn bare(kind: Kind?, take children: List<Sketch> = []) -> Sketch {
  Sketch { kind, key: none, is_versioned: false, props: Map(), children }
}

// Draws a tree that's dense in unkeyed fragments and in nodes that are alike. Each view has an id.
fn draw_form(edit rng: Rng, depth: Int) -> Sketch {
  var sketch = bare(drawn_kinds.get(rng.below(if depth == 0 { 3 } else { 5 })))
  sketch.props["id"] = "{rng.below(1 << 60)}"
  sketch.is_versioned = rng.chance(0.3)
  if rng.chance(0.15) { sketch.key = "same" }
  if rng.chance(0.1) { sketch.global_key = "same" }
  if depth > 0 {
    sketch.children = List.filled_by(rng.below(6), _ => draw_form(edit rng, rng.below(depth)))
  }

  sketch
}

pub fn draw_screen(edit rng: Rng) -> Sketch {
  bare(none, List.filled_by(5, _ => draw_form(edit rng, rng.below(4))))
}

// Draws a global node in which about half of the views have global keys of their own.
pub fn draw_card(edit rng: Rng) -> Sketch {
  var card = Sketch { ..Sketch.draw(edit rng, 2), kind: :box, global_key: "card" }
  card.add_global_keys(edit rng, 1_000_000)
  card
}

// Changing it.

// Makes one change somewhere in the tree. What's cut goes to the clipboard, to turn up elsewhere.
pub fn Sketch.change(edit self, edit rng: Rng, edit clipboard: List<Sketch>) {
  if edit @revision is some(count) { count += 1 }
  size = @children.size
  if size > 0 and rng.chance(0.6) {
    return @children[rng.below(size)].change(edit rng, edit clipboard)
  }

  match rng.below(10) {
    0 => @kind = drawn_kinds.get(rng.below(4))
    1 => @key = draw_key(edit rng)
    2 => @is_versioned = not @is_versioned
    3 => @props = draw_props(edit rng)
    4 => rng.shuffle(edit @children)
    5 => @children = [Sketch { ..Sketch.draw(edit rng, 0), kind: none, children: @children }]
    6 | 7 if size > 0 => clipboard.push(@children.remove(rng.below(size)))
    else => {
      added = clipboard.pop() else Sketch.draw(edit rng, 1)
      @children.insert(rng.below(size + 1), added)
    }
  }
}

// Gives global keys to about half of the views that have none, out of this many keys.
fn Sketch.add_global_keys(edit self, edit rng: Rng, key_count: Int) {
  if @global_key is none and rng.chance(0.5) { @global_key = "{rng.below(key_count)}" }
  for edit child in @children { child.add_global_keys(edit rng, key_count) }
}

// Takes a subtree from somewhere in the tree, or a copy of one, and puts it anywhere, or even
// around a part of what it was in.
fn Sketch.move_a_part(edit self, edit rng: Rng, can_copy: Bool) {
  part = @cut(edit rng, can_copy) else return
  @paste(part, edit rng)
}

fn Sketch.cut(edit self, edit rng: Rng, can_copy: Bool) -> Sketch? {
  if @children.is_empty() { return none }
  index = rng.below(@children.size)
  if rng.chance(0.6) and @children[index].cut(edit rng, can_copy) is some(part) { return part }
  if can_copy and rng.chance(0.5) { @children[index] } else { @children.remove(index) }
}

fn Sketch.paste(edit self, take part: Sketch, edit rng: Rng) {
  size = @children.size
  if size > 0 and rng.chance(0.5) { return @children[rng.below(size)].paste(part, edit rng) }
  if size > 0 and rng.chance(0.4) { part.paste(@children.remove(rng.below(size)), edit rng) }
  @children.insert(rng.below(@children.size + 1), part)
}

// With few global keys they're always repeated, and with many they hardly ever are, unless a part
// of the tree is copied.
pub data Mix { key_count: Int, can_copy: Bool }

pub fn any_mix() -> Mix {
  each(
    Mix { key_count: 4, can_copy: true },
    Mix { key_count: 1_000_000, can_copy: true },
    Mix { key_count: 1_000_000, can_copy: false },
  )
}

pub fn Mix.stir(self, edit sketch: Sketch, edit rng: Rng, edit clipboard: List<Sketch>) {
  if rng.chance(0.25) { sketch.add_global_keys(edit rng, @key_count) }
  for _ in 0..rng.below(3) { sketch.change(edit rng, edit clipboard) }

  // Each copy could nearly double the tree.
  for _ in 0..rng.below(5) {
    sketch.move_a_part(edit rng, @can_copy and sketch.size() < 120)
  }
}

// Returns a column that repeats most of the keys in a card, and then has the card, a little
// changed.
pub fn move_among_repeats(
  take card: Sketch,
  edit rng: Rng,
  edit clipboard: List<Sketch>,
) -> Sketch {
  var column = Sketch { ..Sketch.draw(edit rng, 0), kind: :box }
  for inner in card.globals()[1..] {
    if rng.chance(0.7) { column.children.push(Sketch { ..inner, children: [] }) }
  }

  rng.shuffle(edit column.children)
  for _ in 0..rng.below(4) { card.change(edit rng, edit clipboard) }
  if rng.chance(0.3) { rng.shuffle(edit card.children) }
  if not column.children.is_empty() and rng.chance(0.3) {
    column.children[rng.below(column.children.size)].children.push(card)
  } else {
    column.children.push(card)
  }

  column
}

// Changes the children of some view in it.
pub fn Sketch.change_a_list(edit self, edit rng: Rng, change: fn(edit List<Sketch>, edit Rng)) {
  if @children.is_empty() or rng.chance(0.6) { return change(edit @children, edit rng) }
  @children[rng.below(@children.size)].change_a_list(edit rng, change)
}

// Wraps any number of neighbors, even none, and returns where the wrapper is.
pub fn wrap_some(edit siblings: List<Sketch>, edit rng: Rng) -> ignorable Int {
  start = rng.below(siblings.size + 1)
  end = start + rng.below(siblings.size - start + 1)
  wrapper = bare(none, copy siblings[start..end])
  siblings.remove_range(start, end)
  siblings.insert(start, wrapper)
  start
}

// The same, but nodes of other kinds come with the wrapper.
pub fn wrap_with_others(edit siblings: List<Sketch>, edit rng: Rng) {
  at = wrap_some(edit siblings, edit rng)
  wrapped = siblings[at].bare_kinds()

  // Either they're like nodes outside the wrapper, or they're like none and go anywhere.
  if not wrapped.is_empty()
      and drawn_kinds.first_where(kind => not wrapped.has(kind)) is some(other) {
    edit inside = siblings[at].children
    for _ in 0..=rng.below(2) { inside.insert(rng.below(inside.size + 1), bare(other)) }
  } else {
    edit list = if rng.chance(0.5) { siblings[at].children } else { siblings }
    list.insert(rng.below(list.size + 1), Sketch { ..bare(:text), key: "new" })
  }
}

// The kinds of the unkeyed nodes that it holds, through unkeyed fragments.
fn Sketch.bare_kinds(self) -> List<Kind> {
  if @key is not none or @global() is not none { return [] }
  if @kind is some(kind) { [kind] } else { @children.flat_map(child => child.bare_kinds()) }
}

// Making its view, with versions of some sort.

// Each different content gets its own number from `versions`, so every version is honest.
pub fn Sketch.view(self, edit versions: Map<Text, Int>) -> View<Kind, Text> {
  version: Int? = if @is_versioned { versions.get_or_insert("{self}", versions.size) } else { none }
  @view_with(@children.map(child => child.view(edit versions)), version)
}

// Starts each new item's count at 0, so that many share a number. It then does the least that
// README.md asks, and only raises a count if an earlier item with the same path had that version
// and other content. `earlier` has this item's siblings in the last update, and their cousins
// whose parents had the same path. `globals` has all of that update's global nodes.
pub fn Sketch.count_revisions(edit self, earlier: [Sketch], globals: [Sketch]) {
  rivals = if @global() is none {
    earlier.filter(other => other.kind == @kind and other.key == @key and other.global() is none)
  } else {
    globals.filter(other => other.kind == @kind and other.global() == @global())
  }

  inside = rivals.flat_map(rival => rival.children)
  for edit child in @children { child.count_revisions(inside, globals) }

  @revision = @revision else 0
  while rivals.any(rival => rival.is_versioned and rival.revision == @revision and rival != self) {
    @revision = @revision.map(count => count + 1)
  }
}

pub fn Sketch.counted_view(self) -> View<Kind, Text> {
  version: Int? = if @is_versioned { @revision } else { none }
  @view_with(@children.map(child => child.counted_view()), version)
}

pub fn Sketch.unversioned_view(self) -> View<Kind, Text> {
  @view_with(@children.map(child => child.unversioned_view()), none)
}

// Breaks the rule on versions at every turn.
pub fn Sketch.careless_view(self, edit rng: Rng) -> View<Kind, Text> {
  version: Int? = if @is_versioned { rng.below(2) } else { none }
  @view_with(@children.map(child => child.careless_view(edit rng)), version)
}

fn Sketch.view_with(
  self,
  take children: List<View<Kind, Text>>,
  version: Int?,
) -> View<Kind, Text> {
  kind = @kind else return fragment(children, @key, version)
  if @global_key is some(key) {
    return global_node(kind, key, @props.into_list(), children, version)
  }

  node(kind, @props.into_list(), children, @key, version)
}
