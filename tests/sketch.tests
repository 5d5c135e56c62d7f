// Random trees that change a little at a time, as screens do.
import random { Rng }
import reconciler { View, fragment, global_node, node }
import ./host { Kind }

// A description that tests can read and edit. A fragment has no kind.
pub data Sketch {
  kind: Kind?,
  key: Text?,
  // A node uses this in place of `key`, and a fragment ignores it.
  global_key: Text? = none,
  is_versioned: Bool,
  // The item's own count of its changes. It's none until `count_revisions` starts it.
  revision: Int? = none,
  props: Map<Text, Text>,
  children: List<Sketch>,
}

// There are only two, so that many siblings are alike.
pub const drawn_kinds: List<Kind> = [:box, :text]

pub fn Sketch.draw(edit rng: Rng, depth: Int) -> Sketch {
  count = if depth == 0 { 0 } else { rng.below(6) }
  Sketch {
    kind: drawn_kinds.get(rng.below(4)),
    key: draw_key(edit rng),
    is_versioned: rng.chance(0.4),
    props: draw_props(edit rng),
    children: List.filled_by(count, _ => Sketch.draw(edit rng, depth - 1)),
  }
}

// There are few keys, so that they often repeat.
fn draw_key(edit rng: Rng) -> Text? {
  if rng.chance(0.6) { "{rng.below(5)}" } else { none }
}

fn draw_props(edit rng: Rng) -> Map<Text, Text> {
  var props = Map<Text, Text>()
  for _ in 0..rng.below(4) { props["p{rng.below(3)}"] = "{rng.below(2)}" }
  props
}

// Makes one change somewhere in the tree. What's cut goes to the clipboard, to turn up elsewhere.
pub fn Sketch.change(edit self, edit rng: Rng, edit clipboard: List<Sketch>) {
  if edit @revision is some(count) { count += 1 }
  size = @children.size
  if size > 0 and rng.chance(0.6) {
    return @children[rng.below(size)].change(edit rng, edit clipboard)
  }

  match rng.below(10) {
    0 => @kind = drawn_kinds.get(rng.below(4))
    1 => @key = draw_key(edit rng)
    2 => @is_versioned = not @is_versioned
    3 => @props = draw_props(edit rng)
    4 => rng.shuffle(edit @children)
    5 => @children = [Sketch { ..Sketch.draw(edit rng, 0), kind: none, children: @children }]
    6 | 7 if size > 0 => clipboard.push(@children.remove(rng.below(size)))
    else => {
      added = clipboard.pop() else Sketch.draw(edit rng, 1)
      @children.insert(rng.below(size + 1), added)
    }
  }
}

pub fn Sketch.global(self) -> Text? {
  if @kind is none { none } else { @global_key }
}

// Lists the nodes in it that have global keys, itself included.
pub fn Sketch.globals(self) -> List<Sketch> {
  inside = @children.flat_map(child => child.globals())
  if @global() is none { inside } else { [self] + inside }
}

pub fn Sketch.size(self) -> Int { 1 + @children.sum(child => child.size()) }

// Gives global keys to about half of the views that have none, out of this many keys.
pub fn Sketch.add_global_keys(edit self, edit rng: Rng, key_count: Int) {
  if @global_key is none and rng.chance(0.5) { @global_key = "{rng.below(key_count)}" }
  for edit child in @children { child.add_global_keys(edit rng, key_count) }
}

// Takes a subtree from somewhere in the tree, or a copy of one, and puts it anywhere, or even
// around a part of what it was in.
pub fn Sketch.move_a_part(edit self, edit rng: Rng, can_copy: Bool) {
  part = @cut(edit rng, can_copy) else return
  @paste(part, edit rng)
}

fn Sketch.cut(edit self, edit rng: Rng, can_copy: Bool) -> Sketch? {
  if @children.is_empty() { return none }
  index = rng.below(@children.size)
  if rng.chance(0.6) and @children[index].cut(edit rng, can_copy) is some(part) { return part }
  if can_copy and rng.chance(0.5) { @children[index] } else { @children.remove(index) }
}

fn Sketch.paste(edit self, take part: Sketch, edit rng: Rng) {
  size = @children.size
  if size > 0 and rng.chance(0.5) { return @children[rng.below(size)].paste(part, edit rng) }
  if size > 0 and rng.chance(0.4) { part.paste(@children.remove(rng.below(size)), edit rng) }
  @children.insert(rng.below(@children.size + 1), part)
}

// Each different content gets its own number from `versions`, so every version is honest.
pub fn Sketch.view(self, edit versions: Map<Text, Int>) -> View<Kind, Text> {
  version: Int? = if @is_versioned { versions.get_or_insert("{self}", versions.size) } else { none }
  @view_with(@children.map(child => child.view(edit versions)), version)
}

// Starts each new item's count at 0, so that many share a number. It then does the least that
// README.md asks, and only raises a count if an earlier item with the same path had that version
// and other content. `earlier` has this item's siblings in the last update, and their cousins
// whose parents had the same path. `globals` has all of that update's global nodes.
pub fn Sketch.count_revisions(edit self, earlier: [Sketch], globals: [Sketch]) {
  rivals = if @global() is none {
    earlier.filter(other => other.kind == @kind and other.key == @key and other.global() is none)
  } else {
    globals.filter(other => other.kind == @kind and other.global() == @global())
  }

  inside = rivals.flat_map(rival => rival.children)
  for edit child in @children { child.count_revisions(inside, globals) }

  @revision = @revision else 0
  while rivals.any(rival => rival.is_versioned and rival.revision == @revision and rival != self) {
    @revision = @revision.map(count => count + 1)
  }
}

pub fn Sketch.counted_view(self) -> View<Kind, Text> {
  version: Int? = if @is_versioned { @revision } else { none }
  @view_with(@children.map(child => child.counted_view()), version)
}

pub fn Sketch.unversioned_view(self) -> View<Kind, Text> {
  @view_with(@children.map(child => child.unversioned_view()), none)
}

// Breaks the rule on versions at every turn.
pub fn Sketch.careless_view(self, edit rng: Rng) -> View<Kind, Text> {
  version: Int? = if @is_versioned { rng.below(2) } else { none }
  @view_with(@children.map(child => child.careless_view(edit rng)), version)
}

fn Sketch.view_with(
  self,
  take children: List<View<Kind, Text>>,
  version: Int?,
) -> View<Kind, Text> {
  kind = @kind else return fragment(children, @key, version)
  if @global_key is some(key) {
    return global_node(kind, key, @props.into_list(), children, version)
  }

  node(kind, @props.into_list(), children, @key, version)
}
