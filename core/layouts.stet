// Pairs siblings straight through the unkeyed fragments around them, once those have changed.
//
// An item is steady if both layouts have as many like it. A wrapper is a fragment that has come or
// gone around steady items, so the other layout has fewer fragments around just those. An extra is
// an item in a wrapper that isn't steady. It's taken to have come or gone too, and isn't paired.
//
// Say that `title (password)` becomes `(title user) (password)`. The title is the only label, so
// it's steady, and the fragment around it is a wrapper. There's one more input, so the user is an
// extra. That leaves one input on each side, and the password keeps its node.
part proofs/pairs

import ./pairing

// Some neighboring items.
data Span { start: Size, end: Size }

fn Span.size(self) -> Int { @end - @start }

// A list of siblings, with each unkeyed fragment replaced by what it holds.
pub type Layout<Item: Owned + Key + Copy> {
  pub readonly items: List<Item> = [],
  // What each fragment holds. One comes after those that are inside it.
  fragments: List<Span> = [],
}
  claim every span in @fragments { span.start <= span.end <= @items.size }

pub fn Layout.new() -> Layout<Item> {
  claim identical(result.model(), LayoutModel<Item> {})

  Layout {}
}

// Returns the item's position.
pub fn Layout.add_item(edit self, take item: Item) -> Size {
  claim identical(@model(), (old self).model().with_item(old item)) and result == old @items.size

  @items.push(item)
  @items.size - 1
}

// Adds a fragment that holds the items from `start` on.
pub fn Layout.add_fragment(edit self, start: Size) {
  require start <= @items.size
  claim identical(@model(), (old self).model().with_fragment(start))

  @fragments.push(Span { start, end: @items.size })
}

// The tag at each position of two layouts. The two items of a pair have the same, which is the new
// one's position.
pub data Tags { before: List<Size?> = [], after: List<Size?> = [] }

// Finds the items that have to be told from equal ones by their order, and pairs those. That's so
// if a fragment has come or gone, and there are as many equal items as before, apart from extras.
pub fn pair_through<Item: Owned + Key + Copy>(
  before: Layout<Item>,
  after: Layout<Item>,
) -> (Set<Item>, Tags) {
  claim every item in result.0 {
    every from: Int {
      every to: Int {
        before.model().separates(after.model(), item, from, to) or result.1.are_shared(from, to)
      }
    }
  }

  var paired = Set<Item>()
  if before.fragments.size == after.fragments.size { return (paired, Tags {}) }

  old_counts = counts_of(before.items)
  new_counts = counts_of(after.items)
  for item, count in old_counts {
    if new_counts.get(item) is some(other) and max(count, other) > 1 { paired.add(item) }
  }

  if paired.is_empty() { return (paired, Tags {}) }

  steady = with_same_count(old_counts, new_counts)
  was = before.without_extras(after, steady)
  now = after.without_extras(before, steady)
  kept = with_same_count(counts_of(was), counts_of(now))
  paired.retain(item => kept.has(item))
  tags = tag_in_order(was, now, paired)
  (paired, tags)
}

fn tag_in_order<Item: Owned + Key + Copy>(was: [Item?], now: [Item?], paired: Set<Item>) -> Tags {
  claim every from in 0..was.size {
    every to in 0..now.size {
      if pairing.are_counterparts(was, from, now, to)
          and was[from] is some(item)
          and paired.has(item) {
        result.are_shared(from, to)
      }
    }
  }

  var tags = Tags { before: List.filled(was.size, none), after: List.filled(now.size, none) }
  for position, target in pairing.pair(was, now) {
    if was[position] is some(item) and paired.has(item) and target is some(tag) {
      tags.before[position] = tag
      tags.after[tag] = tag
    }
  }

  tags
}

// Returns the items, with none for each extra.
fn Layout.without_extras(self, other: Layout<Item>, steady: Set<Item>) -> List<Item?> {
  spec model = @model()

  proved require @has_steady(other, steady) and other.has_steady(self, steady)
  claim identical(result[..], model.counted(other.model()))

  ends = @wrapper_ends(other, steady)
  var items = List<Item?>(), end: Size = 0
  for position, item in @items {
    invariant items.size == position
    invariant every later in position..@items.size {
      (later < end) == any index, fragment in model.fragments {
        model.is_wrapper(other.model(), index)
          and fragment.start < position
          and later < fragment.end
      }
    }

    invariant every at in 0..position {
      items[at] == if model.is_extra(other.model(), at) { none } else { some(@items[at]) }
    }

    if ends.get(position) is some(later) { end = max(end, later) }
    items.push(if position < end and not steady.has(item) { none } else { some(item) })
  }

  items
}

// Returns where the longest wrapper ends, for each position at which one starts.
fn Layout.wrapper_ends(self, other: Layout<Item>, steady: Set<Item>) -> Map<Size, Size> {
  spec model = @model()

  proved require @has_steady(other, steady) and other.has_steady(self, steady)
  claim model.has_wrapper_ends(other.model(), result, @fragments.size)

  spans = @steady_spans(steady, proof_only(other))
  other_spans = other.steady_spans(steady, proof_only(self))
  other_counts = counts_of(other_spans)
  var counts = counts_of(spans), ends = Map<Size, Size>()
  for index, fragment in @fragments {
    invariant every span in spans { counts.has(span) }
    invariant every span, count in counts {
      count
        == spans.count_of(span) - min(
          model.mixed_before(other.model(), index, span.extent()),
          max(0, spans.count_of(span) - other_spans.count_of(span)),
        )
    }

    invariant model.has_wrapper_ends(other.model(), ends, index)

    span = spans[index]
    proof counting_extents(spans, span)
    proof counting_extents(other_spans, span)
    if 0 < span.size() < fragment.size()
        and edit counts.get(span) is some(count)
        and count > (other_counts.get(span) else 0) {
      count -= 1
      edit end = ends.get_or_insert(fragment.start, 0)
      end = max(end, fragment.end)
    }
  }

  ends
}

// What each fragment would hold if there were only the steady items.
fn Layout.steady_spans(self, steady: Set<Item>, other: ProofOnly<Layout<Item>>) -> List<Span> {
  proved require @has_steady(other, steady)
  claim result.size == @fragments.size
  claim extents_of(result) == @model().steady_extents(other.model())

  var positions: List<Size> = [0]
  for index, item in @items {
    invariant every at, count in positions { count == @model().steady_before(other.model(), at) }

    positions.push(positions[index] + if steady.has(item) { 1 } else { 0 })
  }

  @fragments.map(span => Span { start: positions[span.start], end: positions[span.end] })
}

fn counts_of<Item: Owned + Key + Copy>(items: [Item]) -> Map<Item, Size> {
  claim every item: Item { (result.get(item) else 0) == items.count_of(item) }
  claim every _, count in result { count > 0 }

  var counts = Map<Item, Size>()
  for index, item in items {
    invariant every _, count in counts { 0 < count <= index }
    invariant every other: Item { (counts.get(other) else 0) == items[..index].count_of(other) }

    counts.get_or_insert(item, 0) += 1
  }

  counts
}

fn with_same_count<Item: Owned + Key + Copy>(
  before: Map<Item, Size>,
  after: Map<Item, Size>,
) -> Set<Item> {
  claim every item: Item {
    result.has(item) == (before.has(item) and after.get(item) == before.get(item))
  }

  var items = Set<Item>()
  for item, count in before {
    if after.get(item) == count { items.add(item) }
  }

  items
}
