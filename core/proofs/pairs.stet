// Says which items of two layouts are paired, by counting. It's a slow, plain model, which shares
// no code with layouts.stet.
part of layouts

pub spec data Extent { start: Int, end: Int }

// A Layout of any size.
pub spec data LayoutModel<Item: Owned + Key + Copy> {
  items: List<Item> = [],
  fragments: List<Extent> = [],
}

pub spec fn Layout.model(self) -> LayoutModel<Item> {
  LayoutModel { items: @items, fragments: extents_of(@fragments) }
}

spec fn Span.extent(self) -> Extent { Extent { start: @start, end: @end } }

spec fn extents_of(spans: [Span]) -> [Extent] { spans.map(span => span.extent()) }

pub spec fn LayoutModel.with_item(self, item: Item) -> LayoutModel<Item> {
  LayoutModel { ..self, items: @items + [item] }
}

pub spec fn LayoutModel.with_fragment(self, start: Int) -> LayoutModel<Item> {
  LayoutModel { ..self, fragments: @fragments + [Extent { start, end: @items.size }] }
}

// Items like this one are paired in order, and that doesn't pair the one at `from` with `to`.
pub spec fn LayoutModel.separates(
  self,
  after: LayoutModel<Item>,
  item: Item,
  from: Int,
  to: Int,
) -> Bool {
  opaque

  was = @counted(after)
  now = after.counted(self)
  @fragments.size != after.fragments.size
    and 0 < was.count_of(some(item)) == now.count_of(some(item))
    and not (pairing.are_counterparts(was, from, now, to) and was[from] == some(item))
}

// The items, with none for each extra.
spec fn LayoutModel.counted(self, other: LayoutModel<Item>) -> [Item?] {
  opaque

  claim result.size == @items.size

  range_list(0, @items.size).map(at => if @is_extra(other, at) { none } else { @items.get(at) })
}

spec fn LayoutModel.is_extra(self, other: LayoutModel<Item>, position: Int) -> Bool {
  @items.get(position) is some(item)
    and not @is_steady(other, item)
    and any index, fragment in @fragments {
      @is_wrapper(other, index) and fragment.start <= position < fragment.end
    }
}

spec fn LayoutModel.is_steady(self, other: LayoutModel<Item>, item: Item) -> Bool {
  @items.count_of(item) == other.items.count_of(item)
}

// If there are n more fragments around some steady items than `other` has, the innermost n that
// also hold something else are wrappers.
spec fn LayoutModel.is_wrapper(self, other: LayoutModel<Item>, index: Int) -> Bool {
  opaque

  extents = @steady_extents(other)
  extents.get(index) is some(extent)
    and @is_mixed(other, index, extent)
    and @mixed_before(other, index, extent)
      < extents.count_of(extent) - other.steady_extents(self).count_of(extent)
}

// The fragment holds just these steady items, which aren't none, and some other item too.
spec fn LayoutModel.is_mixed(self, other: LayoutModel<Item>, index: Int, steady: Extent) -> Bool {
  @steady_extents(other).get(index) == steady
    and @fragments.get(index) is some(whole)
    and 0 < steady.end - steady.start < whole.end - whole.start
}

spec fn LayoutModel.mixed_before(
  self,
  other: LayoutModel<Item>,
  index: Int,
  steady: Extent,
) -> Int {
  range_list(0, index).count(earlier => @is_mixed(other, earlier, steady))
}

// What each fragment would hold if there were only the steady items.
spec fn LayoutModel.steady_extents(self, other: LayoutModel<Item>) -> [Extent] {
  opaque

  claim result.size == @fragments.size

  @fragments.map(whole => Extent {
    start: @steady_before(other, whole.start),
    end: @steady_before(other, whole.end),
  })
}

spec fn LayoutModel.steady_before(self, other: LayoutModel<Item>, position: Int) -> Int {
  if not (0 <= position <= @items.size) { return 0 }
  @items[..position].count(item => @is_steady(other, item))
}

// The set has just the steady ones of its items.
spec fn Layout.has_steady(self, other: Layout<Item>, steady: Set<Item>) -> Bool {
  every item in @items { steady.has(item) == @model().is_steady(other.model(), item) }
}

// For each position at which one of the first `count` fragments starts a wrapper, the map has where
// the longest of those ends.
spec fn LayoutModel.has_wrapper_ends(
  self,
  other: LayoutModel<Item>,
  ends: Map<Size, Size>,
  count: Int,
) -> Bool {
  (every index, fragment in @fragments {
    if index < count and @is_wrapper(other, index) {
      any start, end in ends { start == fragment.start and fragment.end <= end }
    }
  })
    and every start, end in ends {
      any index, fragment in @fragments {
        @is_wrapper(other, index) and fragment.start == start and fragment.end == end
      }
    }
}

pub spec fn Tags.are_shared(self, from: Int, to: Int) -> Bool {
  @before.get(from) is some(some(tag)) and @after.get(to) == some(some(tag))
}

proof fn counting_extents(spans: [Span], span: Span) {
  claim extents_of(spans).count_of(span.extent()) == spans.count_of(span)
}
