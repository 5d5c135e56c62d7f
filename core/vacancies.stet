// A tree's part in replacing a node that has left its seat. losses.stet has the whole story.
part of tree

// The spares that are left are about to be destroyed, so their seats need no replacements. If that
// leaves none under this parent, placing doesn't have to search its skipped fragments for them.
fn Spares.drop_from_vacated(self, edit vacated: Set<Handle>) {
  for slot in @slots {
    if slot is some(spare) and spare.mounted.node is some(node) { vacated.swap_remove(node.handle) }
  }
}

// How many places are saved if it stays. A vacated seat gets a new node, which has to be placed
// even then, so no other node should move to let it stay.
fn Mounted.width_without(self, vacated: Set<Handle>) -> Size {
  proved require @is_built()
  claim result <= @width

  if vacated.is_empty() { return @width }
  if @node is some(node) {
    return if vacated.has(node.handle) { 0 } else { 1 }
  }

  proof widths_add_up(@children)
  var width = 0
  for index, child in @children {
    invariant 0 <= width <= @children[..index].sum(earlier => earlier.width)

    width += child.width_without(vacated)
  }

  width
}

// Notes what follows each seat. In a skipped fragment, that can only have changed for the last.
fn add_neighbors<Kind: Owned + Copy + Key, Value: Owned + Copy + Equal>(
  children: [Mounted<Kind, Value>],
  edit neighbors: List<Neighbor>,
) {
  proved require are_built(children)

  var pieces = List<read Mounted<Kind, Value>>()
  add_pieces(children, edit pieces)
  proof pieces_have_every_node(children)
  for index, piece in pieces {
    seat = piece.last_seat() else continue
    neighbors.push(Neighbor { seat, next: pieces.get(index + 1).map(next => next.first_handle()) })
  }
}

// The last of the nodes that it puts in its host parent, if that's a seat.
fn Mounted.last_seat(self) -> Handle? {
  if @node is some(node) {
    return if @identity.is_global { node.handle } else { none }
  }

  last = try @children.last_where(child => child.width > 0)
  last.last_seat()
}
