// Puts a host parent's children in their new order.
part of tree

// Places the new nodes, and as few of the others as it can. Each goes before the next node that
// stays, so a fresh build only appends.
fn place_children<Kind: Owned + Copy + Key, Value: Owned + Copy + Equal>(
  children: [Mounted<Kind, Value>],
  rank_count: Size,
  vacated: read Set<Handle>?,
  parent: Handle,
  edit recorder: Recorder<Kind, Value>,
) {
  spec start = old recorder.host
  spec nodes = handles_of(children)

  proved require are_built(children) and start.can_arrange(parent, nodes)
  proved require ranks_follow(pieces_of(children), start.node(parent).children)
  proved require every piece in pieces_of(children) {
    if piece.rank is some(rank) { rank < rank_count }
  }

  claim recorder.host.rearranges(start, parent, nodes)
    and recorder.host.node(parent).children == nodes

  var pieces = List<read Mounted<Kind, Value>>()
  add_pieces(children, edit pieces)
  spec all = pieces_of(children)
  proof pieces_have_every_node(children)
  stays = ordering.choose_staying(
    pieces.map(piece => Piece {
      rank: piece.rank,
      nodes: if vacated is some(seats) { piece.width_without(seats) } else { piece.width },
    }),
    rank_count,
  )
  proof staying_nodes_are_in_order(all, stays, 0, start.node(parent).children)

  var unplaced = 0
  for index, piece in pieces {
    invariant 0 <= unplaced <= index
    invariant is_partly_placed(
      start,
      recorder.host,
      parent,
      all,
      unplaced,
      staying(all, stays, index),
    )

    if not stays[index] { continue }
    proof placing_up_to(start, recorder.host, parent, all, stays, unplaced, index)

    anchor = piece.first_handle()
    place_pieces(pieces[unplaced..index], parent, anchor, edit recorder)
    unplaced = index + 1
  }

  proof placing_up_to(start, recorder.host, parent, all, stays, unplaced, all.size)

  place_pieces(pieces[unplaced..], parent, none, edit recorder)
  proof model.all_placed(start, recorder.host, parent, nodes)
}

fn place_pieces<Kind: Owned + Copy + Key, Value: Owned + Copy + Equal>(
  pieces: [read Mounted<Kind, Value>],
  parent: Handle,
  before: Handle?,
  edit recorder: Recorder<Kind, Value>,
) {
  claim identical(recorder.host, (old recorder.host).place_all(handles_of(pieces), parent, before))

  for index, piece in pieces {
    invariant identical(
      recorder.host,
      (old recorder.host).place_all(handles_of(pieces[..index]), parent, before),
    )

    proof model.placing_in_turn(
      old recorder.host,
      handles_of(pieces[..index]),
      piece.handles(),
      parent,
      before,
    )
    piece.place(parent, before, edit recorder)
  }
}

// Lists the things that stay or move as a whole: nodes, and skipped fragments that aren't empty.
fn add_pieces<Kind: Owned + Copy + Key, Value: Owned + Copy + Equal>(
  children: [Mounted<Kind, Value>],
  edit pieces: List<read Mounted<Kind, Value>>,
) {
  from children
  claim identical(pieces, old pieces + pieces_of(children))

  for child in children {
    if child.is_fragment() and child.rank is none {
      add_pieces(child.children, edit pieces)
    } else if child.width > 0 {
      pieces.push(child)
    }
  }
}

fn Mounted.place(self, parent: Handle, before: Handle?, edit recorder: Recorder<Kind, Value>) {
  claim identical(recorder.host, (old recorder.host).place_all(@handles(), parent, before))

  if @node is some(node) { return recorder.place(node, parent, before) }
  for index, child in @children {
    invariant identical(
      recorder.host,
      (old recorder.host).place_all(handles_of(@children[..index]), parent, before),
    )

    proof model.placing_in_turn(
      old recorder.host,
      handles_of(@children[..index]),
      child.handles(),
      parent,
      before,
    )
    child.place(parent, before, edit recorder)
  }
}

fn Mounted.first_handle(self) -> Handle {
  proved require @is_built() and @width > 0
  claim @handles().first() == result

  if @node is some(node) { return node.handle }
  first = @children.first_where(child => child.width > 0) else panic("a piece has a node")
  first.first_handle()
}
