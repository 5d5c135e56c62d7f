// Puts a host parent's children in their new order.
part of tree

// Places the new nodes, and as few of the others as it can. Each goes before the next node that
// stays, so a fresh build only appends.
fn place_children<Kind: Owned + Copy + Key, Value: Owned + Copy + Equal>(
  children: [Mounted<Kind, Value>],
  rank_count: Size,
  parent: Handle,
  edit recorder: Recorder<Kind, Value>,
) {
  var pieces = List<read Mounted<Kind, Value>>()
  add_pieces(children, edit pieces)
  stays = ordering.choose_staying(
    pieces.map(piece => Run { rank: piece.rank, nodes: piece.width }),
    rank_count,
  )
  var unplaced = 0
  for index, piece in pieces {
    if not stays[index] { continue }
    anchor = piece.first_handle()
    for moving in pieces[unplaced..index] { moving.place(parent, anchor, edit recorder) }
    unplaced = index + 1
  }

  for moving in pieces[unplaced..] { moving.place(parent, none, edit recorder) }
}

// Lists the things that stay or move as a whole: nodes, and skipped fragments that aren't empty.
fn add_pieces<Kind: Owned + Copy + Key, Value: Owned + Copy + Equal>(
  children: [Mounted<Kind, Value>],
  edit pieces: List<read Mounted<Kind, Value>>,
) {
  from children

  for child in children {
    if child.is_fragment() and child.rank is none {
      add_pieces(child.children, edit pieces)
    } else if child.width > 0 {
      pieces.push(child)
    }
  }
}

fn Mounted.place(self, parent: Handle, before: Handle?, edit recorder: Recorder<Kind, Value>) {
  if @node is some(node) { return recorder.place(node, parent, before) }
  for child in @children { child.place(parent, before, edit recorder) }
}

fn Mounted.first_handle(self) -> Handle {
  if @node is some(node) { return node.handle }
  first = @children.first_where(child => child.width > 0) else panic("a piece has a node")
  first.first_handle()
}
