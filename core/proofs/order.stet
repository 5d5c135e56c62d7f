// Why placing leaves a parent's children in the order that's described.
part of tree

// The things that stay or move as a whole.
spec fn Mounted.pieces(self) -> [Mounted<Kind, Value>] {
  if @identity.kind is none and @rank is none {
    @children.flat_map(child => child.pieces())
  } else if @width > 0 {
    [self]
  } else {
    []
  }
}

spec fn pieces_of<Kind: Owned + Copy + Key, Value: Owned + Copy + Equal>(
  children: [Mounted<Kind, Value>],
) -> [Mounted<Kind, Value>] {
  children.flat_map(child => child.pieces())
}

proof fn pieces_have_every_node<Kind: Owned + Copy + Key, Value: Owned + Copy + Equal>(
  children: [Mounted<Kind, Value>],
) {
  require are_built(children)
  claim handles_of(pieces_of(children)) == handles_of(children)
  claim every piece in pieces_of(children) { piece.is_built() and piece.width > 0 }

  prove every child in children {
    handles_of(child.pieces()) == child.handles()
      and every piece in child.pieces() { piece.is_built() and piece.width > 0 }
  } by {
    pieces_have_every_node(child.children)
  }

  prove every n in 0..=children.size {
    handles_of(pieces_of(children[..n])) == handles_of(children[..n])
  }
}

// The pieces that have ranks are among the nodes of `shown`, in the order of those ranks.
spec fn ranks_follow<Kind: Owned + Copy + Key, Value: Owned + Copy + Equal>(
  pieces: [Mounted<Kind, Value>],
  shown: [Handle],
) -> Bool {
  (every piece in pieces { piece.rank is none or is_subsequence(piece.handles(), shown) })
    and every first in pieces {
      every second in pieces {
        if first.rank is some(a) and second.rank is some(b) and a < b {
          all_precede(first.handles(), second.handles(), shown)
        }
      }
    }
}

// The nodes of the pieces that stay, from `start` on.
spec fn staying<Kind: Owned + Copy + Key, Value: Owned + Copy + Equal>(
  pieces: [Mounted<Kind, Value>],
  stays: [Bool],
  start: Int,
) -> [Handle] {
  decreases pieces.size - start

  if not (0 <= start < pieces.size and start < stays.size) { return [] }
  later = staying(pieces, stays, start + 1)
  if stays[start] { pieces[start].handles() + later } else { later }
}

proof fn staying_nodes_are_in_order<Kind: Owned + Copy + Key, Value: Owned + Copy + Equal>(
  pieces: [Mounted<Kind, Value>],
  stays: [Bool],
  start: Int,
  shown: [Handle],
) {
  require 0 <= start <= pieces.size and stays.size == pieces.size and ranks_follow(pieces, shown)
  require every j in 0..pieces.size {
    if stays[j] {
      pieces[j].rank is some(later) and every i in 0..j {
        if stays[i] { pieces[i].rank is some(rank) and rank < later }
      }
    }
  }

  decreases pieces.size - start
  claim is_subsequence(staying(pieces, stays, start), shown)
  claim every i in 0..start {
    if stays[i] {
      all_precede(pieces[i].handles(), staying(pieces, stays, start), shown)
    }
  }

  if start < pieces.size { staying_nodes_are_in_order(pieces, stays, start + 1, shown) }
}

proof fn staying_nodes_come_later<Kind: Owned + Copy + Key, Value: Owned + Copy + Equal>(
  pieces: [Mounted<Kind, Value>],
  stays: [Bool],
  start: Int,
) {
  require 0 <= start <= pieces.size and stays.size == pieces.size
  decreases pieces.size - start
  claim every node in staying(pieces, stays, start) { handles_of(pieces[start..]).has(node) }

  if start < pieces.size { staying_nodes_come_later(pieces, stays, start + 1) }
}

// The first `done` pieces are in order, and so are the nodes of `rest` after them.
spec fn is_partly_placed<Kind: Owned + Copy + Key, Value: Owned + Copy + Equal>(
  start: Host<Kind, Value>,
  host: Host<Kind, Value>,
  parent: Handle,
  pieces: [Mounted<Kind, Value>],
  done: Int,
  rest: [Handle],
) -> Bool {
  0 <= done <= pieces.size
    and host.rearranges(start, parent, handles_of(pieces))
    and is_subsequence(handles_of(pieces[..done]) + rest, host.node(parent).children)
}

proof fn placing_up_to<Kind: Owned + Copy + Key, Value: Owned + Copy + Equal>(
  start: Host<Kind, Value>,
  host: Host<Kind, Value>,
  parent: Handle,
  pieces: [Mounted<Kind, Value>],
  stays: [Bool],
  done: Int,
  end: Int,
) {
  spec rest = staying(pieces, stays, end)

  require 0 <= done <= end <= pieces.size and stays.size == pieces.size
  require start.can_arrange(parent, handles_of(pieces))
  require is_partly_placed(start, host, parent, pieces, done, rest)

  claim is_partly_placed(
    start,
    host.place_all(handles_of(pieces[done..end]), parent, rest.first()),
    parent,
    pieces,
    end,
    rest,
  )

  placed = handles_of(pieces[..done])
  moving = handles_of(pieces[done..end])
  later = handles_of(pieces[end..])
  prove handles_of(pieces[..end]) == placed + moving
  prove handles_of(pieces) == placed + moving + later
  staying_nodes_come_later(pieces, stays, end)
  model.placing(start, host, parent, handles_of(pieces), placed, moving, rest)
}
