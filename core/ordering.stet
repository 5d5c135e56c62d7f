// Chooses which of a parent's children can stay where they are, so that the fewest have to move.

// Some neighboring nodes that stay or move together. `rank` orders the pieces as the host has them
// now, and is none for a piece that isn't there yet.
pub data Piece { rank: Size?, nodes: Size }

// Some pieces whose ranks rise: the index of the last, and how many nodes they have in all.
data Chain { last: Size? = none, nodes: Size = 0 }

fn Chain.extended(self, index: Size, piece: Piece) -> Chain {
  Chain { last: index, nodes: @nodes + piece.nodes }
}

// Takes the pieces in their new order, and says which stay: those of the chain with the most nodes.
pub fn choose_staying(pieces: [Piece], rank_count: Size) -> List<Bool> {
  require pieces.all(piece => if piece.rank is some(rank) { rank < rank_count } else { true })

  // Pieces that stay are already on the host, in the right order.
  claim result.size == pieces.size
  claim every j in 0..pieces.size {
    if result[j] { pieces[j].rank is not none }
  }

  claim every j in 0..pieces.size {
    every i in 0..j {
      if result[i] and result[j] { rank_at(pieces, i) < rank_at(pieces, j) }
    }
  }

  var chains = List.filled(rank_count, Chain {})
  var previous = List<Size?>.filled(pieces.size, none)
  for index, piece in pieces {
    invariant every cell, kept in chains {
      if kept.last is some(i) { i < index and 0 <= rank_at(pieces, i) <= cell }
    }

    invariant every j, link in previous {
      if link is some(i) { i < j and 0 <= rank_at(pieces, i) < rank_at(pieces, j) }
    }

    rank = piece.rank else continue
    chain = best_below(chains, rank)
    previous[index] = chain.last
    record(edit chains, rank, chain.extended(index, piece))
  }

  var stays = List.filled(pieces.size, false), next = best_below(chains, rank_count).last
  while next is some(index) {
    decreases if next is some(i) { i + 1 } else { 0 }
    invariant if next is some(i) { rank_at(pieces, i) >= 0 }

    invariant every j in 0..pieces.size {
      if stays[j] and next is some(i) { i < j and rank_at(pieces, i) < rank_at(pieces, j) }
    }

    stays[index] = true
    next = previous[index]
  }

  stays
}

// `chains` is a Fenwick tree, in which cell i has the best chain that ends at a rank from
// i & (i + 1) to i. So this and `record` take logarithmic time.
fn best_below(chains: [Chain], rank: Size) -> Chain {
  proved require rank <= chains.size
  claim result.last is none or any cell in 0..rank { chains.get(cell) == result }

  var best = Chain {}, end = rank
  while end > 0 {
    if chains[end - 1].nodes > best.nodes { best = chains[end - 1] }
    end &= end - 1
  }

  best
}

fn record(edit chains: [Chain], rank: Size, chain: Chain) {
  claim every i, kept in chains { kept == (old chains)[i] or (i >= rank and kept == chain) }

  var cell: Int = rank
  while cell < chains.size {
    invariant cell >= rank

    if chain.nodes > chains[cell].nodes { chains[cell] = chain }
    cell |= cell + 1
  }
}

// This is -1 if there's no such piece, or it has no rank.
spec fn rank_at(pieces: [Piece], index: Int) -> Int {
  if pieces.get(index)?.rank is some(rank) { rank } else { -1 }
}
