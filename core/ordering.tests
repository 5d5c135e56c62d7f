fn singles(ranks: [Size?]) -> List<Piece> { ranks.map(rank => Piece { rank, nodes: 1 }) }

expect choose_staying([], 0).is_empty()
expect choose_staying(singles([3, 0, none, 1, 2]), 4) == [false, true, false, true, true]
expect choose_staying(singles([1, 2, 3, 0]), 4) == [true, true, true, false]

test "one long piece outweighs two short ones" {
  pieces = singles([1, 2]) + [Piece { rank: 0, nodes: 3 }]
  expect choose_staying(pieces, 3) == [false, false, true]
}

// The nodes in the chosen pieces, or none if those pieces can't all stay.
fn nodes_staying(pieces: [Piece], stays: [Bool]) -> Int? {
  var nodes = 0, last_rank = -1
  for index, piece in pieces {
    if not stays[index] { continue }
    rank = try piece.rank
    if rank <= last_rank { return none }
    last_rank = rank
    nodes += piece.nodes
  }

  nodes
}

type Digit = Int where 0 <= it <= 9

test "no other choice leaves more nodes in place" (drawn: [(Digit?, Digit); 9]) {
  pieces = drawn.map(((rank, nodes)) => Piece { rank, nodes })
  most = all_choices(pieces.size).filter_map(stays => nodes_staying(pieces, stays)).max()
  expect nodes_staying(pieces, choose_staying(pieces, 10)) == most
}

fn all_choices(size: Size) -> List<List<Bool>> {
  List.filled_by(1 << size, bits => List.filled_by(size, index => ((bits >> index) & 1) == 1))
}
