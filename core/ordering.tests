fn singles(ranks: [Size?]) -> List<Run> { ranks.map(rank => Run { rank, nodes: 1 }) }

expect choose_staying([], 0).is_empty()
expect choose_staying(singles([3, 0, none, 1, 2]), 4) == [false, true, false, true, true]
expect choose_staying(singles([1, 2, 3, 0]), 4) == [true, true, true, false]

test "one long run outweighs two short ones" {
  runs = singles([1, 2]) + [Run { rank: 0, nodes: 3 }]
  expect choose_staying(runs, 3) == [false, false, true]
}

// The nodes in the chosen runs, or none if those runs can't all stay.
fn nodes_staying(runs: [Run], stays: [Bool]) -> Int? {
  var nodes = 0, last_rank = -1
  for index, run in runs {
    if not stays[index] { continue }
    rank = try run.rank
    if rank <= last_rank { return none }
    last_rank = rank
    nodes += run.nodes
  }

  nodes
}

type Digit = Int where 0 <= it <= 9

test "no other choice leaves more nodes in place" (drawn: [(Digit?, Digit); 9]) {
  runs = drawn.map(((rank, nodes)) => Run { rank, nodes })
  most = all_choices(runs.size).filter_map(stays => nodes_staying(runs, stays)).max()
  expect nodes_staying(runs, choose_staying(runs, 10)) == most
}

fn all_choices(size: Size) -> List<List<Bool>> {
  List.filled_by(1 << size, bits => List.filled_by(size, index => ((bits >> index) & 1) == 1))
}
