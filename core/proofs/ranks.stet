// Why the ranks that matching hands out follow the order that the host has.
part of tree

spec data Ranked { rank: Int, nodes: List<Handle> }

// The pieces in it that have ranks.
spec fn Mounted.ranked(self) -> [Ranked] {
  if @rank is some(rank) {
    [Ranked { rank, nodes: @handles() }]
  } else if @identity.kind is none {
    @children.flat_map(child => child.ranked())
  } else {
    []
  }
}

spec fn ranked_of<Kind: Owned + Copy + Key, Value: Owned + Copy + Equal>(
  children: [Mounted<Kind, Value>],
) -> [Ranked] {
  children.flat_map(child => child.ranked())
}

// `runs` has the nodes of each piece that has been given a rank, by that rank.
spec fn are_recorded(pieces: [Ranked], runs: [List<Handle>]) -> Bool {
  every piece in pieces {
    0 <= piece.rank < runs.size and runs[piece.rank] == piece.nodes
  }
}

spec fn joined(runs: [List<Handle>]) -> [Handle] { runs.flat_map(run => run) }

// Since it was `before`, it has given ranks to `nodes`, in order.
spec fn Matcher.has_ranked(self, before: Matcher<Kind, Value>, nodes: [Handle]) -> Bool {
  before.runs.is_prefix_of(@runs) and joined(@runs) == joined(before.runs) + nodes
}

proof fn runs_are_in_order(runs: [List<Handle>], first: Int, second: Int) {
  require is_distinct(joined(runs)) and 0 <= first < runs.size and 0 <= second < runs.size
  claim is_subsequence(runs[first], joined(runs))
  claim if first < second { all_precede(runs[first], runs[second], joined(runs)) }

  prove joined(runs) == joined(runs[..first]) + runs[first] + joined(runs[first + 1..])
}

proof fn pieces_are_ranked<Kind: Owned + Copy + Key, Value: Owned + Copy + Equal>(
  children: [Mounted<Kind, Value>],
  runs: [List<Handle>],
) {
  require are_recorded(ranked_of(children), runs)
  claim every piece in pieces_of(children) {
    if piece.rank is some(rank) { rank < runs.size and runs[rank] == piece.handles() }
  }

  prove every child in children {
    every piece in child.pieces() {
      if piece.rank is some(rank) { rank < runs.size and runs[rank] == piece.handles() }
    }
  } by {
    if child.identity.kind is none and child.rank is none {
      pieces_are_ranked(child.children, runs)
    }
  }
}

// The ranks still follow the host once the spares are gone, and only `shown` is left.
proof fn ranks_follow_the_host<Kind: Owned + Copy + Key, Value: Owned + Copy + Equal>(
  children: [Mounted<Kind, Value>],
  runs: [List<Handle>],
  shown: [Handle],
) {
  require are_built(children) and are_recorded(ranked_of(children), runs)
  require is_distinct(joined(runs)) and is_subsequence(shown, joined(runs))
  require every node in handles_of(children) { shown.has(node) or not joined(runs).has(node) }
  claim ranks_follow(pieces_of(children), shown)

  pieces = pieces_of(children)
  pieces_are_ranked(children, runs)
  pieces_have_every_node(children)
  prove every piece in pieces { piece.rank is none or is_subsequence(piece.handles(), shown) } by {
    if piece.rank is some(rank) { runs_are_in_order(runs, rank, rank) }
  }

  prove every first in pieces {
    every second in pieces {
      if first.rank is some(a) and second.rank is some(b) and a < b {
        all_precede(first.handles(), second.handles(), shown)
      }
    }
  } by {
    if first.rank is some(i) and second.rank is some(j) { runs_are_in_order(runs, i, j) }
  }
}
