// Why the ranks that matching hands out follow the order that the host has.
part of tree

spec data Ranked { rank: Int, nodes: List<Handle> }

// The pieces in it that have ranks.
spec fn Mounted.ranked(self) -> [Ranked] {
  if @rank is some(rank) {
    [Ranked { rank, nodes: @handles() }]
  } else if @identity.kind is none {
    @children.flat_map(child => child.ranked())
  } else {
    []
  }
}

spec fn ranked_of<Kind: Owned + Copy + Key, Value: Owned + Copy + Equal>(
  children: [Mounted<Kind, Value>],
) -> [Ranked] {
  children.flat_map(child => child.ranked())
}

// `by_rank` has the nodes of each piece that has been given a rank, by that rank.
spec fn are_recorded(pieces: [Ranked], by_rank: [List<Handle>]) -> Bool {
  every piece in pieces {
    0 <= piece.rank < by_rank.size and by_rank[piece.rank] == piece.nodes
  }
}

spec fn joined(by_rank: [List<Handle>]) -> [Handle] { by_rank.flat_map(nodes => nodes) }

// Since it was `before`, it has given ranks to `nodes`, in order.
spec fn Matcher.has_ranked(self, before: Matcher<Kind, Value>, nodes: [Handle]) -> Bool {
  before.by_rank.is_prefix_of(@by_rank) and joined(@by_rank) == joined(before.by_rank) + nodes
}

proof fn ranks_are_in_order(by_rank: [List<Handle>], first: Int, second: Int) {
  require is_distinct(joined(by_rank)) and 0 <= first < by_rank.size and 0 <= second < by_rank.size
  claim is_subsequence(by_rank[first], joined(by_rank))
  claim if first < second {
    all_precede(by_rank[first], by_rank[second], joined(by_rank))
  }

  prove joined(by_rank) == joined(by_rank[..first]) + by_rank[first] + joined(by_rank[first + 1..])
}

proof fn pieces_are_ranked<Kind: Owned + Copy + Key, Value: Owned + Copy + Equal>(
  children: [Mounted<Kind, Value>],
  by_rank: [List<Handle>],
) {
  require are_recorded(ranked_of(children), by_rank)
  claim every piece in pieces_of(children) {
    if piece.rank is some(rank) { rank < by_rank.size and by_rank[rank] == piece.handles() }
  }

  prove every child in children {
    every piece in child.pieces() {
      if piece.rank is some(rank) { rank < by_rank.size and by_rank[rank] == piece.handles() }
    }
  } by {
    if child.identity.kind is none and child.rank is none {
      pieces_are_ranked(child.children, by_rank)
    }
  }
}

// The ranks still follow the host once the spares are gone, and only `shown` is left.
proof fn ranks_follow_the_host<Kind: Owned + Copy + Key, Value: Owned + Copy + Equal>(
  children: [Mounted<Kind, Value>],
  by_rank: [List<Handle>],
  shown: [Handle],
) {
  require are_built(children) and are_recorded(ranked_of(children), by_rank)
  require is_distinct(joined(by_rank)) and is_subsequence(shown, joined(by_rank))
  require every node in handles_of(children) { shown.has(node) or not joined(by_rank).has(node) }
  claim ranks_follow(pieces_of(children), shown)

  pieces = pieces_of(children)
  pieces_are_ranked(children, by_rank)
  pieces_have_every_node(children)
  prove every piece in pieces { piece.rank is none or is_subsequence(piece.handles(), shown) } by {
    if piece.rank is some(rank) { ranks_are_in_order(by_rank, rank, rank) }
  }

  prove every first in pieces {
    every second in pieces {
      if first.rank is some(a) and second.rank is some(b) and a < b {
        all_precede(first.handles(), second.handles(), shown)
      }
    }
  } by {
    if first.rank is some(i) and second.rank is some(j) { ranks_are_in_order(by_rank, i, j) }
  }
}
