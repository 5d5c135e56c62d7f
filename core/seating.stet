// What passes between a tree and the code that fills its seats.
//
// A seat stands in for a node with a global key. The tree creates, places and destroys it like any
// other node, and never sees what's inside.
import ./commands { Handle }
import ./views { GlobalView }

// A seat that wasn't skipped, and what it has to show.
pub data Visit<Kind: Owned, Value: Owned> { seat: Handle, view: Frozen<GlobalView<Kind, Value>> }

// A seat, and the sibling that comes after it.
pub data Neighbor { seat: Handle, next: Handle? }

pub data Seating<Kind: Owned, Value: Owned> {
  // Whether a repeat of a key can take the node of a seat that's still needed. That's so in a
  // global node's tree, but never in the outermost one.
  can_lose_nodes: Bool = false,
  // The seats whose nodes have left since the tree's last update, by their parents.
  vacated: Map<Handle, Set<Handle>> = Map(),
  // The tree adds these, in the order in which they're described.
  visits: List<Visit<Kind, Value>> = [],
  // It adds one for each seat that may have a new neighbor, if its seats can lose their nodes.
  neighbors: List<Neighbor> = [],
}
