// Facts about the order of a parent's children, for proofs.
import ./commands { Handle }

// This is -1 if the node isn't there.
pub spec fn position(nodes: [Handle], node: Handle) -> Int {
  opaque

  claim -1 <= result < nodes.size
  claim (result >= 0) == nodes.has(node)
  claim result < 0 or nodes[result] == node

  nodes.find(node) else -1
}

pub spec fn is_distinct(nodes: [Handle]) -> Bool {
  every j in 0..nodes.size {
    every i in 0..j { nodes[i] != nodes[j] }
  }
}

pub spec fn removed(nodes: [Handle], node: Handle) -> [Handle] {
  at = position(nodes, node)
  if at < 0 { nodes } else { nodes[..at] + nodes[at + 1..] }
}

// Puts the node just before a sibling, or else last.
pub spec fn inserted(nodes: [Handle], node: Handle, before: Handle?) -> [Handle] {
  at = if before is some(next) and nodes.has(next) { position(nodes, next) } else { nodes.size }
  nodes[..at] + [node] + nodes[at..]
}

pub proof fn removing(nodes: [Handle], node: Handle) {
  require is_distinct(nodes)
  claim is_distinct(removed(nodes, node))
  claim every other: Handle {
    removed(nodes, node).has(other) == (nodes.has(other) and other != node)
  }
}

pub proof fn inserting(nodes: [Handle], node: Handle, before: Handle?) {
  require is_distinct(nodes) and not nodes.has(node)
  claim is_distinct(inserted(nodes, node, before))
  claim every other: Handle {
    inserted(nodes, node, before).has(other) == (nodes.has(other) or other == node)
  }
}
