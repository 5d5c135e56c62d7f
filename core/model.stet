// A host, for claims to speak of. It follows the table of commands in README.md, and is strict: it
// breaks for good at a command that it can't run, and at a needless `set`. It runs one Tree's
// commands, so it knows nothing of global keys, and never lets a node change parent.
part proofs/hosts

import ./commands { Command, Handle, root }
import ./lists { inserted, is_distinct, is_subsequence, removed }
import ./views { Picture }

pub spec data HostNode<Kind: Owned + Equal, Value: Owned + Equal> {
  is_live: Bool = false,
  kind: Kind? = none,
  props: SpecMap<Text, Value> = SpecMap<Text, Value>(),
  parent: Handle? = none,
  children: List<Handle> = [],
}

// `nodes` has every node that there has ever been, by its handle.
pub spec data Host<Kind: Owned + Equal, Value: Owned + Equal> {
  nodes: List<HostNode<Kind, Value>>,
  is_broken: Bool,
}

pub spec fn Host.empty() -> Host<Kind, Value> {
  Host { nodes: [HostNode<Kind, Value> { is_live: true }], is_broken: false }
}

pub spec fn Host.knows(self, handle: Handle) -> Bool { 0 <= Int(handle) < @nodes.size }

pub spec fn Host.node(self, handle: Handle) -> HostNode<Kind, Value> {
  if @knows(handle) { @nodes[Int(handle)] } else { HostNode {} }
}

pub spec fn Host.can_run(self, command: Command<Kind, Value>) -> Bool {
  match command {
    :create(node, _) => Int(node) == @nodes.size
    :set(node, name, value) => @can_command(node) and @node(node).props.get(name) != value
    :place(node, parent, before) => @can_command(node)
      and @node(parent).is_live
      and node != parent
      and (@node(node).parent is none or @node(node).parent == parent)
      and if before is some(next) {
        next != node and @node(parent).children.has(next)
      } else {
        true
      }
    :destroy(node) =>
      @can_command(node) and @node(node).parent is not none and @node(node).children.is_empty()
  }
}

pub spec fn Host.can_command(self, node: Handle) -> Bool { node != root and @node(node).is_live }

pub spec fn Host.run(self, command: Command<Kind, Value>) -> Host<Kind, Value> {
  opaque

  if not @can_run(command) { return Host { ..self, is_broken: true } }
  match command {
    :create(_, kind) => Host {
      ..self,
      nodes: @nodes + [HostNode<Kind, Value> { is_live: true, kind }],
    }
    :set(node, name, value) => {
      before = @node(node).props
      props = if value is some(given) {
        before.with_entry(name, given)
      } else {
        before.without(name)
      }

      @with_node(node, HostNode { ..@node(node), props })
    }
    :place(node, parent, before) => {
      children = inserted(removed(@node(parent).children, node), node, before)
      @with_node(node, HostNode { ..@node(node), parent })
        .with_node(parent, HostNode { ..@node(parent), children })
    }
    :destroy(node) => {
      parent = @node(node).parent else root
      @with_node(parent, HostNode {
        ..@node(parent),
        children: removed(@node(parent).children, node),
      }).with_node(node, HostNode { ..@node(node), is_live: false })
    }
  }
}

pub spec fn Host.run_all(self, commands: [Command<Kind, Value>]) -> Host<Kind, Value> {
  last = commands.last() else return self
  @run_all(commands[..commands.size - 1]).run(last)
}

spec fn Host.with_node(self, handle: Handle, node: HostNode<Kind, Value>) -> Host<Kind, Value> {
  if @knows(handle) {
    Host { ..self, nodes: @nodes.with_item_at(Int(handle), node) }
  } else {
    self
  }
}

// These nodes are the ones in the pictures, in order, with just those properties and children.
pub spec fn Host.shows(self, nodes: [Handle], pictures: [Picture<Kind, Value>]) -> Bool {
  nodes.size == pictures.size and every i, picture in pictures {
    node = @node(nodes[i])
    node.is_live
      and node.kind == picture.kind
      and (every name: Text { node.props.get(name) == picture.props.get(name) })
      and @shows(node.children, picture.children)
  }
}

pub spec data Depth { levels: Int }

// Every live node is somewhere under the root.
pub spec fn Host.has_no_strays(self) -> Bool {
  any depth: Depth {
    every node: Handle {
      if @can_command(node) { @reaches(@node(root).children, node, depth.levels) }
    }
  }
}

pub spec fn Host.reaches(self, from: [Handle], node: Handle, levels: Int) -> Bool {
  decreases max(levels, 0)

  from.has(node)
    or (levels > 0 and any next in from { @reaches(@node(next).children, node, levels - 1) })
}
