// A host, for claims to speak of. It's the table of commands in README.md, and is as strict as a
// host can be: it breaks at any command that a real one couldn't run, and at a needless `set`.
import ./commands { Command, Handle, root }
import ./lists { inserted, is_distinct, removed }

pub spec data HostNode<Kind: Owned + Equal, Value: Owned + Equal> {
  is_live: Bool = false,
  kind: Kind? = none,
  props: SpecMap<Text, Value> = SpecMap<Text, Value>(),
  parent: Handle? = none,
  children: List<Handle> = [],
}

// `nodes` has every node that there has ever been, by its handle.
pub spec data Host<Kind: Owned + Equal, Value: Owned + Equal> {
  nodes: List<HostNode<Kind, Value>>,
  is_broken: Bool,
}

pub spec fn Host.empty() -> Host<Kind, Value> {
  Host { nodes: [HostNode<Kind, Value> { is_live: true }], is_broken: false }
}

pub spec fn Host.knows(self, handle: Handle) -> Bool { 0 <= Int(handle) < @nodes.size }

pub spec fn Host.node(self, handle: Handle) -> HostNode<Kind, Value> {
  if @knows(handle) { @nodes[Int(handle)] } else { HostNode {} }
}

pub spec fn Host.can_run(self, command: Command<Kind, Value>) -> Bool {
  match command {
    :create(node, _) => Int(node) == @nodes.size
    :set(node, name, value) => @can_command(node) and @node(node).props.get(name) != value
    :place(node, parent, before) => @can_command(node)
      and @node(parent).is_live
      and node != parent
      and (@node(node).parent is none or @node(node).parent == parent)
      and if before is some(next) {
        next != node and @node(parent).children.has(next)
      } else {
        true
      }
    :destroy(node) =>
      @can_command(node) and @node(node).parent is not none and @node(node).children.is_empty()
  }
}

pub spec fn Host.can_command(self, node: Handle) -> Bool { node != root and @node(node).is_live }

pub spec fn Host.run(self, command: Command<Kind, Value>) -> Host<Kind, Value> {
  opaque

  if not @can_run(command) { return Host { ..self, is_broken: true } }
  match command {
    :create(_, kind) => Host {
      ..self,
      nodes: @nodes + [HostNode<Kind, Value> { is_live: true, kind }],
    }
    :set(node, name, value) => {
      before = @node(node).props
      props = if value is some(given) {
        before.with_entry(name, given)
      } else {
        before.without(name)
      }

      @with_node(node, HostNode { ..@node(node), props })
    }
    :place(node, parent, before) => {
      children = inserted(removed(@node(parent).children, node), node, before)
      @with_node(node, HostNode { ..@node(node), parent })
        .with_node(parent, HostNode { ..@node(parent), children })
    }
    :destroy(node) => {
      parent = @node(node).parent else root
      @with_node(parent, HostNode {
        ..@node(parent),
        children: removed(@node(parent).children, node),
      }).with_node(node, HostNode { ..@node(node), is_live: false })
    }
  }
}

pub spec fn Host.run_all(self, commands: [Command<Kind, Value>]) -> Host<Kind, Value> {
  last = commands.last() else return self
  @run_all(commands[..commands.size - 1]).run(last)
}

spec fn Host.with_node(self, handle: Handle, node: HostNode<Kind, Value>) -> Host<Kind, Value> {
  if @knows(handle) {
    Host { ..self, nodes: @nodes.with_item_at(Int(handle), node) }
  } else {
    self
  }
}

// It has run every command, and each parent lists its children once, and no others.
pub spec fn Host.is_sound(self) -> Bool {
  opaque

  not @is_broken
    and every parent: Handle { is_distinct(@node(parent).children) }
    and every parent: Handle {
      every child: Handle {
        @node(parent).children.has(child)
          == (@node(child).is_live and @node(child).parent == parent)
      }
    }
}

pub proof fn stays_sound<Kind: Owned + Equal, Value: Owned + Equal>(
  host: Host<Kind, Value>,
  command: Command<Kind, Value>,
) {
  require host.is_sound() and host.can_run(command)
  claim host.run(command).is_sound()

  unfold host.is_sound()
  unfold host.run(command)
  unfold host.run(command).is_sound()
  if command is :place(node, parent, before) {
    lists.removing(host.node(parent).children, node)
    lists.inserting(removed(host.node(parent).children, node), node, before)
  }

  if command is :destroy(node) {
    lists.removing(host.node(host.node(node).parent else root).children, node)
  }
}
