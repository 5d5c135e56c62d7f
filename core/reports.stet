// Keeps what the host has changed by itself, and corrects the next update's commands for it.
//
// The trees never hear of a report. They go on comparing one description with the next, so a report
// can't change what's matched or skipped, and it works alike with and without global keys.
import ./commands { Command, Handle }

data Property { node: Handle, name: Text }

pub type Reports<Kind: Owned + Copy, Value: Owned + Copy + Equal> {
  // The properties that each live node was last described with. The trees have these too, but can't
  // find them by handle without a walk.
  described: Map<Handle, Map<Text, Value>>,
  // What the host has instead, by the reports since the last update.
  pending: Map<Property, Value?> = Map(),
}

// Starts from all the live nodes, with their properties.
pub fn Reports.new(take nodes: List<(Handle, Map<Text, Value>)>) -> Reports<Kind, Value> {
  Reports { described: Map.of_pairs(nodes) }
}

// Notes what the host now has for a property, if the node is live.
pub fn Reports.add(edit self, node: Handle, name: Str, take value: Value?) {
  if @described.has(node) { @pending[Property { node, name }] = value }
}

// Takes an update's commands for a host that has changed nothing, and returns those for the real
// one. That uses up the reports.
pub fn Reports.correct(
  edit self,
  take commands: List<Command<Kind, Value>>,
) -> List<Command<Kind, Value>> {
  claim identical(without_sets(result), without_sets(old commands))
  claim if (old self).are_used() { identical(result, old commands) }
  claim @are_used()

  for command in commands { @follow(command) }
  if @pending.is_empty() { return commands }

  // Where the description has changed too, its `set` stands unless the host has that value already.
  var pending = replace(edit @pending, Map()), kept = List<Command<Kind, Value>>()
  for index, command in take commands {
    invariant identical(without_sets(kept), without_sets((old commands)[..index]))

    if command is :set(node, name, value)
        and pending.swap_remove(Property { node, name }) is some(actual)
        and actual == value {
      continue
    }

    kept.push(command)
  }

  // Where it hasn't, the host's change is undone.
  var removals = List<Command<Kind, Value>>(), sets = List<Command<Kind, Value>>()
  for property, actual in pending {
    invariant without_sets(removals).is_empty() and without_sets(sets).is_empty()

    props = @described.get(property.node) else continue
    wanted = props.get(property.name)
    if wanted == actual { continue }
    edit undoing = if wanted is none { removals } else { sets }
    undoing.push(:set(property.node, property.name, wanted))
  }

  // A node's removals have to come before its other changes, and with global keys, every `set` has
  // to come before the first `place`.
  last_set = kept.find_last_where(command => command is :set(_, _, _))
  rest = kept.split_off(if last_set is some(at) { at + 1 } else { 0 })
  removals + kept + sets + rest
}

fn Reports.follow(edit self, command: Command<Kind, Value>) {
  match command {
    :create(node, _) => @described[node] = Map()
    :set(node, name, some(value)) => @described[node][name] = value
    :set(node, name, none) => _ = @described[node].swap_remove(name)
    :place(_, _, _) => {}
    :destroy(node) => _ = @described.swap_remove(node)
  }
}

// Whether no report is waiting for an update.
pub spec fn Reports.are_used(self) -> Bool { @pending.is_empty() }

// The commands that create, place and destroy.
pub spec fn without_sets<Kind: Owned, Value: Owned>(
  commands: [Command<Kind, Value>],
) -> [Command<Kind, Value>] {
  commands.filter(command => command is not :set(_, _, _))
}
