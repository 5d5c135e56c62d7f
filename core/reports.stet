// Keeps what the host has changed by itself, and corrects the next update's commands for it.
//
// The trees never hear of a report. They go on comparing one description with the next, so a report
// can't change what's matched or skipped, and it works alike with and without global keys.
import ./commands { Changes, Command, Handle, PropOrder }

data Property { node: Handle, name: Text }

pub type Reports<Kind: Owned + Copy, Value: Owned + Copy + Equal> {
  // The properties that each live node was last described with, in order. The trees have these too,
  // but can't find them by handle without a walk.
  described: Map<Handle, Map<Text, Value>>,
  // What the host has instead, by the reports since the last update.
  pending: Map<Property, Value?> = Map(),
}

// Starts from all the live nodes, with their properties.
pub fn Reports.new(take nodes: List<(Handle, Map<Text, Value>)>) -> Reports<Kind, Value> {
  Reports { described: Map.of_pairs(nodes) }
}

// Notes what the host now has for a property, if the node is live.
pub fn Reports.add(edit self, node: Handle, name: Str, take value: Value?) {
  if @described.has(node) { @pending[Property { node, name }] = value }
}

// Takes an update's commands for a host that has changed nothing, and returns those for the real
// one. That uses up the reports.
pub fn Reports.correct(
  edit self,
  take changes: Changes<Kind, Value>,
) -> List<Command<Kind, Value>> {
  claim identical(without_sets(result), without_sets(old changes.commands))
  claim if (old self).are_used() { identical(result, old changes.commands) }
  claim @are_used()

  for command in changes.commands { @follow(command) }
  for order in changes.orders { @reorder(order) }
  if @pending.is_empty() { return changes.commands }

  var reported = replace(edit @pending, Map())
  needed = without_needless_sets(take changes.commands, edit reported)
  @with_changes_undone(needed, reported)
}

// Where the description has changed too, its `set` stands unless the host has that value already.
// Either way that settles the report, which is taken out of `reported`.
fn without_needless_sets<Kind: Owned + Copy, Value: Owned + Copy + Equal>(
  take commands: List<Command<Kind, Value>>,
  edit reported: Map<Property, Value?>,
) -> List<Command<Kind, Value>> {
  claim identical(without_sets(result), without_sets(old commands))

  var kept = List<Command<Kind, Value>>()
  for command in take commands {
    if command is :set(node, name, value)
        and reported.swap_remove(Property { node, name }) is some(actual)
        and actual == value {
      continue
    }

    kept.push(command)
  }

  kept
}

// Where the description hasn't changed, a `set` undoes what the host did.
fn Reports.with_changes_undone(
  self,
  take commands: List<Command<Kind, Value>>,
  reported: Map<Property, Value?>,
) -> List<Command<Kind, Value>> {
  claim identical(without_sets(result), without_sets(old commands))

  var removals = List<Command<Kind, Value>>(), refused = Map<Handle, List<Int>>()
  for property, actual in reported {
    invariant without_sets(removals).is_empty()

    props = @described.get(property.node) else continue
    if props.get(property.name) == actual { continue }
    if props.position(property.name) is some(position) {
      refused.get_or_insert(property.node, []).push(position)
    } else {
      removals.push(:set(property.node, property.name, none))
    }
  }

  // A node's removals have to come before its other changes.
  removals + @with_restored(commands, refused)
}

// Adds a `set` for each refused change, so that a node's sets are in the order of its description.
// `refused` has the positions of those properties in each node's description.
fn Reports.with_restored(
  self,
  take commands: List<Command<Kind, Value>>,
  take refused: Map<Handle, List<Int>>,
) -> List<Command<Kind, Value>> {
  claim identical(without_sets(result), without_sets(old commands))

  // The earliest is put last, so that each can be popped when its turn comes.
  for _, edit positions in refused { positions.sort_by(position => -position) }
  var merged = List<Command<Kind, Value>>()
  for index, command in take commands {
    invariant identical(without_sets(merged), without_sets((old commands)[..index]))

    if command is :set(node, name, _)
        and edit refused.get(node) is some(positions)
        and @described[node].position(name) is some(own) {
      while positions.last() is some(position) and position < own {
        invariant identical(without_sets(merged), without_sets((old commands)[..index]))

        merged.push(@restoring(node, position))
        _ = positions.pop()
      }
    }

    merged.push(command)
  }

  // Those that are left come after all of their nodes' other sets.
  var sets = List<Command<Kind, Value>>()
  for node, positions in refused {
    invariant without_sets(sets).is_empty()

    for position in reverse positions {
      invariant without_sets(sets).is_empty()

      sets.push(@restoring(node, position))
    }
  }

  // With global keys, every `set` has to come before the first `place`.
  last_set = merged.find_last_where(command => command is :set(_, _, _))
  rest = merged.split_off(if last_set is some(at) { at + 1 } else { 0 })
  merged + sets + rest
}

fn Reports.restoring(self, node: Handle, position: Int) -> Command<Kind, Value> {
  props = @described[node]
  :set(node, props.key_at(position), some(props.value_at(position)))
}

// Keeps `described` in step. A removal may jumble a node's names, which `reorder` then puts right.
fn Reports.follow(edit self, command: Command<Kind, Value>) {
  match command {
    :create(node, _) => @described[node] = Map()
    :set(node, name, some(value)) => @described[node][name] = value
    :set(node, name, none) => _ = @described[node].swap_remove(name)
    :place(_, _, _) => {}
    :destroy(node) => _ = @described.swap_remove(node)
  }
}

fn Reports.reorder(edit self, order: PropOrder) {
  edit props = @described[order.node]
  props = Map.of(order.names, name => (name, props[name]))
}

// Whether no report is waiting for an update.
pub spec fn Reports.are_used(self) -> Bool { @pending.is_empty() }

// The commands that create, place and destroy.
pub spec fn without_sets<Kind: Owned, Value: Owned>(
  commands: [Command<Kind, Value>],
) -> [Command<Kind, Value>] {
  commands.filter(command => command is not :set(_, _, _))
}
