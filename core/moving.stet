// Carries an update from the outermost tree down through the global nodes, and fills their seats.
part of globals

// What's only needed until the update ends.
type Update<Kind: Owned, Value: Owned> {
  // Nodes are created and set at once. These wait until every seat is filled.
  output: List<Command<Kind, Value>> = [],
  places: List<(TreeId, Command<Kind, Value>)> = [],
  destroys: List<Local> = [],
  // The nodes whose seats are gone. Each is destroyed in the end, unless another seat takes it.
  free: Set<TreeId> = Set(),
}

// Takes what the outermost tree did in an update, and returns the commands for the host.
pub fn Globals.update(
  edit self,
  take commands: List<Command<Kind, Value>>,
  visits: [Visit<Kind, Value>],
) -> List<Command<Kind, Value>> {
  var update = Update<Kind, Value> {}

  // With no global keys before or after, the commands keep their order.
  if @nodes.is_empty() and visits.is_empty() {
    for command in take commands { @translate(outermost, command, edit update.output) }
    return update.output
  }

  var empty = List<Local>()
  @follow(outermost, commands, visits, edit update, edit empty)
  for seat in empty { @fill(seat, edit update) }

  // A tree's commands come before those of the trees that it seats. So a parent has only its final
  // ancestors by the time that it's given a child, and that child isn't one of them.
  for (tree, place) in take update.places { @translate(tree, place, edit update.output) }
  for local in update.destroys {
    @translate(local.tree, :destroy(local.handle), edit update.output)
  }

  update.output
}

// Takes in a tree's commands, and updates the global nodes that stay in its seats, and in theirs.
// The seats that need nodes are added to `empty`.
fn Globals.follow(
  edit self,
  tree: TreeId,
  take commands: List<Command<Kind, Value>>,
  visits: [Visit<Kind, Value>],
  edit update: Update<Kind, Value>,
  edit empty: List<Local>,
) {
  for visit in visits {
    local = Local { tree, handle: visit.seat }
    @seats.get_or_insert(local, Seat { view: visit.view }).view = visit.view
  }

  for command in take commands {
    match command {
      :create(_, _) | :set(_, _, _) => @translate(tree, command, edit update.output)
      :place(_, _, _) => update.places.push((tree, command))
      :destroy(handle) => {
        local = Local { tree, handle }
        update.destroys.push(local)
        if @seats.get(local) is some(seat) and seat.occupant is some(id) { update.free.add(id) }
      }
    }
  }

  for visit in visits {
    local = Local { tree, handle: visit.seat }
    if @seats[local].occupant is some(id) {
      @show(id, visit.view, edit update, edit empty)
    } else {
      empty.push(local)
    }
  }
}

fn Globals.show(
  edit self,
  id: TreeId,
  view: GlobalView<Kind, Value>,
  edit update: Update<Kind, Value>,
  edit empty: List<Local>,
) {
  var seating = Seating<Kind, Value> {}
  commands = @nodes[id].tree.show(view.top, edit seating)
  @follow(id, commands, seating.visits, edit update, edit empty)
}

// Gives a seat a node, and then does so for the empty seats inside that.
fn Globals.fill(edit self, local: Local, edit update: Update<Kind, Value>) {
  view = copy @seats[local].view
  id = @move_oldest(view, local, edit update) else @add(view, local)
  @seats[local].occupant = id

  var empty = List<Local>()
  @show(id, view, edit update, edit empty)
  for inner in empty { @fill(inner, edit update) }
}

// Takes the oldest node with the view's key out of its seat, if it's of that kind and free to go.
fn Globals.move_oldest(
  edit self,
  view: GlobalView<Kind, Value>,
  to: Local,
  edit update: Update<Kind, Value>,
) -> TreeId? {
  id = try @oldest(view.key)
  if @nodes[id].kind != view.kind or not update.free.has(id) { return none }

  update.free.swap_remove(id)
  left = replace(edit @nodes[id].seat, to)
  @seats[left].occupant = none
  id
}
