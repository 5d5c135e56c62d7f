// Carries an update from the outermost tree down through the global nodes, and fills their seats.
//
// The nodes that stay in their seats are updated first. Each empty seat then takes the oldest node
// with its key, if that's free to go, or else a new one. A node is free if its seat is gone, or if
// it's inside a free node. That one can't be waited for, since its new seat may be inside this one.
// So a seat can lose its node and still turn out to be needed, though only if the key is repeated.
// losses.stet says how it then gets a new one.
part of globals

// What's only needed until the update ends.
type Update<Kind: Owned, Value: Owned> {
  // What the host is to be given, by its own handles. Nodes are created and set at once.
  output: Changes<Kind, Value> = Changes {},
  // These wait until every seat is filled.
  places: List<(TreeId, Command<Kind, Value>)> = [],
  destroys: List<Local> = [],
  // The nodes that are known to be free to go, and some that are known not to be.
  free: Set<TreeId> = Set(),
  settled: Set<TreeId> = Set(),
  // The seats of each free tree that have lost their nodes, or that lead to one that has.
  losses: Map<TreeId, List<Handle>> = Map(),
}

// Takes what the outermost tree did in an update, and returns what every tree did, by the host's
// handles.
pub fn Globals.update(
  edit self,
  take own: Changes<Kind, Value>,
  visits: [Visit<Kind, Value>],
) -> Changes<Kind, Value> {
  Changes { commands, orders } = take own
  var update = Update<Kind, Value> {}
  @translate_orders(outermost, orders, edit update.output.orders)

  // With no global keys before or after, the commands keep their order.
  if @nodes.is_empty() and visits.is_empty() {
    for command in take commands { @translate(outermost, command, edit update.output.commands) }
    return update.output
  }

  var empty = List<Local>()
  @add_seats(outermost, visits)
  @follow(outermost, commands, visits, edit update, edit empty)
  for seat in empty { @fill(seat, edit update) }

  // A tree's commands come before those of the trees that it seats. So a parent has only its final
  // ancestors by the time that it's given a child, and that child isn't one of them.
  for (tree, place) in take update.places { @translate(tree, place, edit update.output.commands) }
  for local in update.destroys {
    @translate(local.tree, :destroy(local.handle), edit update.output.commands)
  }

  update.output
}

// Notes what each seat is to show, and adds those that are new.
fn Globals.add_seats(edit self, tree: TreeId, visits: [Visit<Kind, Value>]) {
  for visit in visits {
    local = Local { tree, handle: visit.seat }
    @seats.get_or_insert(local, Seat { view: visit.view }).view = visit.view
  }
}

// Takes in a tree's commands, and updates the global nodes that stay in its seats, and in theirs.
// The seats that need nodes are added to `empty`.
fn Globals.follow(
  edit self,
  tree: TreeId,
  take commands: List<Command<Kind, Value>>,
  visits: [Visit<Kind, Value>],
  edit update: Update<Kind, Value>,
  edit empty: List<Local>,
) {
  for command in take commands {
    match command {
      :create(_, _) | :set(_, _, _) => @translate(tree, command, edit update.output.commands)
      :place(handle, parent, _) => {
        local = Local { tree, handle }
        update.places.push((tree, command))
        if edit @seats.get(local) is some(seat) { seat.parent = parent }
      }
      :destroy(handle) => {
        local = Local { tree, handle }
        update.destroys.push(local)
        edit seat = @seats.get(local) else continue
        seat.is_gone = true
        if seat.occupant is some(id) { update.free.add(id) }
      }
    }
  }

  for visit in visits {
    local = Local { tree, handle: visit.seat }
    if @seats[local].occupant is some(id) {
      // allow(may-not-terminate): This goes only as deep as the views that the caller built.
      @show(id, visit.view, edit update, edit empty)
    } else {
      empty.push(local)
    }
  }

  @follow_losses(tree, edit update, edit empty)
}

// Updates a global node that has its seat, and then those that stay in the seats inside it.
fn Globals.show(
  edit self,
  id: TreeId,
  view: GlobalView<Kind, Value>,
  edit update: Update<Kind, Value>,
  edit empty: List<Local>,
) {
  update.free.swap_remove(id)
  var seating = @seating_for(id, update)
  Changes { commands, orders } = @nodes[id].tree.show(view.top, edit seating)
  @translate_orders(id, orders, edit update.output.orders)
  @add_seats(id, seating.visits)
  @note_neighbors(id, seating.neighbors)
  @place_replacements(id, commands, edit update)
  @follow(id, commands, seating.visits, edit update, edit empty)
}

// Gives a seat a node, and then does so for the empty seats inside that.
fn Globals.fill(edit self, local: Local, edit update: Update<Kind, Value>) {
  // One that has lost its node is listed twice if it's also visited.
  if @seats[local].occupant is not none { return }

  view = copy @seats[local].view
  id = @move_oldest(view, local, edit update) else @add(view, local)
  @seats[local].occupant = id

  var empty = List<Local>()
  @show(id, view, edit update, edit empty)

  // allow(may-not-terminate): Each seat is for a view in this one, or has lost its node just once.
  for inner in empty { @fill(inner, edit update) }
}

// Takes the oldest node with the view's key out of its seat, if it's of that kind and free to go.
fn Globals.move_oldest(
  edit self,
  view: GlobalView<Kind, Value>,
  to: Local,
  edit update: Update<Kind, Value>,
) -> TreeId? {
  id = try @oldest(view.key)
  if @nodes[id].kind != view.kind or not @try_to_free(id, edit update) { return none }

  left = replace(edit @nodes[id].seat, to)
  @seats[left].occupant = none
  id
}
