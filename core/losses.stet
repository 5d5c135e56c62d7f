// Replaces a global node that's lost to a repeat of its key.
//
// Say that card a holds card b, and that a moves to another column, where a repeat of b is
// described before it. The repeat's seat is filled first. By then a's old seat is gone, so a is
// free, and so is b inside it. The repeat takes b. Then a turns out to be needed, with a seat in it
// that's empty.
//
// 1. `try_to_free` records the loss, and a way down to it from each free node above it.
// 2. When such a node is shown, `seating_for` tells its tree which seats are vacated. The tree's
//    part is in vacancies.stet. It moves no node to make way for those seats, and says what comes
//    after each seat, which `note_neighbors` keeps.
// 3. The tree only places a seat that's new or has moved, so `place_replacements` places the rest.
// 4. The tree may have skipped the seat, or a global node above it. `follow_losses` then goes down
//    the recorded way, and looks at nothing else.
// 5. `fill` gives the seat a node, as it does any that's empty. Places wait until then.
part of globals

// Frees a node that's wanted elsewhere, if it's inside a free one, and returns whether it's free.
// Each node on the way up is marked as free or settled, so that none is passed twice.
fn Globals.try_to_free(self, id: TreeId, edit update: Update<Kind, Value>) -> Bool {
  if update.free.has(id) { return true }
  if id == outermost or update.settled.has(id) { return false }

  seat = @nodes[id].seat

  // allow(may-not-terminate): A node never takes a seat inside itself, so this gets to the top.
  if not @try_to_free(seat.tree, edit update) {
    update.settled.add(id)
    return false
  }

  update.free.add(id)
  update.losses.get_or_insert(seat.tree, []).push(seat.handle)
  true
}

// What a global node's tree has to know before it's shown.
fn Globals.seating_for(self, tree: TreeId, update: Update<Kind, Value>) -> Seating<Kind, Value> {
  var seating = Seating<Kind, Value> { can_lose_nodes: true }
  losses = update.losses.get(tree) else return seating
  for handle in losses {
    seat = @seats[Local { tree, handle }]
    if seat.occupant is none {
      seating.vacated.get_or_insert(seat.parent, Set()).add(handle)
    }
  }

  seating
}

// A loss may come in any later update, when the tree won't be looked at, so these are always kept.
fn Globals.note_neighbors(edit self, tree: TreeId, neighbors: [Neighbor]) {
  for neighbor in neighbors {
    @seats[Local { tree, handle: neighbor.seat }].next = neighbor.next
  }
}

// Places the new node of each seat that has lost its own, unless the tree's commands place or
// destroy that seat. Those may put other nodes before it, so it goes first, before the next sibling
// that's already where it belongs.
fn Globals.place_replacements(
  self,
  tree: TreeId,
  commands: [Command<Kind, Value>],
  edit update: Update<Kind, Value>,
) {
  losses = update.losses.get(tree) else return
  var unplaced = Set.of(losses.filter(handle => @seats[Local { tree, handle }].occupant is none))

  // A tree places a node before the next sibling that it leaves alone.
  var anchors = Map<Handle, Handle?>()
  for command in commands {
    if command is :place(handle, _, _) | :destroy(handle) { unplaced.swap_remove(handle) }
    if command is :place(handle, _, before) { anchors[handle] = before }
  }

  for first in losses {
    // Unplaced seats that follow one another all go before the same sibling, in order.
    var adjacent = List<(Handle, Handle)>(), before: Handle? = first
    while before is some(handle) and unplaced.has(handle) {
      decreases unplaced.size

      unplaced.swap_remove(handle)
      seat = @seats[Local { tree, handle }]
      adjacent.push((handle, seat.parent))
      before = seat.next
      if before is some(next) and anchors.get(next) is some(anchor) { before = anchor }
    }

    for (handle, parent) in adjacent { update.places.push((tree, :place(handle, parent, before))) }
  }
}

// Adds the seats that have lost their nodes in what a tree has skipped to `empty`. The global nodes
// on the way down are needed after all, so they're no longer free.
fn Globals.follow_losses(
  self,
  tree: TreeId,
  edit update: Update<Kind, Value>,
  edit empty: List<Local>,
) {
  losses = update.losses.swap_remove(tree) else return
  for handle in losses {
    seat = @seats[Local { tree, handle }]
    if seat.is_gone { continue }
    if seat.occupant is some(id) {
      update.free.swap_remove(id)
      @place_replacements(id, [], edit update)

      // allow(may-not-terminate): Each call takes a tree out of `losses`.
      @follow_losses(id, edit update, edit empty)
    } else {
      empty.push(Local { tree, handle })
    }
  }
}
