// The states that a Mounted goes through in an update. It starts built, is matched with a view, and
// ends up built again.
part of tree

// The nodes that it puts in its host parent, in order.
spec fn Mounted.handles(self) -> [Handle] {
  if @node is some(node) { [node.handle] } else { @children.flat_map(child => child.handles()) }
}

// How many nodes and fragments it has, itself included.
spec fn Mounted.size(self) -> Int {
  claim result >= 1

  1 + @children.sum(child => child.size())
}

// Every node in it has been created, and what it remembers about its children is true.
spec fn Mounted.is_built(self) -> Bool {
  (@node is none) == (@identity.kind is none)
    and @width == @handles().size
    and (not @is_forgotten or @version is none)
    and every child in @children {
      child.is_built() and (child.is_forgotten or not @is_forgotten)
    }
}

// It's a node that's still to be created.
spec fn Mounted.is_blank(self) -> Bool {
  @identity.kind is not none
    and @node is none
    and @version is none
    and @props.is_empty()
    and @children.is_empty()
}

// This and `opens` say what the code's `is_unchanged` and `needs_opening` have to mean.
spec fn Mounted.skips(self, view: View<Kind, Value>) -> Bool {
  view.version is some(version) and @version == version
}

spec fn Mounted.opens(self, view: View<Kind, Value>) -> Bool {
  @identity.kind is none and not @skips(view)
}

// It faces a view with its identity, and so does each child of a fragment that's opened.
spec fn Mounted.is_ready_for(self, view: View<Kind, Value>) -> Bool {
  @identity == view.identity
    and if @opens(view) {
      @node is none
        and @children.size == view.children.size
        and every i, child in @children { child.is_ready_for(view.children[i]) }
    } else {
      @is_built() or @is_blank()
    }
}

// The Matcher has made it ready, and has given a rank to each piece that's already on the host.
spec fn Mounted.is_matched_with(self, view: View<Kind, Value>) -> Bool {
  claim if result { @is_ready_for(view) }

  @identity == view.identity
    and if @opens(view) {
      @rank is none
        and @node is none
        and @children.size == view.children.size
        and every i, child in @children { child.is_matched_with(view.children[i]) }
    } else if @rank is none {
      @is_blank()
    } else {
      @is_built()
    }
}

spec fn are_built<Kind: Owned + Copy + Key, Value: Owned + Copy + Equal>(
  children: [Mounted<Kind, Value>],
) -> Bool {
  every child in children { child.is_built() }
}

spec fn are_ready<Kind: Owned + Copy + Key, Value: Owned + Copy + Equal>(
  children: [Mounted<Kind, Value>],
  views: [View<Kind, Value>],
) -> Bool {
  children.size == views.size and every i, child in children { child.is_ready_for(views[i]) }
}

spec fn are_matched<Kind: Owned + Copy + Key, Value: Owned + Copy + Equal>(
  children: [Mounted<Kind, Value>],
  views: [View<Kind, Value>],
) -> Bool {
  children.size == views.size and every i, child in children { child.is_matched_with(views[i]) }
}

spec fn Mounted.is_spare(self) -> Bool { @is_built() and @node is not none and @rank is not none }

// It has the view's identity, and nothing else yet.
spec fn Mounted.is_empty_for(self, view: View<Kind, Value>) -> Bool {
  @identity == view.identity
    and @rank is none
    and @node is none
    and @version is none
    and @props.is_empty()
    and @children.is_empty()
}

spec fn handles_of<Kind: Owned + Copy + Key, Value: Owned + Copy + Equal>(
  children: [Mounted<Kind, Value>],
) -> [Handle] {
  children.flat_map(child => child.handles())
}

proof fn widths_add_up<Kind: Owned + Copy + Key, Value: Owned + Copy + Equal>(
  children: [Mounted<Kind, Value>],
) {
  require every child in children { child.width == child.handles().size }
  claim children.sum(child => child.width) == handles_of(children).size
}
