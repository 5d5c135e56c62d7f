// Why a node keeps its handle, even if it moves to another fragment.
part of tree

// What a node is known by in its parent. If it has no key, those of its fragments stand in.
spec data Name<Kind: Owned> { identity: Identity<Kind>, keys: FragmentKeys }

// A node with only what identifies it and the nodes below it. A blank has no handle.
spec data Outline<Kind: Owned> { handle: Handle?, name: Name<Kind>, children: List<Outline<Kind>> }

spec fn Mounted.name(self, keys: FragmentKeys) -> Name<Kind> {
  Name { identity: @identity, keys: if @identity.key is none { keys } else { :no_keys } }
}

// The nodes that it puts in its host parent, if it's in fragments with these keys.
spec fn Mounted.outlines(self, keys: FragmentKeys) -> [Outline<Kind>] {
  if @identity.kind is none {
    @children.flat_map(child => child.outlines(keys.within(@identity.key)))
  } else {
    children = @children.flat_map(child => child.outlines(:no_keys))
    [Outline { handle: @node?.handle, name: @name(keys), children }]
  }
}

spec fn outlines_of<Kind: Owned + Copy + Key, Value: Owned + Copy + Equal>(
  children: [Mounted<Kind, Value>],
  keys: FragmentKeys,
) -> [Outline<Kind>] {
  children.flat_map(child => child.outlines(keys))
}

spec fn Mounted.outline_as(self, name: Name<Kind>) -> Outline<Kind> {
  Outline { handle: @node?.handle, name, children: outlines_of(@children, :no_keys) }
}

spec fn Mounted.occurrences(self, keys: FragmentKeys, outline: Outline<Kind>) -> Int {
  claim result >= 0

  if @identity.kind is none {
    @children.sum(child => child.occurrences(keys.within(@identity.key), outline))
  } else if @outline_as(@name(keys)) == outline {
    1
  } else {
    0
  }
}

spec fn occurrences<Kind: Owned + Copy + Key, Value: Owned + Copy + Equal>(
  children: [Mounted<Kind, Value>],
  keys: FragmentKeys,
  outline: Outline<Kind>,
) -> Int {
  claim result >= 0

  children.sum(child => child.occurrences(keys, outline))
}

spec fn Spare.name(self) -> Name<Kind> { @mounted.name(@keys) }

// Whether there's a spare that a blank with this name could adopt.
spec fn Matcher.has_spare(self, name: Name<Kind>) -> Bool {
  any slot in @spares.slots { slot is some(spare) and spare.name() == name }
}

spec fn Matcher.occurrences(self, outline: Outline<Kind>) -> Int {
  @spares.slots.count(
    slot => slot is some(spare) and spare.mounted.outline_as(spare.name()) == outline
  )
}

// Each node that has a handle is among the children or the spares, under the name that it had.
spec fn Matcher.keeps_names(
  self,
  children: [Mounted<Kind, Value>],
  before: Matcher<Kind, Value>,
  was: [Mounted<Kind, Value>],
  keys: FragmentKeys,
) -> Bool {
  @scopes.extends(before.scopes) and every outline: Outline<Kind> {
    outline.handle is none
      or occurrences(children, keys, outline) + @occurrences(outline)
        == occurrences(was, keys, outline) + before.occurrences(outline)
  }
}

// No spare is left that a blank in `mounted` could adopt.
spec fn Matcher.has_nothing_for(self, mounted: Mounted<Kind, Value>, keys: FragmentKeys) -> Bool {
  every outline: Outline<Kind> {
    if outline.handle is none and mounted.occurrences(keys, outline) > 0 {
      not @has_spare(outline.name)
    }
  }
}

spec fn Matcher.has_no_new_spares(self, before: Matcher<Kind, Value>) -> Bool {
  every name: Name<Kind> { not @has_spare(name) or before.has_spare(name) }
}

proof fn built_has_no_blanks<Kind: Owned + Copy + Key, Value: Owned + Copy + Equal>(
  mounted: Mounted<Kind, Value>,
  keys: FragmentKeys,
) {
  require mounted.is_built()
  claim every outline: Outline<Kind> {
    outline.handle is not none or mounted.occurrences(keys, outline) == 0
  }

  prove every child in mounted.children {
    every outline: Outline<Kind> {
      outline.handle is not none
        or child.occurrences(keys.within(mounted.identity.key), outline) == 0
    }
  } by {
    built_has_no_blanks(child, keys.within(mounted.identity.key))
  }
}
