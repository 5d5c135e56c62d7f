// Keeps alike siblings from trading nodes when an unkeyed fragment comes or goes.
//
// Matching within fragments would then be off by whatever was wrapped. So the siblings are first
// paired in order, straight through the unkeyed fragments, and each pair gets a tag for matching to
// go by. That's done for the children of each node and of each keyed fragment.
part of tree

// The tag of a child or a view, or of each that's inside an unkeyed fragment.
data Tags { own: Size? = none, inside: List<Tags> = [] }

// What's in a keyed fragment shares its tag.
fn Tags.at(self, index: Int) -> read Tags { @inside.get(index) else self }

// A tag that has no new number is removed.
fn Tags.renumber(edit self, numbers: Map<Size, Size>) {
  claim terminates

  if @own is some(tag) { @own = numbers.get(tag) }

  // allow(deep-input): This goes only as deep as the views that the caller built.
  for edit inner in @inside { inner.renumber(numbers) }
}

type Rewrapping<Kind: Owned + Copy + Key> {
  // Children with these identities are paired by their tags, and not by their order in a fragment.
  loose: Set<Identity<Kind>> = Set(),
  before: Tags = Tags {},
  after: Tags = Tags {},
}

// The part of a Rewrapping that's about one list of children, and its views.
type Guide<Kind: Owned + Copy + Key> {
  loose: read Set<Identity<Kind>>,
  before: read Tags,
  after: read Tags,
}

fn Rewrapping.guide(self) -> Guide<Kind> { Guide { loose: @loose, before: @before, after: @after } }

fn Guide.inside(self, child: Int, view: Int) -> Guide<Kind> {
  Guide { loose: @loose, before: @before.at(child), after: @after.at(view) }
}

fn find_rewrapping<Kind: Owned + Copy + Key, Value: Owned + Copy + Equal>(
  children: [Mounted<Kind, Value>],
  views: [View<Kind, Value>],
) -> Rewrapping<Kind> {
  claim Region { was: children, views }.allows(result.loose)

  var glance = Glance {}
  glance.add(children, views)
  if not glance.may_be_rewrapped() { return Rewrapping {} }

  // Unless something changes fragment, the fragments have only come or gone along with their nodes.
  var survey = Survey<Kind> {}
  survey.add(children, views)
  if not survey.lost.has_any(survey.gained) { return Rewrapping {} }

  var before = Layout<Identity<Kind>>.new(), after = Layout<Identity<Kind>>.new()
  var found = Rewrapping<Kind> {
    before: survey.lay_out(:before, children, views, edit before),
    after: survey.lay_out(:after, children, views, edit after),
  }

  targets = layouts.pair_through(before, after)
  found.before.renumber(targets)
  found.after.renumber(Map.of(targets.values(), target => (target, target)))
  for position, identity in before.items {
    if targets.has(position) and (survey.lost.has(identity) or survey.gained.has(identity)) {
      found.loose.add(identity)
    }
  }

  found
}

// Takes the view that each child faces in its own fragment, and corrects those of the loose
// children by their tags. One that's left with no view becomes a spare.
fn Guide.correct<Kind: Owned + Copy + Key, Value: Owned + Copy + Equal>(
  self,
  edit targets: List<Size?>,
  children: [Mounted<Kind, Value>],
  views: [View<Kind, Value>],
  region: ProofOnly<Region<Kind, Value>>,
) {
  proved require region.allows(@loose) and is_matching(targets, children, views)
  claim is_matching(targets, children, views)
  claim every i, target in old targets {
    if target is some(j) and region.matches(children, i, views, j) { targets[i] == j }
  }

  if @loose.is_empty() { return }

  var is_taken = List.filled(views.size, false)
  for index, child in children {
    invariant every i in 0..index {
      if targets[i] is some(j) { is_taken[j] }
    }

    target = targets[index] else continue
    if child.is_unchanged(views[target]) or not @loose.has(child.identity) {
      is_taken[target] = true
    } else {
      targets[index] = none
    }
  }

  // A child that stays in this fragment isn't made a spare, since it would lose its versions.
  var by_tag = Map<Size, Size>()
  for index in 0..views.size {
    invariant every _, j in by_tag { j < views.size }

    if @after.at(index).own is some(tag) { by_tag[tag] = index }
  }

  for index, child in children {
    invariant every i, target in targets {
      if target is some(j) {
        j < views.size and is_taken[j] and every k in 0..i { targets[k] != target }
      }
    }

    tag = @before.at(index).own else continue
    target = by_tag.get(tag) else continue
    if targets[index] is none
        and not is_taken[target]
        and child.identity == views[target].identity {
      is_taken[target] = true
      targets[index] = target
    }
  }
}
