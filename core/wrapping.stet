// Keeps alike siblings from trading nodes when an unkeyed fragment comes or goes.
//
// Say that two inputs, `[user, password]`, become `[fragment([user, hint]), password]`, where the
// hint is a label. Matching within fragments would give the old user to the only input that's left
// beside it, which is the password. So this is done first, for the children of each node and of
// each keyed fragment:
//
// 1. A Glance sees that a fragment has come. In most updates none has, and that's the end of it.
// 2. A Survey finds that one list has lost an input and another has gained one.
// 3. Each side is put in a Layout, straight through its unkeyed fragments. Positions says where
//    each child or view went.
// 4. The layouts' alike items are paired in order. A pair's tag is the position of its view.
//
//                 before            after
//      layout     user  password    (user  hint)  password
//      position   0     1            0     1      2
//      tag        0     2            0     none   2
//
// 5. The Rewrapping holds all that, and says that inputs are loose: they go by their tags. A Guide
//    is matching's place in it. The old password gets the view with tag 2. No view in the old
//    user's list has tag 0, so it becomes a spare, which the view in the fragment then adopts.
//
// Steps 1 to 3 are in surveying.stet, and step 4 is in layouts.stet.
part of tree

type Rewrapping<Kind: Owned + Copy + Key> {
  // Children with these identities are paired by their tags, and not by their order in a fragment.
  loose: Set<Identity<Kind>> = Set(),
  before: Positions = Positions {},
  after: Positions = Positions {},
  tags: Tags = Tags {},
}

// Returns an empty one if matching within fragments will do.
fn find_rewrapping<Kind: Owned + Copy + Key, Value: Owned + Copy + Equal>(
  children: [Mounted<Kind, Value>],
  views: [View<Kind, Value>],
) -> Rewrapping<Kind> {
  claim result.guide().follows(Region.of(children, views), children, views)

  var glance = Glance {}
  glance.add(children, views)
  if not glance.may_be_rewrapped() { return Rewrapping {} }

  // Unless something changes fragment, the fragments have only come or gone along with their nodes.
  var survey = Survey<Kind> {}
  survey.add(children, views)
  if not survey.lost.has_any(survey.gained) { return Rewrapping {} }

  survey.pair_in_order(children, views)
}

fn Survey.pair_in_order<Kind: Owned + Copy + Key, Value: Owned + Copy + Equal>(
  self,
  children: [Mounted<Kind, Value>],
  views: [View<Kind, Value>],
) -> Rewrapping<Kind> {
  spec whole = Lists { was: children, views }

  proved require @extends(Survey {}, whole, whole.fragment_count()) and @lost.has_any(@gained)
  claim result.is_right_for(whole)
  claim result.before.follow(whole.cursor(:before)) and result.after.follow(whole.cursor(:after))

  var old_layout = Layout<Identity<Kind>>.new(), new_layout = Layout<Identity<Kind>>.new()
  before = @lay_out(:before, children, views, edit old_layout, proof_only(whole))
  after = @lay_out(:after, children, views, edit new_layout, proof_only(whole))
  var (loose, tags) = layouts.pair_through(old_layout, new_layout)

  // If every list has as many with some identity as it had, those stay in their lists.
  loose.retain(identity => @lost.has(identity) or @gained.has(identity))
  proof separating(self, whole, old_layout.model(), new_layout.model())
  Rewrapping { loose, before, after, tags }
}

// Points at one child and one view in a Rewrapping. At first those are the two whole lists.
type Guide<Kind: Owned + Copy + Key> {
  rewrapping: read Rewrapping<Kind>,
  child: read Positions,
  view: read Positions,
}

fn Rewrapping.guide(self) -> Guide<Kind> {
  Guide { rewrapping: self, child: @before, view: @after }
}

fn Guide.at_child(self, index: Int) -> Guide<Kind> { Guide { ..self, child: @child.at(index) } }

fn Guide.at_view(self, index: Int) -> Guide<Kind> { Guide { ..self, view: @view.at(index) } }

fn Guide.child_tag(self) -> Size? { try @rewrapping.tags.before.get(try @child.own) }

fn Guide.view_tag(self) -> Size? { try @rewrapping.tags.after.get(try @view.own) }

fn Guide.is_at_a_pair(self) -> Bool { @child_tag() is some(tag) and @view_tag() == tag }

// Takes the view that each child faces in its own fragment, and corrects those of the loose
// children by their tags. One that's left with no view becomes a spare.
fn Guide.correct<Kind: Owned + Copy + Key, Value: Owned + Copy + Equal>(
  self,
  edit targets: List<Size?>,
  children: [Mounted<Kind, Value>],
  views: [View<Kind, Value>],
  region: ProofOnly<Region<Kind, Value>>,
) {
  proved require @follows(region, children, views) and is_matching(targets, children, views)
  claim is_matching(targets, children, views)
  claim every i, target in old targets {
    if target is some(j) and region.matches(children, i, views, j) { targets[i] == j }
  }

  claim every i, target in targets {
    if is_unkeyed_fragment(children[i].identity) { target is none or target == (old targets)[i] }
  }

  if @rewrapping.loose.is_empty() { return }

  // A loose child only keeps the view that it faces if it's skipped, or they have the same tag.
  var is_taken = List.filled(views.size, false)
  for index, child in children {
    invariant every i in 0..index {
      if targets[i] is some(j) { is_taken[j] }
    }

    target = targets[index] else continue
    if child.is_unchanged(views[target])
        or not @rewrapping.loose.has(child.identity)
        or @at_child(index).at_view(target).is_at_a_pair() {
      is_taken[target] = true
    } else {
      targets[index] = none
    }
  }

  // The others take the view with their tag, if it's in this list. As spares they'd get the same
  // one, but would lose their versions.
  var by_tag = Map<Size, Size>()
  for index in 0..views.size {
    invariant every _, j in by_tag { j < views.size }

    if not is_taken[index] and @at_view(index).view_tag() is some(tag) { by_tag[tag] = index }
  }

  for index, child in children {
    invariant every i, target in targets {
      if target is some(j) {
        j < views.size and is_taken[j] and every k in 0..i { targets[k] != target }
      }
    }

    if targets[index] is not none { continue }
    tag = @at_child(index).child_tag() else continue
    target = by_tag.get(tag) else continue
    if not is_taken[target] and child.identity == views[target].identity {
      is_taken[target] = true
      targets[index] = target
    }
  }
}
