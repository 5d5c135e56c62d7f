// The claim on `update` lets off the children that `Region.rematches` names. The proofs show
// that this exception is wide enough, and this test shows that it's no wider.
import random { Rng }

// Draws siblings that are dense in unkeyed fragments, in alike nodes and in equal versions.
fn draw_siblings(edit rng: Rng, depth: Int) -> List<View<Int, Text>> {
  List.filled_by(rng.below(4), _ => {
    version: Int? = if rng.chance(0.4) { 1 } else { none }
    kind: Int? = if depth > 0 and rng.chance(0.5) { none } else { rng.below(2) }
    children = if kind is none { draw_siblings(edit rng, depth - 1) } else { [] }
    views.describe(Identity { kind, key: none }, version, [], children)
  })
}

// The indexes of a child and of the view that it faces, at each level on the way down.
type Route = List<(Int, Int)>

// What matching does with a child that faces a view, and isn't skipped.
data Outcome { outer: Route, child: Int, view: Int, identity: Identity<Int>, is_taken_away: Bool }

spec fn Region.along(self, route: [(Int, Int)]) -> Region<Kind, Value> {
  last = route.last() else return self
  @along(route[..route.size - 1]).at(last.0, last.1)
}

fn outcomes_of(children: [Mounted<Int, Text>], wanted: [View<Int, Text>]) -> List<Outcome> {
  spec region = Region.of(children, wanted)

  tested claim every outcome in result {
    region.along(outcome.outer).rematches(outcome.identity, outcome.child, outcome.view)
      == outcome.is_taken_away
  }

  rewrapping = find_rewrapping(children, wanted)
  outcomes_in(children, wanted, rewrapping.guide(), [], proof_only(Region.of(children, wanted)))
}

fn outcomes_in(
  children: [Mounted<Int, Text>],
  wanted: [View<Int, Text>],
  guide: Guide<Int>,
  outer: Route,
  region: ProofOnly<Region<Int, Text>>,
) -> List<Outcome> {
  faced = pairing.pair(children.map(child => child.identity), wanted.map(view => view.identity))
  targets = pair_children(children, wanted, guide, region)
  var outcomes = List<Outcome>()
  for i, child in children {
    j = faced[i] else continue
    if child.is_unchanged(wanted[j]) { continue }
    outcomes.push(Outcome {
      outer,
      child: i,
      view: j,
      identity: child.identity,
      is_taken_away: targets[i] != j,
    })

    if child.identity.is_unkeyed_fragment() {
      inside = guide.at_child(i).at_view(j)
      outcomes.append(
        outcomes_in(
          child.children,
          wanted[j].children,
          inside,
          outer + [(i, j)],
          proof_only(region.at(i, j)),
        )
      )
    }
  }

  outcomes
}

fn mounted(shown: [View<Int, Text>]) -> List<Mounted<Int, Text>> {
  var tree = Tree<Int, Text>.new(), seating = Seating<Int, Text> {}
  _ = tree.show(shown, edit seating)
  Tree { top, .. } = take tree
  top
}

test "a child is only let off if it doesn't get the view that it faces" (seed: u64) {
  set_time_limit(120s)
  var rng = random.new(seed)
  for _ in 0..10 {
    children = mounted(draw_siblings(edit rng, 2))
    _ = outcomes_of(children, draw_siblings(edit rng, 2))
  }
}

test "the first of two boxes is let off if it's wrapped, but not if the second is" {
  box: View<Int, Text> = views.describe(Identity { kind: 0, key: none }, none, [], [])
  wrapped: View<Int, Text> = views.describe(Identity { kind: none, key: none }, none, [], [box])
  expect outcomes_of(mounted([box, box]), [box, wrapped]) is [Outcome { is_taken_away: false, .. }]
  expect outcomes_of(mounted([box, box]), [wrapped, box]) is [Outcome { is_taken_away: true, .. }]
}
