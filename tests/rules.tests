// Puts random histories through the checks in watched.tests.
import random { Rng }
import reconciler { Command, Handle, View, root }
import ./host { Commands, Kind, Screen }
import ./sketch { Mix, Sketch, any_mix, draw_card, move_among_repeats }
import ./watched { Watched, expect_fewest_placed }

// Where a history's versions come from: one counter, each item's own count, or chance.
type Versioning = shared_counter | own_counts | careless

// A random tree that changes from one update to the next.
type History {
  versioning: Versioning,
  rng: Rng,
  sketch: Sketch,
  clipboard: List<Sketch> = [],
  // The number that the shared counter gave each content, and the tree that was last described.
  numbers: Map<Text, Int> = Map(),
  earlier: List<Sketch> = [],
}

fn History.new(seed: u64, versioning: Versioning) -> History {
  var rng = random.new(seed)
  sketch = Sketch.draw(edit rng, 3)
  History { versioning, rng, sketch }
}

// Makes fewer than `limit` changes, none of which adds a global key.
fn History.change(edit self, limit: Int) {
  for _ in 0..@rng.below(limit) { @sketch.change(edit @rng, edit @clipboard) }
}

fn History.stir(edit self, mix: Mix) { mix.stir(edit @sketch, edit @rng, edit @clipboard) }

fn History.describe(edit self) -> View<Kind, Text> {
  match @versioning {
    :shared_counter => @sketch.view(edit @numbers)
    :careless => @sketch.careless_view(edit @rng)
    :own_counts => {
      @sketch.count_revisions(@earlier, @earlier.flat_map(top => top.globals()))
      @earlier = [@sketch]
      @sketch.counted_view()
    }
  }
}

// With no mix, there are no global keys.
fn expect_rules_hold(seed: u64, versioning: Versioning, mix: Mix? = none) {
  var history = History.new(seed, versioning), watched = Watched.new()
  for _ in 0..12 {
    if mix is some(given) { history.stir(given) }
    view = history.describe()
    watched.show(history.sketch, view)
    if mix is none { history.change(6) }
  }

  watched.clear()
}

test "the rules hold through a random history" (seed: u64) {
  expect_rules_hold(seed, :shared_counter)
}

test "the rules hold if each item counts its own versions" (seed: u64) {
  expect_rules_hold(seed, :own_counts)
}

test "the rules hold with global keys" (seed: u64) {
  set_time_limit(120s)
  expect_rules_hold(seed, :shared_counter, any_mix())
}

test "the rules hold with global keys if each item counts its own versions" (seed: u64) {
  set_time_limit(120s)
  expect_rules_hold(seed, :own_counts, any_mix())
}

// In the histories above, it's rare for a moving node to lose several neighbors at once.
test "the rules hold if a moving card loses many of its nodes to repeats" (seed: u64) {
  set_time_limit(120s)
  var rng = random.new(seed), clipboard = List<Sketch>(), versions = Map<Text, Int>()
  for _ in 0..10 {
    card = draw_card(edit rng)
    var watched = Watched.new()
    watched.show(card, card.view(edit versions))
    column = move_among_repeats(card, edit rng, edit clipboard)
    watched.show(column, column.view(edit versions))
    watched.clear()
  }
}

test "whatever the versions are, the host can run every command, and asking gives a live node" (
  seed: u64,
) {
  set_time_limit(120s)
  mix = any_mix()
  var history = History.new(seed, :careless), screen = Screen.new(), keys = Set<Text>()
  for _ in 0..12 {
    history.stir(mix)
    before = copy screen.host
    commands = screen.show(history.describe())
    expect_fewest_placed(before, screen.host, commands)
    keys.extend(history.sketch.globals().filter_map(node => node.global()))
    expect keys.filter_map(key => screen.handle_of(key)).all(node => screen.host.nodes.has(node))
  }

  screen.clear()
  expect screen.host.nodes.keys() == [root]
  expect keys.all(key => screen.handle_of(key) is none)
}

// Changes and reports a few properties. Some reports are on the root, or on a handle that's gone or
// still to come. Returns the properties that were reported.
fn meddle(edit screen: Screen, edit rng: Rng) -> Set<(Handle, Text)> {
  var reported = Set<(Handle, Text)>()
  live = screen.host.nodes.keys()
  for _ in 0..rng.below(2) * rng.below(20) {
    any_handle = Handle(rng.below(screen.host.ever_used.size + 5))
    node = if rng.chance(0.8) { live[rng.below(live.size)] } else { any_handle }
    name = "p{rng.below(4)}"
    screen.report(node, name, if rng.chance(0.3) { none } else { "{rng.below(3)}" })
    reported.add((node, name))
  }

  reported
}

// The commands differ from those that there would be with no reports only by one `set`, at most,
// for each property that was just reported.
fn expect_only_reported_differ(
  commands: Commands,
  unreported: Commands,
  reported: Set<(Handle, Text)>,
) {
  expect commands.filter(command => not sets_any(command, reported))
    == unreported.filter(command => not sets_any(command, reported))
  for property in reported {
    expect commands.count(command => sets_any(command, Set.of([property]))) <= 1
  }
}

fn sets_any(command: Command<Kind, Text>, properties: Set<(Handle, Text)>) -> Bool {
  command is :set(node, name, _) and properties.has((node, name))
}

test "the rules hold if the host changes properties by itself" (seed: u64) {
  set_time_limit(120s)
  mix = any_mix()
  var history = History.new(seed, :shared_counter)
  var watched = Watched.new()
  var unreported = Screen.new()

  // The first global key may come before the first report, after it, or never.
  plain_count = history.rng.below(12)
  for index in 0..10 {
    if index >= plain_count { history.stir(mix) }
    history.change(4)
    reported = meddle(edit watched.screen, edit history.rng)
    view = history.describe()
    commands = watched.show(history.sketch, view)
    expect_only_reported_differ(commands, unreported.show(view), reported)
  }

  _ = meddle(edit watched.screen, edit history.rng)
  expect watched.screen.clear() == unreported.clear()
}

test "whatever the versions are, the host ends up as it would have with no reports" (seed: u64) {
  set_time_limit(120s)
  mix = any_mix()
  var history = History.new(seed, :careless), screen = Screen.new(), unreported = Screen.new()
  for _ in 0..12 {
    history.stir(mix)
    reported = meddle(edit screen, edit history.rng)
    view = history.describe()
    expect_only_reported_differ(screen.show(view), unreported.show(view), reported)
    expect screen.host == unreported.host
  }
}
