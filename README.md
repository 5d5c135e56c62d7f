# reconciler
This is a Stet package for authors of interface toolkits. You describe the whole screen each time that something changes, and it returns the commands that change only what differs. Nodes that stay on the screen are kept, and so is their focus or their scroll position. The package does no input or output, so the *host* that runs the commands can be a web page, a terminal or anything else.

## Getting started
Add the package with `stet add DIR ui/reconciler`, where DIR is this folder. Then put this in your src/main.stet, and start it with `stet run`.

```stet
import ui/reconciler { Reconciler, View, node }

type Kind = list | label

fn menu(dishes: [Str]) -> View<Kind, Text> {
  node(:list, children: dishes.map(dish => node(:label, [("text", dish)], key: dish)))
}

fn main() {
  var screen = Reconciler<Kind, Text>.new()
  for command in screen.update(menu(["soup", "pie"])) { Console.print("{command}") }

  Console.print("Now the pie comes first:")
  for command in screen.update(menu(["pie", "soup"])) { Console.print("{command}") }
}
```

The first update builds the menu, and the second moves one node. Each number is a node's *handle*, and 0 is `root`, which is your host's own container.

```text
create 1 as list
create 2 as label
set text of 2 to soup
create 3 as label
set text of 3 to pie
place 2 last in 1
place 3 last in 1
place 1 last in 0
Now the pie comes first:
place 2 last in 1
```

Your host has to run every command, in order. demo/main.stet has a whole host to start from.

| Command | What the host does |
|-|-|
| `:create(node, kind)` | It makes a node with no properties, children or parent. |
| `:set(node, name, value)` | It sets a property, or removes it if `value` is none. |
| `:place(node, parent, before)` | It puts the node just before a sibling, or last if `before` is none. If the node is already somewhere, it takes it out first. |
| `:destroy(node)` | It takes the node out of its parent and frees it. The node's children are already gone. |

You choose two types. `Kind` can be anything that a Map takes as a key, and `Value` can be any data with `==`.

| Call | What it does |
|-|-|
| `node(kind, props, children, key, version)` | It describes a host node. Only `kind` is needed. |
| `fragment(children, key, version)` | It describes a group with no node of its own. `fragment([])` shows nothing. |
| `global_node(kind, key, props, children, version)` | It describes a node that can change parent. Only `kind` and `key` are needed. |
| `Reconciler<Kind, Value>.new()` | It starts with nothing under `root`. |
| `update(view)` | It returns the commands that make the host show `view`. |
| `clear()` | It returns the commands that destroy every node. |
| `handle_of(key)` | It returns the handle of the node with this global key, or none. It changes nothing, and doesn't walk the tree. |
| `report(handle, name, value)` | It notes that your host has changed a property by itself, or removed it if `value` is none. |

## Keeping nodes with keys
Give a key to anything that can move, come or go among siblings of its kind.

- A node with a key keeps its handle while its parent node, kind and key stay the same, even if it moves to another fragment.
- Siblings with the same kind and key, or with no key, are *alike*, and are matched in order. So are unkeyed fragments.
- A fragment's children are matched within it first, so two lists under one parent can use the same keys.
- A keyed fragment takes its nodes along when it moves among its siblings, or through unkeyed fragments. If its key changes, its unkeyed nodes are made anew, so one row's editor never passes to another row.
- If you wrap siblings in an unkeyed fragment, or unwrap them, each keeps its handle. That's so even if nodes of other kinds come or go with the fragment.

## Skipping work with versions
If a view has the same version as the one that it's matched with, it's skipped, along with all that's in it. It can still be moved. The host may be left stale unless you keep this rule:

> If a view has the same path and version as any view in the previous update, it has the same content: its properties, and all the views inside it, with their keys and versions.

A view's *path* is its kind and key, and those of every node and fragment above it. Positions aren't part of it, so two unkeyed fragments side by side have the same path. There are two easy ways to keep the rule.

- You can take versions from one counter for the whole screen, and take a new one whenever anything inside a view changes. Keys then don't matter.
- You can let each item count its own versions, as the demo does. Then give it a key that no sibling has. Do the same for each node and fragment above it that could have a sibling of its kind, or be replaced by one. If another item takes over a key, don't start it at the version that the last one ended on.

For example, a list of users and a list of groups may both have an item with key "1" and version 0. If the lists have no keys and the users go, the groups take their place, and the first group still shows a user.

Always hand over a view's real content, since it's needed if the view is new, or has moved to another parent or fragment. To save building it, keep the View and pass it again, as copies share their children.

## Moving nodes with global keys
A global key names a node across one reconciler's whole screen, and never matches an ordinary key. While each update shows that key with the same kind, the node keeps its handle wherever it goes, and what's inside it is compared as usual. If its kind changes, or it's missing for one update, it's made anew. No other node ever changes parent.

```stet
import ui/reconciler { Reconciler, View, fragment, global_node, node }

type Kind = column | card | input

fn column(name: Str, cards: [Str]) -> View<Kind, Text> {
  node(
    :column,
    children: cards.map(id => global_node(:card, id, children: [node(:input)])),
    key: name,
  )
}

fn main() {
  var screen = Reconciler<Kind, Text>.new()
  _ = screen.update(fragment([column("todo", ["c1"]), column("done", [])]))

  // This prints "place 3 last in 2", which moves the card, with its input, to the second column.
  moved = screen.update(fragment([column("todo", []), column("done", ["c1"])]))
  for command in moved { Console.print("{command}") }
  if screen.handle_of("c1") is some(card) { Console.print("The card is still node {card}.") }
}
```

Use each global key once. In particular, **give a drag preview its own global key,** or it may take the card's node.

Paths start afresh at a node with a global key. So it's skipped even as it moves, and if its key isn't repeated, it can safely count its own versions.

## Reporting what the user changes
If your host changes a property by itself, as an input does when the user types, report it between updates. The next update takes the reported value as the one that the node has. If you describe that value, there's no command, and if you describe another, there's one `set`. If you don't name the property, it's removed, unless you reported it as removed.

```stet
import ui/reconciler { Handle, Reconciler, View, node }

type Kind = input

fn digits_input(digits: Str) -> View<Kind, Text> { node(:input, [("text", digits)]) }

fn main() {
  var screen = Reconciler<Kind, Text>.new(), digits = "12"
  _ = screen.update(digits_input(digits))
  input = Handle(1)  // A real host's event says which node to read.

  // The letter prints "set text of 1 to 12". The digit prints nothing, so the caret stays put.
  for on_host in ["12a", "123"] {
    screen.report(input, "text", on_host)
    if on_host.bytes.all(byte => byte.is_digit()) { digits = on_host }
    for command in screen.update(digits_input(digits)) { Console.print("{command}") }
  }
}
```

- **Read the value from the host, and not from a queued event,** which may be stale. A command may have replaced that value since.
- A report is used once, by the next `update` or `clear`. Of several on one property, the last counts.
- A skipped node is put right too, so refusing a change doesn't take a new version. Accepting one does, or the property goes back to what was described before.
- A node's removals come first, and then its other sets in the order that you described. So if your host moves the caret when the text is set, describe the text first. A skipped node has the order from when it was last compared.
- A report is ignored if it's on `root`, on a node that has been destroyed, or on a handle that hasn't been given out.

## What's proved and what's only tested
Most of the proofs hold until a reconciler is first given a global key or a report, even one that it ignores. From then on, most rules are only tested.

### With no global keys or reports
These are proved of `update` and `clear`, after any history of calls.
- **The host can run every command.** No node is created or destroyed twice, destroyed before its children, used afterward or given another parent. No property is set to the value that it has.
- **No node is left behind.** After each call, every live node is somewhere under `root`.
- **The host ends up like a fresh build.** This point alone needs every update so far to have kept the rule on versions.
- **A node keeps its handle** while its parent node, kind and key stay the same, along with its fragments' keys if it has no key. A handle never passes to a node that differs in any of those. If several nodes are alike in all that, none is destroyed while another is created.
- **Alike siblings are matched in order, and one whose version hasn't changed is left as it was,** as long as it and the views above it stay in their fragments. The only exception is a child that isn't skipped and that wrapping takes away from its view, along with what's in that child.
- **A call ends.** Unless memory runs out, it can only panic on a tree that's too deep for the stack, or by overflowing a count of nodes.

The rest is only tested.
- Tests check that a wrapped or unwrapped node ends up with its own view, and that the exception above covers no child that keeps its view.
- They check that the fewest nodes move, and that each keyed row keeps its own nodes when several alike rows move between fragments.
- They check the order of commands that a host could run either way, which NOTES.md gives.
- test/scale.stet checks the time that updates take, and that a skipped subtree isn't walked. test/depth.sh checks the safe depths, but those for WASI and a native library were measured by hand.

### With global keys
**None of the rules above is proved,** even for the parts of the screen that have no global keys, and not even that a call ends. Random histories, with and without repeated keys, test these things.
- The host can run every command, and no node is left behind, even if the rule on versions is broken.
- If that rule is kept, the host ends up like a fresh build, and a key that isn't repeated keeps its handle.
- Only a key's oldest node changes parent, with one `place`, and `handle_of` gives that node. The fewest others move.
- The commands come in the order that's given below.

### With reports
Two things are proved, even with global keys or wrong versions. Each compares a history of calls that return with the same history without its reports.
- **A report never makes a node be created, placed or destroyed.** Each update has the same such commands, in the same order.
- **A report has no effect on updates after the next.** That's proved for an update with no new reports, and only tested for one that has some.

**That the next update puts a reported property right is only tested,** and so is that calls end and don't panic. In random histories, with and without global keys, the host changes its own properties. The tests check that it can run every command and ends up as it would have with no reports. They also check that only the reported properties get different commands, at most one each, and that the order of sets and the ignored reports are as described above.

### Where all the proofs stop
They cover only the types that this project uses, which are a few pairs of Ints, Text and variants, including Text for both. The two on reports are for Ints as kinds and Text as values. Other types run the same code unproved, and floats are only tested, since a NaN doesn't equal itself. A program that imports the package doesn't have to prove anything.

The proofs say nothing of your own code. Nothing checks that your host runs the commands correctly, that your versions keep the rule, or that your reports are up to date.

The claims are in reconciler.stet and proved.stet, and the one that a call ends is on `Tree.show` in core/tree.stet. Their "host" is the strict model in core/model.stet, and core/proofs/regions.stet says just which children wrapping takes away.

## Rare cases and limits
### Rows that move between keyed fragments
If a keyed row moves into or out of another keyed fragment, as from "open" to "done", its unkeyed nodes are made anew. To keep one, give it a key that no other node under that parent has, such as "ann/editor". If every row calls its own "editor", rows that make such a move together may trade them, and a new row inherits a deleted row's.

### Unkeyed fragments that come or go
Take the children of a node or a keyed fragment, down through their unkeyed fragments. If the number of those fragments changes, alike children are matched in order, straight through them, as long as there are as many as before. A child isn't counted if it comes or goes inside a new or removed fragment that wraps children of other kinds. So if you put `fragment([label])` before `fragment([user]), fragment([password])`, the two inputs keep their nodes.

If more changes at once, a description can't say which input is which, so give them keys.
- If you wrap one input while you add, remove or unwrap another, they're matched within their fragments, and may trade nodes. The same goes for a new fragment that wraps nothing, and brings an input.
- If a fragment goes with its input while another input comes, that looks like an unwrapping, and they're matched in order.
- If you use one versioned view twice, each may be skipped with the other's nodes.
- An unkeyed node that comes and goes won't take a neighbor's node if it's in a keyed fragment. An unkeyed fragment isn't enough if the neighbor leaves in the same update.

### Repeated global keys
If one update repeats a global key, all of those nodes are shown. One that stays under its parent keeps its handle, if all the nodes above it stay too. Only the oldest node with the key can change parent, and it's the one that `handle_of` gives. Unless it stays, it goes to the first view of its kind that the update reaches with no node for it, and other such views get new nodes. So a card that moves can lose a node to a repeat that's described before it. It gets a new one in its place, even if it's skipped.

### The order of commands with global keys
If there are global keys before or after an update, every `create` and `set` comes first, then every `place`, and then every `destroy`. So a node leaves before its old parent is destroyed. A node with a global key is placed before anything is placed inside it, even if it's new or keys repeat. No command puts a node inside itself or its descendants.

### Time and memory
| With 100,000 rows under one parent | It takes about |
|-|-:|
| An update in which no row comes, goes or moves | 10 ms |
| Reversing them, if they have keys | 50 ms |
| Wrapping half of them, if they have none | 60 ms |
| Moving them to another parent, if they have global keys | 250 ms |
| The first report | 20 ms, or 100 ms with global keys |

The reconciler holds on to the last view of each node with a global key. The first report copies every node's properties into a table, which later updates keep in step. After that, a report's cost doesn't depend on the screen's size, and it doesn't stop anything from being skipped.

A skipped subtree's size doesn't count, however many global keys it holds, with three exceptions.
- A skipped fragment may have to be moved, or searched for its first node, or inside a global node for its last.
- Its nodes are counted if an unkeyed fragment comes or goes beside it, and another that isn't skipped has its version.
- If one of its global keys is repeated, the global nodes above that one are looked at, and so are its siblings if it's replaced.

### Depth
Only the stack limits depth, and a tree that's too deep panics. Each node and each fragment is a level. These depths are safe with ordinary types for kinds and values, such as numbers, text and variants of those.

| Target | Safe depth | The worst shape that was measured stops near |
|-|-:|-:|
| A native program, with its default stack | 30,000 | 50,000 |
| JavaScript | 1,000 | 1,400 |
| Wasm, with or without WASI | 500 | 750 |
| A native library, called with 1 MiB of stack | 500 | 700 |

They were measured on x86-64 Linux and in Node 22. Another engine may have less stack, and so does a call from deep in your own recursion.
