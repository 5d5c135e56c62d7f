# reconciler
A Stet package for authors of interface toolkits. Describe the whole screen afresh each time, and it returns the commands that change only what differs. It does no input or output, so the host can be anything.

Add it with `stet add DIR ui/reconciler`, where DIR is this folder.

```stet
import ui/reconciler { Reconciler, View, node }

type Kind = list | label

fn menu(dishes: [Str]) -> View<Kind, Text> {
  node(:list, children: dishes.map(dish => node(:label, [("text", dish)], key: dish)))
}

fn main() {
  var screen = Reconciler<Kind, Text>.new()
  for command in screen.update(menu(["soup", "fish", "pie"])) { Console.print("{command}") }

  // This takes one command, which places the pie before the soup.
  for command in screen.update(menu(["pie", "soup", "fish"])) { Console.print("{command}") }
}
```

demo/main.stet has a whole host to start from.

## Calls
You choose the types `Kind`, which can be anything that a Map takes as a key, and `Value`, which can be any data with `==`.

| Call | What it does |
|-|-|
| `node(kind, props, children, key, version)` | Describes a host node. Only `kind` is needed. |
| `global_node(kind, key, props, children, version)` | Describes a host node with a global key. Only `kind` and `key` are needed. |
| `fragment(children, key, version)` | Describes a group with no node of its own. `fragment([])` shows nothing. |
| `Reconciler<Kind, Value>.new()` | Starts with nothing under `root`, the handle of your host's own container. |
| `update(view)` | Returns the commands that make the host show `view`. |
| `clear()` | Returns the commands that destroy every node. |
| `handle_of(key)` | Returns the handle of the node that has this global key now, or none. It changes nothing, and doesn't walk the tree. |
| `report(handle, name, value)` | Says that your host has changed a property by itself, to `value`, or removed it if that's none. It returns no commands. |

The host has to run every command, in order.

| Command | What the host does |
|-|-|
| `:create(node, kind)` | Makes a node with no properties, children or parent. |
| `:set(node, name, value)` | Sets a property, or removes it if `value` is none. |
| `:place(node, parent, before)` | Inserts or moves the node to just before a sibling, or to the end if `before` is none. If it's in another parent, takes it out of that first. Only nodes with global keys change parent. |
| `:destroy(node)` | Takes the node out of its parent and frees it. Its children are already gone. |

## Which nodes are kept
- **A keyed node** keeps its handle as long as its parent node, kind and key stay the same, even if it moves to another fragment.
- **Unkeyed siblings** of one kind are matched in order, as are those with the same kind and key, and unkeyed fragments. Put one that comes and goes in a keyed fragment, and it won't take a neighbor's node. A fragment with no key isn't enough if the neighbor leaves in the same update.
- **A fragment's children** are matched within it first, so two lists under one parent can use the same keys. A keyed list or row also keeps its own nodes when it moves through unkeyed fragments. If the items have versions, see below.
- **Wrapping siblings in an unkeyed fragment,** or unwrapping them, leaves each node with its handle, even if nodes of other kinds come or go with the wrapper. The limits are below.
- **An unkeyed node** can only be kept while the keys of the fragments around it, up to its parent node, stay the same. So a keyed fragment takes its unkeyed nodes along when it moves among its siblings, or through unkeyed fragments. They're made anew if its key changes, or if it moves into or out of another keyed fragment, as from "open" to "done". That keeps one row's editor from passing to another row. To keep a node through such a move, give it a key that no other node under that parent has, such as "ann/editor". If every row calls its own "editor", rows that make such a move together may trade them, and a new row inherits a deleted one's.

### When an unkeyed fragment comes or goes
Take the children of a node or a keyed fragment, down through their unkeyed fragments. If the number of those fragments changes, then children with one kind and key are matched in order, straight through them, *as long as there are as many as before*. Those that come or go inside a wrapper of other kinds of child aren't counted.

A description can't say which input is which if more changes at once, so then give them keys.
- If you wrap one input while you add or remove another, they're matched within their fragments, and may trade nodes. So they may if you wrap one while you unwrap another.
- If a fragment goes with its input while another input comes, that looks like an unwrapping, and they're matched in order.
- If you use one versioned view twice, each may be skipped with the other's nodes.

## Global keys
A global key names a node across one reconciler's whole screen, and never matches an ordinary key. If two updates in a row show a node with the same kind and global key, it keeps its handle wherever it goes, and what's inside it is compared as usual. If its kind changes, or it's missing for one update, it's made anew.

```stet
import ui/reconciler { Reconciler, View, fragment, global_node, node }

type Kind = column | card | input

fn column(name: Str, cards: [Str]) -> View<Kind, Text> {
  node(
    :column,
    children: cards.map(id => global_node(:card, id, children: [node(:input)])),
    key: name,
  )
}

fn main() {
  var screen = Reconciler<Kind, Text>.new()
  _ = screen.update(fragment([column("todo", ["c1"]), column("done", [])]))

  // This prints "place 3 last in 2", which moves the card, with its input, to the second column.
  moved = screen.update(fragment([column("todo", []), column("done", ["c1"])]))
  for command in moved { Console.print("{command}") }
  if screen.handle_of("c1") is some(card) { Console.print("The card is still node {card}.") }
}
```

**The order of commands** is different in an update that has global keys before or after it. Every `create` and `set` comes first, then every `place`, and then every `destroy`, so a node leaves before its old parent is destroyed. A node with a global key is placed before anything is placed inside it, even if it's new or keys repeat. No command puts a node inside itself or its descendants.

**Repeating a key** in one update is a mistake, but a harmless one. All of those nodes are shown, and one that stays under its parent, as do all the nodes above it, keeps its handle. For the rest, the rule is that *only the oldest node with a key can change parent, and it's the one that `handle_of` gives*. Unless it stays, it goes to the first view of its kind that the update reaches with no node for it. Other such views get new nodes. So a card that moves can lose a node to a repeat that's described before it. It gets a new one in its place, even if it's skipped.

## Reports
If your host changes a property by itself, as an input does when the user types, report it between updates. At the next update, the reported value counts as the one that the node has. If you describe that value, there's no command. If you describe another, there's one `set`, and if you don't name the property, it's removed, unless you reported it as removed.

```stet
import ui/reconciler { Handle, Reconciler, View, node }

type Kind = input

fn digits_input(digits: Str) -> View<Kind, Text> { node(:input, [("text", digits)]) }

fn main() {
  var screen = Reconciler<Kind, Text>.new(), digits = "12"
  _ = screen.update(digits_input(digits))
  input = Handle(1)  // A real host's event says which node it's from.

  // The letter prints "set text of 1 to 12". The digit prints nothing, so the caret stays put.
  for typed in ["12a", "123"] {
    screen.report(input, "text", typed)
    if typed.bytes.all(byte => byte.is_digit()) { digits = typed }
    for command in screen.update(digits_input(digits)) { Console.print("{command}") }
  }
}
```

- **Report the value that the host has now,** and not one that a command has replaced since. Of several reports on one property, the last counts.
- **A report is used once,** by the next `update` or `clear`. It never makes a node be created, placed or destroyed.
- **A node's sets come in the order that you described,** after its removals, whatever you reported. So if your host moves the caret when the text is set, describe the text first. A skipped node has the order from when it was last compared.
- **A late report is ignored** if its node has been destroyed. So is one on `root`, or on a handle that hasn't been given out.
- **A skipped node is put right too,** so refusing a change doesn't take a new version. Accepting one does, as any new content does, or the property goes back to what was described before.

## Versions
If a view has the same version as the one that it's matched with, it's skipped, with all that's in it. It can still be moved.

A view's *path* is its kind and key, and those of every node and fragment above it. It starts at the nearest node with a global key, itself included, if there is one, so such a node is skipped even as it moves. Positions aren't part of it, so two unkeyed fragments side by side have the same path. Versions are safe if you keep this rule, and otherwise the host may be stale:

> If a view has the same path and version as any view in the previous update, it has the same content: its properties, and all the views inside it, with their keys and versions.

There are two easy ways to keep it.
- **Take versions from one counter** for the whole screen, and take a new one whenever anything inside changes. Keys then don't matter.
- **Let each item count its own versions,** as the demo does, and see that its path means that item alone. A global key that isn't repeated is enough. Or else give it a key that no sibling has, and do the same for each node and fragment above it that could have a sibling of its kind, or be replaced by one, as one tab's list is by another's. If another item takes over a key, don't let it start at the version that the last one ended on.

For example, a list of users and a list of groups may both have an item with key "1" and version 0, but then the lists need keys too. Without them, when the users go, the groups take their place and the first group is skipped, still showing a user.

Always hand over a view's real content, since it's needed if the view is new, or has moved to another parent or fragment. To save building it, keep the View and pass it again: copies share their children.

## Size
Under one parent with 100,000 keyed rows, an update takes about 10 ms if no row comes, goes or moves, and 50 ms if they're reversed. Wrapping half of as many unkeyed rows takes about 60 ms. Moving 100,000 cards with global keys to another parent takes about 250 ms. The reconciler holds on to the last view of each. A skipped subtree's size doesn't count, however many global keys it holds, except that a skipped fragment may have to be moved, or searched for its first node, or inside a global node for its last. Its nodes are also counted if an unkeyed fragment comes or goes beside it, and another that isn't skipped has its version. If one of its global keys is repeated, the global nodes above it are looked at, and so are its siblings if it's replaced.

The first report copies every node's properties into a table, which later updates keep in step. That takes about 20 ms for 100,000 rows, or 100 ms for as many cards with global keys. After that, a report's cost doesn't depend on the screen's size, and it doesn't stop anything from being skipped. A reconciler that gets no reports has no such table.

Only the stack limits depth, and a tree that's too deep panics. Each node and each fragment is a level. These depths are safe with ordinary types for kinds and values, such as numbers, text and variants of those.

| Target | Safe depth | The worst shape that was measured stops near |
|-|-:|-:|
| A native program, with its default stack | 30,000 | 50,000 |
| JavaScript | 1,000 | 1,400 |
| Wasm, with or without WASI | 500 | 750 |
| A native library, called with 1 MiB of stack | 500 | 700 |

They were measured on x86-64 Linux and in Node 22. Another engine may have less stack, and so does a call from deep in your own recursion.

## What's proved and what's tested
What's proved depends on whether a reconciler has ever been given a global key or a report. The first of either, even a report that's ignored, counts for the rest of its life.

### With no global keys or reports
These are proved of `update` and `clear`, after any history of calls.
- **The host can run every command.** No handle is created twice, no node is destroyed twice or used afterward, children are destroyed before their parents, and a node's parent never changes. No property is set to the value that it has.
- **No node is left behind.** After each call, every live node is somewhere under `root`.
- **The host ends up like a fresh build,** with just the described nodes, kinds and properties, in order. This point alone needs every update so far to have kept the rule on versions.
- **A node keeps its handle** while its parent node, kind and key stay the same, along with its fragments' keys if it has no key. If several nodes are alike in all that, none is destroyed while another is created. A handle never passes to a node that differs in any of those.
- **A view whose version hasn't changed is left as it was,** whatever it holds, as long as it and all the views above it stay in their fragments. Among siblings with one kind and key, the first is matched with the first, and so on. The one exception is a child that isn't skipped, and that wrapping takes away from that view.
- **A call ends.** Unless memory runs out, it can only panic on a tree that's too deep for the stack, or by overflowing a count of nodes.

These are only tested:
- That wrapping or unwrapping siblings leaves each node with its own handle, and which alike nodes are matched under the exception above.
- That the fewest nodes move.
- That each keyed row or list keeps its own nodes, when several alike ones move between fragments.
- The order of the commands, where a host could run them either way. NOTES.md lists it.
- Time, including that a skipped subtree isn't walked. test/scale.stet measures it, with a plain variant as kinds and Ints as values.
- The safe depths. test/depth.sh checks them for a native program, JavaScript and Wasm. Those for WASI and a native library were measured by hand.

### With global keys
**None of the rules above is proved,** even for the parts of the screen that have no global keys, and not even that a call ends. Random histories, with and without repeated keys, test that:
- The host can run every command, and no node is put inside itself, destroyed while it has children, or left behind, even if the rule on versions is broken.
- If that rule is kept, the host ends up like a fresh build, and a key that isn't repeated keeps its handle.
- Only a key's oldest node changes parent, with one `place`, and the fewest others move.
- `handle_of` gives the oldest node.
- Every `create` and `set` comes first, then every `place`, and then every `destroy`.
- A node with a global key is placed before anything is placed inside it.

### With reports
Two things are proved, even with global keys or wrong versions. Each compares a history of calls that return with the same history without its reports.
- **A report never makes a node be created, placed or destroyed.** Each update has the same `create`, `place` and `destroy` commands, in the same order.
- **A report has no effect on updates after the next.** That's proved for an update with no new reports, which has exactly the commands that it would have if none had ever been made. For one that has new reports, it's only tested.

**That the next update puts a reported property right is only tested,** and so is that calls end and don't panic. Random histories, with and without global keys, have the host change its own properties, and test that:
- The host can run every command, and no property is set to the value that it has.
- It ends up like a fresh build, skipped nodes included. If the rule on versions is broken, it ends up as it would have with no reports.
- Only the properties that were just reported get different commands, and at most one each.
- A node's removals come first, and then its other sets in the order described.
- A report on `root`, on a destroyed node or on a handle that's still to come is ignored.

### Where all the proofs stop
- **They cover only the types that this project uses:** a few pairs of Ints, Text and variants, including Text for both. The two on reports are for Ints as kinds and Text as values. Other types run the same code unproved. Floats are only tested, since a NaN doesn't equal itself.
- **They say nothing of your own code:** whether your host runs the commands correctly, your versions keep the rule, or your reports are up to date. Nothing checks those at run time.

A program that imports the package doesn't have to prove anything, and test/importer.sh checks that.

The claims are in reconciler.stet and proved.stet, and the one that a call ends is on `Tree.show` in core/tree.stet. Their "host" is the strict model in core/model.stet. The lemmas are in core/proofs/, and each file there begins with what it shows. `stet doc core/tree.stet --code` prints a file without its proofs.
