# reconciler
A Stet package for authors of interface toolkits. Describe the whole screen afresh each time, and it returns the commands that change only what differs. It does no input or output, so the host can be anything.

Add it with `stet add DIR ui/reconciler`, where DIR is this folder.

```stet
import ui/reconciler { Reconciler, View, node }

type Kind = list | label

fn menu(dishes: [Str]) -> View<Kind, Text> {
  node(:list, children: dishes.map(dish => node(:label, [("text", dish)], key: dish)))
}

fn main() {
  var screen = Reconciler<Kind, Text>.new()
  for command in screen.update(menu(["soup", "fish", "pie"])) { Console.print("{command}") }

  // This takes one command, which places the pie before the soup.
  for command in screen.update(menu(["pie", "soup", "fish"])) { Console.print("{command}") }
}
```

demo/main.stet has a whole host to start from.

## Calls
You choose the types `Kind`, which can be anything that a Map takes as a key, and `Value`, which can be any data with `==`.

| Call | What it does |
|-|-|
| `node(kind, props, children, key, version)` | Describes a host node. Only `kind` is needed. |
| `fragment(children, key, version)` | Describes a group with no node of its own. `fragment([])` shows nothing. |
| `Reconciler<Kind, Value>.new()` | Starts with nothing under `root`, the handle of your host's own container. |
| `update(view)` | Returns the commands that make the host show `view`. |
| `clear()` | Returns the commands that destroy every node. |

The host has to run every command, in order.

| Command | What the host does |
|-|-|
| `:create(node, kind)` | Makes a node with no properties, children or parent. |
| `:set(node, name, value)` | Sets a property, or removes it if `value` is none. |
| `:place(node, parent, before)` | Inserts or moves the node to just before a sibling, or to the end if `before` is none. A node's parent never changes. |
| `:destroy(node)` | Takes the node out of its parent and frees it. Its children are already gone. |

## Which nodes are kept
- **A keyed node** keeps its handle as long as its parent node, kind and key stay the same, even if it moves to another fragment.
- **Unkeyed siblings** of one kind are matched in order, as are those with the same kind and key, and unkeyed fragments. Put one that comes and goes in a fragment that's always there, and it won't take a neighbor's node.
- **A fragment's children** are matched within it first, so two lists under one parent can use the same keys. If their items have versions, see below.
- **An unkeyed node** can only be kept while the keys of the fragments around it, up to its parent node, stay the same. So a keyed fragment takes its unkeyed nodes along when it moves among its siblings, or through unkeyed fragments. They're made anew if its key changes, or if it moves into or out of another keyed fragment, as from "open" to "done". That keeps one row's editor from passing to another row. To keep a node through such a move, give it a key.

## Versions
If a view has the same version as the one that it's matched with, it's skipped, with all that's in it. It can still be moved.

A view's *path* is its kind and key, and those of every node and fragment above it. Positions aren't part of it, so two unkeyed fragments side by side have the same path. Versions are safe if you keep this rule, and otherwise the host may be stale:

> If a view has the same path and version as any view in the previous update, it has the same content: its properties, and all the views inside it, with their keys and versions.

There are two easy ways to keep it.
- **Take versions from one counter** for the whole screen, and take a new one whenever anything inside changes. Keys then don't matter.
- **Let each item count its own versions,** as the demo does, and see that its path means that item alone. So give it a key that no sibling has. Do the same for each node and fragment above it that could have a sibling of its kind. If another item takes over a key, don't let it start at the version that the last one ended on.

For example, a list of users and a list of groups may both have an item with key "1" and version 0, but then the lists need keys too. Without them, when the users go, the groups take their place and the first group is skipped, still showing a user.

Always hand over a view's real content, since it's needed if the view is new, or has moved to another parent or fragment. To save building it, keep the View and pass it again: copies share their children.

## Size
Under one parent with 100,000 keyed rows, an update takes about 10 ms if no row comes, goes or moves, and 50 ms if they're reversed. A skipped subtree's size doesn't count. Only the stack limits depth: 50,000 levels work in a native program, and a million panic.

## What's proved and what's tested
These are proved, for calls that return. Generic code is proved for the types that this project gives it.
- Each new node gets a handle that was never used before.
- Tearing down a subtree gives one `destroy` for each of its nodes, children before parents.
- The changes worked out for a node's properties are exactly those that differ.
- In one list of siblings, only equal ones are paired, none is paired twice, and none is given up while an equal one is free.
- The siblings that are chosen to stay were already in the right order, going by the old positions that they're given.
- Updating a node or a fragment whose version is unchanged alters nothing in it, and emits no command.

The types keep the package from destroying a node twice, or setting or moving a destroyed one.

How those parts fit together is only tested, on examples and on random histories against a strict host: that the host ends up like a fresh build, that handles survive across fragments, that no node is left behind, that the fewest nodes move, and that honest versions don't change the result. Indexes, sums and the stack are checked at run time.
