# Notes

## Open questions
- An unkeyed fragment that comes or goes along with its nodes is also a wrapper of no siblings, with nodes of other kinds, and the two rules can clash. Put `fragment([label])` before `fragment([user]), fragment([password])`: matching within fragments would trade the inputs. Here they keep their nodes. If the fragment brings an input, the inputs are matched within their fragments. Is that what you want?

## Rules that must always hold
1. After I run the commands, my host looks exactly as if I had built the tree afresh, as long as I've kept README.md's rule on versions and reported each property that my host changed by itself, even if global keys repeat.
2. A node keeps its handle as long as its parent node, kind and key stay the same, and a handle never comes to mean another node. If it has no key, the keys of the fragments around it, up to that parent, have to stay the same too. If several nodes are alike in all that, none is destroyed while another is created. They may trade handles, but a node whose fragments' keys stay the same is never swapped for one from fragments with other keys. All this holds of a global key too, unless the key is repeated and the node, or one above it, changes parent.
3. No node is destroyed twice, or used after it's destroyed, and none is left behind.
4. Children are destroyed before their parents.
5. A subtree whose version hasn't changed isn't looked into, as long as it stays in its fragment. If it, or a node above it, moves to another, it's compared in full. A node with a global key is skipped wherever it goes, and no move of it, or above it, counts for what's inside.
6. Only what differs is touched: no property is set to the value that it has, and of the nodes that stay under one parent, no more move than have to. A node that changes parent takes exactly one `place`.
7. A node keeps its handle for as long as its kind and global key stay on the screen, wherever it goes, if that key isn't repeated. Only nodes with global keys ever change parent.
8. My host can run every command in order: none puts a node inside itself or its descendants, or destroys a node that still has children.
9. A report never makes a node be created, placed or destroyed.
10. A report is used once: it has no effect on updates after the next.
11. A node's properties are set in the order that I described, after its removals, with or without reports. For a skipped node, that's the order when it was last compared.
12. A node with a global key is placed before anything is placed inside it, even if keys repeat.
13. Just wrapping siblings in an unkeyed fragment, or unwrapping them, gives no commands, unless a skipped view keeps the nodes of another with the same path and version.

## Other rules
- If one keyed fragment replaces another, and both hold a node of the same kind and key, the new fragment inherits that node. If there are several to inherit, they're handed out in order.
- In an update with no global keys before or after it, a new node gets its properties and children before it's placed. Among one parent's children, those that are gone are destroyed before any is created.
- In any other update, every `create` and `set` comes first, then every `place`, and then every `destroy`. A new node with no global key still gets its children before it's placed.
- A new order of properties takes no command.
- At the next update, a reported value counts as the one that the node has. Of several reports on one property, the last counts.
- A report on a skipped node is used too. The view isn't looked into, so the property goes back to what it was when the node was last compared.
- A report is ignored if it's on the root, or on a handle that no node has when it's made. A node that the next update destroys gets no `set` for its reports, and `clear` counts as an update.
- A report doesn't change the order of the other commands. If it adds a removal, that comes first in the update. Any other `set` that it adds comes just before the node's next set in the order described. If the update has no such set, it comes straight after the update's other sets, or first if there are none.
- If a view names a property twice, the last value counts.
- Values are compared with `==`, so a NaN is set again each time, and a change from 0.0 to -0.0 isn't sent.
- A view with no version is always compared, and its earlier version is forgotten.
- Each reconciler numbers its handles from 1, so a host with several needs a table for each.
