# Notes

## Rules that must always hold
1. After I run the commands, my host looks exactly as if I had built the tree afresh, even if global keys repeat. That's as long as I've kept README.md's rule on versions, and reported each property that my host changed by itself.
2. My host can run every command in order. No node is put inside itself or its descendants, destroyed twice, destroyed before its children, used after it's destroyed, or left behind.
3. A handle never comes to mean another node, and a node keeps its handle as long as what names it stays the same.
   - A node is named by its parent node, kind and key. If it has no key, the keys of the fragments around it, up to that parent, count too.
   - If several nodes are alike in all that, none is destroyed while another is created. They may trade handles, but a node whose fragments' keys stay the same is never swapped for one from fragments with other keys.
   - A node with a global key that isn't repeated is named by just its kind and that key, wherever it goes. If the key is repeated, the two points above hold unless the node, or one above it, changes parent. Only nodes with global keys ever change parent.
4. Only what differs is touched. No property is set to the value that it has, even if the properties come in a new order. Of the nodes that stay under one parent, no more move than have to, and a node that changes parent takes exactly one `place`. Just wrapping siblings in an unkeyed fragment, or unwrapping them, gives no commands, unless a skipped view keeps the nodes of another with the same path and version.
5. A subtree whose version hasn't changed isn't looked into, as long as it stays in its fragment. If it, or a node above it, moves to another, it's compared in full. A node with a global key is skipped wherever it goes, and no move of it, or above it, counts for what's inside.
6. A report never makes a node be created, placed or destroyed, and has no effect on updates after the next.
7. A node's properties are set in the order that I described, after its removals, with or without reports. For a skipped node, that's the order when it was last compared.
8. A node with a global key is placed before anything is placed inside it, even if keys repeat.

## Other rules
- If a new keyed fragment could inherit several nodes with one kind and key, they're handed out in order.
- A new node with no global key gets its properties and children before it's placed.
- In an update with no global keys before or after it, a parent's children that are gone are destroyed before any of its children is created.
- A node that the next update destroys gets no `set` for its reports.
- A removal that a report adds comes first in the update. Any other `set` that it adds comes just before the node's next set in the order described. If the update has no such set, it comes straight after the update's other sets, or first if there are none.
- If a view names a property twice, the last value counts.
- Values are compared with `==`, so a NaN is set again each time, and a change from 0.0 to -0.0 isn't sent.
- A view with no version is always compared, and its earlier version is forgotten.
- Each reconciler numbers its handles from 1, so a host with several needs a table for each.
