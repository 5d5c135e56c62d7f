# Notes

## Open questions
- **Should a keyed node follow its row into another keyed fragment?** If every row has an input keyed "editor", and Ann's goes from "open" to "done" as Bo's goes the other way, they trade inputs, with whatever was typed in them. Taken as the caller's job, who can use the key "ann/editor". The alternative is to prefer a node whose nearest keyed fragment has the same key.
- **Should a broken promise about versions be caught?** Today the host silently goes stale, as when one unkeyed list replaces another and both have an item with key "1" and version 0. Taken as no, since a skipped subtree isn't looked into. The alternative is a checking mode, for development, that compares them anyway.
- **Should a change from 0.0 to -0.0 be sent?** It isn't, so the host then differs from a fresh build in that sign. Taken as no, since values are compared with `==`. The alternative is to let the caller supply the comparison.

## Rules that must always hold
1. After I run the commands, my host looks exactly as if I had built the tree afresh, as long as I've kept README.md's rule on versions.
2. A node keeps its handle as long as its parent node, kind and key stay the same, and a handle never comes to mean another node. If it has no key, the keys of the fragments around it, up to that parent, have to stay the same too. If several nodes are alike in all that, none is destroyed while another is created. They may trade handles, but a node whose fragments' keys stay the same is never swapped for one from fragments with other keys.
3. No node is destroyed twice, or used after it's destroyed, and none is left behind.
4. Children are destroyed before their parents.
5. A subtree whose version hasn't changed isn't looked into, as long as it stays in its fragment. If it, or a node above it, moves to another, it's compared in full.
6. Only what differs is touched: no property is set to the value that it has, and of the nodes that are kept, no more move than have to.

## Other rules
- If one keyed fragment replaces another, and both hold a node of the same kind and key, the new fragment inherits that node. If there are several to inherit, they're handed out in order.
- A new node gets its properties and children before it's placed.
- Among one parent's children, those that are gone are destroyed before any is created.
- A node's removed properties come before its other changes. A new order of properties isn't a change.
- If a view names a property twice, the last value counts.
- Values are compared with `==`, so a NaN is set again each time, and a change from 0.0 to -0.0 isn't sent.
- A view with no version is always compared, and its earlier version is forgotten.
- Each reconciler numbers its handles from 1, so a host with several needs a table for each.
