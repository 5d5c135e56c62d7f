# Reviews

## 2027-01-06, of f15f9ca
Two small bugs, each against a promise in README.md. I found no lost node, wrong host or slow case for a caller who keeps README.md's rules.

### Bugs
**1. A tree of 50,000 levels panics, with most of the types that I tried.**
```stet
var screen = Reconciler<Text, Text>.new(), view = node<Text, Text>("box")
for _ in 1..50_000 { view = node("box", children: [view]) }
Console.print("{screen.update(view).size}")
```
- Right answer: 100000, since README.md's "Size" says that "50,000 levels work in a native program".
- What it did: `stopped: Depth`, "The recursion is too deep", from both `stet build` and `stet release`.
- Nested nodes stop at about 47,000 levels with those types, 49,300 with `<Int, Text>`, and 45,000 with Text kinds and a variant of four cases as the value. With a plain variant as the kind and Int or Text values, they reach about 51,000. Few real screens are anywhere near this deep.

**2. With a repeated global key, a node can be placed inside a global node before that one is placed.** Here `card` is a `global_node`, and `board` is two columns, as in tests/globals.tests. No view has a version.
```stet
_ = screen.update(board([card("a", [card("b")])], []))  // The columns are 1 and 2, a is 3, b is 4.
commands = screen.update(board([], [card("b"), card("a", [card("b")])]))
```
- Right answer: "place 3 last in 2" comes before any `place` into 3. README.md and NOTES.md both say that "a node with a global key is placed before anything is placed inside it", and make no exception for repeats.
- What it did: "create 5 as card", "place 5 in 3 before 4", "place 4 last in 2", "place 3 last in 2".
- The host can run those, and ends up right, so only one that relies on the order would notice. It happened in 214 of 160,000 random updates, and always with a repeated key.

### For the owner to decide
README.md gives each of these, so none is a bug, but each could hurt a user.
- **A late report on a live node leaves the host wrong, with no warning.** The input is described with "12". The user types "12a" and then changes it to "123", before the program has seen either event. The first is reported and refused, which sets the host to "12". The second is reported and accepted, which gives no command, then or later. So the screen has "12" and the program has "123". The ticket says that events can arrive late, but it's left to the caller to drop such a report.
- **Accepting a keystroke in a long flat list is slow.** With 100,000 versioned inputs under one parent, 1,000 reports that were each accepted by an update took 17 s, since each update looks at every sibling. In 316 versioned sections of 316 inputs they took 60 ms. The thousand keystrokes in test/scale.stet are all refused, so they skip the whole screen.
- **Accepting a keystroke without a new version erases it.** After "12" with version 1, a report of "123", and "123" with version 1, the command sets the text to "12".
- **A card that moves can lose what's in it to a repeat.** In bug 2, node 4 leaves card a with whatever was typed in it, though a still describes it.
- **An unkeyed input is made anew when its row goes from one keyed fragment to another,** as from "open" to "done". Its parent, kind and key are the same, which is all that SPEC.md asks.

Three more gaps behave as documented, and the owner has already settled them: rows that share a key trade nodes, a broken promise about versions goes unnoticed, and 0.0 to -0.0 isn't sent.

### What I tried
- 20,000 random histories of small trees that were dense in global keys, half with repeats, with reports and both ways of giving versions. They ran against the strict host, with the project's own checks and new ones on the order of commands.
- Reports before any update, on extreme handles, with empty and odd names, with NaN and -0.0, and on a node that its neighbor takes over. Optional types as kinds and values.
- 50,000 nested cards that were flattened, nested again, repeated, or lost a node at every level. 100,000 cards that were each lost to a repeat, and 200,000 reports on one node. No update took a second.
- A million updates that each made and destroyed cards, with reports. Neither time per update nor memory grew.

## 2027-01-06, a second review, of fdf3c51
I found no new bug. The code hasn't changed since the review above, so its two bugs are still open.

### For the owner to decide
README.md or NOTES.md allows each of these, so none is a bug, but each could hurt a user.
- **Wrapping one of two unkeyed inputs in an unkeyed fragment makes them trade nodes.** Describe `[user, password]`, which get handles 1 and 2, and then `[fragment([user]), password]`. The screen is the same, but the commands are `set name of 2 to "user"`, `set name of 1 to "password"` and `place 1 last in 0`. So the user field now has the password's node, with its focus and any typed text that wasn't reported. Unwrapping trades them back, and it happens inside a keyed row too. NOTES.md says that such nodes "may trade handles", but README.md says that they're "matched in order", and SPEC.md that identity is kept through fragments.
- **A refused change is undone after the node's other sets, whatever order they're described in.** Describe an input with the text "12" and then the caret 2. Report the text "a12", and describe "12" with the caret 0. The commands set the caret and then the text. Had "a12" been described and not reported, they'd set the text first. A host that moves the caret when the text is set would lose the caret that was asked for. NOTES.md gives this order.
- **A versioned subtree that changes fragment isn't skipped,** though SPEC.md says "skipped entirely". Wrapping a keyed, versioned list of 100,000 rows in an unkeyed fragment gives no commands, but takes 110 ms, where a skip takes microseconds. So does putting `fragment([])` before an unkeyed, versioned fragment of them. A caller who trusts the version and passes an empty stand-in has the list's rows destroyed. README.md warns against stand-ins.
- **A drag preview that reuses a card's global key can take the card's node.** In one update, card c goes from todo to done, and a preview of it is described before the columns. The preview gets the card's node, and the card is made anew. When the preview goes, the original and its children are destroyed. That's README.md's rule on repeats.

### What I tried
- Every pair of small trees, there and back, with versions and the project's own checks. That's 3 million pairs: up to 4 nodes with three global keys, and up to 3 views that mix global nodes of two kinds, plain nodes and fragments.
- Whether what's skipped is really ignored, with global keys and reports. In 4,000 random histories, I put rubbish in unchanged global nodes, and in the unchanged children of changed ones. The commands were the same as with the real content.
- The tickets' promise to older programs. On 100,000 random updates, the commands are the same as before global keys (62ba9b1), and with global keys, the same as before reports (30019fc). Updates of 100,000 rows are as fast.
- The tests as JavaScript and as Wasm, where all 86 pass. Far fewer levels fit there: about 2,700 nested nodes or 2,100 nested cards as JavaScript, and 880 of either as Wasm. A quarter more panics. README.md only gives the native depth.
- An importer: README.md's three samples, a release under `must only panic explicitly` with Text kinds and floats, values that hold Maps, and `stet prove deps`. Global keys that are empty, hold a NUL, or differ only in case or in how an accent is written.
- A million nodes in 1,000 cards, 100,000 properties on one node, 100,000 shuffled cards, and a skipped fragment of 100,000 hidden rows. No update took a second, except that building 100,000 cards with keys of 2,000 bytes took 2 s.
