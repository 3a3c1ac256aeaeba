# Reviews

## 2027-01-08, at 3f193bb
No bug found.

### What I tried
All of this was from programs that add the package, and none of it is committed.
- About 10 million random steps against my own model of sorted lists, with a history and without. They mixed every edit with finish, cancel, undo and redo, under limits of 0 to 12. Maps had up to 824,000 entries, with keys at both ends of Int and gaps from 1 to 2^61. After each edit, undo, redo or cancel I compared every map, id and handle. The reports, what refusals name, and the order and arguments of `combine` agreed too.
- Times on 1,000 entries and on 2 million: moving a passage a little, moving and cancelling, a refused move, piling all the entries into one and undoing that, and a step for each insert. No move slowed in proportion to the map, and values of 1 MB made moves and undos no slower.
- A million rounds of edits with Text values, which were cancelled, discarded or forgotten. They peaked at 14 MB, as 20,000 rounds did.
- Moves of optional values, empty ones and ones that can't be copied. README.md's three examples pass, and its recipe for an importer's own claim worked for a record type.

### What's called proved
I planted slips in a scratch copy. A wrong key for `combine` broke a proof, with a history and without. These three left every claim proved, though the tests catch each, so README.md should call them only tested:
- An undo with nothing to undo discards the furthest of several steps to redo.
- A finish raises the history's limit.
- `entries(map)`, with no range, leaves out the negative keys.

### For the owner to decide
These are documented, and work as documented, but could hurt a user.
- **Should a history have a limit on memory?** The open step has none, even with a limit of 0. A million moves of a map's only entry, with no finish, took about 310 MB.
- **Should an undo with a limit of 0 leave the open step alone?** Remove an entry, undo, and cancel. The undo returns false, yet it has made the removal permanent, so the cancel brings nothing back. That follows the undo ticket's "Undo first finishes".
- **Is the warning about handles enough?** `two.remove(handle_from_one)` removed an unrelated entry, with no error. The undo ticket settled that as a caller's mistake. Going back to a saved copy of an UndoableMaps has the same hazard: copy it, insert wind, restore the copy and insert rain, and wind's handle finds rain. README.md's "A history has no such hazard" is only true of undo and cancel.

## 2027-01-08, a second review, at 74c86b1
No bug found.

### What I tried
I looked where the review above didn't. None of this is committed.
- **Other targets.** As JavaScript and as Wasm, test/session.stet and test/large.stet get the right answers, and the tests of answers pass. Four tests that measure work or memory fail as JavaScript, which enforces no such limits, and Wasm skips that kind.
- **A caller's ordinary code,** in 21 small programs. Editing by what `at_or_after` returned doesn't copy the family. Handles, ids and Locations work as keys. The compiler refuses an edit while going through `entries`, a `combine` that reads the family, an edit that bypasses the history through `get` or `now`, and a forged id.
- **Awkward values and functions.** Each of 20,000 values with a cleanup was dropped exactly once, even when `combine` panicked partway through a move. I also tried a `combine` that waits past its deadline, cancelling in a copy made in the middle of a step, NaN, -0.0 and values of 64 KB with no Box.
- **An importer's release,** with F64 values and a `combine` that edits a list. It passed with no claim, and with one about a move and an undo, which took under 3 minutes.
- **Tall trees.** On maps of 60,000, 10 million and 45 million entries, I made 300,000 moves each, aimed at the borders of nodes of every level, and cancelled them or undid and redid them. I also cut a million entries into a million maps, and merged those again in three orders.
- **Long use.** I used one handle's slot 2^30 times, until its stamps ran out, with a history and without. None of the old handles that I kept came back. I undid, redid and discarded 3 million steps.
- **Memory** for a million entries, inserted in nine ways, was 40 to 59 MB, about as README.md says.

### For the owner to decide
- **Should a history be cheap for a value that grows with each collision?** Give n entries a list of one Text each, and move them one at a time onto the first, with a `combine` that appends. With a limit of 10 and a finish after each move, 100,000 took 205 s, against 0.3 s without a history. In one step, 10,000 took 3.2 GB, against at most 14 MB. I don't count it as a bug: README.md says that `combine` is given copies, an undo needs the old values, and it takes thousands of collisions on one entry. But README.md's table of times and NOTES.md's rule 11 ("at most a logarithmic factor more") hold only if a copy is cheap, and neither says so.
- **Should README.md say that every change in a history is as large as a value?** With values of `[u8; 4096]`, 100,000 shifts of an empty map in one step took 416 MB, though a shift keeps no value. README.md gives a change's size only for Int. It does advise a Box for large values, for another reason.
