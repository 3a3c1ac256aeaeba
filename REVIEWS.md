# Reviews

## 2027-01-08, at 3f193bb
No bug found.

### What I tried
All of this was from programs that add the package, and none of it is committed.
- About 10 million random steps against my own model of sorted lists, with a history and without. They mixed every edit with finish, cancel, undo and redo, under limits of 0 to 12. Maps had up to 824,000 entries, with keys at both ends of Int and gaps from 1 to 2^61. After each edit, undo, redo or cancel I compared every map, id and handle. The reports, what refusals name, and the order and arguments of `combine` agreed too.
- Times on 1,000 entries and on 2 million: moving a passage a little, moving and cancelling, a refused move, piling all the entries into one and undoing that, and a step for each insert. No move slowed in proportion to the map, and values of 1 MB made moves and undos no slower.
- A million rounds of edits with Text values, which were cancelled, discarded or forgotten. They peaked at 14 MB, as 20,000 rounds did.
- Moves of optional values, empty ones and ones that can't be copied. README.md's three examples pass, and its recipe for an importer's own claim worked for a record type.

### What's called proved
I planted slips in a scratch copy. A wrong key for `combine` broke a proof, with a history and without. These three left every claim proved, though the tests catch each, so README.md should call them only tested:
- An undo with nothing to undo discards the furthest of several steps to redo.
- A finish raises the history's limit.
- `entries(map)`, with no range, leaves out the negative keys.

### For the owner to decide
These are documented, and work as documented, but could hurt a user.
- **Should a history have a limit on memory?** The open step has none, even with a limit of 0. A million moves of a map's only entry, with no finish, took about 310 MB.
- **Should an undo with a limit of 0 leave the open step alone?** Remove an entry, undo, and cancel. The undo returns false, yet it has made the removal permanent, so the cancel brings nothing back. That follows the undo ticket's "Undo first finishes".
- **Is the warning about handles enough?** `two.remove(handle_from_one)` removed an unrelated entry, with no error. The undo ticket settled that as a caller's mistake. Going back to a saved copy of an UndoableMaps has the same hazard: copy it, insert wind, restore the copy and insert rain, and wind's handle finds rain. README.md's "A history has no such hazard" is only true of undo and cancel.
