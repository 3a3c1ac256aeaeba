# Notes

## Open questions
None.

## Rules that must always hold
1. No entry is lost, doubled or put out of order by a split, a shift, a merge or a move.
2. A shift moves every key of its map by the same amount, so every gap stays as it was. It touches only the map's record of its tree's root, and no node or other map.
3. A shift that would push a key out of Int's range changes nothing, and no other shift is refused. The same goes for a move, however far its landing key is from its first.
4. A handle reports its entry's current map and key until the entry is removed, and finds nothing after that. Only undo, redo and cancel can bring back an entry or a map.
5. When two entries collide, my function settles it once, and the handles of both lead to the combined entry. Undo, redo and cancel never call it.
6. A merge's splits and joins grow with the number of alternations between the two maps, and not with the number of entries.
7. Every tree stays balanced, so no order of calls makes a map slow. Only the nodes on a tree's two edges may be nearly empty.
8. Undo and cancel put back exactly what was there before the step, and redo exactly what was there after it, for every map, value and handle. None of them can fail.
9. Whatever is undone, redone or forgotten, a handle leads only to its own entry, or one that it's now combined into, and an id only to its own map.
10. The time and memory that history adds to a split, a shift, a merge or a move grow with its runs and collisions, and not with the entries that it moves.
11. Apart from the cost of values (rule 17), recording, undoing or redoing an edit takes at most a logarithmic factor more time than the edit takes without a history. The memory of steps that are forgotten, discarded or cancelled is used again.
12. A family without a history pays nothing for it, and its values needn't be ones that can be copied.
13. After a move, the handles of the passage find their entries in the target, and every other entry has the map and key that it had. The passage never collides with itself, and no map is added or removed.
14. A move's time grows with its runs and collisions, and not with the entries that it carries.
15. An undo or a redo that says it moved no step has changed nothing: no map, value or handle, nor the open step, nor the steps to undo and redo.
16. A history copies the two values of each collision, and the one value that removing an entry returns. Nothing else copies a value, and undo, redo and cancel never do.
17. The times and memory that are stated here and in README.md leave out the cost of copying, keeping and dropping values. They hold as they are for everything else.

## Other rules
- An empty map can be shifted by any amount, and that doesn't affect what's inserted later.
- A split always returns a new map, even an empty one.
- `Overflow` names the map's first key if that would overflow, and otherwise its last.
- Only a passage's entries can make its move overflow, and not the empty keys up to its last. `MoveOverflow` names the key of its last entry.
- `find` and `entries` give one of a combined entry's handles, which may be any of them.
- Setting an entry to the value that it has is an edit, and so are shifting, splitting and merging empty maps. So is a move that lands where it was, but not one whose passage has no entries.
