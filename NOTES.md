# Notes

## Open questions
None.

## Rules that must always hold
1. No entry is lost, doubled or put out of order by a split, a shift, a merge or a move. Each leaves the entries that it wasn't asked to move with the map and key that they had. A move's passage ends up in the target and never collides with itself, and a move adds or removes no map.
2. A shift moves every key of its map by the same amount, so every gap stays as it was. It touches only the map's record of its tree's root, and no node or other map.
3. A shift that would push a key out of Int's range changes nothing, and no other shift is refused. The same goes for a move, however far its landing key is from its first.
4. A handle reports its entry's current map and key until the entry is removed, and finds nothing after that. Only undo, redo and cancel can bring back an entry or a map. Whatever is undone, redone or forgotten, a handle leads only to its own entry, or one that it's now combined into, and an id only to its own map.
5. When two entries collide, the caller's function settles it once, and the handles of both lead to the combined entry. Undo, redo and cancel never call it.
6. The work of a merge or a move grows with its runs and collisions, and not with the number of entries in those runs. So do the time and memory that a history adds to a split, a shift, a merge or a move.
7. Every tree stays balanced, so no order of calls makes a map slow. Only the nodes on a tree's two edges may be nearly empty.
8. Undo and cancel put back exactly what was there before the step, and redo exactly what was there after it, for every map, value and handle. None of them can fail.
9. An undo or a redo that says it moved no step has changed nothing: no map, value or handle, nor the open step, nor the steps to undo and redo.
10. Only a family with a history pays for one, and the price is bounded. Recording, undoing or redoing an edit takes at most a logarithmic factor more time than the plain edit, and the memory of steps that are forgotten, discarded or cancelled is used again. That bound, like every time and size stated here or in README.md, leaves out the cost of copying, keeping and dropping values. The only values ever copied are the two of each collision and the one that a removal returns, and only by a history.

## Other rules
- An empty map can be shifted by any amount, and that doesn't affect what's inserted later.
- A split always returns a new map, even an empty one.
- `MoveOverflow` names the key of the passage's last entry.
- `find` and `entries` give one of a combined entry's handles, which may be any of them.
- Setting an entry to the value that it has is an edit, and so are shifting, splitting and merging empty maps.
