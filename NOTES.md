# Notes

## Open questions
SPEC.md leaves these open. Each is followed by what the package does today.
- Does a split at a key take the entry that's exactly at it? Yes: that key and all above it go to the new map.
- Does the map that's merged into another live on? No, it's removed, so that splitting and merging over and over leaves no empty maps behind.
- Is an insert at a key that's in use a collision? No, it's refused. Only a merge combines entries.
- Should a handle or a MapId from another ShiftMaps be refused? It isn't: it may read or remove an unrelated entry there. So may one that was given out after a copy was saved, once an undo has gone back to that copy. Refusing both would take a random tag in each handle, and so larger handles and the Random port.
- Should a refused insert give its value back? It's dropped, even if it can't be copied. `KeyTaken` could hold it, but would then be generic.

## Rules that must always hold
1. No entry is lost, doubled or put out of order by a split, a shift or a merge.
2. A shift moves every key of its map by the same amount, so every gap stays as it was. It touches only the map's record of its tree's root, and no node or other map.
3. A shift that would push a key out of Int's range changes nothing, and no other shift is refused.
4. A handle reports its entry's current map and key until the entry is removed, and finds nothing after that.
5. When two entries collide, my function settles it once, and the handles of both lead to the combined entry.
6. A merge's splits and joins grow with the number of alternations between the two maps, and not with the number of entries.
7. Every tree stays balanced, so no order of calls makes a map slow. Only the nodes on a tree's two edges may be nearly empty.

## Other rules
- An empty map can be shifted by any amount, and that doesn't affect what's inserted later.
- A split always returns a new map, even an empty one.
- `Overflow` names the map's first key if that would overflow, and otherwise its last.
- `find` and `entries` give one of a combined entry's handles, which may be any of them.
