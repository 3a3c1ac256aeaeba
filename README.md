# shiftmap
Ordered maps with Int keys that can be split at a key, shifted as a whole and merged again, even when their keys interleave. Inserting an entry returns a handle, which reports the entry's current map and key after any of that. It suits an editor of timed cues, which lifts out everything after some moment, slides it, and drops it among other cues.

Add it to a Stet project with `stet add DIR local/shiftmap`, where DIR is this folder.

```stet
import local/shiftmap { Location, ShiftMaps }

test "a storm moves a minute earlier" {
  var cues = ShiftMaps<Text>.new()
  show = cues.add_map()
  lightning = cues.insert(show, 30, "lightning")
  wind = cues.insert(show, 80, "wind")
  thunder = cues.insert(show, 90, "thunder")

  storm = cues.split(show, 60)
  cues.shift(storm, -60)
  expect cues.locate(wind) == Location { map: storm, key: 20 }

  _ = cues.merge(show, storm, (_key, staying, arriving) => "{staying} and {arriving}")
  expect cues.locate(wind) == Location { map: show, key: 20 }
  expect cues.get(thunder) == "lightning and thunder" and cues.is_same_entry(thunder, lightning)
}
```

demo/main.stet is a whole program to start from. `stet run demo/main.stet` builds and runs it.

## Calls
Maps that exchange entries live in one `ShiftMaps<V>`, and each is named by a `MapId`. Below, n is the number of entries in the maps that a call works on.

| Call | What it does | Time |
|-|-|-|
| `add_map()`, `has_map(map)` | Makes an empty map, or says whether one still exists. | O(1) |
| `remove_map(map)` | Removes a map and its entries. | O(n) |
| `size(map)`, `span(map)` | Returns the number of entries, or the first and last keys. | O(1) |
| `insert(map, key, value)` | Returns the new entry's handle, or fails with `KeyTaken`. | O(log n) |
| `find(map, key)` | Returns a handle of the entry at a key. | O(log n) |
| `at_or_after(map, key)`, `at_or_before(map, key)` | Returns the nearest entry's key, value and handle. | O(log n) |
| `entries(map)`, `entries(map, first, last)` | Goes through the entries in key order. Both ends are included. | O(log n), and O(1) each |
| `split(map, key)` | Moves the entries at `key` and above into a new map, and returns it. | O(log n) |
| `shift(map, delta)` | Adds `delta` to every key, or fails with `Overflow`. | O(1) |
| `merge(target, source, combine)` | Moves the source's entries into the target, and removes the source. | O(k + k log(n / k)) |
| `locate(handle)` | Returns the entry's current map and key. | O(log n) |
| `get(handle)` | Returns the value, which you can change in place. | O(1) |
| `is_same_entry(a, b)` | Says whether two handles lead to one entry. | O(1) |
| `remove(handle)` | Removes the entry and returns its value. Its handles find nothing from then on. | O(log n) |

A merge moves whole *runs*: the entries of one map that fall between two neighboring keys of the other. Where both maps have a key, it calls `combine(key, target's value, source's value)`, lowest key first. That function can't fail. The merge returns its counts of `runs` and `collisions`, and k is their sum.

- Passing a map that has been removed or merged away, or merging a map with itself, is a caller's mistake, and panics.
- Use a handle or a MapId only with the ShiftMaps that it came from, or a later copy of that. In another it may name something else.
- An entry that was combined from h inserts keeps the memory of all h until it's removed. Following its handles takes O(log h) more, and removing it O(h) more.
- With Int values, an entry takes about 37 bytes. Memory is reused, but not given back until the ShiftMaps is dropped. One ShiftMaps has room for 2^32 - 1 live handles, and panics beyond that.
- Entries are stored in leaves with room for 64, so even a map of one entry takes a leaf, which is 1.1 KB with Int values.
- An edit moves the values in the leaves that it changes. If yours take more than a few words, put each in a Box.

## Speed
test/session.stet is a long session in an editor of a million cues, with 200,000 edits and the reads that follow each. On one machine it took 1.5 s and 48 MB, where this package's first version, a binary tree, took 8.4 s and 68 MB. Most of what's left is waiting for memory.

test/large.stet times single calls on a million entries. On the same machine, an insert at a random key took 0.35 µs, a `locate` under 0.1 µs, a shift about 1 ns, and a split with the merge that undoes it 2 µs. Merging took 0.1 ms for 32 runs, and 10 ms when every key alternated.

## What's proved, and what's tested
Proved, for calls that return, and for the types of value that this package's own code uses:
- A shift is refused exactly when the first or last key that `span` reports would overflow. A refused shift or insert changes nothing.
- A shift changes no value, and no node of any tree.
- A shift moves each of its map's entries by exactly `delta`, so every gap is kept, and it moves no entry of another map. This takes as given that the key which `locate` reports for the entry is within its map's span, which is only tested.
- The step that combines two entries leads all the handles of both to the combined one, and leaves every other live handle with its entry. That a merge takes this step for just the right pairs, that it stores the combined value, and that the other calls leave handles sound, is only tested.

Only tested:
- Inserts, removals, lookups, splits and merges give the right entries, values and locations, and a removed entry's handles find nothing. tests/model.tests compares them with a plain list of rows after every step, and tests/long_maps.tests with sorted lists of a few thousand entries. The trees' own tests use small nodes, to reach many levels. test/session.stet checks a digest of its answers against the first version's.
- The trees stay balanced, and lose no node.
- A merge moves each run once, and only changes the nodes along the edges of its runs. None of the times in the table is proved.

Checked at run time: that a MapId names a map, that a merge's two maps differ, and the indexes and counts inside the trees.

## The code
| File | What it holds |
|-|-|
| shiftmap.stet | The public calls |
| src/roster.stet | The maps that exist, and the tree of each |
| src/slots.stet | What handles lead to, with union-find for combined entries |
| src/btree/nodes.stet, leaves.stet, branches.stet | B-tree nodes, which hold offsets from their first keys, and the values |
| src/btree/tree.stet | A tree's root, span and size, with searching and splitting |
| src/btree/merge.stet, reader.stet, builder.stet | Merging a run at a time: two readers take trees apart, and a builder makes the new one |
| src/btree/forest.stet | Inserting and removing, and settling collisions |
