# shiftmap
Ordered maps with Int keys that can be split at a key, shifted as a whole and merged again, even when their keys interleave. Inserting an entry returns a handle, which reports the entry's current map and key after any of that. It suits an editor of timed cues, which lifts out everything after some moment, slides it, and drops it among other cues. It can [move a passage](#moving-a-passage) in one call, and keep a history, for [undo and redo](#undo-and-redo).

Add it to a Stet project with `stet add DIR local/shiftmap`, where DIR is this folder.

```stet
import local/shiftmap { Location, ShiftMaps }

test "a storm moves a minute earlier" {
  var cues = ShiftMaps<Text>.new()
  show = cues.add_map()
  lightning = cues.insert(show, 30, "lightning")
  wind = cues.insert(show, 80, "wind")
  thunder = cues.insert(show, 90, "thunder")

  storm = cues.split(show, 60)
  cues.shift(storm, -60)
  expect cues.locate(wind) == Location { map: storm, key: 20 }

  _ = cues.merge(show, storm, (_key, staying, arriving) => "{staying} and {arriving}")
  expect cues.locate(wind) == Location { map: show, key: 20 }
  expect cues.get(thunder) == "lightning and thunder" and cues.is_same_entry(thunder, lightning)
}
```

demo/main.stet is a whole program to start from. `stet run demo/main.stet` builds and runs it.

## Calls
Maps that exchange entries live in one `ShiftMaps<V>`, and each is named by a `MapId`. Below, n is the number of entries in the maps that a call works on. The times of edits are amortized, since the lists that hold the nodes sometimes have to grow.

| Call | What it does | Time |
|-|-|-|
| `add_map()`, `has_map(map)` | Makes an empty map, or says whether one still exists. | O(1) |
| `remove_map(map)` | Removes a map and its entries. | O(n) |
| `size(map)`, `span(map)` | Returns the number of entries, or the first and last keys. | O(1) |
| `insert(map, key, value)` | Returns the new entry's handle, or fails with `KeyTaken`. | O(log n) |
| `find(map, key)` | Returns a handle of the entry at a key. | O(log n) |
| `at_or_after(map, key)`, `at_or_before(map, key)` | Returns the nearest entry's key, value and handle. | O(log n) |
| `entries(map)`, `entries(map, first, last)` | Goes through the entries in key order. Both ends are included. | O(log n), and O(1) each |
| `split(map, key)` | Moves the entries at `key` and above into a new map, and returns it. | O(log n) |
| `shift(map, delta)` | Adds `delta` to every key, or fails with `Overflow`. | O(1) |
| `merge(target, source, combine)` | Moves the source's entries into the target, and removes the source. | O(k + k log(n / k)) |
| `move_passage(source, first, last, target, landing, combine)` | Moves the entries from `first` to `last` into the target, or fails with `MoveOverflow`. | O(log n + k + k log(n / k)) |
| `locate(handle)` | Returns the entry's current map and key. | O(log n) |
| `get(handle)` | Returns the value, which you can change in place. | O(1) |
| `is_same_entry(a, b)` | Says whether two handles lead to one entry. | O(1) |
| `remove(handle)` | Removes the entry and returns its value. Its handles find nothing from then on. | O(log n) |

A merge moves whole *runs*: the entries of one map that fall between two neighboring keys of the other. Where both maps have a key, it calls `combine(key, target's value, source's value)`, lowest key first. That function can't fail. The merge returns its counts of `runs` and `collisions`, and k is their sum.

- Passing a map that has been removed or merged away, or merging a map with itself, is a caller's mistake, and panics.
- Use a handle or a MapId only with the family that it came from, or a later copy of that. In another it may name something else, and nothing detects that. So if you go back to a saved copy, forget the handles and MapIds that you've been given since: later calls give them out again. That goes for a copy of an UndoableMaps too, but going back by undo or cancel is safe.
- An insert that's refused drops its value. If yours can't be copied, ask `find` first.
- An entry that was combined from h inserts keeps the memory of all h until it's removed. Following its handles takes O(log h) more, and removing it O(h) more.
- With Int values, an entry takes about 37 bytes if keys were inserted in rising order, 40 in random order and 50 in falling order. Keys that are billions apart add up to 10. Memory is reused, but not given back until the ShiftMaps is dropped. One ShiftMaps has room for 2^32 - 1 live handles, and panics beyond that.
- Entries are stored in leaves with room for 64, so even a map of one entry takes a leaf, which is 1.1 KB with Int values.
- An edit moves the values in the leaves that it changes. If yours take more than a few words, put each in a Box.

## Moving a passage
`move_passage` takes a stretch of one map and drops it in another, or elsewhere in the same one.

```stet
import local/shiftmap { Location, MoveReport, ShiftMaps }

test "a storm is dropped at the playhead" {
  var cues = ShiftMaps<Text>.new()
  show = cues.add_map()
  _ = cues.insert(show, 30, "lightning")
  wind = cues.insert(show, 80, "wind")
  thunder = cues.insert(show, 90, "thunder")
  _ = cues.insert(show, 120, "curtain")

  // The stretch from 75 to 90 now starts at 15.
  report = cues.move_passage(show, 75, 90, show, 15, (_key, staying, arriving) => {
    "{staying} and {arriving}"
  })

  expect report == MoveReport { entries: 2, collisions: 1 }
  expect cues.locate(wind) == Location { map: show, key: 20 }
  expect cues.get(thunder) == "lightning and thunder"
}
```

- The *passage* is the source's entries from `first` to `last`, both included. It's shifted so that `first` would fall on `landing`, whether or not an entry is there.
- Where it lands on an entry that isn't moving, it calls `combine(key, value that stayed, value that arrived)`, lowest key first. It may overlap its old place, and never collides with itself.
- Both maps go on existing. If the passage has no entries, as when `last` is below `first`, nothing changes.
- If an entry would land beyond Int's range, it fails with `MoveOverflow` and changes nothing. The distance itself may be more than an Int holds.
- It costs O(log n) more than merging the passage with the entries that stay in the target, where k counts that merge's runs and collisions. So half a million entries that land in one gap take about as long as a few do.

## Undo and redo
For a family with a history, make an `UndoableMaps<V>` in place of a `ShiftMaps<V>`. Its values have to be ones that can be copied.

```stet
import local/shiftmap { Location, UndoableMaps }

test "a collision is undone" {
  var cues = UndoableMaps<Text>.new(100)  // It can undo the latest 100 steps.
  show = cues.add_map()
  lightning = cues.insert(show, 30, "lightning")
  thunder = cues.insert(show, 90, "thunder")
  cues.finish()

  storm = cues.split(show, 60)
  cues.shift(storm, -60)
  _ = cues.merge(show, storm, (_key, staying, arriving) => "{staying} and {arriving}")
  cues.finish()

  expect cues.undo()
  expect cues.locate(thunder) == Location { map: show, key: 90 }
  expect cues.get(lightning) == "lightning" and cues.get(thunder) == "thunder"

  expect cues.redo()
  expect cues.get(thunder) == "lightning and thunder"
}
```

It has all the calls above, except that `get` only reads. It has these too:

| Call | What it does |
|-|-|
| `UndoableMaps<V>.new(limit)` | Makes a family that keeps up to `limit` finished steps, which may be 0. |
| `set(handle, value)` | Gives an entry a new value, and says whether the handle found one. |
| `finish()` | Makes the open step the latest to undo, discards the steps to redo, and forgets the oldest step if the limit is passed. With no edits it does nothing. |
| `cancel()` | Takes back the open step's edits for good. The steps to undo and redo stay. |
| `undo()` | Finishes, takes back the latest step, and says whether it did. If there would be no step to take back, it changes nothing. So with a limit of 0 the open step keeps its edits. |
| `redo()` | Restores the step last undone, unless the open step has edits, and says whether it did. |
| `undo_count()`, `redo_count()` | Returns how many finished steps there are each way. |
| `has_edits()` | Says whether the open step has edits. |
| `now`, `limit` | Fields that you can read. `now` is the maps as a ShiftMaps, for code that takes one. |

*Edits* gather in the *open step*. They are adding or removing a map, inserting, removing, setting, splitting, shifting, merging and moving, even a shift by 0 or a move that lands where it was. A call that's refused, whose handle finds nothing or whose passage has no entries is no edit.

After an undo or a cancel, every earlier handle and MapId answers as it did before the step. Removed entries and maps return, and entries that collided come apart, each with its own value and handles. The handles and ids of what the step made name nothing until it's redone, and are never given to anything else. So ask `has_map` before you use an id that an undo may have taken away. Undo, redo and cancel never call `combine`.

| Edit | Time to make it, undo it or redo it | Changes that its step keeps |
|-|-|-|
| `add_map`, `shift`, `set` | O(1) | 1 |
| `insert`, `remove` | O(log n) | 1 |
| `split` | O(log n) | 2 |
| `merge` | O(k log n) | 1, and 1 for each of the source's runs, and 2 or 3 for each collision |
| `move_passage` | O(k log n) | Those of its merge, and 2 to 5 more |
| `remove_map` | O(n log n) | 1, and 1 for each entry |

**The stated times and memory leave out the cost of copying, keeping and dropping values.** They hold as they are for everything else. A history copies the two values of each collision, which it gives to `combine`, and the one value that `remove` returns. Nothing else copies a value, and undo, redo and cancel never do.

**So piling entries onto one growing value takes quadratic time, and quadratic memory while those edits are kept.** Say that each entry holds a list of one name, and you move them one at a time onto the first, with a `combine` that appends. With a limit of 10 and a finish after each move, 20,000 entries took 3 s and 40,000 took 17 s, against 0.14 s without a history. In one step, 5,000 took 0.8 GB and 10,000 took 3.2 GB.

**Every change has room for a value, even for an edit that keeps none,** such as a shift. So a change takes the value's own size and up to 48 bytes more. What a Text, a List or a Box points to doesn't count, so put large values in a Box.

| Values | One change | Peak memory for 100,000 shifts of an empty map, in one step |
|-|-|-|
| `Int` | 56 bytes | 7 MB |
| `Text`, `List<Int>` | 72 bytes | 9 MB |
| `[u8; 256]` | 304 bytes | 32 MB |
| `[u8; 4096]` | 4,144 bytes | 416 MB |
| `Box<[u8; 4096]>` | 48 bytes | 7 MB |

- A step's list of changes grows by doubling. While a step is being undone, redone or cancelled, it has a second list of the same length.
- An entry with h handles adds O(log h) to these times.
- What a step could bring back keeps its value, its handles and its id, and counts toward the 2^32 - 1 handles. The call that forgets, discards or cancels the step frees those for reuse, which takes O(1) for each change and each handle.
- The limit counts steps and not bytes, and the open step has no limit. If you load a million cues with Int values as one step, it keeps 56 MB until it's forgotten.

## Speed
test/session.stet is a long session in an editor of a million cues, with 200,000 edits and the reads that follow each. On one machine it took 1.5 s and 48 MB, where this package's first version, a binary tree, took 8.4 s and 68 MB. Most of what's left is waiting for memory.

test/large.stet times single calls on a million entries. On the same machine, an insert at a random key took 0.35 µs, a `locate` under 0.1 µs, a shift about 1 ns, and a split with the merge that undoes it 2 µs. Merging took 0.1 ms for 32 runs, and 10 ms when every key alternated.

With a history, splitting a million entries in half, shifting, merging back and finishing took about 1 µs, and so did undoing or redoing that. The worst case is a merge in which every key alternates, which took 260 ms to make, 350 ms to undo and 200 ms to redo. A million collisions took about 400 ms to make or undo, and removing a map of a million 60 ms.

Moving half of a million entries to another map took about 2 µs, with a history or without. Dropping them between the keys of the other half took 11 ms, or 360 ms with a history.

## What's proved, and what's tested
These are proved for every sequence of calls that starts from `ShiftMaps.new()`:
- **Handles.** `locate` reports the map that an entry is really in, and its key there. `get` finds its value, and a write there changes only that value. An insert never returns a handle that was given out before. Once an entry is removed, by itself or with its map, none of its handles ever finds anything again.
- **Inserting and removing** add or take away just that entry, and every other keeps its map, key and value. An insert is refused exactly when its key is taken, and then changes nothing, and names that key.
- **A split** moves exactly the entries at its key and above to a new map. No map gets an id that another has had.
- **A shift** moves each of its map's entries by exactly `delta`, so every gap is kept. It changes no node, no value and no other map. It's refused exactly when one of the map's keys would overflow, and then changes nothing, and names the first key if that would overflow and otherwise the last.
- **A merge** leaves every handle of both maps in the target, at the key that it had, and changes no other map. Where both had a key, the handles of both lead to one entry, whose value is `combine(key, target's value, source's value)`. Every other value is as it was.
- **A move** puts each entry of the passage in the target, as far from the landing key as it was from the first, and every other entry keeps its map and key. Where one lands on an entry that stayed, the handles of both find `combine(key, value that stayed, value that arrived)`, and every other value is as it was. The same maps exist afterward, and it returns the number of entries that the passage had. It's refused exactly when one of them would overflow. A move that's refused, or whose passage is empty, changes nothing.
- **Reading.** `find`, `at_or_after` and `at_or_before` return the right entry, or none only if there isn't one. `entries(map, first, last)` gives each entry in that range once, in order. `size` is the number of keys, and `span` the lowest and the highest.
- **The trees** stay *sound*: their links, offsets, sizes, spans and owners agree. They stay balanced too. All of a tree's leaves are at one depth, a node that's under three eighths full is on one of its two edges, and a tree with h levels of branches has at least 24 × 12^(h - 2) entries if h is 2 or more.
- **Lifting, sliding and dropping,** as a split, a shift and a merge, leaves every cue just where it was sent. If the shift is refused, merging the lifted map back leaves every cue where it was.
- **Cutting and pasting back,** by moving a passage to a new map and back to where it was, changes nothing.

These are proved for every sequence of calls that starts from `UndoableMaps.new(limit)`:
- **Undo, cancel and redo are exact.** After an undo or a cancel, the same ids name maps as before the step, and every handle has the map, key and value that it had, or finds nothing as it did. After a redo, they're all as they were when the step was undone. That holds whatever has been forgotten, discarded or cancelled in between.
- **No handle or id is given out twice,** whatever is undone, redone or forgotten.
- **The steps** never number more than `limit`. A finish changes no map or entry. If there are edits, it discards the steps to redo, and forgets the oldest step only when the limit is passed. A cancel and an edit leave the finished steps alone. An undo or a redo moves a step exactly when there's one to move, and then says so and keeps the others in order.
- **An undo or a redo that says it moved no step has changed nothing:** no map, value or handle, nor the open step, nor the steps to undo and redo. So under any limit, if you finish and then remove a cue, an undo brings it back, or else a cancel after that undo does.
- **Each edit** has the same effect on every handle's map, key and value as it does without a history, and leaves the open step with edits. `set` changes just its entry's value. A call that's refused, whose handle finds nothing or whose passage has no entries changes nothing.
- **`now` stays sound,** so what's proved above about reading and about the trees holds for it.

Your own claims can build on all of these, as those in tests/importer.stet do. Start a claim with `if (old maps).is_sound()`, and write `maps.place(handle)` and `maps.value(handle)` in it for what `locate` and `get` would return. With a history, call those two on `maps.now`. Your program then proves the package's claims again for its own type of value, which takes some minutes.

Where the proofs stop:
- They're about calls that return. That a valid call doesn't panic or run forever is only tested. The indexes and counts inside the trees are checked at run time, and those are most of the 198 unproved guards that `stet add` reports.
- So it's only tested that undo, redo and cancel never panic. They check as they run that what they bring back hasn't been freed, that its keys are free, and that entries join and part in the right order.
- The proofs are for Int values, and for Text values in the calls that the demo makes. Those about balance and a write through `get` are only for Int. Those about a merge or a move are for a `combine` that edits nothing and uses no port.
- They don't cover a handle or a MapId from another ShiftMaps, which may name something else.

Only tested:
- That `combine` is called once for each key that's in both maps, lowest first, and likewise in a move. That a merge's `runs` and `collisions` are right, and a move's `collisions` and what its `MoveOverflow` names. tests/model.tests compares these, and all else that a caller can see, with a plain list of rows after every call. tests/long_maps.tests does much the same with a few thousand entries, and test/session.stet checks a digest of its answers against the first version's.
- That `entries(map)`, with no range, covers the whole map.
- The times in the tables. src/btree/merge.tests measures a merge's work from outside, reads included, and holds it to a bound that comes from the lengths of its runs. tests/costs.tests compares the calls' work on a short map and a long one, and beside a thousand other maps.
- With a history: all that's above in this list, which key a refused insert or shift names, and that the reading calls give the same answers as `now`. tests/history_model.tests compares a history with copying a whole ShiftMaps at each step, and tests/history_costs.tests measures its work on short maps and long ones.
- That a history's `remove` copies just one value, and a merge or a move just two for each collision. tests/history_copies.tests counts each call's copies. In the other edits, and in finish, undo, redo and cancel, a copy wouldn't compile.
- That `limit` stays as you set it.
- That no node is lost, and that freed nodes, slots, maps and steps are used again. tests/memory.tests runs long sessions under a limit on memory.
- That boxing large values keeps a history's changes small, which tests/memory.tests tries too. The sizes of a change, and the costs of piling entries up, were measured by hand.

Checked at run time: that a MapId names a map, and that a merge's two maps differ. tests/mistakes.tests runs both panics.

## The code
| File | What it holds |
|-|-|
| shiftmap.stet | The public calls of a ShiftMaps |
| src/trees.stet, entries.stet, passages.stet | What those calls do to the trees, the iterator, and the stages of moving a passage |
| src/history/history.stet, edits.stet | Those of an UndoableMaps: its steps, and the edits that add to them |
| src/history/changes.stet | The small changes that edits are made of, each of which returns its reverse |
| src/roster.stet | The maps that exist, and the tree of each |
| src/slots.stet | What handles lead to, with union-find for combined entries |
| src/btree/nodes.stet, leaves.stet, branches.stet | B-tree nodes, which hold offsets from their first keys, and the values |
| src/btree/tree.stet | A tree's root, span and size, with searching and splitting |
| src/btree/merge.stet, reader.stet, builder.stet | Merging a run at a time: two readers take trees apart, and a builder makes the new one |
| src/btree/forest.stet | Inserting and removing, and settling collisions |
| src/proofs/, src/btree/proofs/ | The definitions and lemmas that the claims use |

The claims that a user relies on are in shiftmap.stet, src/history/history.stet and src/history/edits.stet. To follow their proofs, start with src/btree/proofs/chart.stet and soundness.stet. The *chart* gives each node its span and owner, and each entry its key, in proof-only fields that a build drops. A function whose name starts with `note_` changes only the chart. Each helper's claims start with `if`, and not with a `proved require`, which would make every program that imports the package prove them all again. The history's proofs keep proof-only copies of the maps on both sides of each change, and src/history/proofs/changes.stet says what each change does to a handle.
