# shiftmap
This package gives you ordered maps with Int keys. You can split a map at a key, shift all its keys at once, and merge it with another, even when their keys interleave. Inserting an entry returns a *handle*, which reports the entry's current map and key after any of that.

It suits an editor of timed cues, which lifts out everything after some moment, slides it, and drops it among other cues. It can also [move a passage](#moving-a-passage) in one call, and keep a history for [undo and redo](#undo-and-redo). Read its [limits](#limits) before you rely on it.

## Getting started
Add the package to a Stet project with `stet add DIR local/shiftmap`, where DIR is this folder. To run any example on this page, save it in that project as src/example.tests, and run `stet test`.

```stet
import local/shiftmap { Location, ShiftMaps }

test "a storm moves a minute earlier" {
  var cues = ShiftMaps<Text>.new()
  show = cues.add_map()
  lightning = cues.insert(show, 30, "lightning")
  wind = cues.insert(show, 80, "wind")
  thunder = cues.insert(show, 90, "thunder")

  // Lift out everything from 60 on, and slide it a minute earlier.
  storm = cues.split(show, 60)
  cues.shift(storm, -60)
  expect cues.locate(wind) == Location { map: storm, key: 20 }

  // Drop it among the cues that stayed. The thunder lands on the lightning.
  _ = cues.merge(show, storm, (_key, staying, arriving) => "{staying} and {arriving}")
  expect cues.locate(wind) == Location { map: show, key: 20 }
  expect cues.get(thunder) == "lightning and thunder" and cues.is_same_entry(thunder, lightning)
}
```

Maps that exchange entries live in one *family*, which is a `ShiftMaps<V>`, and each is named by a `MapId`. The values can be of any type that holds no borrow, even one that can't be copied.

demo/main.stet is a whole program to start from, and `stet run demo/main.stet` runs it.

## Calls
In this table, n is the number of entries in the maps that a call works on. The times of edits are amortized, since the lists that hold the nodes sometimes have to grow.

| Call | What it does | Time |
|-|-|-|
| `add_map()`, `has_map(map)` | Makes an empty map, or says whether one still exists. | O(1) |
| `remove_map(map)` | Removes a map and its entries. | O(n) |
| `size(map)`, `span(map)` | Returns the number of entries, or the first and last keys. | O(1) |
| `insert(map, key, value)` | Returns the new entry's handle, or fails with `KeyTaken`. | O(log n) |
| `find(map, key)` | Returns a handle of the entry at a key. | O(log n) |
| `at_or_after(map, key)`, `at_or_before(map, key)` | Returns the nearest entry's key, value and handle. | O(log n) |
| `entries(map)`, `entries(map, first, last)` | Goes through the entries in key order. Both ends are included. | O(log n), and O(1) each |
| `split(map, key)` | Moves the entries at `key` and above into a new map, and returns it. | O(log n) |
| `shift(map, delta)` | Adds `delta` to every key, or fails with `Overflow`. | O(1) |
| `merge(target, source, combine)` | Moves the source's entries into the target, and removes the source. | O(k + k log(n / k)) |
| `move_passage(source, first, last, target, landing, combine)` | Moves the entries from `first` to `last` into the target, or fails with `MoveOverflow`. | O(log n + k + k log(n / k)) |
| `locate(handle)` | Returns the entry's current map and key. | O(log n) |
| `get(handle)` | Returns the value, which you can change in place. | O(1) |
| `is_same_entry(a, b)` | Says whether two handles lead to one entry. | O(1) |
| `remove(handle)` | Removes the entry and returns its value. Its handles find nothing from then on. | O(log n) |

A merge works on whole *runs*. A run is the entries of one map that fall between two neighboring keys of the other. Where both maps have a key, the entries *collide*, and the merge calls `combine(key, target's value, source's value)`, lowest key first. That function can't fail. The merge returns its counts of `runs` and `collisions`, and k is their sum.

## Moving a passage
`move_passage` takes a stretch of one map and drops it in another, or elsewhere in the same one.

```stet
import local/shiftmap { Location, MoveReport, ShiftMaps }

test "a storm is dropped at the playhead" {
  var cues = ShiftMaps<Text>.new()
  show = cues.add_map()
  _ = cues.insert(show, 30, "lightning")
  wind = cues.insert(show, 80, "wind")
  thunder = cues.insert(show, 90, "thunder")
  _ = cues.insert(show, 120, "curtain")

  // The stretch from 75 to 90 now starts at 15.
  report = cues.move_passage(show, 75, 90, show, 15, (_key, staying, arriving) => {
    "{staying} and {arriving}"
  })

  expect report == MoveReport { entries: 2, collisions: 1 }
  expect cues.locate(wind) == Location { map: show, key: 20 }
  expect cues.get(thunder) == "lightning and thunder"
}
```

- The *passage* is the source's entries from `first` to `last`, both included. It's shifted so that `first` would fall on `landing`, whether or not an entry is there.
- Where it lands on an entry that isn't moving, the move calls `combine(key, value that stayed, value that arrived)`, lowest key first. The passage may overlap its old place, and never collides with itself.
- Both maps go on existing. If the passage has no entries, as when `last` is below `first`, nothing changes.
- If an entry would land beyond Int's range, the move fails with `MoveOverflow` and changes nothing. Only entries count, and not the empty keys up to `last`. The distance itself may be more than an Int holds.

## Undo and redo
For a family with a history, make an `UndoableMaps<V>` in place of a `ShiftMaps<V>`. Its values have to be ones that can be copied.

```stet
import local/shiftmap { Location, UndoableMaps }

test "a collision is undone" {
  var cues = UndoableMaps<Text>.new(100)  // It can undo the latest 100 steps.
  show = cues.add_map()
  lightning = cues.insert(show, 30, "lightning")
  thunder = cues.insert(show, 90, "thunder")
  cues.finish()

  storm = cues.split(show, 60)
  cues.shift(storm, -60)
  _ = cues.merge(show, storm, (_key, staying, arriving) => "{staying} and {arriving}")
  cues.finish()

  expect cues.undo()
  expect cues.locate(thunder) == Location { map: show, key: 90 }
  expect cues.get(lightning) == "lightning" and cues.get(thunder) == "thunder"

  expect cues.redo()
  expect cues.get(thunder) == "lightning and thunder"
}
```

It has all the calls above, except that `get` only reads. It has these too:

| Call | What it does |
|-|-|
| `UndoableMaps<V>.new(limit)` | Makes a family that keeps up to `limit` finished steps, which may be 0. A negative limit panics. |
| `set(handle, value)` | Gives an entry a new value, and says whether the handle found one. |
| `finish()` | Makes the open step the latest to undo, discards the steps to redo, and forgets the oldest step if the limit is passed. With no edits it does nothing. |
| `cancel()` | Takes back the open step's edits for good. The steps to undo and redo stay. |
| `undo()` | Finishes, takes back the latest step, and says whether it did. If there would be no step to take back, it changes nothing. So with a limit of 0 the open step keeps its edits. |
| `redo()` | Restores the step last undone, unless the open step has edits, and says whether it did. |
| `undo_count()`, `redo_count()` | Returns how many finished steps there are each way. |
| `has_edits()` | Says whether the open step has edits. |
| `now`, `limit` | Fields that you can read. `now` is the maps as a ShiftMaps, for code that takes one. |

*Edits* gather in the *open step*. They are adding or removing a map, inserting, removing, setting, splitting, shifting, merging and moving, even a shift by 0 or a move that lands where it was. A call that's refused, whose handle finds nothing or whose passage has no entries is no edit.

After an undo or a cancel, every earlier handle and MapId answers as it did before the step. Removed entries and maps return, and entries that collided come apart, each with its own value and handles. The handles and ids of what the step made name nothing until it's redone, and are never given to anything else. Undo, redo and cancel never call `combine`.

## Limits
**A call panics in these cases:**
- You pass a map that has been removed or merged away. An undo can take a map away too, so ask `has_map` before you use an id after one.
- You merge a map with itself.
- You make an UndoableMaps with a negative limit.
- You have more than 2^32 - 1 live handles in one family. Those that a step of its history could bring back count too.

**Nothing detects a handle or a MapId from another family,** and there it may name something else. Use each only with the family that it came from, or a later copy of that. If you go back to a saved copy, forget the handles and MapIds that you've been given since, because later calls give them out again. That goes for a copy of an UndoableMaps too, but going back by undo or cancel is safe.

**An insert that's refused drops its value.** If yours can't be copied, ask `find` first.

**Large values belong in a Box.** An edit moves the values in the leaves that it changes, so box any that take more than a few words. A history also keeps room for a value in every change that it records, even for a shift.

**A history's limit counts steps and not bytes,** and the open step has no limit. Whatever a step could bring back keeps its value, its handles and its id until the step is forgotten, discarded or cancelled.

**A history copies some values.** It copies the two values of each collision, which it gives to `combine`, and the one value that `remove` returns. Nothing else copies a value, and undo, redo and cancel never do. So piling entries onto one growing value takes quadratic time, and quadratic memory while those edits are kept.

**Memory is reused, but it isn't given back** until the family is dropped.

## Time and memory
The times and sizes that this page states for calls leave out the cost of copying, keeping and dropping values. A family without a history pays nothing for that feature.

### How costs grow
[The table of calls](#calls) has the times without a history. A move costs O(log n) more than merging its passage with the entries that stay in the target, and k counts that merge's runs and collisions. So half a million entries that land in one gap take about as long as a few do.

An entry that was combined from h inserts keeps the memory of all h until it's removed. Following its handles takes O(log h) more, and removing it takes O(h) more.

A history records each edit as one or more *changes*, and has these costs:

| Edit | Time to make it, undo it or redo it | Changes that its step keeps |
|-|-|-|
| `add_map`, `shift`, `set` | O(1) | 1 |
| `insert`, `remove` | O(log n) | 1 |
| `split` | O(log n) | 2 |
| `merge` | O(k log n) | 1, and 1 for each of the source's runs, and 2 or 3 for each collision |
| `move_passage` | O(k log n) | Those of its merge, and 2 to 5 more |
| `remove_map` | O(n log n) | 1, and 1 for each entry |

An entry with h handles adds O(log h) to those times. The call that forgets, discards or cancels a step frees what it kept, which takes O(1) for each change and each handle.

### Measured times
These were measured on one machine, with a million entries whose values are Ints. A blank cell has no figure here. test/large.stet prints the times on your machine.

| Job | Without a history | With one |
|-|-|-|
| An insert at a random key | 0.35 µs | |
| A `locate` | Under 0.1 µs | |
| A shift | About 1 ns | |
| A split at a random key, and merging back | 2 µs | |
| Splitting in half, shifting, merging back and finishing | | 1 µs to make, undo or redo |
| A merge of 32 runs | 0.1 ms | |
| A merge in which every key alternates | 10 ms | 260 ms to make, 350 ms to undo, 200 ms to redo |
| A merge with a million collisions | | 400 ms to make or undo |
| Removing the map | | 60 ms |
| Moving half of the entries to another map | 2 µs | 2 µs |
| Moving them between the keys of the other half | 11 ms | 360 ms |

test/session.stet is a long session in an editor of a million cues, with 200,000 edits and the reads that follow each. It took 1.5 s and 48 MB on the same machine, and spent most of that time waiting for memory.

Piling entries up is the slow case. Say that each entry holds a list of one name, and you move them one at a time onto the first, with a `combine` that appends. With a limit of 10 and a finish after each move, 20,000 entries took 3 s and 40,000 took 17 s, against 0.14 s without a history. In one step, 5,000 took 0.8 GB and 10,000 took 3.2 GB.

### Measured memory
With Int values, an entry takes about 37 bytes if keys were inserted in rising order, 40 in random order and 50 in falling order. Keys that are billions apart add up to 10. Entries are stored in leaves with room for 64, so even a map of one entry takes a leaf, which is 1.1 KB.

A change in a history takes the value's own size and up to 48 bytes more. What a Text, a List or a Box points to doesn't count. If you load a million cues with Int values as one step, it keeps 56 MB until it's forgotten.

| Values | One change | Peak memory for 100,000 shifts of an empty map, in one step |
|-|-|-|
| `Int` | 56 bytes | 7 MB |
| `Text`, `List<Int>` | 72 bytes | 9 MB |
| `[u8; 256]` | 304 bytes | 32 MB |
| `[u8; 4096]` | 4,144 bytes | 416 MB |
| `Box<[u8; 4096]>` | 48 bytes | 7 MB |

A step's list of changes grows by doubling. While a step is being undone, redone or cancelled, it has a second list of the same length.

## What's proved
These are proved for every sequence of calls that starts from `ShiftMaps.new()`:
- **Handles.** `locate` reports the map that an entry is really in, and its key there. `get` finds its value, and a write there changes only that value. An insert never returns a handle that was given out before. Once an entry is removed, by itself or with its map, none of its handles ever finds anything again.
- **Inserting and removing** add or take away just that entry, and every other keeps its map, key and value. An insert is refused exactly when its key is taken, and then changes nothing, and names that key.
- **A split** moves exactly the entries at its key and above to a new map. No map gets an id that another has had.
- **A shift** moves each of its map's entries by exactly `delta`, so every gap is kept. It changes no node, no value and no other map. It's refused exactly when one of the map's keys would overflow, and then changes nothing, and names the first key if that would overflow and otherwise the last.
- **A merge** leaves every handle of both maps in the target, at the key that it had, and changes no other map. Where both had a key, the handles of both lead to one entry, whose value is `combine(key, target's value, source's value)`. Every other value is as it was.
- **A move** puts each entry of the passage in the target, as far from the landing key as it was from the first, and every other entry keeps its map and key. Where one lands on an entry that stayed, the handles of both find `combine(key, value that stayed, value that arrived)`, and every other value is as it was. The same maps exist afterward, and it returns the number of entries that the passage had. It's refused exactly when one of them would overflow. A move that's refused, or whose passage is empty, changes nothing.
- **Reading.** `find`, `at_or_after` and `at_or_before` return the right entry, or none only if there isn't one. `entries(map, first, last)` gives each entry in that range once, in order. `size` is the number of keys, and `span` the lowest and the highest.
- **The trees** stay *sound*: their links, offsets, sizes, spans and owners agree. They stay balanced too. All of a tree's leaves are at one depth, a node that's under three eighths full is on one of its two edges, and a tree with h levels of branches has at least 24 × 12^(h - 2) entries if h is 2 or more.
- **Lifting, sliding and dropping,** as a split, a shift and a merge, leaves every cue just where it was sent. If the shift is refused, merging the lifted map back leaves every cue where it was.
- **Cutting and pasting back,** by moving a passage to a new map and back to where it was, changes nothing.

These are proved for every sequence of calls that starts from `UndoableMaps.new(limit)`:
- **Undo, cancel and redo are exact.** After an undo or a cancel, the same ids name maps as before the step, and every handle has the map, key and value that it had, or finds nothing as it did. After a redo, they're all as they were when the step was undone. That holds whatever has been forgotten, discarded or cancelled in between.
- **No handle or id is given out twice,** whatever is undone, redone or forgotten.
- **The steps** never number more than `limit`. A finish changes no map or entry. If there are edits, it discards the steps to redo, and forgets the oldest step only when the limit is passed. A cancel and an edit leave the finished steps alone. An undo or a redo moves a step exactly when there's one to move, and then says so and keeps the others in order.
- **An undo or a redo that says it moved no step has changed nothing:** no map, value or handle, nor the open step, nor the steps to undo and redo. So under any limit, if you finish and then remove a cue, an undo brings it back, or else a cancel after that undo does.
- **Each edit** has the same effect on every handle's map, key and value as it does without a history, and leaves the open step with edits. `set` changes just its entry's value. A call that's refused, whose handle finds nothing or whose passage has no entries changes nothing.
- **`now` stays sound,** so what's proved above about reading and about the trees holds for it.

Your own claims can build on all of these, as those in tests/importer.stet do. Start a claim with `if (old maps).is_sound()`, and write `maps.place(handle)` and `maps.value(handle)` in it for what `locate` and `get` would return. With a history, call those two on `maps.now`. Your program then proves the package's claims again for its own type of value, which takes some minutes.

The proofs have these limits:
- They're about calls that return, so they don't rule out a panic or a call that runs forever.
- They're for Int values, and for Text values in the calls that the demo makes. Those about balance and a write through `get` are only for Int.
- Those about a merge or a move are for a `combine` that edits nothing and uses no port.
- They don't cover a handle or a MapId from another family.

## What's only tested
**A valid call doesn't panic or run forever.** The indexes and counts inside the trees are checked at run time, and those are most of the 198 unproved guards that `stet add` reports. Undo, redo and cancel also check as they run that what they bring back hasn't been freed, that its keys are free, and that entries join and part in the right order.

**A caller's mistake panics.** Each call checks that its MapIds name maps, a merge checks that its two differ, and a new history checks its limit. tests/mistakes.tests makes each of those mistakes.

**These answers are right,** with a history and without:
- A merge or a move calls `combine` once for each collision, lowest key first.
- A merge's `runs` and `collisions` are right, and so are a move's `collisions` and the key that its `MoveOverflow` names.
- `entries(map)`, with no range, covers the whole map.
- With a history, a refused insert or shift names the right key, the reading calls give the same answers as `now`, and `limit` stays as you set it.

tests/model.tests compares all that a caller can see with a plain list of rows after every call, and tests/long_maps.tests does much the same with a few thousand entries. tests/history_model.tests compares a history with copying a whole ShiftMaps at each step. test/session.stet checks a digest of a long session's answers.

**The calls' work grows as the tables say.** src/btree/merge.tests measures a merge's work from outside, reads included, and holds it to a bound that comes from the lengths of its runs. tests/costs.tests and tests/history_costs.tests compare the calls' work on short maps and long ones, and the first also tries a map beside a thousand others.

**Memory is used again.** The tests in src/btree/ check that no node is lost. tests/memory.tests runs long sessions under a limit on memory, to show that freed nodes, slots, maps and steps are reused, and that boxing large values keeps a history's changes small.

**A history copies no more than it should.** tests/history_copies.tests counts one copy for a `remove` and two for each collision. In the other edits, and in finish, undo, redo and cancel, a copy wouldn't compile.

The measured times and sizes above were taken by hand, and no test holds the package to them.

## Working on the package
`stet prove --thorough` proves the claims, and `stet test --thorough --scripts` runs every test. Prove the whole project and not just shiftmap.stet, since some lemmas are only reached through demo/ and test/.

The tests that measure work or memory need the native target, which is the default. Four of them fail under `stet test --js`, since JavaScript enforces no limit on either.

| File | What it holds |
|-|-|
| shiftmap.stet | The public calls of a ShiftMaps, with their claims |
| src/trees.stet | What those calls do to a map's tree |
| src/entries.stet | The iterator, with its claims |
| src/passages.stet | The stages of moving a passage |
| src/roster.stet | The maps that exist, and the tree of each |
| src/slots.stet | What handles lead to, with union-find for combined entries |
| src/proofs/terms.stet, comparisons.stet, effects.stet | The words of the claims: for one state, for two, and for what each edit does |
| src/history/history.stet, edits.stet | The public calls of an UndoableMaps, with their claims: its steps, and the edits that add to them |
| src/history/changes.stet | The small changes that edits are made of, each of which returns its reverse |
| src/btree/nodes.stet, leaves.stet, branches.stet | B-tree nodes, which hold offsets from their first keys, and the values |
| src/btree/tree.stet | A tree's root, span and size, with searching and splitting |
| src/btree/merge.stet, reader.stet, builder.stet | Merging a run at a time: two readers take trees apart, and a builder makes the new one |
| src/btree/forest.stet | Inserting and removing, and settling collisions |
| The other files in the proofs/ folders under src/ | The lemmas, and the definitions that only they and the helpers use |
| tests/helpers.tests, calls.tests, combiners.stet, meter.tests | What the tests share |

Plain maps use nothing in src/history/. To follow their proofs, start with src/btree/proofs/chart.stet and soundness.stet. The *chart* gives each node its span and owner, and each entry its key, in proof-only fields that a build drops. A function whose name starts with `note_` changes only the chart.

Each helper's claims start with `if`, and not with a `proved require`, which would make every program that imports the package prove them all again. The history's proofs keep proof-only copies of the maps on both sides of each change, and src/history/proofs/changes.stet says what each change does to a handle.
