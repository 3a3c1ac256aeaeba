// Merges two trees a run at a time. A run is all the entries of one tree that come before the other
// tree's next key. Only the nodes that hold an end of a run are taken apart, and the subtrees
// between them move whole. So k runs among n entries cost O(k + k log(n / k)).
import ./builder { Builder, block }
import ../slots { EntryId }
import ./nodes { Item, Nodes }
import ./reader { Reader }
import ./tree { Tree }

// A key that was in both trees. The merged tree has `ours` there, and `theirs` is in no tree.
pub data Collision<V: Owned> { key: Int, ours: EntryId, theirs: Item<V> }

pub data Merged<V: Owned> { tree: Tree, runs: Size, collisions: List<Collision<V>> = [] }

// The space that a merge works in, which is kept from one to the next.
pub type Merger<V: Owned, width, fanout> {
  ours: Reader<V, width, fanout>,
  theirs: Reader<V, width, fanout>,
  output: Builder<V, width, fanout>,
}

pub fn Merger.new() -> Merger<V, width, fanout> {
  Merger { ours: Reader.new(), theirs: Reader.new(), output: Builder.new() }
}

// Counts runs. `latest` says where the last entry came from, and is 0 if it was from both trees.
type Tally { runs: Int = 0, latest: Int = 0 }

const from_ours = 1
const from_theirs = 2

// Runs are often short and of random lengths, so this is written without a branch.
inline fn Tally.note(edit self, origin: Int, has_moved: Bool) {
  @runs += Int(has_moved & (@latest != origin))
  @latest += (origin - @latest) * Int(has_moved)
}

pub fn Merger.merge(
  edit self,
  edit nodes: Nodes<V, width, fanout>,
  our_tree: Tree,
  their_tree: Tree,
) -> Merged<V> {
  if our_tree.is_empty() {
    return Merged { tree: their_tree, runs: Int(not their_tree.is_empty()) }
  }

  if their_tree.is_empty() { return Merged { tree: our_tree, runs: 1 } }

  var tally = Tally {}, collisions = List<Collision<V>>()
  @ours.start(edit nodes, our_tree, proof_only(:ours), proof_only(@output))
  @theirs.start(edit nodes, their_tree, proof_only(:theirs), proof_only(@output))
  while @ours.next_key() is not none and @theirs.next_key() is some(their_key) {
    if @ours.is_drained() {
      tally.note(from_ours, @ours.refill(edit nodes, edit @output, their_key))
    }

    if @theirs.is_drained() {
      tally.note(from_theirs, @theirs.refill(edit nodes, edit @output, @ours.next_key()))
    }

    @output.make_room(edit nodes)
    tally = @interleave(tally)
    while not @ours.is_drained() and not @theirs.is_drained() {
      collisions.push(@collide(edit nodes))
      tally = @interleave(Tally { ..tally, latest: 0 })
    }
  }

  // The tree that has run out goes first, since it only has its branches to free.
  if @ours.next_key() is none { _ = @ours.finish(edit nodes, edit @output) }
  tally.note(from_theirs, @theirs.finish(edit nodes, edit @output))
  tally.note(from_ours, @ours.finish(edit nodes, edit @output))
  tree = @output.finish(edit nodes, max(our_tree.last, their_tree.last))
  Merged { tree, runs: tally.runs, collisions }
}

// Moves our next entry, and takes theirs, which has the same key.
fn Merger.collide(edit self, edit nodes: Nodes<V, width, fanout>) -> Collision<V> {
  key = @ours.keys[@ours.at]
  (our_cell, their_cell) = (@ours.cell(@ours.at), @theirs.cell(@theirs.at))
  (@output.keys[@output.count], @output.sources[@output.count]) = (key, our_cell)
  (@ours.at, @theirs.at, @output.count) = (@ours.at + 1, @theirs.at + 1, @output.count + 1)

  ours = nodes.item(our_cell).entry
  theirs = nodes.take_item(their_cell)
  nodes.slots.prefetch(ours)
  nodes.slots.prefetch(theirs.entry)
  Collision { key, ours, theirs }
}

// Merges the two open leaves, until either runs out or their next keys are equal.
simd fn Merger.interleave(edit self, before: Tally) -> Tally {
  var tally = before, ours = @ours.at, theirs = @theirs.at, count = @output.count
  while ours < @ours.count and theirs < @theirs.count {
    key = @theirs.keys[theirs]
    if @ours.keys[ours] == key { break }

    our_run = copy_run(@ours, ours, key, edit @output, count)
    (ours, count) = (ours + our_run, count + our_run)
    tally.note(from_ours, our_run > 0)
    if ours == @ours.count { break }

    their_run = copy_run(@theirs, theirs, @ours.keys[ours], edit @output, count)
    (theirs, count) = (theirs + their_run, count + their_run)
    tally.note(from_theirs, their_run > 0)
  }

  (@ours.at, @theirs.at, @output.count) = (ours, theirs, count)
  tally
}

// Copies a whole block of entries, and returns how many of them are below `limit`. The rest will be
// written over.
inline fn copy_run<V: Owned, width, fanout>(
  input: Reader<V, width, fanout>,
  from: Size,
  limit: Int,
  edit output: Builder<V, width, fanout>,
  to: Size,
) -> Size {
  require from < width, to <= 7 * width

  var below = 0
  for i in 0..block { below += Int(input.keys[from + i] < limit) }
  for i in 0..block { output.keys[to + i] = input.keys[from + i] }
  for i in 0..block { output.sources[to + i] = input.cell(from) + i }
  below
}
