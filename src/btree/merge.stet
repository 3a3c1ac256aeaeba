// Merges two trees a run at a time. A run is all the entries of one tree that come before the other
// tree's next key. Only the nodes that hold an end of a run are taken apart, and the subtrees
// between them move whole. So k runs among n entries cost O(k + k log(n / k)).
import ./builder { Builder, block, buffer_leaves }
import ../slots { EntryId }
import ./nodes { Item, Mark, Node, Nodes, are_rising }
import ./reader { Reader, is_like }
import ./tree { Tree, exchanges }

part proofs/merging

// A key that was in both trees. The merged tree has `ours` there, and `theirs` is in no tree.
pub data Collision<V: Owned> { key: Int, ours: EntryId, theirs: Item<V> }

pub data Merged<V: Owned> { tree: Tree, runs: Size, collisions: List<Collision<V>> = [] }

// The space that a merge works in, which is kept from one to the next.
pub type Merger<V: Owned, width, fanout> {
  ours: Reader<V, width, fanout>,
  theirs: Reader<V, width, fanout>,
  output: Builder<V, width, fanout>,
}

pub fn Merger.new() -> Merger<V, width, fanout> {
  claim result.is_idle()

  Merger { ours: Reader.new(), theirs: Reader.new(), output: Builder.new() }
}

// Counts runs. `latest` says where the last entry came from, and is 0 if it was from both trees.
type Tally { runs: Int = 0, latest: Int = 0 }

const from_ours = 1
const from_theirs = 2

// Runs are often short and of random lengths, so this is written without a branch.
inline fn Tally.note(edit self, origin: Int, has_moved: Bool) {
  @runs += Int(has_moved & (@latest != origin))
  @latest += (origin - @latest) * Int(has_moved)
}

pub fn Merger.merge(
  edit self,
  edit nodes: Nodes<V, width, fanout>,
  our_tree: Tree,
  their_tree: Tree,
) -> Merged<V> {
  spec is_valid = (old self).is_idle() and can_merge(old nodes, our_tree, their_tree)

  claim if is_valid {
    @is_idle() and result.is_of(old nodes, our_tree, their_tree, nodes)
  }

  if our_tree.is_empty() {
    return Merged { tree: their_tree, runs: Int(not their_tree.is_empty()) }
  }

  if their_tree.is_empty() { return Merged { tree: our_tree, runs: 1 } }

  var tally = Tally {}, collisions = List<Collision<V>>()
  @start(edit nodes, our_tree, their_tree)
  spec (first, start) = (self, nodes)
  while @ours.next_key() is not none and @theirs.next_key() is not none {
    invariant if is_valid {
      @follows(nodes, first, start)
        and account_for(collisions, old nodes, nodes, @theirs.whole)
        and every collision in collisions { collision.key <= @output.reach(nodes) }
    }

    tally = @refill(edit nodes, tally)
    tally = @interleave(tally, proof_only(nodes))
    while not @ours.is_drained() and not @theirs.is_drained() {
      invariant if is_valid {
        @follows(nodes, first, start)
          and @is_at_tie_or_end()
          and account_for(collisions, old nodes, nodes, @theirs.whole)
          and every collision in collisions { collision.key <= @output.reach(nodes) }
      }

      spec (earlier, before) = (collisions, nodes)
      collisions.push(@collide(edit nodes))
      proof if is_valid {
        collision_was_added(earlier, collisions, old nodes, before, nodes, @theirs.whole)
      }

      tally = @interleave(Tally { ..tally, latest: 0 }, proof_only(nodes))
    }
  }

  tally = @drain(edit nodes, tally)
  tree = @output.finish(edit nodes, max(our_tree.last, their_tree.last))
  Merged { tree, runs: tally.runs, collisions }
}

inline fn Merger.start(
  edit self,
  edit nodes: Nodes<V, width, fanout>,
  our_tree: Tree,
  their_tree: Tree,
) {
  spec is_valid = (old self).is_idle()
    and can_merge(old nodes, our_tree, their_tree)
    and our_tree.size > 0
    and their_tree.size > 0

  claim if is_valid {
    @is_ready(nodes)
      and nodes.keeps_entries(old nodes)
      and @ours.last_key() == our_tree.last
      and @theirs.last_key() == their_tree.last
      and @theirs.whole == Mark { ..(old nodes).mark(their_tree.top()), role: :theirs }
      and @output.owner == @theirs.whole.owner
      and every node: Node {
        if node == our_tree.top() or node == their_tree.top() {
          not is_outside(nodes.mark(node))
        } else if is_outside(nodes.mark(node)) or is_outside((old nodes).mark(node)) {
          nodes.keeps_node(old nodes, node)
        }
      }
  }

  @output.owner = proof_only(our_tree.owner(nodes))
  nodes.note_role(
    our_tree.root,
    our_tree.height,
    proof_only(Mark { ..nodes.mark(our_tree.top()), role: :ours }),
  )
  nodes.note_role(
    their_tree.root,
    their_tree.height,
    proof_only(Mark { ..nodes.mark(their_tree.top()), role: :theirs }),
  )
  proof if is_valid { @output.is_empty_when_idle(nodes) }
  @ours.start(edit nodes, our_tree, proof_only(@output))
  spec middle = nodes
  @theirs.start(edit nodes, their_tree, proof_only(@output))
  proof if is_valid {
    @ours.look_ahead(middle, @output)
    @ours.stays_ready(nodes, @output, middle, @output, :theirs)
  }
}

// Gives each reader an open leaf, and the builder room for both.
inline fn Merger.refill(edit self, edit nodes: Nodes<V, width, fanout>, before: Tally) -> Tally {
  spec is_valid = (old self).is_ready(old nodes)

  claim if is_valid {
    @follows(nodes, old self, old nodes) and nodes.keeps_entries(old nodes)
  }

  var tally = before
  proof if is_valid { @theirs.look_ahead(nodes, @output) }
  if @ours.is_drained() {
    tally.note(from_ours, @ours.refill(edit nodes, edit @output, @theirs.next_key()))
    proof if is_valid {
      @theirs.stays_ready(nodes, @output, old nodes, old @output, :ours)
    }
  }

  spec (output, start) = (@output, nodes)
  prove if is_valid {
    @follows(nodes, old self, old nodes) and nodes.keeps_entries(old nodes)
  }

  proof if is_valid { @ours.look_ahead(nodes, @output) }
  if @theirs.is_drained() {
    tally.note(from_theirs, @theirs.refill(edit nodes, edit @output, @ours.next_key()))
    proof if is_valid { @ours.stays_ready(nodes, @output, start, output, :theirs) }
  }

  spec (filled, middle) = (@output, nodes)
  prove if is_valid {
    @follows(nodes, old self, old nodes) and nodes.keeps_entries(old nodes)
  }

  @output.make_room(edit nodes)
  proof if is_valid {
    @ours.look_ahead(middle, filled)
    @ours.stays_ready(nodes, @output, middle, filled, :built)
    @theirs.stays_ready(nodes, @output, middle, filled, :built)
  }

  tally
}

// Moves all that's left, once either tree has run out. That one goes first, since it only has its
// branches to free.
inline fn Merger.drain(edit self, edit nodes: Nodes<V, width, fanout>, before: Tally) -> Tally {
  spec is_valid = (old self).is_ready(old nodes)
    and (old @ours.next_key() is none or old @theirs.next_key() is none)

  claim @ours.is_idle() and @theirs.is_idle()
  claim if is_valid {
    @follows(nodes, old self, old nodes)
      and nodes.keeps_entries(old nodes)
      and @output.reach(nodes) == max(@ours.last_key(), @theirs.last_key())
      and every node: Node {
        nodes.mark(node).role != :ours and nodes.mark(node).role != :theirs
      }
  }

  var tally = before
  if @ours.next_key() is none {
    _ = @ours.finish(edit nodes, edit @output, proof_only(@theirs))
  }

  prove if is_valid {
    @follows(nodes, old self, old nodes) and nodes.keeps_entries(old nodes)
  }

  tally.note(from_theirs, @theirs.finish(edit nodes, edit @output, proof_only(@ours)))

  tally.note(from_ours, @ours.finish(edit nodes, edit @output, proof_only(@theirs)))

  tally
}

// Moves our next entry, and takes theirs, which has the same key.
fn Merger.collide(edit self, edit nodes: Nodes<V, width, fanout>) -> Collision<V> {
  spec is_valid = (old self).is_ready(old nodes)
    and (old self).is_at_tie_or_end()
    and not old @ours.is_drained()
    and not old @theirs.is_drained()

  claim if is_valid {
    @follows(nodes, old self, old nodes)
      and result.key == @output.reach(nodes)
      and result.key > (old @output).reach(old nodes)
      and account_for([result], old nodes, nodes, @theirs.whole)
  }

  proof if is_valid {
    @ours.look_ahead(nodes, @output)
    @theirs.look_ahead(nodes, @output)
  }

  key = @ours.keys[@ours.at]
  (our_cell, their_cell) = (@ours.cell(@ours.at), @theirs.cell(@theirs.at))
  (@output.keys[@output.count], @output.sources[@output.count]) = (key, our_cell)
  (@ours.at, @theirs.at, @output.count) = (@ours.at + 1, @theirs.at + 1, @output.count + 1)

  ours = nodes.item(our_cell).entry
  theirs = nodes.take_item(their_cell)
  proof if is_valid {
    (old @ours).stays_ready_after_collision(old @theirs, nodes, @output, old nodes, old @output)
  }

  nodes.slots.prefetch(ours)
  nodes.slots.prefetch(theirs.entry)
  Collision { key, ours, theirs }
}

// Merges the two open leaves, until either runs out or their next keys are equal.
simd fn Merger.interleave(
  edit self,
  before: Tally,
  nodes: ProofOnly<Nodes<V, width, fanout>>,
) -> Tally {
  spec is_valid = (old self).is_ready(nodes)

  claim if is_valid { @follows(nodes, old self, nodes) and @is_at_tie_or_end() }

  var tally = before, ours = @ours.at, theirs = @theirs.at, count = @output.count
  while ours < @ours.count and theirs < @theirs.count {
    invariant if is_valid { @at(ours, theirs, count).follows(nodes, old self, nodes) }

    key = @theirs.keys[theirs]
    if @ours.keys[ours] == key { break }

    spec start = @at(ours, theirs, count)
    proof if is_valid { start.theirs.look_ahead(nodes, start.output) }

    our_run = copy_run(@ours, ours, key, edit @output, count)
    (ours, count) = (ours + our_run, count + our_run)
    proof if is_valid {
      run_was_copied(nodes, start.ours, start.theirs, start.output, @output.with_count(count), ours)
    }

    tally.note(from_ours, our_run > 0)
    spec middle = @at(ours, theirs, count)
    prove if is_valid { middle.follows(nodes, old self, nodes) }
    if ours == @ours.count { break }

    their_run = copy_run(@theirs, theirs, @ours.keys[ours], edit @output, count)
    (theirs, count) = (theirs + their_run, count + their_run)
    proof if is_valid {
      run_was_copied(
        nodes,
        middle.theirs,
        middle.ours,
        middle.output,
        @output.with_count(count),
        theirs,
      )
    }

    tally.note(from_theirs, their_run > 0)
  }

  (@ours.at, @theirs.at, @output.count) = (ours, theirs, count)
  tally
}

// Copies a whole block of entries, and returns how many of them are below `limit`. The rest will be
// written over.
inline fn copy_run<V: Owned, width, fanout>(
  input: Reader<V, width, fanout>,
  from: Size,
  limit: Int,
  edit output: Builder<V, width, fanout>,
  to: Size,
) -> Size {
  require from < width, to <= buffer_leaves * width
  claim 0 <= result <= block
  claim if from < input.count <= width
      and are_rising(input.keys[..input.count])
      and every i in input.count..input.count + block { input.keys[i] == Int.max_value() } {
    from + result <= input.count and (result == 0 or input.keys[from + result - 1] < limit)
  }

  claim output.with_count(to + result)
    .has_appended((old output).with_count(to), input.keys[from..from + result], input.cell(from))

  var below = 0
  for i in 0..block { below += Int(input.keys[from + i] < limit) }
  for i in 0..block { output.keys[to + i] = input.keys[from + i] }
  for i in 0..block { output.sources[to + i] = input.cell(from) + i }
  below
}
