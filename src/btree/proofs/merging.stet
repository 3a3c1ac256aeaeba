// What a merge needs, what it keeps true and what it does. None of this is compiled.

part of merge

// Whether it has nothing left from the last merge.
pub spec fn Merger.is_idle(self) -> Bool {
  @ours.is_idle() and @theirs.is_idle() and @output.is_idle()
}

// Whether two trees have one owner, and can be merged.
pub spec fn can_merge<V: Owned, width, fanout>(
  nodes: Nodes<V, width, fanout>,
  ours: Tree,
  theirs: Tree,
) -> Bool {
  nodes.is_sound()
    and nodes.has_only_roles(:root)
    and ours.is_in(nodes)
    and theirs.is_in(nodes)
    and (ours.size == 0
      or theirs.size == 0
      or (ours.top() != theirs.top() and ours.owner(nodes) == theirs.owner(nodes)))
}

// Whether this is one sound tree in place of two, with all their entries but those that collided.
pub spec fn Merged.is_of<V: Owned, width, fanout>(
  self,
  before: Nodes<V, width, fanout>,
  ours: Tree,
  theirs: Tree,
  after: Nodes<V, width, fanout>,
) -> Bool {
  model = if theirs.size == 0 { before.mark(ours.top()) } else { before.mark(theirs.top()) }
  after.is_sound()
    and after.has_only_roles(:root)
    and exchanges(before, (ours, theirs), after, (@tree, Tree {}))
    and @tree.is_in(after)
    and (@tree.size == 0) == (ours.size == 0 and theirs.size == 0)
    and (@tree.size == 0 or @tree.owner(after) == model.owner)
    and account_for(@collisions, before, after, model)
}

// Whether every entry has its key and value as before, except that each collision has taken one
// out. That one was in a tree like `theirs`, and the entry that's left has the same owner and key.
pub spec fn account_for<V: Owned, width, fanout>(
  collisions: [Collision<V>],
  before: Nodes<V, width, fanout>,
  after: Nodes<V, width, fanout>,
  theirs: Mark,
) -> Bool {
  after.labels == before.labels
    and after.slots.has_handles_of(before.slots)
    and (every collision in collisions {
      (staying, arriving) = (before.label(collision.ours), before.label(collision.theirs.entry))
      before.holds(collision.theirs)
        and not after.is_placed(collision.theirs.entry)
        and after.is_placed(collision.ours)
        and staying.key == collision.key
        and arriving.key == collision.key
        and staying.owner == theirs.owner
        and is_like(arriving, theirs)
    })
    and (every j in 0..collisions.size {
      every i in 0..j { collisions[i].key < collisions[j].key }
    })
    and every entry: EntryId {
      after.keeps_item(before, entry)
        or any collision in collisions { collision.theirs.entry == entry }
    }
}

spec fn Merger.is_ready(self, nodes: Nodes<V, width, fanout>) -> Bool {
  @output.is_ready(nodes)
    and @ours.is_ready(nodes, @output)
    and @theirs.is_ready(nodes, @output)
    and @ours.whole.role == :ours
    and @theirs.whole.role == :theirs
    and @output.reach(nodes) <= max(@ours.last_key(), @theirs.last_key())
}

// Whether it's ready, and has got no less far with the same trees.
spec fn Merger.follows(
  self,
  nodes: Nodes<V, width, fanout>,
  before: Merger<V, width, fanout>,
  start: Nodes<V, width, fanout>,
) -> Bool {
  @is_ready(nodes)
    and @ours.whole == before.ours.whole
    and @ours.last_key() == before.ours.last_key()
    and @theirs.whole == before.theirs.whole
    and @theirs.last_key() == before.theirs.last_key()
    and @output.owner == before.output.owner
    and @output.reach(nodes) >= before.output.reach(start)
    and every node: Node {
      if is_outside(nodes.mark(node)) or is_outside(start.mark(node)) {
        nodes.keeps_node(start, node)
      }
    }
}

// Whether a loose node has no part in the merge.
spec fn is_outside(mark: Mark) -> Bool { mark.role == :root or mark.role == :cut }

// The merger with the positions that `interleave` keeps in variables.
spec fn Merger.at(self, ours: Size, theirs: Size, count: Size) -> Merger<V, width, fanout> {
  Merger {
    ours: @ours.with_at(ours),
    theirs: @theirs.with_at(theirs),
    output: @output.with_count(count),
  }
}

// Copying a run of one reader's entries that are below the other's next key leaves both ready.
proof fn run_was_copied<V: Owned, width, fanout>(
  nodes: Nodes<V, width, fanout>,
  reader: Reader<V, width, fanout>,
  other: Reader<V, width, fanout>,
  before: Builder<V, width, fanout>,
  output: Builder<V, width, fanout>,
  end: Size,
) {
  require before.is_ready(nodes),
    reader.is_ready(nodes, before),
    other.is_ready(nodes, before),
    reader.whole.role != other.whole.role
  require reader.at <= end <= reader.count <= width,
    reader.count > 0,
    other.at < other.count <= width
  require end == reader.at or reader.keys[end - 1] < other.keys[other.at]
  require output.has_appended(before, reader.keys[reader.at..end], reader.cell(reader.at))
  claim reader.with_at(end).is_ready(nodes, output) and other.is_ready(nodes, output)
  claim reader.has_fed(nodes, output, nodes, before, none)

  reader.entries_were_read(nodes, output, before, end)
}

spec fn Merger.is_at_tie_or_end(self) -> Bool {
  @ours.is_drained()
    or @theirs.is_drained()
    or @ours.keys.get(@ours.at) == @theirs.keys.get(@theirs.at)
}

proof fn collision_was_added<V: Owned, width, fanout>(
  earlier: [Collision<V>],
  all: [Collision<V>],
  start: Nodes<V, width, fanout>,
  before: Nodes<V, width, fanout>,
  after: Nodes<V, width, fanout>,
  theirs: Mark,
) {
  require all.size == earlier.size + 1,
    every i, collision in earlier { identical(all[i], collision) }
  require account_for(earlier, start, before, theirs),
    account_for([all[earlier.size]], before, after, theirs)
  require every collision in earlier { collision.key < all[earlier.size].key }
  claim account_for(all, start, after, theirs)
}
