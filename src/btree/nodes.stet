// The nodes of B-trees, all in a few lists. A leaf holds up to `width` entries, and a branch up to
// `fanout` subtrees. Leaves and branches are numbered separately. A leaf is a stretch of `width`
// *cells*, which starts at `leaf * width`, and its entries are in the first of those.
//
// No node holds a key. A node's key is that of its first entry, and what's in it is kept as an
// offset from that. Two keys can be further apart than an Int can say, so offsets are kept modulo
// 2^64, by the wrapping operators. Every key fits in an Int, so the sum along a path is still
// exact.
import ../slots { EntryId, Slots }

part leaves
part branches
part proofs/chart
part proofs/soundness
part proofs/nesting
part proofs/edits
part proofs/in_place
part proofs/labels, proofs/sizes

pub type NodeId = u32

// A node, its key, and how many entries are under it. Inside a branch, the key is an offset.
pub data Subtree { key: Int = 0, node: NodeId = 0, size: u32 = 0 }

// Where a node hangs, and how full it is. Links are kept apart from their nodes, where they're
// small enough to stay in the cache.
pub data Link {
  offset: Int = 0,  // The parent has this too, but a walk up the tree needn't load the parent.
  parent: u32 = 0,  // For a root, this is the number of the tree's owner.
  index: u8 = 0,
  count: u8 = 0,
  is_root: Bool = false,
  is_wide: Bool = false,  // Whether this is a leaf whose offsets need more than 32 bits.
}

// What moves with an entry from cell to cell.
pub data Item<V: Owned> { entry: EntryId, value: V }

pub type Nodes<V: Owned, width, fanout> {
  // These have an item for each cell, except that `highs` only reaches the last wide leaf.
  pub readonly lows: List<u32> = [],  // The low 32 bits of the offset.
  highs: List<u32> = [],
  pub readonly items: List<Item<V>?> = [],

  branches: List<[Subtree; fanout]> = [],
  pub readonly leaf_links: List<Link> = [],
  pub readonly branch_links: List<Link> = [],
  pub readonly free_leaves: List<NodeId> = [],
  pub readonly free_branches: List<NodeId> = [],

  // An entry's slot has its *home*, which is its cell modulo `home_period`.
  pub slots: Slots = Slots.new(),

  // The chart, which only proofs read.
  pub readonly marks: ProofOnly<Marks> = proof_only(Marks {}),
  pub readonly labels: ProofOnly<Labels> = proof_only(Labels {}),
  cells: ProofOnly<SpecMap<EntryId, Int>> = proof_only(SpecMap<EntryId, Int>()),
}

const home_period = 1 << 32

pub fn Nodes.new() -> Nodes<V, width, fanout> {
  claim result.is_sound()
  claim every node: Node { result.mark(node).role == :free }
  claim every entry: EntryId { not result.slots.is_live(entry) }

  Nodes {}
}

// Returns a new entry, which has yet to be put in a cell of its owner's tree.
pub inline fn Nodes.add_entry(edit self, label: ProofOnly<Label>) -> EntryId {
  claim if (old self).is_sound() {
    @is_sound()
      and @slots.has_added(old @slots, result)
      and not @is_placed(result)
      and every entry: EntryId {
        @label(entry) == if entry == result { label } else { (old self).label(entry) }
      }
  }

  entry = @slots.add()
  @labels = proof_only(@labels.with_label(entry, label))
  entry
}

// Notes where an entry that's in no cell is going.
pub fn Nodes.note_label(edit self, entry: EntryId, label: ProofOnly<Label>) {
  claim if (old self).is_sound() and not (old self).is_placed(entry) { @is_sound() }
  claim every other: EntryId {
    @label(other) == if other == entry { label } else { (old self).label(other) }
  }

  @labels = proof_only(@labels.with_label(entry, label))
}

// Removes an entry that's in no cell, so that its handles find nothing.
pub inline fn Nodes.remove_entry(edit self, entry: EntryId) {
  claim if (old self).is_sound() and (old self).can_place(entry) {
    @is_sound() and @slots.has_removed(old @slots, entry)
  }

  @slots.remove(entry)
}

pub inline fn Nodes.cell_of(self, entry: EntryId) -> Size {
  claim if @is_sound() and @is_placed(entry) { result == @cell(entry) }

  if @lows.size > home_period { @search_homes(entry, home_period) } else { @slots.home(entry) }
}

// With more cells than a home can name, this tries each of the few that it could mean.
fn Nodes.search_homes(self, entry: EntryId, period: Size) -> Size {
  claim @entry_at(result) == entry

  var cell = Int(@slots.home(entry))
  while @items[cell]?.entry != entry { cell += period }

  cell
}

// Returns the owner of the tree that a cell is in, and the cell's offset from its first key.
pub inline fn Nodes.locate(self, cell: Size) -> (u32, Int) {
  spec label = @label(@entry_at(cell) else 0)
  spec is_valid = @is_settled() and @entry_at(cell) is not none

  // The walk ends at a root of the entry's own tree, and its offsets add up to the entry's key.
  claim if is_valid {
    result.0 == label.owner and any root: Node {
      mark = @mark(root)
      mark.is_loose()
        and mark.owner == label.owner
        and label.key == mark.first + unsigned(result.1)
        and label.key <= mark.last
    }
  }

  var link = @leaf_links[cell / width], offset = @offset(cell)
  spec var node = @leaf_at(cell)
  while not link.is_root {
    invariant if is_valid {
      mark = @mark(node)
      mark.is_whole()
        and link == @link_of(node)
        and mark.owner == label.owner
        and label.key == mark.first + unsigned(offset)
        and label.key <= mark.last
    }

    spec node = @parent_of(node)
    offset = offset +% link.offset
    link = @branch_links[link.parent]
  }

  (link.parent, offset)
}

// A leaf's height is 0.
fn Nodes.link(self, node: NodeId, height: Size) -> edit Link {
  if height == 0 { @leaf_links[node] } else { @branch_links[node] }
}

pub fn Nodes.make_root(edit self, node: NodeId, height: Size, owner: u32) {
  spec root = Node { height, id: node }

  claim if (old self).is_sound() and @mark(root).is_loose() {
    @is_sound()
      and @changes_only(old self, root)
      and @link_of(root) == Link { ..(old self).link_of(root), parent: owner, is_root: true }
  }

  edit link = @link(node, height)
  link.parent = owner
  link.is_root = true
}

// Returns the last index below `count` that passes a test, which 0 does. It's a binary search with
// no branch that depends on the data.
inline fn last_where<capacity>(count: Size, passes: fn(Int) -> Bool) -> Size {
  require (capacity & (capacity - 1)) == 0
  claim if 0 < count <= capacity {
    result < count
      and (result == 0 or passes(result))
      and (result + 1 == count or not passes(result + 1))
  }

  var found = 0, stride = capacity / 2
  while stride > 0 {
    invariant [0, 1, 2, 4, 8, 16, 32].has(stride) and 0 <= found <= capacity - max(2 * stride, 1)
    invariant found == 0 or (found < count and passes(found))
    invariant count > capacity
      or found + max(2 * stride, 1) >= count
      or not passes(found + max(2 * stride, 1))

    probe = found + stride
    found += stride * Int((probe < count) & passes(probe))
    stride /= 2
  }

  found
}
