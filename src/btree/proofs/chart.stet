// The chart is what the proofs know about nodes and entries, and the code doesn't store: each
// node's height, keys and owner, and each entry's key and owner. None of this is compiled.

part of nodes

// Names a leaf, whose height is 0, or a branch.
pub spec data Node { height: Int, id: Int }

// What holds a node. It's *loose* if it's in use and doesn't hang from a branch.
pub type Role = free | hung | root | cut | ours | theirs | built

pub spec data Mark {
  role: Role = :free,

  // Nothing is promised of what's inside an open node, and nothing hangs from it.
  is_open: Bool = false,

  first: Int = 0,
  last: Int = 0,
  size: Int = 0,
  owner: u32 = 0,

  // If this is set, every entry under it is a guest, as its Label says.
  is_guest: Bool = false,

  // Whether it may be thin, or have thin nodes along that side.
  is_left: Bool = false,
  is_right: Bool = false,
}

pub spec fn Mark.is_loose(self) -> Bool { @role != :free and @role != :hung }

pub spec fn Mark.is_whole(self) -> Bool { @role != :free and not @is_open }

// An entry's owner and key. A *guest* has just arrived in its owner's tree: the latest Transfer
// brought it, or it has been put in since.
//
// A merge starts with a Transfer, which makes guests of just the source's entries. That's how its
// proof tells the two sides of a collision apart, once they have one owner. The marks stay until
// the next Transfer, so an entry that's inserted or put back may go under a node that's still
// marked. It's labeled as a guest, since that suits any node.
pub data Label { owner: u32 = 0, key: Int = 0, is_guest: Bool = false }

// A Mark for every Node, of which all but a few are free.
pub spec data Marks { levels: List<List<Mark>> = [] }

pub spec fn Marks.of(self, node: Node) -> Mark {
  opaque

  claim if result.role != :free { 0 <= node.height < @levels.size and node.id >= 0 }

  @levels.get(node.height)?.get(node.id) else Mark {}
}

spec fn Marks.with_mark(self, node: Node, mark: Mark) -> Marks {
  opaque

  claim if node.height >= 0 and node.id >= 0 {
    every other: Node {
      result.of(other) == if other == node { mark } else { @of(other) }
    }
  }

  levels = range_list(0, max(@levels.size, node.height + 1)).map(height => {
    range_list(0, max(@levels.get(height)?.size else 0, node.id + 1)).map(id => {
      if height == node.height and id == node.id { mark } else { @of(Node { height, id }) }
    })
  })

  Marks { levels }
}

// Changes the mark of each node that's in use.
spec fn Marks.changed(self, change: fn(Node, Mark) -> Mark) -> Marks {
  opaque

  claim every node: Node {
    result.of(node) == if @of(node).role == :free { @of(node) } else { change(node, @of(node)) }
  }

  levels = range_list(0, @levels.size).map(height => {
    range_list(0, @levels[height].size).map(id => {
      mark = @of(Node { height, id })
      if mark.role == :free { mark } else { change(Node { height, id }, mark) }
    })
  })

  Marks { levels }
}

// A Label for every entry. Only those of live entries mean anything.
pub spec data Labels { list: List<Label> = [] }

pub spec fn Labels.of(self, entry: Int) -> Label {
  opaque

  claim if not (0 <= entry < @list.size) { result == Label {} }

  @list.get(entry) else Label {}
}

spec fn Labels.with_label(self, entry: EntryId, label: Label) -> Labels {
  opaque

  claim every other: EntryId {
    result.of(other) == if other == entry { label } else { @of(other) }
  }

  size = max(@list.size, entry + 1)
  Labels { list: range_list(0, size).map(other => if other == entry { label } else { @of(other) }) }
}

spec fn Labels.changed(self, change: fn(Label) -> Label) -> Labels {
  opaque

  claim every entry: EntryId { result.of(entry) == change(@of(entry)) }

  Labels { list: range_list(0, 1 << 32).map(entry => change(@of(entry))) }
}

pub spec fn Nodes.mark(self, node: Node) -> Mark { @marks.of(node) }

pub spec fn Nodes.label(self, entry: Int) -> Label { @labels.of(entry) }

// These read the real lists, and have an answer even for what's out of range.

pub spec fn Nodes.link_of(self, node: Node) -> Link {
  (if node.height == 0 { @leaf_links.get(node.id) } else { @branch_links.get(node.id) })
    else Link {}
}

pub spec fn Nodes.count(self, node: Node) -> Int { @link_of(node).count }

// What a branch has recorded about one of its children.
pub spec fn Nodes.record(self, branch: Node, index: Int) -> Subtree {
  @branches.get(branch.id)?.get(index) else Subtree {}
}

pub spec fn Nodes.child_of(self, branch: Node, index: Int) -> Node {
  Node { height: branch.height - 1, id: @record(branch, index).node }
}

pub spec fn Nodes.parent_of(self, node: Node) -> Node {
  Node { height: node.height + 1, id: @link_of(node).parent }
}

pub spec fn leaf_node(id: Int) -> Node { Node { height: 0, id } }

pub spec fn Nodes.leaf_at(self, cell: Int) -> Node { leaf_node(cell / width) }

pub spec fn Nodes.entry_at(self, cell: Int) -> EntryId? { (try @items.get(cell))?.entry }

pub spec fn Nodes.key_at(self, cell: Int) -> Int { @label(@entry_at(cell) else 0).key }

// How far a cell's key is above its leaf's.
pub spec fn Nodes.distance(self, cell: Int) -> Int {
  high = if @link_of(@leaf_at(cell)).is_wide { @highs.get(cell) else 0 } else { 0 }
  Int(high) * (1 << 32) + (@lows.get(cell) else 0)
}

// The cell that an entry was last put in.
pub spec fn Nodes.cell(self, entry: EntryId) -> Int { @cells.get(entry) else 0 }

pub spec fn Nodes.is_placed(self, entry: EntryId) -> Bool { @entry_at(@cell(entry)) == entry }

pub spec fn Nodes.value_of(self, entry: EntryId) -> V? {
  if @is_placed(entry) { (try @items.get(@cell(entry)))?.value } else { none }
}

pub spec fn Stretch.entry_at(self, index: Int) -> EntryId? { (try @items.get(index))?.entry }

pub spec fn Stretch.key_at(self, index: Int) -> Int {
  wrapped(@leaf_key + Int(@highs.get(index) else 0) * (1 << 32) + (@lows.get(index) else 0))
}

// Whether it has an entry's real key and value at this index.
pub spec fn Stretch.is_true_at<V: Owned, width, fanout>(
  self,
  nodes: Nodes<V, width, fanout>,
  index: Int,
) -> Bool {
  @items.get(index) is some(some(item))
    and nodes.holds(item)
    and nodes.label(item.entry).key == @key_at(index)
}
