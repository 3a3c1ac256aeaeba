// Reading, making and changing leaves. Nothing here tells the branches above a leaf.

part of nodes

// Returns a cell's offset from its leaf's key.
pub fn Nodes.offset(self, cell: Size) -> Int {
  claim unsigned(result) == @distance(cell)

  low = Int(@lows[cell])
  if @leaf_links[cell / width].is_wide { low | (Int(@highs[cell]) <<% 32) } else { low }
}

fn Nodes.set_offset(edit self, cell: Size, offset: Int) {
  @lows[cell] = u32.wrap(offset)
  if @leaf_links[cell / width].is_wide { @highs[cell] = u32.wrap(offset >> 32) }
}

fn Nodes.add_to_offsets(edit self, leaf: NodeId, delta: Int) {
  (start, end) = (@first_cell(leaf), @end_cell(leaf))
  if @leaf_links[leaf].is_wide {
    for cell in start..end { @set_offset(cell, @offset(cell) +% delta) }
  } else {
    for edit low in @lows[start..end] { low = low +% u32.wrap(delta) }
  }
}

fn is_narrow(offset: Int) -> Bool { 0 <= offset < 1 << 32 }

pub fn Nodes.first_cell(self, leaf: NodeId) -> Size { Int(leaf) * width }

// Returns the cell after a leaf's last entry.
pub fn Nodes.end_cell(self, leaf: NodeId) -> Size { @first_cell(leaf) + @leaf_links[leaf].count }

pub fn Nodes.leaf_of(self, cell: Size) -> NodeId { u32(cell / width) }

// Starts to load a leaf into the cache. Its values are taken to be small.
pub inline fn Nodes.prefetch_leaf(self, leaf: NodeId) {
  start = @first_cell(leaf)
  for index in 0..width by 16 { @lows.prefetch(start + index) }
  for index in 0..width by 5 { @items.prefetch(start + index) }
}

// Returns the cell of a leaf's last entry whose offset is at most this one.
pub fn Nodes.search_leaf(self, leaf: NodeId, offset: Int) -> Size {
  claim if @is_sound() and @mark(leaf_node(leaf)).is_whole() {
    end = leaf * width + @count(leaf_node(leaf))
    leaf * width <= result < end
      and @distance(result) <= unsigned(offset)
      and (result + 1 == end or @distance(result + 1) > unsigned(offset))
  }

  link = @leaf_links[leaf]
  start = @first_cell(leaf)
  sought = u64.wrap(offset)
  if link.is_wide {
    for index in 0..width by 16 { @highs.prefetch(start + index) }
    return start + last_where<width>(link.count, i => u64.wrap(@offset(start + i)) <= sought)
  }

  lows = @lows[start..start + width]
  start + last_where<width>(link.count, i => u64(lows[i]) <= sought)
}

// Some neighboring entries of one leaf, borrowed so that a loop over them is short. `highs` is
// empty unless the leaf is wide.
pub type Stretch<V: Owned> { leaf_key: Int, lows: [u32], highs: [u32], items: [Item<V>?] }
  where items.size == lows.size

pub fn Stretch.empty() -> Stretch<V> { Stretch { leaf_key: 0, lows: [], highs: [], items: [] } }

pub inline fn Nodes.stretch(self, start: Size, end: Size, leaf_key: Int) -> Stretch<V> {
  highs = if @leaf_links[start / width].is_wide { @highs[start..end] } else { @highs[..0] }
  Stretch { leaf_key, lows: @lows[start..end], highs, items: @items[start..end] }
}

pub fn Stretch.size(self) -> Size { @lows.size }

pub inline fn Stretch.key(self, index: Size) -> Int {
  key = @leaf_key +% Int(@lows[index])
  if index < @highs.size { key +% (Int(@highs[index]) <<% 32) } else { key }
}

pub inline fn Stretch.item(self, index: Size) -> read Item<V> {
  @items[index] else panic("the cell is in use")
}

// Writes a leaf's keys at the start of a slice.
pub simd fn Nodes.unpack_keys(self, leaf: NodeId, leaf_key: Int, edit keys: [Int]) {
  require keys.size >= width

  start = @first_cell(leaf)
  lows = @lows[start..start + width]
  for i in 0..width { keys[i] = leaf_key +% Int(lows[i]) }
  if @leaf_links[leaf].is_wide {
    for i, high in @highs[start..start + width] { keys[i] = keys[i] +% (Int(high) <<% 32) }
  }
}

// Gives a leaf these keys, which are in order. Its cells still have to be filled.
inline fn Nodes.set_keys(edit self, leaf: NodeId, keys: [Int]) -> Subtree {
  require 0 < keys.size <= width

  start = @first_cell(leaf)
  first = keys[0]
  is_wide = not is_narrow(keys[keys.size - 1] -% first)
  @leaf_links[leaf] = Link { count: u8(keys.size), is_wide }
  edit lows = @lows[start..start + keys.size]
  for i, key in keys { lows[i] = u32.wrap(key -% first) }

  if is_wide {
    @highs.grow_to(start + width, 0)
    for i, key in keys { @highs[start + i] = u32.wrap((key -% first) >> 32) }
  }

  Subtree { key: first, node: leaf, size: u32(keys.size) }
}

// Returns a leaf with nothing in it.
pub fn Nodes.new_leaf(edit self) -> NodeId {
  if @free_leaves.pop() is some(leaf) { return leaf }
  @lows.grow_by(width, 0)
  for _ in 0..width { @items.push(none) }
  @leaf_links.push(Link {})
  u32(@leaf_links.size - 1)
}

// Gives back a leaf whose items have all been taken.
pub fn Nodes.free_leaf(edit self, leaf: NodeId) { @free_leaves.push(leaf) }

// Makes a leaf of one new entry.
pub fn Nodes.plant(edit self, key: Int, take item: Item<V>) -> Subtree {
  leaf = @set_keys(@new_leaf(), [key])
  @fill(@first_cell(leaf.node), item)
  leaf
}

// Fills a leaf with the entries that it takes from some cells, and gives them these keys. Any
// entries that it has already must be among those, and none may go to a lower cell.
pub simd fn Nodes.pack_leaf(edit self, leaf: NodeId, keys: [Int], sources: [Int]) -> Subtree {
  require 0 < keys.size <= width, sources.size == keys.size

  start = @first_cell(leaf)
  for i, source in reverse sources {
    if source != start + i { @move_entry(source, start + i) }
  }

  @set_keys(leaf, keys)
}

pub inline fn Nodes.fill(edit self, cell: Int, take item: Item<V>) {
  @slots.set_home(item.entry, u32.wrap(cell))
  @items[cell] = item
}

// Moves all but the offset, to a cell that's vacant.
inline fn Nodes.move_entry(edit self, from: Int, to: Int) { @fill(to, @take_item(from)) }

pub fn Nodes.item(self, cell: Size) -> edit Item<V> {
  @items[cell] else panic("the cell is in use")
}

pub inline fn Nodes.take_item(edit self, cell: Int) -> Item<V> {
  @items[cell].take() else panic("the cell is in use")
}

// Whether a leaf can take another entry, and hold this offset.
pub fn Nodes.has_room(self, leaf: NodeId, offset: Int) -> Bool {
  link = @leaf_links[leaf]
  link.count < width and (link.is_wide or is_narrow(offset))
}

// Adds an entry to a leaf that has room for it, and moves up those from `cell` on.
pub fn Nodes.insert_cell(edit self, cell: Size, offset: Int, take item: Item<V>) {
  leaf = @leaf_of(cell)
  end = @end_cell(leaf)
  if cell < end { @move_offsets(cell, cell + 1, end - cell) }
  for from in reverse cell..end { @move_entry(from, from + 1) }
  @set_offset(cell, offset)
  @fill(cell, item)
  @leaf_links[leaf].count += 1
}

// Closes the gap at a cell whose item has been taken.
pub fn Nodes.remove_cell(edit self, cell: Size) {
  leaf = @leaf_of(cell)
  end = @end_cell(leaf)
  @move_offsets(cell + 1, cell, end - cell - 1)
  for from in cell + 1..end { @move_entry(from, from - 1) }
  @leaf_links[leaf].count -= 1
}

fn Nodes.move_offsets(edit self, from: Size, to: Size, count: Size) {
  @lows.copy_items(from, to, count)
  if @leaf_links[to / width].is_wide { @highs.copy_items(from, to, count) }
}

// Moves a leaf's entries from `cell` on into a new leaf, which it returns.
pub fn Nodes.split_leaf(edit self, cell: Size, leaf_key: Int) -> Subtree {
  leaf = @leaf_of(cell)
  kept = cell % width
  var keys = [0; width]
  @unpack_keys(leaf, leaf_key, edit keys)
  lifted = @set_keys(@new_leaf(), keys[kept..@leaf_links[leaf].count])
  start = @first_cell(lifted.node)
  for i in 0..Int(lifted.size) { @move_entry(cell + i, start + i) }
  @leaf_links[leaf].count = u8(kept)
  lifted
}
