// Reading, making and changing leaves. Nothing here tells the branches above a leaf.

part of nodes

// Returns a cell's offset from its leaf's key.
pub fn Nodes.offset(self, cell: Size) -> Int {
  claim unsigned(result) == @distance(cell)

  low = Int(@lows[cell])
  if @leaf_links[cell / width].is_wide { low | (Int(@highs[cell]) <<% 32) } else { low }
}

fn Nodes.set_offset(edit self, cell: Size, offset: Int) {
  claim if @link_of(@leaf_at(cell)).is_wide or is_narrow(offset) {
    @distance(cell) == unsigned(offset)
  }

  claim every other in 0..@lows.size {
    other == cell or @distance(other) == (old self).distance(other)
  }

  claim @lows.size == old @lows.size

  @lows[cell] = u32.wrap(offset)
  if @leaf_links[cell / width].is_wide { @highs[cell] = u32.wrap(offset >> 32) }
}

fn Nodes.add_to_offsets(edit self, leaf: NodeId, delta: Int) {
  spec reach = if (old self).link_of(leaf_node(leaf)).is_wide { 1 << 64 } else { 1 << 32 }

  claim @lows.size == old @lows.size
  claim if (old self).count(leaf_node(leaf)) <= width {
    every cell in 0..@lows.size {
      was = (old self).distance(cell)
      @distance(cell)
        == if leaf * width <= cell < leaf * width + @count(leaf_node(leaf)) {
          (was + unsigned(delta)) % reach
        } else {
          was
        }
    }
  }

  (start, end) = (@first_cell(leaf), @end_cell(leaf))
  if @leaf_links[leaf].is_wide {
    for cell in start..end {
      invariant if end <= start + width {
        every other in 0..@lows.size {
          was = (old self).distance(other)
          @distance(other)
            == if start <= other < cell { (was + unsigned(delta)) % reach } else { was }
        }
      }

      @set_offset(cell, @offset(cell) +% delta)
    }
  } else {
    for edit low in @lows[start..end] { low = low +% u32.wrap(delta) }
  }
}

fn is_narrow(offset: Int) -> Bool { 0 <= offset < 1 << 32 }

pub fn Nodes.first_cell(self, leaf: NodeId) -> Size { Int(leaf) * width }

// Returns the cell after a leaf's last entry.
pub fn Nodes.end_cell(self, leaf: NodeId) -> Size { @first_cell(leaf) + @leaf_links[leaf].count }

pub fn Nodes.leaf_of(self, cell: Size) -> NodeId { u32(cell / width) }

// A prefetch loads one cache line of 64 bytes, so a leaf needs one for each line that it covers.
// Half an offset takes 4 bytes, and an item with an Int value takes 13. With larger values some
// lines are missed, which only costs time.
const offsets_per_line = 16
const items_per_line = 5

// Starts to load a leaf into the cache.
pub inline fn Nodes.prefetch_leaf(self, leaf: NodeId) {
  start = @first_cell(leaf)
  for index in 0..width by offsets_per_line { @lows.prefetch(start + index) }
  for index in 0..width by items_per_line { @items.prefetch(start + index) }
}

// Returns the cell of a leaf's last entry whose offset is at most this one.
pub fn Nodes.search_leaf(self, leaf: NodeId, offset: Int) -> Size {
  claim if @is_sound() and @mark(leaf_node(leaf)).is_whole() {
    end = leaf * width + @count(leaf_node(leaf))
    leaf * width <= result < end
      and @distance(result) <= unsigned(offset)
      and (result + 1 == end or @distance(result + 1) > unsigned(offset))
  }

  link = @leaf_links[leaf]
  start = @first_cell(leaf)
  sought = u64.wrap(offset)
  if link.is_wide {
    for index in 0..width by offsets_per_line { @highs.prefetch(start + index) }
    return start + last_where<width>(link.count, i => u64.wrap(@offset(start + i)) <= sought)
  }

  lows = @lows[start..start + width]
  start + last_where<width>(link.count, i => u64(lows[i]) <= sought)
}

// Some neighboring entries of one leaf, borrowed so that a loop over them is short. `highs` is
// empty unless the leaf is wide.
pub type Stretch<V: Owned> { leaf_key: Int, lows: [u32], highs: [u32], items: [Item<V>?] }
  where items.size == lows.size

pub fn Stretch.empty() -> Stretch<V> { Stretch { leaf_key: 0, lows: [], highs: [], items: [] } }

pub inline fn Nodes.stretch(self, start: Size, end: Size, leaf_key: Int) -> Stretch<V> {
  claim result.size() == end - start
  claim if @is_sound()
      and @mark(@leaf_at(start)).is_whole()
      and @mark(@leaf_at(start)).first == leaf_key
      and end <= start / width * width + @count(@leaf_at(start)) {
    every i in 0..result.size() {
      result.entry_at(i) == @entry_at(start + i) and result.is_true_at(self, i)
    }
  }

  highs = if @leaf_links[start / width].is_wide { @highs[start..end] } else { @highs[..0] }
  Stretch { leaf_key, lows: @lows[start..end], highs, items: @items[start..end] }
}

pub fn Stretch.size(self) -> Size { @lows.size }

pub inline fn Stretch.key(self, index: Size) -> Int {
  claim result == @key_at(index)

  key = @leaf_key +% Int(@lows[index])
  if index < @highs.size { key +% (Int(@highs[index]) <<% 32) } else { key }
}

pub inline fn Stretch.item(self, index: Size) -> read Item<V> {
  @items[index] else panic("the cell is in use")
}

// Writes a leaf's keys at the start of a slice.
pub simd fn Nodes.unpack_keys(self, leaf: NodeId, leaf_key: Int, edit keys: [Int]) {
  require keys.size >= width
  claim every i in 0..width { keys[i] == wrapped(leaf_key + @distance(leaf * width + i)) }

  start = @first_cell(leaf)
  lows = @lows[start..start + width]
  for i in 0..width { keys[i] = leaf_key +% Int(lows[i]) }
  if @leaf_links[leaf].is_wide {
    for i, high in @highs[start..start + width] { keys[i] = keys[i] +% (Int(high) <<% 32) }
  }
}

// Gives a leaf these keys, which are in order. Its cells still have to be filled.
inline fn Nodes.set_keys(edit self, leaf: NodeId, keys: [Int]) -> Subtree {
  require 0 < keys.size <= width
  spec node = leaf_node(leaf)

  claim result == Subtree { key: keys[0], node: leaf, size: u32(keys.size) }
    and @count(node) == keys.size
  claim if are_rising(keys) {
    every cell in leaf * width..leaf * width + keys.size {
      @distance(cell) == keys[cell - leaf * width] - keys[0]
    }
  }

  claim every cell: Int {
    cell / width == leaf or cell < 0 or @distance(cell) == (old self).distance(cell)
  }

  claim @changes_only(old self, node)
  claim if (old self).is_sound() and (old self).is_being_edited(node) { @is_sound() }

  start = @first_cell(leaf)
  first = keys[0]
  is_wide = not is_narrow(keys[keys.size - 1] -% first)
  @leaf_links[leaf] = Link { count: u8(keys.size), is_wide }
  edit lows = @lows[start..start + keys.size]
  for i, key in keys { lows[i] = u32.wrap(key -% first) }

  if is_wide {
    @highs.grow_to(start + width, 0)
    for i, key in keys { @highs[start + i] = u32.wrap((key -% first) >> 32) }
  }

  Subtree { key: first, node: leaf, size: u32(keys.size) }
}

// Returns a leaf with nothing in it.
pub fn Nodes.new_leaf(edit self) -> NodeId {
  claim if (old self).is_sound() {
    @is_sound()
      and (old self).mark(leaf_node(result)).role == :free
      and @is_being_edited(leaf_node(result))
      and @is_emptied(result)
      and @changes_only(old self, leaf_node(result))
      and @keeps_cells(old self)
      and every cell: Int { @distance(cell) == (old self).distance(cell) }
  }

  leaf = @free_leaves.pop() else { @add_leaf() }
  @marks = proof_only(@marks.with_mark(leaf_node(leaf), Mark { role: :built, is_open: true }))
  leaf
}

fn Nodes.add_leaf(edit self) -> NodeId {
  @lows.grow_by(width, 0)
  for _ in 0..width { @items.push(none) }
  @leaf_links.push(Link {})
  u32(@leaf_links.size - 1)
}

// Gives back a leaf whose items have all been taken.
pub fn Nodes.free_leaf(edit self, leaf: NodeId) {
  spec node = leaf_node(leaf)

  claim if (old self).is_sound()
      and (old self).mark(node).is_loose()
      and (old self).is_emptied(leaf) {
    @is_sound()
  }

  claim @changes_only(old self, node) and @mark(node).role == :free

  @free_leaves.push(leaf)
  @marks = proof_only(@marks.with_mark(node, Mark {}))
}

// Makes a leaf of one new entry.
pub fn Nodes.plant(edit self, key: Int, take item: Item<V>) -> Subtree {
  spec label = (old self).label(old item.entry)
  spec mark = new_leaf_mark<width>(key, key, 1, label.owner)

  claim if (old self).is_sound() and (old self).can_place(item.entry) and label.key == key {
    node = leaf_node(result.node)
    @is_sound()
      and @holds(item)
      and @keeps_others(old self, item.entry)
      and @changes_only(old self, node)
      and (old self).mark(node).role == :free
      and @mark(node) == mark
      and @has_subtree(result, 0)
  }

  leaf = @set_keys(@new_leaf(), [key])
  @fill(@first_cell(leaf.node), item)
  @note_leaf(leaf.node, proof_only(mark))
  leaf
}

// Fills a leaf with the entries that it takes from some cells, and gives them these keys. Any
// entries that it has already must be among those, and none may go to a lower cell.
pub simd fn Nodes.pack_leaf(edit self, leaf: NodeId, keys: [Int], sources: [Int]) -> Subtree {
  require 0 < keys.size <= width, sources.size == keys.size
  spec is_valid = (old self).is_sound() and (old self).can_pack(leaf, keys, sources)
  spec mark =
    new_leaf_mark<width>(keys[0], keys[keys.size - 1], keys.size, (old self).owner_at(sources[0]))

  claim result.node == leaf
  claim if is_valid {
    @is_sound()
      and @keeps_entries(old self)
      and @changes_only(old self, leaf_node(leaf))
      and @mark(leaf_node(leaf)) == mark
      and @has_subtree(result, 0)
      and every cell: Int {
        cell / width == leaf
          or @entry_at(cell) == if sources.has(cell) { none } else { (old self).entry_at(cell) }
      }
  }

  start = @first_cell(leaf)
  for i, source in reverse sources {
    invariant if is_valid {
      (low, high) = (start + i, start + sources.size)
      @is_sound()
        and @keeps_entries(old self)
        and (every j in 0..i { @entry_at(sources[j]) == (old self).entry_at(sources[j]) })
        and (every j in i..sources.size {
          low <= sources[j] < high or @entry_at(sources[j]) is none
        })
        and (every cell in low..high {
          @entry_at(cell) == (old self).entry_at(sources[cell - start])
        })
        and every cell: Int {
          low <= cell < high
            or @entry_at(cell) == (old self).entry_at(cell)
            or (@entry_at(cell) is none and sources.has(cell))
        }
    }

    if source != start + i { @move_entry(source, start + i) }
  }

  packed = @set_keys(leaf, keys)
  @note_leaf(leaf, proof_only(mark))
  packed
}

pub inline fn Nodes.fill(edit self, cell: Int, take item: Item<V>) {
  spec is_valid = (old self).has_sound_homes()
    and (old self).can_place(old item.entry)
    and (old self).entry_at(cell) is none

  claim if is_valid { @has_sound_homes() and @keeps_others(old self, item.entry) }
  claim if is_valid and (old self).is_sound() and @is_being_edited(@leaf_at(cell)) { @is_sound() }
  claim @holds(item) and @items.size == old @items.size
  claim every other: Int {
    @entry_at(other) == if other == cell { item.entry } else { (old self).entry_at(other) }
  }

  @slots.set_home(item.entry, u32.wrap(cell))
  @cells = proof_only(@cells.with_entry(item.entry, cell))
  @items[cell] = item
}

// Moves all but the offset, to a cell that's vacant.
inline fn Nodes.move_entry(edit self, from: Int, to: Int) {
  spec is_valid = (old self).has_sound_homes() and (old self).entry_at(to) is none

  claim if is_valid { @has_sound_homes() and @keeps_entries(old self) }
  claim if is_valid
      and (old self).is_sound()
      and @mark(@leaf_at(from)).is_open
      and @is_being_edited(@leaf_at(to)) {
    @is_sound()
  }

  claim @items.size == old @items.size
  claim every cell: Int {
    @entry_at(cell)
      == if cell == to {
        (old self).entry_at(from)
      } else if cell == from {
        none
      } else {
        (old self).entry_at(cell)
      }
  }

  @fill(to, @take_item(from))
}

pub fn Nodes.item(self, cell: Size) -> edit Item<V> {
  @items[cell] else panic("the cell is in use")
}

pub inline fn Nodes.take_item(edit self, cell: Int) -> Item<V> {
  claim if (old self).has_sound_homes() {
    @has_sound_homes()
      and (old self).holds(result)
      and @can_place(result.entry)
      and @keeps_others(old self, result.entry)
  }

  claim if (old self).is_sound() and @mark(@leaf_at(cell)).is_open { @is_sound() }
  claim (old self).entry_at(cell) == result.entry and @items.size == old @items.size
  claim every other: Int {
    @entry_at(other) == if other == cell { none } else { (old self).entry_at(other) }
  }

  @items[cell].take() else panic("the cell is in use")
}

// Whether a leaf can take another entry, and hold this offset.
pub fn Nodes.has_room(self, leaf: NodeId, offset: Int) -> Bool {
  link = @leaf_links[leaf]
  link.count < width and (link.is_wide or is_narrow(offset))
}

// Adds an entry to a leaf that has room for it, and moves up those from `cell` on.
pub fn Nodes.insert_cell(edit self, cell: Size, offset: Int, take item: Item<V>) {
  spec id = cell / width
  spec last = id * width + (old self).count(leaf_node(id))
  spec is_valid = (old self).is_editing(id)
    and (old self).can_place(old item.entry)
    and (old self).can_insert(cell, offset, (old self).label(old item.entry))

  claim if is_valid {
    @is_editing(id)
      and @holds(item)
      and @keeps_others(old self, item.entry)
      and @recounts(old self, id, 1)
      and @keeps_shape(old self, id)
      and every at in id * width..last + 1 {
        @distance(at)
          == if at == cell { unsigned(offset) } else { (old self).distance(at - Int(at > cell)) }
      }
  }

  leaf = @leaf_of(cell)
  end = @end_cell(leaf)
  proof if is_valid { @look_at_leaf(leaf_node(id), id) }
  if cell < end { @move_offsets(cell, cell + 1, end - cell) }
  for from in reverse cell..end {
    invariant if is_valid {
      @has_sound_homes() and @keeps_entries(old self) and every at: Int {
        @entry_at(at)
          == if at == from { none } else { (old self).entry_at(at - Int(from < at <= end)) }
      }
    }

    @move_entry(from, from + 1)
  }

  @set_offset(cell, offset)
  @fill(cell, item)
  @set_count(leaf, end % width + 1)
  prove if is_valid {
    every at in 0..@items.size {
      at == cell
        or (@distance(at) == (old self).distance(at - Int(cell < at <= end))
          and @entry_at(at) == (old self).entry_at(at - Int(cell < at <= end)))
    }
  }

  prove if is_valid { @has_cells_for(leaf_node(id), @mark(leaf_node(id))) }
  proof if is_valid { @leaf_was_edited(old self, id) }
}

// Takes an item from a leaf that has others, and closes the gap.
pub fn Nodes.remove_cell(edit self, cell: Size) -> Item<V> {
  spec id = cell / width
  spec last = id * width + (old self).count(leaf_node(id)) - 1
  spec is_valid = (old self).is_editing(id) and (old self).count(leaf_node(id)) > 1

  claim (old self).entry_at(cell) == result.entry
  claim if is_valid {
    @is_editing(id)
      and (old self).holds(result)
      and @can_place(result.entry)
      and @keeps_others(old self, result.entry)
      and @recounts(old self, id, -1)
      and @keeps_shape(old self, id)
      and every at in id * width..last {
        @distance(at) == (old self).distance(at + Int(at >= cell))
      }
  }

  leaf = @leaf_of(cell)
  end = @end_cell(leaf)
  proof if is_valid { @look_at_leaf(leaf_node(id), id) }
  item = @take_item(cell)
  spec taken = self
  @move_offsets(cell + 1, cell, end - cell - 1)
  for from in cell + 1..end {
    invariant if is_valid {
      @has_sound_homes() and @keeps_entries(taken) and every at: Int {
        @entry_at(at)
          == if at == from - 1 { none } else { (old self).entry_at(at + Int(cell <= at < from)) }
      }
    }

    @move_entry(from, from - 1)
  }

  @set_count(leaf, @leaf_links[leaf].count - 1)
  prove if is_valid {
    every at in 0..@items.size {
      at == last
        or (@distance(at) == (old self).distance(at + Int(cell <= at < last))
          and @entry_at(at) == (old self).entry_at(at + Int(cell <= at < last)))
    }
  }

  prove if is_valid { @has_cells_for(leaf_node(id), @mark(leaf_node(id))) }
  proof if is_valid { @leaf_was_edited(old self, id) }
  item
}

fn Nodes.move_offsets(edit self, from: Size, to: Size, count: Size) {
  claim @lows.size == old @lows.size
  claim if to / width * width <= from and max(from, to) + count <= (to / width + 1) * width {
    every cell in 0..@lows.size {
      @distance(cell)
        == (old self).distance(if to <= cell < to + count { cell - to + from } else { cell })
    }
  }

  @lows.copy_items(from, to, count)
  if @leaf_links[to / width].is_wide { @highs.copy_items(from, to, count) }
}

// Moves a leaf's entries from `cell` on into a new leaf, which it returns.
pub fn Nodes.split_leaf(edit self, cell: Size, leaf_key: Int) -> Subtree {
  spec node = (old self).leaf_at(cell)
  spec was = (old self).mark(node)
  spec is_valid = (old self).is_sound()
    and was.is_loose()
    and not was.is_open
    and was.first == leaf_key
    and cell % width > 0
    and (old self).entry_at(cell) is not none
  spec below = Mark { ..was, last: (old self).key_at(cell - 1), size: cell % width, is_right: true }
  spec above = Mark {
    ..was,
    first: (old self).key_at(cell),
    size: was.size - cell % width,
    is_left: true,
  }

  claim if is_valid {
    added = leaf_node(result.node)
    @is_sound()
      and @keeps_entries(old self)
      and (old self).mark(added).role == :free
      and @mark(node) == below
      and @mark(added) == above
      and below.last < above.first
      and @has_subtree(result, 0)
      and @link_of(node) == Link { ..(old self).link_of(node), count: u8(cell % width) }
      and every other: Node {
        other == node or other == added or @keeps_node(old self, other)
      }
  }

  leaf = @leaf_of(cell)
  kept = cell % width
  var keys = [0; width]
  proof if is_valid { @look_at_leaf(node, no_leaf) }
  @unpack_keys(leaf, leaf_key, edit keys)
  prove if is_valid { are_rising(keys[kept..@count(node)]) }
  @note_open(leaf, 0, proof_only(was.role))
  lifted = @set_keys(@new_leaf(), keys[kept..@leaf_links[leaf].count])
  start = @first_cell(lifted.node)
  prove if is_valid {
    lifted.size == above.size
      and lifted.key == above.first
      and lifted.node != leaf
      and (every at in start..start + lifted.size {
        @distance(at) == (old self).key_at(at - start + cell) - above.first
      })
      and every at in cell - kept..cell { @distance(at) == (old self).distance(at) }
  }

  for i in 0..Int(lifted.size) {
    invariant if is_valid {
      @is_sound() and @keeps_entries(old self) and every other: Int {
        @entry_at(other)
          == if start <= other < start + i {
            (old self).entry_at(other - start + cell)
          } else if cell <= other < cell + i {
            none
          } else {
            (old self).entry_at(other)
          }
      }
    }

    @move_entry(cell + i, start + i)
  }

  prove if is_valid { @suits_leaf(leaf_node(lifted.node), above) }
  @note_leaf(lifted.node, proof_only(above))
  @set_count(leaf, kept)
  prove if is_valid { @suits_leaf(node, below) }
  @note_leaf(leaf, proof_only(below))
  lifted
}

inline fn Nodes.set_count(edit self, leaf: NodeId, count: Size) {
  spec node = leaf_node(leaf)

  claim @link_of(node) == Link { ..(old self).link_of(node), count: u8(count) }
    and @changes_only(old self, node)
  claim every cell: Int { @distance(cell) == (old self).distance(cell) }
  claim @recounts(old self, leaf, count - (old self).count(node))
    and @leaf_links.size == old @leaf_links.size
  claim if (old self).is_sound() and @is_being_edited(node) { @is_sound() }

  @leaf_links[leaf].count = u8(count)
}
