// The entries' values, and the handles that lead to them. The forest knows an entry by its slot's
// number.
//
// Each insert takes a slot, which its handle names for good. When entries are combined, their slots
// form a set, as in union-find: the set's leader holds the value, and the others forward to it.
// They are also linked in a ring, so that removing the entry can vacate them all.
import ./btree/nodes { EntryId }

// The first slot, which is never given out.
const nil: EntryId = 0

// A slot that reaches this generation isn't used again, since starting over would revive its old
// handles.
const retired: u32 = 0xffff_ffff

// Follows one entry wherever it goes. Use it only with the ShiftMaps that it came from.
pub type Handle<V> { slot: EntryId, generation: u32 }

Handle is Equal

type Slot<V: Owned> {
  generation: u32 = 0,     // How many times the slot has been vacated.
  value: V? = none,        // Only a leader has one.
  forward: EntryId = nil,  // The next slot on the way to the leader.
  rank: u8 = 0,            // The length of the longest chain of forwards that ends here.
  next_in_ring: EntryId = nil,
}

pub type Slots<V: Owned> { slots: List<Slot<V>>, vacant: List<EntryId> }

pub fn Slots.new() -> Slots<V> { Slots { slots: [Slot {}], vacant: [] } }

// Stores the value of a new entry, and returns the entry's number.
pub fn Slots.add(edit self, take value: V) -> EntryId {
  entry = @vacant.pop() else { @add_slot() }
  @slots[entry].value = value
  @slots[entry].next_in_ring = entry
  entry
}

fn Slots.add_slot(edit self) -> EntryId {
  // That many take over 160 GiB, so this is treated as running out of memory.
  slot = u32.of(@slots.size) else panic("a ShiftMaps has room for 2^32 - 1 handles")
  @slots.push(Slot {})
  slot
}

pub fn Slots.handle_of(self, entry: EntryId) -> Handle<V> {
  Handle { slot: entry, generation: @slots[entry].generation }
}

// Returns the entry that a handle leads to, or none if that has been removed.
pub fn Slots.entry_of(self, handle: Handle<V>) -> EntryId? {
  claim if @destination(handle) is some(entry) { result == entry }

  slot = try @slots.get(handle.slot)
  if slot.generation != handle.generation { return none }
  leader = @leader_of(handle.slot)
  if @slots[leader].value is none { none } else { leader }
}

fn Slots.leader_of(self, slot: EntryId) -> EntryId {
  claim if end_of_chain(@slots, slot) is some(leader) { result == leader }

  var at = slot
  while @slots[at].forward != nil { at = @slots[at].forward }

  at
}

pub fn Slots.value(self, entry: EntryId) -> edit V {
  @slots[entry].value else panic("an entry has a value")
}

// Makes two entries into one, which the handles of both lead to, and returns it. That's one of the
// two.
pub fn Slots.combine(
  edit self,
  a: EntryId,
  b: EntryId,
  combine_values: fn(take V, take V) -> V,
) -> EntryId {
  require a != b, @is_leader(a), @is_leader(b)

  claim result == a or result == b
  claim every handle: Handle<V> {
    if (old self).destination(handle) is some(entry) {
      @destination(handle) == if entry == a or entry == b { result } else { entry }
    }
  } by {
    chains_extend(old @slots, @slots, result, if result == a { b } else { a }, handle.slot)
  }

  value = combine_values(@take_value(a), @take_value(b))

  // The deeper set's leader stays, so a chain is never longer than the logarithm of its set's size.
  (leader, follower) = if @slots[a].rank >= @slots[b].rank { (a, b) } else { (b, a) }
  @slots[follower].forward = leader
  @slots[leader].rank = max(@slots[leader].rank, @slots[follower].rank + 1)
  @slots[leader].value = value

  // Exchanging one link from each of two rings makes them one ring.
  @slots.edit_two(a, b, (one, other) => swap(edit one.next_in_ring, edit other.next_in_ring))
  leader
}

fn Slots.is_leader(self, slot: EntryId) -> Bool { slot != nil and @slots.get(slot)?.forward == nil }

// Removes an entry, so that all its handles find nothing from now on.
pub fn Slots.remove(edit self, entry: EntryId) -> V {
  value = @take_value(entry)
  var slot = entry
  loop {
    next = @slots[slot].next_in_ring
    @vacate(slot)
    if next == entry { return value }
    slot = next
  }
}

fn Slots.vacate(edit self, slot: EntryId) {
  generation = @slots[slot].generation + 1
  @slots[slot] = Slot { generation }
  if generation != retired { @vacant.push(slot) }
}

fn Slots.take_value(edit self, entry: EntryId) -> V {
  @slots[entry].value.take() else panic("an entry has a value")
}

// The claims above are written in terms of these definitions.

// The entry that a handle leads to.
pub spec fn Slots.destination(self, handle: Handle<V>) -> EntryId? {
  if @slots.get(handle.slot)?.generation != handle.generation { return none }
  leader = try end_of_chain(@slots, handle.slot)
  if (try @slots.get(leader)).value is none { none } else { leader }
}

// Where a slot's forwards end. It's none unless the ranks rise along the way, as they do in a sound
// set.
spec fn end_of_chain<V: Owned>(slots: [Slot<V>], id: EntryId) -> EntryId? {
  decreases 256 - Int(slots.get(id)?.rank else 0)

  slot = try slots.get(id)
  if slot.forward == nil { return id }
  if (try slots.get(slot.forward)).rank <= slot.rank { return none }
  end_of_chain(slots, slot.forward)
}

// Forwarding one leader to another extends the chains that ended at it, and changes no others.
proof fn chains_extend<V: Owned>(
  before: [Slot<V>],
  after: [Slot<V>],
  leader: EntryId,
  follower: EntryId,
  id: EntryId,
) {
  require after.size == before.size,
    nil < leader < before.size,
    follower < before.size,
    leader != follower
  require before[leader].forward == nil, before[follower].forward == nil
  require after[leader].rank >= before[leader].rank, after[leader].rank > before[follower].rank
  require every i in 0..before.size {
    after[i].forward == (if i == follower { leader } else { before[i].forward })
      and (i == leader or after[i].rank == before[i].rank)
  }

  claim if end_of_chain(before, id) is some(end) {
    end_of_chain(after, id) == if end == follower { leader } else { end }
  }

  decreases 256 - Int(before.get(id)?.rank else 0)

  if end_of_chain(before, id) is not none and before[id].forward != nil {
    chains_extend(before, after, leader, follower, before[id].forward)
  }
}
