// What handles lead to. Each insert takes a slot, which its handle names for good, and an entry is
// known by its slot's number. The slot records where the entry is, as its *home*.
//
// When entries are combined, their slots form a set, as in union-find: the set's leader has the
// home, and the others forward to it. They are also linked in a ring, so that removing the entry
// can vacate them all.

pub type EntryId = u32

// The first slot, which is never given out.
const nil: EntryId = 0

// Follows one entry wherever it goes. Use it only with the ShiftMaps that it came from.
pub type Handle<V> { slot: EntryId, stamp: u32 }

Handle is Equal

// A slot is kept to 8 bytes, since locating and merging both reach slots at random. So its stamp is
// four times the number of its earlier uses, plus one of these roles. A handle has a leader's
// stamp.
const leading: u32 = 0    // The link is the entry's home.
const following: u32 = 1  // The link is the next slot on the way to the leader.
const vacant: u32 = 2     // The link is the next vacant slot, or nil.

type Slot { stamp: u32, link: u32 }

fn Slot.role(self) -> u32 { @stamp % 4 }

// A slot that's vacated with this stamp isn't used again, since starting over would revive its old
// handles.
const retired: u32 = 0xffff_fffe

pub type Slots {
  slots: List<Slot>,
  first_vacant: EntryId = nil,

  // Only combining and removing need these, so they're kept out of the slots' cache lines.
  next_in_ring: List<EntryId>,
  ranks: List<u8>,  // The length of the longest chain of forwards that ends at each slot.
}

pub fn Slots.new() -> Slots {
  Slots { slots: [Slot { stamp: retired, link: nil }], next_in_ring: [nil], ranks: [0] }
}

// Returns the number for a new entry, which has yet to be given its home.
pub fn Slots.add(edit self) -> EntryId {
  entry = @first_vacant
  if entry == nil { return @add_slot() }
  @first_vacant = @slots[entry].link
  @slots[entry].stamp += 4 - vacant
  entry
}

fn Slots.add_slot(edit self) -> EntryId {
  // That many take over 50 GiB, so this is treated as running out of memory.
  slot = u32.of(@slots.size) else panic("a ShiftMaps has room for 2^32 - 1 handles")
  @slots.push(Slot { stamp: leading, link: 0 })
  @next_in_ring.push(slot)
  @ranks.push(0)
  slot
}

pub fn Slots.home(self, entry: EntryId) -> u32 { @slots[entry].link }

pub fn Slots.set_home(edit self, entry: EntryId, home: u32) { @slots[entry].link = home }

pub fn Slots.handle_of<V>(self, entry: EntryId) -> Handle<V> {
  Handle { slot: entry, stamp: @slots[entry].stamp }
}

// Returns the entry that a handle leads to, or none if that has been removed.
pub inline fn Slots.entry_of<V>(self, handle: Handle<V>) -> EntryId? {
  claim if @destination(handle) is some(entry) { result == entry }

  slot = try @slots.get(handle.slot)
  if slot.stamp == handle.stamp { return handle.slot }
  if Int(slot.stamp) != Int(handle.stamp) + following { return none }
  var at = slot.link
  while @slots[at].role() == following { at = @slots[at].link }

  at
}

// Starts to load what `combine` will need.
pub fn Slots.prefetch(self, entry: EntryId) {
  @slots.prefetch(entry)
  @next_in_ring.prefetch(entry)
  @ranks.prefetch(entry)
}

// Makes two entries into one, which the handles of both lead to, and returns it. That's one of the
// two, and it keeps its home.
pub fn Slots.combine(edit self, a: EntryId, b: EntryId) -> EntryId {
  require a != b, @slots[a].role() == leading, @slots[b].role() == leading

  claim result == a or result == b
  claim every handle: Handle<Int> {
    if (old self).destination(handle) is some(entry) {
      @destination(handle) == if entry == a or entry == b { result } else { entry }
    }
  } by {
    chains_extend(old self, self, result, if result == a { b } else { a }, handle.slot)
  }

  // The deeper set's leader stays, so a chain is never longer than the logarithm of its set's size.
  (leader, follower) = if @ranks[a] >= @ranks[b] { (a, b) } else { (b, a) }
  @slots[follower] = Slot { stamp: @slots[follower].stamp + following, link: leader }
  @ranks[leader] = max(@ranks[leader], @ranks[follower] + 1)

  // Exchanging one link from each of two rings makes them one ring.
  @next_in_ring.swap(a, b)
  leader
}

// Removes an entry, so that all its handles find nothing from now on.
pub fn Slots.remove(edit self, entry: EntryId) {
  var slot = entry
  loop {
    next = replace(edit @next_in_ring[slot], slot)
    @vacate(slot)
    if next == entry { return }
    slot = next
  }
}

fn Slots.vacate(edit self, slot: EntryId) {
  stamp = @slots[slot].stamp - @slots[slot].role() + vacant
  @slots[slot] = Slot { stamp, link: @first_vacant }
  @ranks[slot] = 0
  if stamp != retired { @first_vacant = slot }
}

// The claims above are written in terms of these definitions.

// The entry that a handle leads to.
pub spec fn Slots.destination<V>(self, handle: Handle<V>) -> EntryId? {
  slot = try @slots.get(handle.slot)
  if slot.stamp - slot.role() != handle.stamp { return none }
  end_of_chain(@slots, @ranks, handle.slot)
}

// Where a slot's forwards end. It's none unless the ranks rise along the way, as they do in a sound
// set.
spec fn end_of_chain(slots: [Slot], ranks: [u8], id: EntryId) -> EntryId? {
  decreases 256 - Int(ranks.get(id) else 0)

  slot = try slots.get(id)
  if slot.role() == leading { return id }
  if slot.role() != following or (try ranks.get(slot.link)) <= (try ranks.get(id)) { return none }
  end_of_chain(slots, ranks, slot.link)
}

// Forwarding one leader to another extends the chains that ended at it, and changes no others.
proof fn chains_extend(
  before: Slots,
  after: Slots,
  leader: EntryId,
  follower: EntryId,
  id: EntryId,
) {
  require after.slots.size == before.slots.size, after.ranks.size == before.ranks.size
  require leader < before.slots.size, follower < before.slots.size, leader != follower
  require leader < before.ranks.size, follower < before.ranks.size
  require before.slots[leader].role() == leading, before.slots[follower].role() == leading
  require after.slots[follower].role() == following, after.slots[follower].link == leader
  require after.ranks[leader] >= before.ranks[leader], after.ranks[leader] > before.ranks[follower]
  require every i in 0..before.slots.size { i == follower or after.slots[i] == before.slots[i] }
  require every i in 0..before.ranks.size { i == leader or after.ranks[i] == before.ranks[i] }
  claim if end_of_chain(before.slots, before.ranks, id) is some(end) {
    end_of_chain(after.slots, after.ranks, id) == if end == follower { leader } else { end }
  }

  decreases 256 - Int(before.ranks.get(id) else 0)

  if end_of_chain(before.slots, before.ranks, id) is not none
      and before.slots[id].role() == following {
    chains_extend(before, after, leader, follower, before.slots[id].link)
  }
}
