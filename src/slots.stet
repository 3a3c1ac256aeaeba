// What handles lead to. Each insert takes a slot, which its handle names for good, and an entry is
// known by its slot's number. The slot records where the entry is, as its *home*.
//
// When entries are combined, their slots form a set, as in union-find: the set's leader has the
// home, and the others forward to it. They are also linked in a ring, so that removing the entry
// can vacate them all.
//
// An entry that a history may bring back is *shelved*. Its handles find nothing, but it keeps its
// slots.

part proofs/ledger

pub type EntryId = u32

// The first slot, which is never given out.
const nil: EntryId = 0

// Follows one entry wherever it goes. Use it only with the ShiftMaps that it came from.
pub type Handle<V> { slot: EntryId, stamp: u32 } where stamp % 4 == leading

Handle is Equal

// A slot is kept to 8 bytes, since locating and merging both reach slots at random. So its stamp is
// four times the number of its earlier uses, plus one of these roles. A handle has a leader's
// stamp.
const leading: u32 = 0    // The link is the entry's home.
const following: u32 = 1  // The link is the next slot on the way to the leader.
const vacant: u32 = 2     // The link is the next vacant slot, or nil.
const shelved: u32 = 3    // It's a leader with no home.

type Slot { stamp: u32, link: u32 }

fn Slot.role(self) -> u32 { @stamp % 4 }

// A slot that's vacated with this stamp isn't used again, since starting over would revive its old
// handles.
const retired: u32 = 0xffff_fffe

pub type Slots {
  slots: List<Slot>,
  first_vacant: EntryId = nil,

  // Only combining and removing need these, so they're kept out of the slots' cache lines.
  next_in_ring: List<EntryId>,

  // Twice the length of the longest chain of forwards that ends at each slot. A follower has one
  // more if it raised its leader's rank, so that `separate` can lower that again.
  ranks: List<u8>,

  ledger: ProofOnly<Ledger> = proof_only(Ledger {}),
}

pub fn Slots.new() -> Slots {
  claim result.is_sound()
  claim every entry: EntryId { not result.is_live(entry) }

  Slots { slots: [Slot { stamp: retired, link: nil }], next_in_ring: [nil], ranks: [0] }
}

// Returns the number for a new entry, which has yet to be given its home.
pub fn Slots.add(edit self) -> EntryId {
  claim if (old self).is_sound() { @has_added(old self, result) }

  entry = @first_vacant
  if entry == nil { return @add_slot() }
  @first_vacant = @slots[entry].link
  @slots[entry].stamp += 4 - vacant
  @ledger = proof_only(@ledger.without_vacancy())
  entry
}

fn Slots.add_slot(edit self) -> EntryId {
  // That many take over 50 GiB, so this is treated as running out of memory.
  slot = u32.of(@slots.size) else panic("a ShiftMaps has room for 2^32 - 1 handles")
  @slots.push(Slot { stamp: leading, link: 0 })
  @next_in_ring.push(slot)
  @ranks.push(0)
  @ledger = proof_only(@ledger.with_new_slot())
  slot
}

pub fn Slots.home(self, entry: EntryId) -> u32 { @slots[entry].link }

pub fn Slots.set_home(edit self, entry: EntryId, home: u32) {
  claim if (old self).is_sound() and (old self).is_live(entry) { @is_sound() }
  claim @has_handles_of(old self)
  claim every other: EntryId {
    @home_of(other) == if other == entry { home } else { (old self).home_of(other) }
  }

  @slots[entry].link = home
}

pub fn Slots.handle_of<V>(self, entry: EntryId) -> Handle<V> {
  claim ticket_of(result) == @ticket(entry)
  claim if @is_sound() and @is_live(entry) { @fate(ticket_of(result)) == :leads_to(entry) }

  Handle { slot: entry, stamp: @slots[entry].stamp / 4 * 4 }
}

// Returns the entry that a handle leads to, or none if that has been removed.
pub inline fn Slots.entry_of<V>(self, handle: Handle<V>) -> EntryId? {
  claim if @is_sound() {
    match @fate(ticket_of(handle)) {
      :leads_to(entry) => result == entry and @is_live(entry)
      :unissued | :on_shelf | :expired => result is none
    }
  }

  slot = try @slots.get(handle.slot)
  if slot.stamp == handle.stamp { return handle.slot }
  if Int(slot.stamp) != Int(handle.stamp) + following { return none }
  var at = slot.link
  while @slots[at].role() == following {
    invariant if @is_sound() {
      at < @slots.size and @seat(at).leader == @seat(handle.slot).leader
    }

    at = @slots[at].link
  }

  if @slots[at].role() == shelved { none } else { at }
}

// Returns the entry of a leader's handle.
pub fn Slots.led_by<V>(self, handle: Handle<V>) -> EntryId {
  require @slots[handle.slot].stamp == handle.stamp
  claim @is_live(result) and @ticket(result) == ticket_of(handle)
  claim if @is_sound() { @fate(ticket_of(handle)) == :leads_to(result) }

  handle.slot
}

// Makes an entry's handles find nothing until it's restored.
pub fn Slots.shelve(edit self, entry: EntryId) {
  require @slots[entry].role() == leading
  claim if (old self).is_sound() {
    @is_sound()
      and @has_homes_of(old self)
      and @has_bonds_of(old self)
      and @has_shelved(old self, entry)
  }

  @slots[entry].stamp += shelved
}

// Brings back a shelved entry, given its leader's handle. It has yet to be given its home.
pub fn Slots.restore<V>(edit self, handle: Handle<V>) -> EntryId {
  require @slots[handle.slot].stamp == handle.stamp + shelved
  claim @ticket(result) == ticket_of(handle)
  claim if (old self).is_sound() {
    @is_sound()
      and @has_homes_of(old self)
      and @has_bonds_of(old self)
      and (old self).has_shelved(self, result)
      and @fate(ticket_of(handle)) == :leads_to(result)
  }

  @slots[handle.slot].stamp = handle.stamp
  handle.slot
}

// Starts to load what `combine` will need.
pub fn Slots.prefetch(self, entry: EntryId) {
  @slots.prefetch(entry)
  @next_in_ring.prefetch(entry)
  @ranks.prefetch(entry)
}

// The deeper set's leader stays, so a chain is never longer than the logarithm of its set's size.
pub fn Slots.can_lead(self, a: EntryId, b: EntryId) -> Bool { @ranks[a] >= @ranks[b] }

// Makes two entries into one, which the handles of both lead to, and returns it. That's one of the
// two, and it keeps its home.
pub fn Slots.combine(edit self, a: EntryId, b: EntryId) -> EntryId {
  require a != b, @slots[a].role() == leading, @slots[b].role() == leading

  claim result == a or result == b
  claim if (old self).is_sound() {
    gone = if result == a { b } else { a }
    @is_sound()
      and @has_homes_of(old self)
      and @has_combined(old self, result, gone)
      and @joins(old self, result, gone)
  }

  (leader, follower) = if @can_lead(a, b) { (a, b) } else { (b, a) }
  @slots[follower] = Slot { stamp: @slots[follower].stamp + following, link: leader }
  if @ranks[leader] == @ranks[follower] {
    @ranks[leader] += 2
    @ranks[follower] += 1
  }

  // Exchanging one link from each of two rings makes them one ring.
  @next_in_ring.swap(a, b)
  @ledger = proof_only(@ledger.joined(leader, follower))
  proof if (old self).is_sound() {
    prove @has_sound_chains()
    prove @has_sound_rings()
    prove @has_sound_joins()
    prove @is_sound()
  }

  leader
}

// Takes back the latest `combine` that an entry led, and returns the other entry, which has yet to
// be given its home.
pub fn Slots.separate(edit self, leader: EntryId) -> EntryId {
  require @slots[leader].role() == leading, @next_in_ring[leader] != leader
  claim if (old self).is_sound() {
    @is_sound()
      and result != leader
      and @has_homes_of(old self)
      and (old self).has_combined(self, leader, result)
      and (old self).joins(self, leader, result)
  }

  follower = @latest_follower(leader)
  @slots[follower].stamp -= following
  if @ranks[follower] % 2 == 1 {
    @ranks[follower] -= 1
    @ranks[leader] = @ranks[follower]
  }

  @next_in_ring.swap(leader, follower)
  @ledger = proof_only(@ledger.parted(leader, follower))
  proof if (old self).is_sound() {
    prove @has_sound_chains()
    prove @has_sound_rings()
    prove @has_sound_joins()
    prove @is_sound()
    prove (old self).has_combined(self, leader, follower)
  }

  follower
}

// The set that joined last comes first in the ring, so this goes up from there.
fn Slots.latest_follower(self, leader: EntryId) -> EntryId {
  spec is_valid = @is_sound() and @is_live(leader) and @next_in_ring.get(leader) != leader

  claim if is_valid { @heads_ring(leader, result) and @home_of(result) == leader }

  var at = @next_in_ring[leader]
  while @slots[at].link != leader {
    invariant if is_valid { @heads_ring(leader, at) }

    at = @slots[at].link
  }

  at
}

// Removes an entry, so that all its handles find nothing from now on.
pub fn Slots.remove(edit self, entry: EntryId) {
  spec is_valid = (old self).is_sound() and (old self).is_live(entry)

  claim if is_valid { @has_removed(old self, entry) }

  var slot = entry
  loop {
    invariant if is_valid {
      slot < @slots.size
        and (old self).seat(slot).leader == entry
        and @is_vacated_up_to(
          old self,
          entry,
          if slot == entry { 0 } else { (old self).seat(slot).turn },
        )
        and @has_sound_vacancies()
    }

    next = replace(edit @next_in_ring[slot], slot)
    @vacate(slot)
    proof if is_valid and next == entry { @ring_was_vacated(old self, entry) }
    if next == entry { return }
    slot = next
  }
}

fn Slots.vacate(edit self, slot: EntryId) {
  stamp = @slots[slot].stamp - @slots[slot].role() + vacant
  @slots[slot] = Slot { stamp, link: @first_vacant }
  @ranks[slot] = 0
  if stamp != retired { @first_vacant = slot }
  @ledger = proof_only(@ledger.vacated(slot, stamp != retired))
}
