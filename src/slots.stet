// The entries' values, and the handles that lead to them. An entry's slot has the same number as
// its node in the forest.
import ./forest { NodeId, nil }

// A slot that reaches this generation isn't used again, since starting over would revive its old
// handles.
const retired: u32 = 0xffff_ffff

// Follows one entry wherever it goes. Use it only with the ShiftMaps that it came from.
pub type Handle<V> { slot: NodeId, generation: u32 }

Handle is Equal

type Slot<V: Owned> {
  generation: u32 = 0,  // How many times the slot has been vacated.
  value: V? = none,
}

pub type Slots<V: Owned> { slots: List<Slot<V>>, vacant: List<NodeId> }

// The first slot has nil's number, and is never given out.
pub fn Slots.new() -> Slots<V> { Slots { slots: [Slot {}], vacant: [] } }

// Stores the value of a new entry, and returns the entry's number.
pub fn Slots.add(edit self, take value: V) -> NodeId {
  entry = @vacant.pop() else { @add_slot() }
  @slots[entry].value = value
  entry
}

fn Slots.add_slot(edit self) -> NodeId {
  // That many take over 160 GiB, so this is treated as running out of memory.
  slot = u32.of(@slots.size) else panic("a ShiftMaps has room for 2^32 - 1 handles")
  @slots.push(Slot {})
  slot
}

pub fn Slots.handle_of(self, entry: NodeId) -> Handle<V> {
  Handle { slot: entry, generation: @slots[entry].generation }
}

// Returns the entry that a handle leads to, or none if that has been removed.
pub fn Slots.entry_of(self, handle: Handle<V>) -> NodeId? {
  slot = try @slots.get(handle.slot)
  if slot.generation == handle.generation and slot.value is not none { handle.slot } else { none }
}

pub fn Slots.value(self, entry: NodeId) -> edit V {
  @slots[entry].value else panic("an entry has a value")
}

// Removes an entry, so that its handle finds nothing from now on.
pub fn Slots.remove(edit self, entry: NodeId) -> V {
  edit slot = @slots[entry]
  slot.generation += 1
  if slot.generation != retired { @vacant.push(entry) }
  @take_value(entry)
}

fn Slots.take_value(edit self, entry: NodeId) -> V {
  @slots[entry].value.take() else panic("an entry has a value")
}
