test "a removed entry isn't mistaken for the one that takes its slot" {
  var slots = Slots.new()
  first = slots.add()
  stale = slots.handle_of<Int>(first)
  slots.remove(first)
  expect slots.entry_of(stale) is none

  second = slots.add()
  expect second == first
  expect slots.entry_of(slots.handle_of<Int>(second)) == second and slots.entry_of(stale) is none
}

test "a slot isn't used again once its stamps have run out" {
  var slots = Slots.new()
  worn = slots.add()
  slots.slots[worn].stamp = retired - vacant
  slots.remove(worn)
  expect slots.add() != worn
}

fn Slots.chain_length(self, slot: EntryId) -> Int {
  if @slots[slot].role() == leading { 0 } else { 1 + @chain_length(@slots[slot].link) }
}

type Pairing = into_oldest | into_newest | tournament

test "combined entries share short chains, and give back every slot" {
  var slots = Slots.new(), entries = List<EntryId>()
  for _ in 0..64 { entries.push(slots.add()) }
  handles = entries.map(entry => slots.handle_of<Int>(entry))

  pairing = each(Pairing.all)
  while entries.size > 1 {
    older = entries.remove(0)
    newer = entries.remove(0)
    match pairing {
      :into_oldest => entries.insert(0, slots.combine(older, newer))
      :into_newest => entries.insert(0, slots.combine(newer, older))
      :tournament => entries.push(slots.combine(older, newer))
    }
  }

  expect handles.all(handle => slots.entry_of(handle) == entries[0])
  expect handles.all(handle => slots.chain_length(handle.slot) <= 6)
  slots.remove(entries[0])
  expect List.filled_by(64, _ => slots.add()).sorted() == handles.map(handle => handle.slot)
  expect handles.all(handle => slots.entry_of(handle) is none)
}
