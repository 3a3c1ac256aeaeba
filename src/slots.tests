test "a removed entry isn't mistaken for the one that takes its slot" {
  var slots = Slots<Text>.new()
  first = slots.add("fade in")
  stale = slots.handle_of(first)
  expect slots.remove(first) == "fade in"

  second = slots.add("blackout")
  expect second == first and slots.value(second) == "blackout"
  expect slots.entry_of(slots.handle_of(second)) == second and slots.entry_of(stale) is none
}

test "a slot isn't used again once its generations have run out" {
  var slots = Slots<Int>.new()
  worn = slots.add(1)
  slots.slots[worn].generation = retired - 1
  _ = slots.remove(worn)
  expect slots.add(2) != worn
}

fn Slots.chain_length(self, slot: EntryId) -> Int {
  if @slots[slot].forward == nil { 0 } else { 1 + @chain_length(@slots[slot].forward) }
}

type Pairing = into_oldest | into_newest | tournament

test "combined entries share short chains, and give back every slot" {
  var slots = Slots<Int>.new(), entries = List<EntryId>()
  for _ in 0..64 { entries.push(slots.add(1)) }
  handles = entries.map(entry => slots.handle_of(entry))

  pairing = each(Pairing.all)
  while entries.size > 1 {
    older = entries.remove(0)
    newer = entries.remove(0)
    match pairing {
      :into_oldest => entries.insert(0, slots.combine(older, newer, (a, b) => a + b))
      :into_newest => entries.insert(0, slots.combine(newer, older, (a, b) => a + b))
      :tournament => entries.push(slots.combine(older, newer, (a, b) => a + b))
    }
  }

  expect handles.all(handle => slots.entry_of(handle) == entries[0])
  expect handles.all(handle => slots.chain_length(handle.slot) <= 6)
  expect slots.remove(entries[0]) == 64
  expect slots.vacant.sorted() == handles.map(handle => handle.slot)

  for _ in 0..64 { _ = slots.add(0) }
  expect handles.all(handle => slots.entry_of(handle) is none)
}
