test "a removed entry isn't mistaken for the one that takes its slot" {
  var slots = Slots.new()
  first = slots.add()
  stale = slots.handle_of<Int>(first)
  slots.remove(first)
  expect slots.entry_of(stale) is none

  second = slots.add()
  expect second == first
  expect slots.entry_of(slots.handle_of<Int>(second)) == second and slots.entry_of(stale) is none
}

test "a slot isn't used again once its stamps have run out" {
  var slots = Slots.new()
  worn = slots.add()
  slots.slots[worn].stamp = retired - vacant
  slots.remove(worn)
  expect slots.add() != worn
}

test "a shelved entry keeps its slots, and comes back with all its handles" {
  var slots = Slots.new()
  (a, b) = (slots.add(), slots.add())
  handles = [slots.handle_of<Int>(a), slots.handle_of<Int>(b)]
  expect slots.combine(a, b) == a
  slots.shelve(a)
  expect handles.all(handle => slots.entry_of(handle) is none) and not [a, b].has(slots.add())
  expect slots.restore(handles[0]) == a and handles.all(handle => slots.entry_of(handle) == a)
}

// This also expects the ranks to rise along the chain, which the claims take as given.
fn Slots.chain_length(self, slot: EntryId) -> Int {
  if @slots[slot].role() == leading { return 0 }
  expect @ranks[@slots[slot].link] > @ranks[slot]
  1 + @chain_length(@slots[slot].link)
}

type Pairing = into_oldest | into_newest | tournament

test "combined entries share short chains, and give back every slot" {
  var slots = Slots.new(), entries = List<EntryId>()
  for _ in 0..64 { entries.push(slots.add()) }
  handles = entries.map(entry => slots.handle_of<Int>(entry))

  pairing = each(Pairing.all)
  while entries.size > 1 {
    older = entries.remove(0)
    newer = entries.remove(0)
    match pairing {
      :into_oldest => entries.insert(0, slots.combine(older, newer))
      :into_newest => entries.insert(0, slots.combine(newer, older))
      :tournament => entries.push(slots.combine(older, newer))
    }
  }

  expect handles.all(handle => slots.entry_of(handle) == entries[0])
  expect handles.all(handle => slots.chain_length(handle.slot) <= 6)
  slots.remove(entries[0])
  expect List.filled_by(64, _ => slots.add()).sorted() == handles.map(handle => handle.slot)
  expect handles.all(handle => slots.entry_of(handle) is none)
}

test "separating entries, latest first, puts back every ring and rank" (pairs: List<(u8, u8)>) {
  var slots = Slots.new(), joins = List<(EntryId, EntryId, Slots)>()
  handles = List.filled_by(16, _ => slots.add()).map(entry => slots.handle_of<Int>(entry))
  for (i, j) in pairs {
    (a, b) = (try slots.entry_of(handles[i % 16]), try slots.entry_of(handles[j % 16]))
    if a == b { continue }
    before = slots
    joins.push(if slots.combine(a, b) == a { (a, b, before) } else { (b, a, before) })
  }

  for (leader, follower, before) in reverse joins {
    expect slots.separate(leader) == follower
    expect slots.ranks == before.ranks and slots.next_in_ring == before.next_in_ring
    expect handles.all(handle => slots.entry_of(handle) == before.entry_of(handle))
  }
}

// A step with no second entry adds two, and a step that picks one entry twice removes it.
test "each handle leads to its entry by rising ranks, whatever is combined" (
  steps: List<(u8, u8?)>,
) {
  var slots = Slots.new(), groups = List<List<Handle<Int>>>(), removed = List<Handle<Int>>()
  for (first, second) in steps {
    if second is some(other) and groups.size > 1 {
      (a, b) = (Int(first) % groups.size, Int(other) % groups.size)
      entries = (try slots.entry_of(groups[a][0]), try slots.entry_of(groups[b][0]))
      if a == b { slots.remove(entries.0) } else { _ = slots.combine(entries.0, entries.1) }
      moved = groups[b].take()
      if a == b { removed.append(moved) } else { groups[a].append(moved) }
      groups.remove(b)
    } else {
      for _ in 0..2 {
        entry = slots.add()
        groups.push([slots.handle_of<Int>(entry)])
      }
    }

    expect removed.all(handle => slots.entry_of(handle) is none)
    for group in groups {
      entry = try slots.entry_of(group[0])
      expect group.any(handle => handle.slot == entry)
      for handle in group {
        expect slots.entry_of(handle) == entry
          and 1 << slots.chain_length(handle.slot) <= group.size
      }
    }
  }
}
