test "a removed entry isn't mistaken for the one that takes its slot" {
  var slots = Slots<Text>.new()
  first = slots.add("fade in")
  stale = slots.handle_of(first)
  expect slots.remove(first) == "fade in"

  second = slots.add("blackout")
  expect second == first and slots.value(second) == "blackout"
  expect slots.entry_of(slots.handle_of(second)) == second and slots.entry_of(stale) is none
}

test "a slot isn't used again once its generations have run out" {
  var slots = Slots<Int>.new()
  worn = slots.add(1)
  slots.slots[worn].generation = retired - 1
  _ = slots.remove(worn)
  expect slots.add(2) != worn
}
