test "a shelved map keeps its place, and comes back with its id" {
  var roster = Roster.new()
  number = roster.add()
  map = roster.id_of(number)
  roster.shelve(map)
  expect not roster.has(map) and roster.add() != number
  roster.restore(map)
  expect roster.has(map) and roster.id_of(number) == map

  _ = roster.remove(number)
  expect roster.add() == number and not roster.has(map)
}
