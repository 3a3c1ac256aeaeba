// The maps that exist, and the tree of each. A map's number is the owner of its tree in the forest,
// which is how an entry finds its map.
import ./btree/tree { Tree }

// Names one map. Like a Handle, it only has a meaning in the ShiftMaps that it came from.
pub type MapId { number: u32, generation: Int }

MapId is Equal

// A generation is three times the number of the place's earlier uses, plus one of these states.
const unused = 0
const in_use = 1
const shelved = 2  // Its map is gone, but a history may bring it back.

type Place { tree: Tree = Tree {}, generation: Int = 0 }

pub type Roster { places: List<Place> = [], vacant: List<u32> = [] }

pub fn Roster.new() -> Roster {
  claim result.is_sound()
  claim every number: u32 { result.tree_at(number).size == 0 }
  claim every map: MapId { not result.has(map) }

  Roster {}
}

// Adds an empty map, and returns its number.
pub fn Roster.add(edit self) -> u32 {
  claim if (old self).is_sound() {
    added = @id_at(result)
    @is_sound()
      and @has(added)
      and @tree_at(result).size == 0
      and (old self).is_unissued(added)
      and @keeps_others(old self, result)
      and every map: MapId { @has(map) == (map == added or (old self).has(map)) }
  }

  claim every number: u32 { @tree_at(number) == (old self).tree_at(number) }
  claim @only_ages(old self)

  number = @vacant.pop() else {
    @places.push(Place {})
    u32(@places.size - 1)
  }

  @places[number].generation += in_use
  number
}

pub fn Roster.remove(edit self, number: u32) -> Tree {
  claim result == (old self).tree_at(number)
    and @tree_at(number).size == 0
    and @keeps_others(old self, number)
  claim if (old self).is_sound() and (old self).has((old self).id_at(number)) {
    @is_sound() and every map: MapId { @has(map) == (map.number != number and (old self).has(map)) }
  }

  claim @only_ages(old self)

  @places[number].generation += 3 - in_use
  @vacant.push(number)
  replace(edit @places[number].tree, Tree {})
}

// Makes an empty map's id name nothing until it's restored.
pub fn Roster.shelve(edit self, map: MapId) {
  require @has(map), @tree(map.number).is_empty()
  claim @differs_only_in(old self, map) and (old self).has(map) and not @has(map)

  @places[map.number].generation += shelved - in_use
}

pub fn Roster.restore(edit self, map: MapId) {
  require map.generation % 3 == in_use,
    @places[map.number].generation == map.generation + shelved - in_use
  claim @differs_only_in(old self, map) and not (old self).has(map) and @has(map)
  claim if (old self).is_sound() { @tree_at(map.number).size == 0 }

  @places[map.number].generation = map.generation
}

pub fn Roster.has(self, map: MapId) -> Bool {
  @places.get(map.number)?.generation == map.generation and map.generation % 3 == in_use
}

pub fn Roster.id_of(self, number: u32) -> MapId {
  MapId { number, generation: @places[number].generation }
}

// This isn't a method, so that the package's callers don't get it with the type.
pub fn number_of(map: MapId) -> u32 { map.number }

pub fn Roster.tree(self, number: u32) -> edit Tree { @places[number].tree }

// The rest of this file is only for proofs.

pub spec fn Roster.tree_at(self, number: u32) -> Tree { @places.get(number)?.tree else Tree {} }

// A shelved map keeps its id.
pub spec fn Roster.id_at(self, number: u32) -> MapId {
  generation = @places.get(number)?.generation else 0
  MapId { number, generation: if generation % 3 == shelved { generation - 1 } else { generation } }
}

// Whether all that has changed is whether one map exists.
pub spec fn Roster.differs_only_in(self, before: Roster, changed: MapId) -> Bool {
  (@is_sound() or not before.is_sound())
    and (every map: MapId { map == changed or @has(map) == before.has(map) })
    and every number: u32 {
      @id_at(number) == before.id_at(number) and @tree_at(number) == before.tree_at(number)
    }
}

// Whether no map has had this id yet.
pub spec fn Roster.is_unissued(self, map: MapId) -> Bool {
  map.generation > @id_at(map.number).generation
}

// Whether each id that had been used still has been.
pub spec fn Roster.only_ages(self, before: Roster) -> Bool {
  every number: u32 { @id_at(number).generation >= before.id_at(number).generation }
}

pub spec fn Roster.keeps_others(self, before: Roster, changed: u32) -> Bool {
  every number: u32 {
    number == changed
      or (@id_at(number) == before.id_at(number) and @tree_at(number) == before.tree_at(number))
  }
}

// A place that isn't in use has no entries, and the vacant list has only those, and none twice.
pub spec fn Roster.is_sound(self) -> Bool {
  @places.size <= 1 << 32
    and (every place in @places {
      place.generation >= 0 and (place.generation % 3 == in_use or place.tree.size == 0)
    })
    and (every number in @vacant {
      number < @places.size and @places[number].generation % 3 == unused
    })
    and every j in 0..@vacant.size {
      every i in 0..j { @vacant[i] != @vacant[j] }
    }
}
