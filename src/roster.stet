// The maps that exist, and the tree of each. A map's number is the owner of its tree in the forest,
// which is how an entry finds its map.
import ./btree/tree { Tree }

// Names one map. Like a Handle, it only has a meaning in the ShiftMaps that it came from.
pub type MapId { number: u32, generation: Int }

MapId is Equal

// The generation counts both the adds and the removals, so a vacant place matches no MapId.
type Place { tree: Tree = Tree {}, generation: Int = 0 }

pub type Roster { places: List<Place> = [], vacant: List<u32> = [] }

pub fn Roster.new() -> Roster { Roster {} }

// Adds an empty map, and returns its number.
pub fn Roster.add(edit self) -> u32 {
  number = @vacant.pop() else {
    @places.push(Place {})
    u32(@places.size - 1)
  }

  @places[number].generation += 1
  number
}

pub fn Roster.remove(edit self, number: u32) -> Tree {
  @places[number].generation += 1
  @vacant.push(number)
  replace(edit @places[number].tree, Tree {})
}

pub fn Roster.has(self, map: MapId) -> Bool {
  @places.get(map.number)?.generation == map.generation
}

pub fn Roster.id_of(self, number: u32) -> MapId {
  MapId { number, generation: @places[number].generation }
}

// This isn't a method, so that the package's callers don't get it with the type.
pub fn number_of(map: MapId) -> u32 { map.number }

pub fn Roster.tree(self, number: u32) -> edit Tree { @places[number].tree }
