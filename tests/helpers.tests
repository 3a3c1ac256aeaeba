// What several files of tests share.
import shiftmap { MapId, ShiftMaps }

pub const lowest = Int.min_value()
pub const highest = Int.max_value()

// Makes a map in which each value is the key that it started at.
pub fn map_of(edit maps: ShiftMaps<Int>, keys: [Int]) -> MapId {
  map = maps.add_map()
  for key in keys {
    _ = maps.insert(map, key, key) catch _ { panic("no key is given twice") }
  }

  map
}

// Returns `count` keys, which start at 0 and are `gap` apart.
pub fn spaced_keys(count: Size, gap: Int = 1) -> List<Int> { List.filled_by(count, i => gap * i) }

// Combines two texts as "staying+arriving", and notes the key that it was called for.
pub fn join_with_plus(edit keys: List<Int>, key: Int, staying: Text, arriving: Text) -> Text {
  keys.push(key)
  "{staying}+{arriving}"
}
