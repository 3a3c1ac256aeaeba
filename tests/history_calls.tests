// A history's calls as data, for the tests that generate them.
import random

// A u8 picks one of the maps, and a u16 one of the handles.
pub type Call =
  | insert(u8, Int)
  | remove(u16)
  | set(u16, Text)
  | split(u8, Int)
  | shift(u8, Int)
  | merge(u8, u8)
  | move(u8, Int, Int, u8, Int)
  | add_map
  | remove_map(u8)
  | finish
  | cancel
  | undo
  | redo

// Generated calls seldom make keys collide, so these draw from `2 * reach` keys.
pub fn crowded_call(edit rng: random.Rng, reach: Int, spacing: Int) -> Call {
  (map, handle) = (u8(rng.below(256)), u16(rng.below(65_536)))
  key = (rng.below(2 * reach) - reach) * spacing
  last = (rng.below(2 * reach) - reach) * spacing
  landing = (rng.below(2 * reach) - reach) * spacing
  match rng.below(120) {
    0..=29 => :insert(map, key)
    30..=33 => :remove(handle)
    34..=37 => :set(handle, "set at {key}")
    38..=46 => :split(map, key)
    47..=55 => :shift(map, key / spacing / [1, 2, 4][rng.below(3)] * spacing)
    56..=71 => :merge(map, u8(rng.below(256)))
    72..=74 => :add_map
    75 => :remove_map(map)
    76..=86 => :finish
    87..=88 => :cancel
    89..=94 => :undo
    95..=99 => :redo
    else => :move(map, key, last, if rng.below(2) == 0 { map } else { u8(rng.below(256)) }, landing)
  }
}
