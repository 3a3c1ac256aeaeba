// Calls as data, for the tests that generate them.
import random

// A u8 picks one of the maps, and a u16 one of the handles.
pub type Call =
  | insert(u8, Int)
  | remove(u16)
  | set(u16, Text)
  | split(u8, Int)
  | shift(u8, Int)
  | merge(u8, u8)
  | move(u8, Int, Int, u8, Int)
  | add_map
  | remove_map(u8)
  | look(u8, Int, Int)
  | finish
  | cancel
  | undo
  | redo

// Which calls a test makes, and how often. Those of plain maps and those of a history differ.
pub type Mix = plain | history

fn Mix.has(self, call: Call) -> Bool {
  match call {
    :look(_, _, _) => self is :plain
    :set(_, _) | :add_map | :finish | :cancel | :undo | :redo => self is :history
    else => true
  }
}

// Keeps the mix's own calls out of some that were generated. A test generates two lists, to make up
// for the calls that are left out. A `where` on their type would make the lists much shorter.
pub fn Mix.own_calls(self, calls: [Call]) -> List<Call> { calls.filter(call => @has(call)) }

// Generated calls seldom fill a map or make keys collide, so these draw from `2 * reach` keys.
pub fn Mix.crowded_call(self, edit rng: random.Rng, reach: Int, spacing: Int) -> Call {
  (map, handle) = (u8(rng.below(256)), u16(rng.below(65_536)))
  key = (rng.below(2 * reach) - reach) * spacing
  last = (rng.below(2 * reach) - reach) * spacing
  landing = (rng.below(2 * reach) - reach) * spacing
  match (self, rng.below(120)) {
    (:plain, 0..=49) | (:history, 0..=29) => :insert(map, key)
    (:plain, 50..=59) | (:history, 30..=33) => :remove(handle)
    (:history, 34..=37) => :set(handle, "set at {key}")
    (:plain, 60..=69) | (:history, 38..=46) => :split(map, key)
    (:plain, 70..=79) => :shift(map, (rng.below(17) - 8) * spacing)
    (:history, 47..=55) => :shift(map, key / spacing / [1, 2, 4][rng.below(3)] * spacing)
    (:plain, 80..=91) | (:history, 56..=71) => :merge(map, u8(rng.below(256)))
    (:history, 72..=74) => :add_map
    (:plain, 92) | (:history, 75) => :remove_map(map)
    (:plain, 93..=99) => :look(map, key, last)
    (:history, 76..=86) => :finish
    (:history, 87..=88) => :cancel
    (:history, 89..=94) => :undo
    (:history, 95..=99) => :redo
    else => :move(map, key, last, if rng.below(2) == 0 { map } else { u8(rng.below(256)) }, landing)
  }
}
