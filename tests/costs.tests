// The work that the public calls do, compared between maps of two sizes.
import shiftmap { MapId, ShiftMaps }
import ./combiners { keep_staying }
import ./helpers { map_of, spaced_keys }
import ./meter { cost_of }

type Call =
  | insert
  | look
  | locate
  | remove
  | shift
  | split_and_merge
  | drop_one_in
  | discard
  | move_half

// Makes a call at 64 keys that are spread over a map, which has the even keys below `2 * size`.
fn repeat(call: Call, edit maps: ShiftMaps<Int>, map: MapId, size: Size) {
  for i in 0..64 {
    key = 2 * (i * size / 64)
    handle = maps.find(map, key) else panic("the key is even")
    match call {
      :insert => _ = maps.insert(map, key + 1, 0) catch _ { panic("the key is odd") }
      :look => {
        _ = (maps.at_or_after(map, key + 1), maps.at_or_before(map, key + 1), maps.span(map))
        _ = (maps.entries(map, key, key + 20).count(), maps.size(map))
      }
      :locate => _ = (maps.locate(handle), maps.get(handle))
      :remove => _ = maps.remove(handle)
      :shift => for delta in [5, -5] {
        maps.shift(map, delta) catch _ { panic("keys are small") }
      }
      :split_and_merge => _ = maps.merge(map, maps.split(map, key), keep_staying)
      :drop_one_in => _ = maps.merge(map, map_of(edit maps, [key]), keep_staying)
      :discard => maps.remove_map(map_of(edit maps, [key]))
      :move_half => for (first, landing) in [(key / 2, 4 * size), (4 * size, key / 2)] {
        _ = maps.move_passage(map, first, first + size, map, landing, keep_staying) catch _ {
          panic("keys are small")
        }
      }
    }
  }
}

fn cost_at(call: Call, size: Size, other_maps: Size = 0) -> Int {
  var maps = ShiftMaps<Int>.new()
  for key in 0..other_maps { _ = map_of(edit maps, [key]) }
  map = map_of(edit maps, spaced_keys(size, gap: 2))
  cost_of(maps, (edit scratch) => repeat(call, edit scratch, map, size))
}

test "a call costs at most twice as much in a map that's 50 times as long" {
  call = each(Call.all)
  expect cost_at(call, 200_000) <= 2 * cost_at(call, 4000)
}

// Each cost is the difference of two rounded times, so either can be off by one.
test "a call costs no more beside a thousand other maps" {
  call = each(Call.all)
  expect cost_at(call, 4000, other_maps: 1000) <= cost_at(call, 4000) + 2
}

// The calls that have to visit every entry.
type Pass =
  | entries
  | remove_map
  | merge_alternating
  | merge_colliding
  | move_alternating
  | move_colliding

fn pass_cost(pass: Pass, size: Size) -> Int {
  var maps = ShiftMaps<Int>.new()
  map = map_of(edit maps, spaced_keys(size, gap: 2))
  other = map_of(edit maps, spaced_keys(size, gap: 2))
  if pass is :merge_alternating { maps.shift(other, 1) }
  cost_of(maps, (edit scratch) => match pass {
    :entries => _ = scratch.entries(map).count()
    :remove_map => scratch.remove_map(map)
    :merge_alternating | :merge_colliding => _ = scratch.merge(map, other, keep_staying)
    :move_alternating | :move_colliding => {
      landing = Int(pass is :move_alternating)
      _ = scratch.move_passage(other, 0, 2 * size, map, landing, keep_staying) catch _ {
        panic("keys are small")
      }
    }
  })
}

test "a pass over 20 times as many entries costs under 22 times as much" {
  pass = each(Pass.all)
  expect pass_cost(pass, 60_000) < 22 * pass_cost(pass, 3000)
}
