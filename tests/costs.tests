// The public calls that are meant to take O(log n) time or less, measured on maps of two sizes.
import shiftmap { MapId, ShiftMaps }
import ./meter { cost_of }

type Call = insert | look | locate | remove | shift | split_and_merge | drop_one_in

// Makes a call at 64 keys that are spread over a map, which has the even keys below `2 * size`.
fn repeat(call: Call, edit maps: ShiftMaps<Int>, map: MapId, size: Size) {
  for i in 0..64 {
    key = 2 * (i * size / 64)
    handle = maps.find(map, key) else panic("the key is even")
    match call {
      :insert => _ = maps.insert(map, key + 1, 0) catch _ { panic("the key is odd") }
      :look => {
        _ = (maps.at_or_after(map, key + 1), maps.at_or_before(map, key + 1), maps.span(map))
        _ = (maps.entries(map, key, key + 20).count(), maps.size(map))
      }
      :locate => _ = (maps.locate(handle), maps.get(handle))
      :remove => _ = maps.remove(handle)
      :shift => for delta in [5, -5] {
        maps.shift(map, delta) catch _ { panic("keys are small") }
      }
      :split_and_merge => _ = maps.merge(map, maps.split(map, key), (_, staying, _) => staying)
      :drop_one_in => {
        single = maps.add_map()
        _ = maps.insert(single, key, 0) catch _ { panic("the map is empty") }
        _ = maps.merge(map, single, (_, staying, _) => staying)
      }
    }
  }
}

fn cost_at(call: Call, size: Size) -> Int {
  var maps = ShiftMaps<Int>.new()
  map = maps.add_map()
  for i in 0..size { _ = maps.insert(map, 2 * i, i) }
  cost_of(maps, (edit scratch) => repeat(call, edit scratch, map, size))
}

test "a call costs at most twice as much in a map that's 50 times as long" {
  call = each(Call.all)
  expect cost_at(call, 200_000) <= 2 * cost_at(call, 4000)
}
