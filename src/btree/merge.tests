import /tests/meter { cost_of }
import ./inspect {
  Row, SmallNodes, built, checked_rows, consecutive, expect_no_leaks, owned, rows_of,
}

// Which of two trees have a key. In a layout, the keys are the positions in the list.
type Holder = ours | theirs | both

fn keys_held(layout: [Holder], holder: Holder) -> List<Int> {
  consecutive(0, layout.size).filter(key => layout[key] == holder or layout[key] is :both)
}

// Merges the two trees of a layout, checks the result, and returns how many nodes were changed.
fn checked_merge(layout: [Holder]) -> Int {
  var nodes = SmallNodes.new(), merger = Merger<Int, 8, 4>.new()
  size = layout.size
  ours = built(edit nodes, keys_held(layout, :ours).map(key => Row { key, entry: u32(key) }))
  their_rows = keys_held(layout, :theirs).map(key => Row { key, entry: u32(size + key) })
  theirs = built(edit nodes, their_rows)
  before = nodes

  merged = merger.merge(edit nodes, ours, theirs)
  tree = owned(edit nodes, merged.tree)
  keys = consecutive(0, size)
  expect_no_leaks(nodes, [tree])
  expect checked_rows(nodes, tree) == keys.map(key => {
    Row { key, entry: u32(if layout[key] is :theirs { size + key } else { key }) }
  })

  expect merged.runs == keys.count(key => {
    layout[key] is not :both and layout.get(key - 1) != layout[key]
  })

  expect merged.collisions == keys_held(layout, :both).map(key => {
    Collision { key, ours: u32(key), theirs: Item { entry: u32(size + key), value: size + key } }
  })

  changed_nodes(before, nodes)
}

// Counts the nodes that are new, or whose items aren't as they were.
fn changed_nodes(before: SmallNodes, after: SmallNodes) -> Int {
  leaves = consecutive(0, after.leaf_links.size).count(leaf => {
    leaf >= before.leaf_links.size or before.items.chunk(leaf, 8) != after.items.chunk(leaf, 8)
  })

  branches = consecutive(0, after.branch_links.size).count(branch => {
    branch >= before.branch_links.size
      or consecutive(0, 4).any(i => before.child(u32(branch), i) != after.child(u32(branch), i))
  })

  leaves + branches
}

test "a merge moves each run once, however up to seven keys are shared out" {
  for size in 0..=7 {
    for number in 0..3.pow(size) {
      _ = checked_merge(List.filled_by(size, key => Holder.all[number / 3.pow(key) % 3]))
    }
  }
}

type Stretches = List<(Holder, u8)> where it.size <= 12

test "a merge moves each run once, whatever their lengths" (stretches: Stretches) {
  _ = checked_merge(stretches.flat_map(((holder, length)) => List.filled(length, holder)))
}

test "a join is balanced for every pair of small sizes" {
  first = each(Holder.ours, Holder.theirs)
  second: Holder = if first is :ours { :theirs } else { :ours }
  for left_size in 0..40 {
    for right_size in 0..40 {
      _ = checked_merge(List.filled(left_size, first) + List.filled(right_size, second))
    }
  }
}

// This counts the work from outside, so it doesn't rely on the merge's own report.
test "a merge only changes the nodes along the edges of its runs" {
  size = 8192
  length = each(256, 1024, 4096)
  changed = checked_merge(List.filled_by(size, key => Holder.all[key / length % 2]))
  runs = size / length
  expect changed <= 2 * runs * Int(u64(length).bit_width())
}

test "the highest key is merged like any other" {
  var nodes = SmallNodes.new(), merger = Merger<Int, 8, 4>.new()
  ours = built(edit nodes, rows_of([Int.min_value(), 5, Int.max_value()]))
  theirs = built(edit nodes, rows_of([Int.max_value() - 1, Int.max_value()], 3))
  merged = merger.merge(edit nodes, ours, theirs)
  tree = owned(edit nodes, merged.tree)
  expect checked_rows(nodes, tree).map(row => row.entry) == [0, 1, 3, 2] and merged.runs == 2
}

type Pair { nodes: SmallNodes, merger: Merger<Int, 8, 4>, ours: Tree, theirs: Tree }

// Makes two trees that take turns to have runs of these lengths.
fn pair_of(lengths: [Int]) -> Pair {
  var rows = [List<Row>(), List<Row>()], key = 0, nodes = SmallNodes.new()
  for turn, length in lengths {
    for _ in 0..length {
      rows[turn % 2].push(Row { key, entry: u32(key) })
      key += 1
    }
  }

  ours = built(edit nodes, rows[0])
  theirs = built(edit nodes, rows[1])
  Pair { nodes, merger: Merger.new(), ours, theirs }
}

// The most that merging these runs may cost, which for k runs of n entries is O(k + k log(n / k)).
// Short runs take about three quarters of it, and long ones a third.
fn allowance(lengths: [Int]) -> Int { 1 + lengths.sum(length => Int(u64(length).bit_width())) / 2 }

fn merge_cost(pair: Pair) -> Int {
  cost_of(pair, (edit it) => _ = it.merger.merge(edit it.nodes, it.ours, it.theirs))
}

// This counts what's read as well as what's changed, and takes the runs from the layout.
test "a merge's work grows with its runs, and only with the logarithms of their lengths" {
  lengths: List<Int> = match each(0..8) {
    0 => [60_000, 1]
    1 => [1, 60_000]
    2 => [1, 60_000, 1]
    3 => [30_000, 1, 30_000]
    4 => [30_000, 30_000]
    5 => List.filled_by(16, i => 1 << i)
    6 => List.filled(20, 1) + [60_000] + List.filled(20, 2)
    else => List.filled(200, each(1, 9, 100))
  }

  expect merge_cost(pair_of(lengths)) <= allowance(lengths)
}

type Scales = List<u8> where 2 <= it.size <= 8

test "a merge's work is within its allowance, whatever its runs' lengths" (scales: Scales) {
  lengths = scales.map(scale => (1 + Int(scale) % 7) << (scale % 11))
  expect merge_cost(pair_of(lengths)) <= allowance(lengths)
}

test "one pass over the branches alone would be more than a few long runs are allowed" {
  lengths = [30_000, 1, 30_000]
  pass = cost_of(pair_of(lengths), (edit it) => {
    _ = it.nodes.branch_links.count(link => link.count == 0)
  })

  expect pass > allowance(lengths)
}
