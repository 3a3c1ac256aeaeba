import random
import ./inspect { checked_keys, checked_positions, consecutive, tree_of }

test "each inserted key is found from the root, and from its node" (keys: List<Int>) {
  var forest = Forest.new()
  root = tree_of(edit forest, keys)
  expect checked_keys(forest, root) == Set.of(keys).keys().sorted()
  for position in checked_positions(forest, root) {
    expect forest.search(root, position.key) == position
    expect forest.locate(position.node) == (root, position.key)
  }
}

test "rising, falling and zigzag inserts leave a balanced tree" {
  rising = consecutive(0, 500)
  zigzag = rising.map(i => if i % 2 == 0 { i / 2 } else { 499 - i / 2 })
  for keys in [rising, rising.reversed(), zigzag] {
    var forest = Forest.new()
    root = tree_of(edit forest, keys)
    expect checked_keys(forest, root) == rising
  }
}

test "keys may be further apart than an Int can say" {
  keys = [Int.min_value(), Int.max_value(), Int.min_value() + 1, Int.max_value() - 1, 0]
  var forest = Forest.new()
  root = tree_of(edit forest, keys)
  expect checked_keys(forest, root) == keys.sorted()
}

test "a join is balanced for every pair of small sizes" {
  for left_size in 0..40 {
    for right_size in 0..40 {
      var forest = Forest.new()
      left = tree_of(edit forest, consecutive(-left_size, left_size))
      pivot = tree_of(edit forest, [0])
      right = tree_of(edit forest, consecutive(1, right_size))
      root = forest.join(left, pivot, right)
      expect checked_keys(forest, root) == consecutive(-left_size, left_size + 1 + right_size)
    }
  }
}

test "a tree can be split at each key, and beyond both ends" {
  keys = consecutive(0, 101)
  for at in -1..=102 {
    var forest = Forest.new()
    root = tree_of(edit forest, keys.map(i => i * 37 % 101))
    (below, rest) = forest.split(root, at)
    expect checked_keys(forest, below) == keys.filter(key => key < at)
    expect checked_keys(forest, rest) == keys.filter(key => key >= at)
  }
}

test "removing a node leaves every other with its key" (keys: List<Int>) {
  var forest = Forest.new()
  var root = tree_of(edit forest, keys)
  var remaining = checked_positions(forest, root)
  for key in Set.of(keys) {
    position = remaining.remove(try remaining.find_where(other => other.key == key))
    root = forest.remove(position.node)
    expect checked_positions(forest, root) == remaining
    expect checked_positions(forest, position.node) == [position]
  }
}

// Which of two trees have a key. In a layout, the keys are the positions in the list.
type Holder = ours | theirs | both

fn keys_held(layout: [Holder], holder: Holder) -> List<Int> {
  consecutive(0, layout.size).filter(key => layout[key] == holder or layout[key] is :both)
}

// Merges the two trees of a layout, checks the result, and returns how many nodes were changed.
fn checked_merge(layout: [Holder]) -> Int {
  var forest = Forest.new()
  ours = tree_of(edit forest, keys_held(layout, :ours))
  their_first_node = forest.nodes.size
  theirs = tree_of(edit forest, keys_held(layout, :theirs).reversed())
  before = forest.nodes

  var settled = List<Int>()
  (root, report) = forest.merge(ours, theirs, (key, our_node, their_node) => {
    expect our_node < their_first_node <= their_node
    settled.push(key)
    if key % 2 == 0 { our_node } else { their_node }
  })

  keys = consecutive(0, layout.size)
  runs = keys.count(key => layout[key] is not :both and layout.get(key - 1) != layout[key])
  expect checked_keys(forest, root) == keys
  expect settled == keys_held(layout, :both)
  expect report == MergeReport { runs, collisions: settled.size }
  consecutive(0, before.size).count(id => forest.nodes[id] != before[id])
}

test "a merge moves each run once, however up to seven keys are shared out" {
  for size in 0..=7 {
    for number in 0..3.pow(size) {
      _ = checked_merge(List.filled_by(size, key => Holder.all[number / 3.pow(key) % 3]))
    }
  }
}

type Stretches = List<(Holder, u8)> where it.size <= 12

test "a merge moves each run once, whatever their lengths" (stretches: Stretches) {
  _ = checked_merge(stretches.flat_map(((holder, length)) => List.filled(length, holder)))
}

// This counts the work from outside, so it doesn't rely on the merge's own report.
test "a merge only changes the nodes along the edges of its runs" {
  size = 8192
  length = each(256, 1024, 4096)
  changed = checked_merge(List.filled_by(size, key => Holder.all[key / length % 2]))
  runs = size / length
  expect changed <= 3 * runs * Int(u64(length).bit_width())
}

test "a tree stays balanced as parts of it are lifted, shifted, merged and removed" (seed: Int) {
  var forest = Forest.new(), rng = random.new(seed)
  var root = tree_of(edit forest, List.filled_by(300, _ => rng.below(20_000)))
  for _ in 0..20 {
    (below, lifted) = forest.split(root, try rng.choice(checked_keys(forest, root)))
    forest.shift(lifted, 1000 - rng.below(3000))
    keys = Set.of(checked_keys(forest, below) + checked_keys(forest, lifted)).keys().sorted()
    (merged, _) = forest.merge(below, lifted, (_, ours, _) => ours)
    positions = checked_positions(forest, merged)
    expect positions.map(position => position.key) == keys
    root = forest.remove(try rng.choice(positions)?.node)
  }
}
