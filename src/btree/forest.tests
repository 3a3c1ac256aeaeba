import random
import ./inspect { Row, checked_keys, checked_rows, consecutive, expect_no_leaks }

// One tree, beside a plain list of its rows.
type Trial { forest: Forest<Int, 8, 4> = Forest.new(), tree: Tree = Tree {}, rows: List<Row> = [] }

fn Trial.set_tree(edit self, tree: Tree) {
  @tree = tree
  @forest.set_owner(tree, 9)
}

fn Trial.insert(edit self, key: Int) {
  if @rows.any(row => row.key == key) { return }
  before = @tree.at_or_before(@forest.nodes, key)
  entry = @forest.nodes.slots.add()
  @set_tree(@forest.insert(@tree, before, key, Item { entry, value: Int(entry) }))
  @rows.insert(@rows.partition_point(row => row.key < key), Row { key, entry })
}

fn Trial.remove(edit self, position: Size) {
  Row { key, entry } = @rows.remove(position)
  (rest, value) = @forest.remove(@tree, key, @forest.nodes.cell_of(entry))
  expect value == entry
  @set_tree(rest)
}

// Lifts the keys from one row on, shifts them and merges them back.
fn Trial.slide(edit self, position: Size, delta: Int) {
  (below, lifted) = @forest.split(@tree, @rows[position].key)
  shifted = Tree { ..lifted, first: lifted.first + delta, last: lifted.last + delta }
  @set_tree(@forest.merge(below, shifted).tree)
  for edit row in @rows[position..] { row.key += delta }
  @rows.sort_by(row => row.key)
  @rows.dedup_by(row => row.key)
}

fn Trial.compare(self) {
  expect checked_rows(@forest.nodes, @tree) == @rows
  expect_no_leaks(@forest.nodes, [@tree])
  for row in @rows {
    expect @forest.nodes.locate(@forest.nodes.cell_of(row.entry)) == (9, row.key -% @tree.first)
  }
}

test "each inserted key is found, and removing one leaves every other" (keys: List<Int>) {
  var trial = Trial {}
  for key in keys {
    trial.insert(key)
    trial.compare()
  }

  for key in Set.of(keys) {
    trial.remove(try trial.rows.find_where(row => row.key == key))
    trial.compare()
  }
}

test "rising, falling and zigzag inserts and removals leave a balanced tree" {
  spacing = each(1, 1 << 30, 1 << 56)
  rising = consecutive(-75, 150).map(i => i * spacing)
  zigzag = List.filled_by(150, i => rising[if i % 2 == 0 { i / 2 } else { 149 - i / 2 }])
  for keys in [rising, rising.reversed(), zigzag, zigzag.reversed()] {
    var trial = Trial {}
    for key in keys { trial.insert(key) }
    expect checked_keys(trial.forest.nodes, trial.tree) == rising
    for key in keys {
      trial.remove(try trial.rows.find_where(row => row.key == key))
      trial.compare()
    }
  }
}

test "inserts in key order leave the leaves nearly full" {
  var trial = Trial {}
  for key in 0..700 { trial.insert(key) }
  expect trial.forest.nodes.leaf_links.size <= 700 / 7 + 2
}

// At the middle spacing, some leaves are wide and some aren't.
test "a tree stays balanced as parts of it are lifted, shifted, merged and removed" (
  seed: Int,
  scale: u8,
) {
  spacing = [1, 1 << 26, 1 << 44][scale % 3]
  var trial = Trial {}, rng = random.new(seed)
  for _ in 0..300 { trial.insert(rng.below(3000) * spacing) }
  for _ in 0..20 {
    trial.slide(rng.below(trial.rows.size), (150 - rng.below(450)) * spacing)
    trial.compare()
    for _ in 0..5 {
      trial.insert(trial.rows[rng.below(trial.rows.size)].key + rng.between(-9, 9) * spacing)
      trial.remove(rng.below(trial.rows.size))
    }

    trial.compare()
  }
}

test "clearing a tree frees all its nodes, values and slots" {
  var trial = Trial {}
  for key in 0..each(0, 1, 200) { trial.insert(-key) }
  handles = trial.rows.map(row => trial.forest.nodes.slots.handle_of<Int>(row.entry))
  trial.forest.clear(trial.tree)
  expect handles.all(handle => trial.forest.nodes.slots.entry_of(handle) is none)
  expect_no_leaks(trial.forest.nodes, [])
}
