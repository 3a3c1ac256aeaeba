import ./inspect {
  Row, SmallNodes, add_row, built, checked_rows, consecutive, expect_no_leaks, rows_of,
}

test "a tree of any size is built soundly" {
  for size in 0..200 {
    var nodes = SmallNodes.new()
    rows = rows_of(consecutive(-7, size))
    tree = built(edit nodes, rows)
    expect checked_rows(nodes, tree) == rows
    expect_no_leaks(nodes, [tree])
  }
}

test "items that are too few for a node are left waiting" {
  var nodes = SmallNodes.new(), builder = Builder<Int, 8, 4>.new()
  for key in 0..6 {
    add_row(edit nodes, edit builder, Row { key, entry: u32(key) })
    expect builder.close_below(edit nodes, 1) == (key == 5)
  }

  expect builder.subtrees.map(subtree => subtree.size) == [6]
}
