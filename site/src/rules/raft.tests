test "each barge lies beside the one before it, so a raft rearranges by sliding along its spiral" {
  for position in 1..max_barges {
    (here, before) = (slot(position), slot(position - 1))
    expect (here.column - before.column).abs() + (here.row - before.row).abs() == 1
  }
}

test "a raft grows a side at a time" {
  shapes = [1, 2, 4, 6, 7, 12, 20, 21, 30].map(size => {
    block = outline(size)
    (block.columns.size(), block.rows.size())
  })

  expect shapes == [(1, 1), (1, 2), (2, 2), (2, 3), (3, 3), (3, 4), (4, 5), (5, 5), (5, 6)]
}
