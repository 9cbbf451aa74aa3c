fn shapes(size: RaftSize, gauge: Gauge) -> List<(Int, Int)> {
  cut(size, gauge).map(section => (section.columns.size(), section.rows.size()))
}

test "a full raft takes fewer turns at each larger gauge" {
  expect Gauge.all.map(gauge => cut(30, gauge).size) == [6, 4, 2, 1]
}

test "what's left over at the side and the stern makes smaller sections" {
  expect shapes(20, :medium) == [(3, 3), (1, 3), (3, 2), (1, 2)]
}

test "a raft that fits isn't cut" {
  expect shapes(6, :small) == [(2, 3)]
  expect shapes(0, :small).is_empty()
}

test "no turn is spent on a gap in an unfinished side" {
  expect shapes(17, :small) == [(2, 3), (2, 3), (2, 2), (2, 2)]
  expect shapes(13, :medium) == [(3, 3), (1, 3), (3, 1)]
}
