fn ids(tow: Tow) -> List<Int> { tow.raft.map(lashed => lashed.barge.id) }

test "barges that go farthest are lashed in the middle, with each dock's together" {
  var tow = Tow([10, 11, 12, 13])
  tow.lash(Barge { id: 1, dock: 11 }, 1)
  tow.lash(Barge { id: 2, dock: 13 }, 3)
  tow.lash(Barge { id: 3, dock: 20 }, 3)
  tow.lash(Barge { id: 4, dock: 13 }, 3)
  expect ids(tow) == [2, 4, 3, 1]
}

test "a barge leaves at its dock even if it was asked to go farther, and the tow waits for it" {
  barge = Barge { id: 1, dock: 11 }
  var tow = Tow([10, 11, 12])
  tow.lash(barge, 2)
  expect tow.drop() is none
  tow.advance()
  tow.advance()
  expect tow.site() == 11
  expect tow.drop() == barge
  tow.advance()
  expect tow.site() == 12
}

test "a tow turns only at the end of its route, and only once it's empty" {
  var tow = Tow([10, 11])
  tow.turn()
  tow.lash(Barge { id: 1, dock: 11 }, 1)
  tow.advance()
  tow.turn()
  expect tow.route == [10, 11]
  _ = tow.drop()
  tow.turn()
  expect tow.route == [11, 10] and tow.at == 0
}
