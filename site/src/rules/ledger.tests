test "a barge changes boats on its way, and is delivered only at its own dock" {
  var ledger = Ledger([:full, :full, :full])
  ledger.add_tow([0, 1])
  ledger.add_tow([1, 2])
  ledger.launch(0, 2)
  barge = Barge { id: 0, dock: 2 }

  ledger.pick_up(0, 0, 1)
  ledger.advance(0)
  expect ledger.drop_off(0) == barge
  expect ledger.fleets.map(fleet => fleet.size) == [0, 1, 0] and ledger.delivered == 0

  ledger.pick_up(1, 0, 1)
  ledger.advance(1)
  expect ledger.drop_off(1) == barge
  expect ledger.afloat.size == 0 and ledger.delivered == 1 and ledger.received == [0, 0, 1]
}

test "a raft is cut to fit the lock that it has entered" {
  var ledger = Ledger([:full, :small, :full])
  ledger.add_tow([0, 1, 2])
  for _ in 0..30 {
    ledger.launch(0, 2)
    ledger.pick_up(0, 0, 2)
  }

  expect ledger.sections_of(0).size == 1
  ledger.advance(0)
  expect ledger.sections_of(0).size == 6
  ledger.widen([:full, :medium, :full])
  expect ledger.sections_of(0).size == 4
}
