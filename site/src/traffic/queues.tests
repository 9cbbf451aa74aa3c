test "a tow queues behind one that's being cut up" {
  var traffic = one_run()
  traffic.add_run("Bess", fern, poppy)
  traffic.run(7)
  expect traffic.queue_at(mill_lock) == 0
  traffic.run(20)
  expect river.narrows.map(site => traffic.queue_at(site)).sum() == 1
  expect traffic.queue_at(mill_lock) == 1
}

test "a sign counts a tow that's waiting for a lock to narrow" {
  var traffic = built_to(:full, tide_lock)
  add_raft(edit traffic, "Ada", tide_lock, true)
  traffic.tick()
  traffic.begin_drought()
  add_raft(edit traffic, "Bess", tide_lock, false)
  traffic.run(5)
  expect traffic.queue_at(tide_lock) == 1
}
