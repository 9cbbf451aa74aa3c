import ../traffic/river { site_named }
import ../traffic/traffic { Traffic }

test "the news follows a boat from dock to dock" {
  (from, to) = (site_named("Fern Hollow"), site_named("Poppy Landing"))
  var traffic = Traffic(1), news = Set<Text>()
  for _ in 0..10 { traffic.load_barge(from, to) }
  traffic.add_run("Ada", from, to)
  for _ in 0..1500 {
    news.add(describe(traffic.boats[0], traffic.ledger.tows[0]))
    traffic.tick()
  }

  expect news.has("Ada is waiting to tie up at Fern Hollow.")
  expect news.has("Ada is working at Fern Hollow, with 1 barge.")
  expect news.has("Ada is waiting to go on to Mill Lock, with 10 barges.")
  expect news.has("Ada is passing section 1 of 4 through Mill Lock.")
  expect news.has("Ada is passing section 4 of 4 through Mill Lock.")
  expect news.has("Ada is pushing 10 barges toward Poppy Landing.")
  expect news.has("Ada is turning at Poppy Landing.")
}
