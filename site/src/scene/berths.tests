import ../draw/docks { buildings, quay }
import ../draw/pools { all_pools }
import ../traffic/company { Company }
import ../traffic/river { narrows }

// A few minutes of the opening traffic, with every lock and bend enlarged this many times.
fn watch(enlargements: Int, look: fn(Traffic)) {
  var traffic = copy Company(1).traffic
  for _ in 0..enlargements {
    for site in narrows { traffic.enlarge(site) }
  }

  for _ in 0..300 {
    for _ in 0..13 { traffic.tick() }
    look(traffic)
  }
}

test "every barge that's afloat has one berth, which is on the water" {
  set_time_limit(480s)
  pools = all_pools()
  watch(each(0, 3), traffic => {
    all = berths(traffic)
    expect all.size == traffic.ledger.afloat.size
    expect Set.of(all.map(berth => berth.barge)) == traffic.ledger.afloat
    aground = all.filter(berth => not pools.any(pool => pool.depth(berth.pose.at) > 4))
    expect aground == []
  })
}

test "no barge lies on top of another" {
  set_time_limit(480s)
  watch(each(0..4), traffic => {
    points = berths(traffic).map(berth => berth.pose.at).sorted_by(at => at.x)
    for index, at in points {
      for other in points[index + 1..] {
        if other.x - at.x > 5 { break }
        expect (other - at).length() > 5
      }
    }
  })
}

test "no barge runs into a quay or a shed" {
  set_time_limit(480s)
  works = river.docks.flat_map(
    dock => quay(dock) + buildings(dock).filter(shape => shape.finish == :gable)
  )
  watch(3, traffic => {
    wrecked =
      berths(traffic).filter(berth => works.any(shape => shape.distance(berth.pose.at) < 3.5))
    expect wrecked == []
  })
}
