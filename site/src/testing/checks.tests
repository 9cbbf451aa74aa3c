// What has to be true of the traffic at any time. Keep these apart from the code that they check.
import ../company/company { Company }
import ../rules/raft
import ../rules/tow { Site }
import ../traffic/boat { Boat, ticks_per_second }
import ../traffic/loading { tier_size }
import ../traffic/river { docks, places }
import ../traffic/traffic { Traffic }
import ./orders { play_for }

// This goes by where the tows are, and knows nothing of the lanes that they occupy.
pub fn expect_no_collision(traffic: Traffic) {
  var taken = Set<(Site, Int)>(), anchorages = Set<(Site, Int)>()
  for index, tow in traffic.ledger.tows {
    boat = traffic.boats[index]
    if boat.phase is :turning | :anchored {
      expect not anchorages.has((tow.site(), boat.anchorage))
      anchorages.add((tow.site(), boat.anchorage))
    }

    if boat.phase == :anchored { continue }
    is_upstream = if boat.phase == :turning {
      tow.route[1] < tow.site()
    } else if tow.at == 0 {
      tow.route[1] > tow.site()
    } else {
      tow.site() > tow.route[tow.at - 1]
    }

    side = if traffic.ledger.room[tow.site()] != :full {
      0
    } else if places[tow.site()].kind == :fork {
      tow.route[tow.at + 1]
    } else if is_upstream {
      1
    } else {
      -1
    }

    expect not taken.has((tow.site(), side))
    taken.add((tow.site(), side))
  }
}

pub fn expect_sections_fit(traffic: Traffic) {
  for index, tow in traffic.ledger.tows {
    gauge = traffic.ledger.room[tow.site()]
    sections = match traffic.boats[index].phase {
      :crossing(crossing) => crossing.sections
      else => [raft.outline(tow.raft.size)]
    }

    expect sections.all(block => block.columns.size() <= gauge.width)
    expect sections.all(block => block.rows.size() <= gauge.length)
    for position in 0..tow.raft.size {
      expect sections.count(block => block.has(raft.slot(position))) == 1
    }
  }
}

pub fn expect_moorings_suffice(traffic: Traffic) {
  for site, fleet in traffic.ledger.fleets {
    for dock in docks {
      moorings = if docks.has(site) and site != dock { tier_size } else { 0 }
      expect fleet.count(barge => barge.dock == dock) <= moorings
    }
  }
}

pub fn run_and_check(edit company: Company, seconds: Int) {
  for _ in 0..seconds {
    play_for(edit company, 1)
    expect_no_collision(company.traffic)
    expect_sections_fit(company.traffic)
    expect_moorings_suffice(company.traffic)
    expect company.tolls() >= 0
  }
}

// Every boat gets to the end of its run, so none is stuck.
pub fn expect_every_boat_to_turn(edit company: Company) {
  var pending = company.traffic.boats.map(boat => boat.name)
  for _ in 0..1500 {
    run_and_check(edit company, 1)
    pending.retain(
      name => company.traffic.boats.any(boat => boat.name == name and not has_just_turned(boat))
    )
    if pending.is_empty() { return }
  }

  expect pending == []
}

fn has_just_turned(boat: Boat) -> Bool { boat.phase == :turning and boat.ticks < ticks_per_second }
