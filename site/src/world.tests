import ./scene/layout { barge_length, barge_width, shed_berth }
import ./traffic/river { places }

test "the scene keeps up with the barges, and one vanishes only inside its own dock's shed" {
  set_time_limit(120s)
  var world = World(), vanished = 0
  for _ in 0..600 {
    before = copy world.scene.flotilla.barges
    world.advance(0.1)
    shown = world.scene.flotilla.barges
    for berth in berths.berths(world.company.traffic) {
      floating = shown.get(berth.barge) else panic("a barge isn't shown")
      expect floating.age < 2 or (floating.glide.pose.at - berth.pose.at).length() < 30
    }

    for barge, floating in before {
      if shown.has(barge) { continue }
      expect (floating.glide.pose.at - shed_berth(barge.dock).at).length() < 1
      vanished += 1
    }
  }

  expect vanished > 40
}

test "the traffic keeps the same pace at any frame rate" {
  var smooth = World(), jerky = World()
  for _ in 0..144 { smooth.advance(1.0 / 144.0) }
  for _ in 0..7 { jerky.advance(1.0 / 7.0) }
  expect smooth.company.traffic.ticks == World().company.traffic.ticks + 20
  expect jerky.company.traffic.ticks == smooth.company.traffic.ticks
}

test "a barge in a lock is between its walls, and clear of any door that's shut" {
  set_time_limit(120s)
  var world = World(), shut_in = 0
  for _ in 0..1500 {
    world.advance(0.04)
    for lock in world.scene.narrows.filter(narrows => places[narrows.site].kind == :lock) {
      (pose, half) = (site_pose(lock.site), lock.size / 2)
      for _, floating in world.scene.flotilla.barges {
        offset = pose.offset_of(floating.glide.pose.at)
        if offset.x.abs() > half.x or offset.y.abs() > 60 { continue }
        expect offset.y.abs() + barge_width / 2 < half.y
        door = if offset.x > 0 { lock.upbound.upper_door } else { lock.upbound.lower_door }
        expect door > 0.5 or offset.x.abs() + barge_length / 2 < half.x
        if door == 0 { shut_in += 1 }
      }

      expect lock.upbound.lower_door == 0 or lock.upbound.upper_door == 0
    }
  }

  expect shut_in > 1000
}

test "every section that enters without the towboat has a tug right behind it" {
  set_time_limit(120s)
  var world = World(), pushed = 0
  for _ in 0..600 {
    world.advance(0.05)
    traffic = world.company.traffic
    for index, boat in traffic.boats {
      :crossing(crossing) = boat.phase else continue
      if crossing.stage != :entering or boat.ticks != 38 or crossing.is_last_turn() { continue }
      site = traffic.ledger.tows[index].site()
      expect world.scene.tugs.any(tug => {
        is_behind_barge = world.scene.flotilla.barges.any(
          (_, floating) => (floating.glide.pose.at - tug.glide.pose.at).length() < 13
        )
        tug.site == site and is_behind_barge
      })

      pushed += 1
    }
  }

  expect pushed > 5
}

test "boats that set out from one dock together are never drawn on top of each other" {
  var world = World()
  for to in ["Port Amber", "Mint Creek", "Marigold"] {
    _ = world.company.draw_run(river.site_named("Cornflower"), river.site_named(to))
  }

  for _ in 0..600 {
    world.advance(0.05)
    points = world.scene.towboats.values().map(towboat => towboat.pose.at)
    expect points.size == 10
    expect points.all(at => points.count(other => (other - at).length() < 8.4) == 1)
  }
}
