import ./scene/berths { berths }
import ./scene/layout { shed_berth }

test "the scene keeps up with the barges, and one vanishes only inside its own dock's shed" {
  set_time_limit(120s)
  var world = World(), vanished = 0
  for _ in 0..600 {
    before = copy world.scene.flotilla.barges
    world.advance(0.1)
    shown = world.scene.flotilla.barges
    for berth in berths(world.company.traffic) {
      floating = shown.get(berth.barge) else panic("a barge isn't shown")
      expect floating.age < 2 or (floating.glide.pose.at - berth.pose.at).length() < 30
    }

    for barge, floating in before {
      if shown.has(barge) { continue }
      expect (floating.glide.pose.at - shed_berth(barge.dock).at).length() < 1
      vanished += 1
    }
  }

  expect vanished > 40
}

test "the traffic keeps the same pace at any frame rate" {
  var smooth = World(), jerky = World()
  for _ in 0..144 { smooth.advance(1.0 / 144.0) }
  for _ in 0..7 { jerky.advance(1.0 / 7.0) }
  expect smooth.company.traffic.ticks == World().company.traffic.ticks + 20
  expect jerky.company.traffic.ticks == smooth.company.traffic.ticks
}
