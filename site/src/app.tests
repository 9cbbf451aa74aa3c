import shading { vec2 }
import test_tabs { css, open_tab, wait }
import extra/gestures { Motion }
import ./scene/berths { raft_berths }
import ./scene/course { site_pose }
import ./scene/layout { dock_center, mooring, shed_berth }
import ./testing/driving { open_river, press_sign }
import ./testing/looking {
  concrete, door_paint, is_land, is_shade_of, is_water, paint_of, sand, shows_towboat,
}
import ./testing/reading { boats_in, is_within, lines_on, messages_in, offer_on, tolls_in }
import ./traffic/loading { free_moorings }
import ./traffic/river { docks, site_named }
import ./world { World }

with test_tabs

test "README.md's first game goes as it says, whether the river is paused at once or later" {
  set_time_limit(480s)
  tab = open_river(width: 1280, height: 800).tab
  expect tolls_in(tab) == 230 and boats_in(tab) == 7
  wait(each(0s, 12s))
  tab.click("Pause")
  expect lines_on("Cornflower", tab)[0].ends_with("no run")

  tab.drag("Cornflower", "Marigold")
  expect messages_in(tab) == ["Hattie now runs between Cornflower and Marigold."]
  expect tab.is_visible("Follow Hattie") and lines_on("Cornflower", tab)[0].ends_with("waiting")

  tolls = tolls_in(tab) else never
  expect offer_on("Quarry Lock", tab) == "2×3 ▲ 20"
  press_sign(tab, "Quarry Lock")
  expect offer_on("Quarry Lock", tab) == "3×3 ▲ 30" and tolls_in(tab) == tolls - 20
  expect tab.is_visible("Undo Quarry Lock 20 tolls")

  tab.click("Follow Hattie")
  wait(1s)
  expect tab.is_visible("Hattie is waiting to tie up at Cornflower.") and tab.is_enabled("Show all")

  tab.click("1×")
  wait(9s)
  expect tab.is_visible("Hattie is pushing 30 barges toward Marigold.")
  tab.click("Follow Hattie")
  expect tab.is_disabled("Show all")
}

test "the river runs through fields, locks and sandbars to the sea" {
  set_time_limit(480s)
  var window = open_river()
  window.draw()
  expect is_water(window.color(vec2(1795, 745))) and is_water(window.color(vec2(2100, 1100)))
  expect is_land(window.color(vec2(1400, 600))) and is_land(window.color(vec2(100, 800)))
  for lock in river.sites_of([:lock]) {
    expect is_shade_of(window.color(site_pose(lock).moved(20, 12).at), concrete)
  }

  for bend in river.sites_of([:bend]) {
    expect is_shade_of(window.color(site_pose(bend).moved(0, 36).at), sand)
    expect is_shade_of(window.color(site_pose(bend).moved(0, -36).at), sand)
  }
}

test "a browser that has no GPU is told so" {
  tab = open_tab("/")
  wait(1s)
  expect tab.is_visible("This page needs WebGPU.")
}

test "each dock wears its color, and its tiers are as long as the barges that wait there" {
  set_time_limit(480s)
  var window = open_river()
  window.draw()
  for dock in docks { expect paint_of(window.color(shed_berth(dock).at)) == dock }

  cornflower = site_named("Cornflower")
  fleet = window.world.company.traffic.ledger.fleets[cornflower]
  for dock in docks.filter(other => other != cornflower) {
    waiting = fleet.count(barge => barge.dock == dock)
    expect paint_of(window.color(mooring(cornflower, dock, waiting - 1).at)) == dock
    expect is_water(window.color(mooring(cornflower, dock, waiting).at))
  }
}

test "every towed barge, towboat, tug and wake is drawn where it has got to" {
  set_time_limit(480s)
  var window = open_river()
  window.skip_frames(50)
  window.draw()
  towed = window.world.scene.flotilla.barges.filter(
    (_, floating) => floating.moored_at is none and floating.age > 3
  )
  expect towed.size > 100
  for barge, floating in towed {
    expect paint_of(window.color(floating.glide.pose.at)) == barge.dock
  }

  for _, towboat in window.world.scene.towboats { expect shows_towboat(towboat, window) }

  expect window.world.scene.tugs.all(tug => not is_water(window.color(tug.glide.pose.at)))
  fresh_foam =
    window.world.scene.wake.puffs.filter(puff => puff.strength == 1 and 0 < puff.age < 0.2)
  expect fresh_foam.size > 5
    and fresh_foam.sum(puff => window.color(puff.at).r) / fresh_foam.size > 80
}

test "the figures keep up with the river, at whatever pace it runs" {
  set_time_limit(480s)
  var window = open_river()
  window.tab.click("Pause")
  wait(3s)
  window.tab.click("3×")
  wait(5s)
  window.world.advance(15.0)

  ledger = window.world.company.traffic.ledger
  towed = ledger.tows.sum(tow => tow.raft.size)
  expected = [ledger.afloat.size - towed, towed, ledger.delivered, 230 + ledger.delivered]
  expect ledger.delivered > 0
  expect window.tab.texts(css(".figures dt")) == ["Waiting", "In tow", "Delivered", "Tolls"]
  expect window.tab.texts(css(".figures dd")) == expected.map(count => "{count}")
  queues = river.narrows
    .map(site => window.world.company.traffic.queue_at(site))
    .filter(count => count > 0)
  expect queues == [1] and window.tab.texts(css(".queue")) == ["1 tow held up"]
}

test "the map can be zoomed and dragged" {
  set_time_limit(480s)
  var window = open_river()
  window.tab.click("Zoom in")
  window.tab.point_at(css("canvas"), 400.0, 150.0)
  window.tab.pointer_down()
  window.tab.point_at(css("canvas"), 300.0, 350.0)
  window.tab.pointer_up()
  window.lens.follow(Motion { x: 550.0, y: window.lens.height / 2.0, scale: 2.0 })
  window.lens.follow(Motion { x: 300.0, y: 350.0, dx: -100.0, dy: 200.0 })
  window.draw()
  for dock in ["Marigold", "Cornflower"].map(name => site_named(name)) {
    expect paint_of(window.color(shed_berth(dock).at)) == dock
  }
}

test "signs count the waiting barges, say where no run calls, and are all in full view" {
  set_time_limit(480s)
  window = open_river()
  fleets = window.world.company.traffic.ledger.fleets
  expect lines_on("Marigold", window.tab) == ["{fleets[site_named("Marigold")].size} waiting"]
  expect lines_on("Cornflower", window.tab)
    == ["{fleets[site_named("Cornflower")].size} waiting, no run"]

  signs = window.tab.bounding_boxes(css(".sign"))
  expect signs.all(sign => sign.x >= 0.0 and sign.x + sign.width <= window.lens.width)
  expect signs.all(sign => signs.count(other => other.overlaps(sign)) == 1)
}

test "tolls buy a lock a second chamber and dredge a bend, until they run out" {
  set_time_limit(480s)
  var window = open_river()
  (lock, bend) = (site_pose(site_named("High Lock")), site_pose(site_named("Otter Bend")))
  window.draw()
  expect is_water(window.color(lock.moved(45, 0).at))
  expect is_land(window.color(bend.moved(0, 17).at))

  for _ in 0..3 { window.tab.click("Enlarge High Lock") }
  for _ in 0..3 { window.tab.click("Enlarge Heron Bend") }
  for _ in 0..2 { window.tab.click("Enlarge Otter Bend") }
  expect window.tab.is_visible("5×6 each way")
  expect lines_on("Otter Bend", window.tab) == ["3×3 ▲ 30"]
  expect window.tab.is_visible("You need 20 more tolls. Each delivery earns one.")

  // The second chamber is built once the raft that's in the lock is through.
  while window.world.company.traffic.ledger.tows.any(tow => tow.site() == site_named("High Lock")) {
    window.skip_frames(10)
  }

  window.skip_frames(15)
  window.draw()
  expect is_shade_of(window.color(lock.moved(45, 0).at), concrete)
  expect not is_land(window.color(bend.moved(0, 17).at))
}

test "a lock and a bend that are enlarged during a pause are drawn so, and nothing else moves" {
  set_time_limit(480s)
  window = open_river(width: 1280, height: 800)
  tab = window.tab
  (lock, bend) = (site_pose(site_named("High Lock")), site_pose(site_named("Otter Bend")))
  tab.click("Pause")
  waiting = tab.texts(css(".figures dd"))[0]
  for _ in 0..2 { tab.click("Enlarge High Lock") }
  for _ in 0..3 { tab.click("Enlarge Otter Bend") }
  wait(1900ms)
  tab.set_gpu_drawing(true)
  wait(100ms)

  expect tolls_in(tab) == 80 and tab.texts(css(".figures dd"))[0] == waiting
  for side in [F32(-1), 1] {
    expect is_water(window.color(lock.moved(20, side * 12).at))
    expect is_shade_of(window.color(lock.moved(20, side * 23.5).at), concrete)
    expect is_water(window.color(bend.moved(0, side * 36).at))
  }

  for _, towboat in window.world.scene.towboats { expect shows_towboat(towboat, window) }
}

test "dragging from dock to dock shows the run, and letting go puts a towboat on it" {
  set_time_limit(480s)
  var window = open_river()
  (from, to) = (site_named("Cornflower"), site_named("Marigold"))
  midstream = List.filled_by(17, step => site_pose(from - 1).moved(F32(step), 0).at)
  window.point_at(dock_center(from))
  window.tab.pointer_down()
  window.point_at(dock_center(to))
  window.draw()
  expect not midstream.all(at => is_water(window.color(at)))
  expect window.tab.is_visible("Choose the dock at the other end of the run from Cornflower.")

  window.tab.pointer_up()
  name = window.world.company.draw_run(from, to)
  window.draw()
  expect window.tab.is_visible("Hattie now runs between Cornflower and Marigold.")
  expect midstream.all(at => is_water(window.color(at)))
  towboat = window.world.scene.towboats.get(name) else panic("there's no new boat")
  expect shows_towboat(towboat, window)
  expect window.tab.count(css(".unserved")) == 0
}

test "a run can be drawn by its signs, with a drag, two clicks or the keyboard, and called off" {
  set_time_limit(480s)
  window = open_river()
  tab = window.tab
  tab.click("Rosebank")
  tab.press("escape")
  window.point_at(dock_center(site_named("Marigold")))
  tab.pointer_down()
  window.point_at(vec2(1450, 550))
  tab.pointer_up()

  tab.click("Mint Creek")
  tab.click("Port Amber")
  expect tab.is_visible("Hattie now runs between Mint Creek and Port Amber.")
  tab.drag("Heather Falls", "Rosebank")
  expect tab.is_visible("Ida now runs between Heather Falls and Rosebank.")
  tab.press_in("Chalk Bluff", "enter")
  tab.press_in("Fern Hollow", "enter")
  expect tab.is_visible("June now runs between Chalk Bluff and Fern Hollow.")
}

test "a towboat can be picked on the map, followed and retired" {
  set_time_limit(480s)
  var window = open_river()
  tab = copy window.tab
  expect tab.texts(css(".boats button")) == ["Ada", "Bess", "Cora", "Dot", "Edith", "Flo", "Greta"]
  expect tab.attribute("Follow Cora", "data-tip") == "Fern Hollow to Marigold"
  window.point_at(raft_berths(window.world.company.traffic, 2)[0].pose.at)
  tab.pointer_down()
  tab.pointer_up()
  window.skip_frames(40)
  window.draw()
  expect tab.texts(css(".news span")) == ["Cora is passing section 4 of 6 through Mill Lock."]

  towboat = window.world.scene.towboats.get("Cora") else panic("she's at work")
  window.lens.ease_toward(site_pose(site_named("Mill Lock")).at, 3.5, 1.0)
  expect shows_towboat(towboat, window)

  // Her section is on its way down into the lock, so the upper door is open and the lower is shut.
  lock = site_pose(site_named("Mill Lock"))
  expect not is_shade_of(window.color(lock.moved(33, 0).at), door_paint)
  expect is_shade_of(window.color(lock.moved(-30, 0).at), door_paint)

  tab.set_gpu_drawing(false)
  tab.click("Retire Cora")
  expect tab.is_visible("7 spare boats")
    and tab.is_visible("She'll retire once her raft is delivered.")
  tab.set_frame_rate(4)
  tab.click("3×")
  wait(40s)
  expect tab.is_visible("8 spare boats") and tab.is_visible("Drag from dock to dock")
}

test "at night the fields are dark, but lamps keep the barges' colors" {
  set_time_limit(480s)
  var window = open_river()
  window.tab.set_frame_rate(4)
  window.tab.click("3×")
  wait(60s)
  window.tab.set_gpu_drawing(true)
  wait(250ms)
  expect window.color(vec2(100, 900)).r < 80
  (cornflower, amber) = (site_named("Cornflower"), site_named("Port Amber"))
  expect paint_of(window.color(mooring(cornflower, amber, 4).at)) == amber
}

test "the river goes on from where it was after the GPU is lost" {
  set_time_limit(480s)
  var window = open_river()
  window.tab.click("Enlarge Mill Lock")
  window.tab.lose_gpu(missing_for: 1s)
  wait(3s)
  window.draw()
  expect offer_on("Mill Lock", window.tab) == "3×3 ▲ 30"
  for dock in docks { expect paint_of(window.color(shed_berth(dock).at)) == dock }
}

test "a bumper crop is bought with tolls, and one that's refused says why and costs none" {
  set_time_limit(480s)
  tab = open_river().tab
  tab.click("Pause")
  for _ in 0..2 {
    tab.click("Bumper crop")
    expect tolls_in(tab) == 130
  }

  expect tab.is_visible("The last crop is still loading.")

  // The page has had a frame already, so these aren't quite the figures of a crop at the opening.
  var world = World()
  world.advance(0.1)
  world.company.buy_bumper_crop()
  world.advance(31.0)
  tab.click("1×")
  wait(31s)
  tab.click("Bumper crop")
  room = free_moorings(world.company.traffic.ledger)
  expect tab.is_visible("A crop needs 100 free moorings, and the docks have {room}.")
  expect tolls_in(tab) == world.company.tolls()
}

test "a bumper crop can't be bought without the tolls" {
  set_time_limit(480s)
  tab = open_river().tab
  for lock in ["High Lock", "Mill Lock"] {
    for _ in 0..3 { tab.click("Enlarge {lock}") }
  }

  tab.click("Bumper crop")
  expect tolls_in(tab) == 30
  expect tab.is_visible("You need 70 more tolls. Each delivery earns one.")
}

test "Tab reaches everything that has a tip, and whatever it reaches is in full view" {
  set_time_limit(480s)
  tab = open_river().tab
  for _ in 0..2 { tab.click("Zoom in") }
  var tips = Set<Text>()
  tab.focus("Follow Greta")
  for stop in 0..tab.count(css("button:enabled, [tabindex='0']")) {
    if stop > 0 { tab.press("shift+tab") }
    if tab.count(css("[data-tip]:focus")) == 1 { tips.add(tab.name_of(css(":focus"))) }
    frame =
      tab.bounding_box(css(if tab.count(css(".sign:focus")) == 1 { "canvas" } else { "main" }))
    expect is_within(tab.bounding_box(css(":focus")), frame)
  }

  expect tips.size == tab.count(css("[data-tip]"))
}
