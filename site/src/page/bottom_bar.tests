import test_tabs { BrowserTab, css, wait }
import ../company/company { boat_names }
import ../scene/course { site_pose }
import ../testing/driving { open_river, open_still_map }
import ../testing/looking { is_water }
import ../testing/reading { is_within }
import ../traffic/river { site_named }

with test_tabs

test "however a boat was being watched as she retired, she comes back as any new boat does" {
  set_time_limit(480s)
  var window = open_river()
  tab = copy window.tab
  below = site_pose(site_named("Cornflower") - 1)
  midstream = List.filled_by(17, step => below.moved(F32(step), 0).at)
  for (is_followed, is_pointed_at) in [(true, false), (true, true), (false, true)] {
    tab.drag("Cornflower", "Marigold")
    for button in ["Follow Hattie", "Retire Hattie"] { tab.click(button) }
    if not is_followed { tab.click("Follow Hattie") }
    if is_pointed_at { tab.hover("Follow Hattie") }
    window.skip_frames(1)

    tab.drag("Cornflower", "Marigold")
    window.draw()
    expect tab.attribute("Follow Hattie", "aria-pressed") == "false"
    expect midstream.all(at => is_water(window.color(at)))
    for button in ["Follow Hattie", "Retire Hattie"] { tab.click(button) }
    window.skip_frames(1)
  }

  // Her run is marked while she's pointed at.
  tab.drag("Cornflower", "Marigold")
  tab.hover("Follow Hattie")
  window.draw()
  expect not midstream.all(at => is_water(window.color(at)))
}

fn draw_a_run(tab: BrowserTab) {
  for dock in ["Cornflower", "Marigold"] { tab.press_in(dock, "enter") }
  wait(100ms)
}

test "a plain mouse reaches the last of 14 boats, to follow and retire her" {
  set_time_limit(480s)
  (width, height) = each((900, 700), (390, 800))
  tab = open_still_map(width, height)
  map = tab.bounding_box(css("canvas"))
  for _ in 0..7 { draw_a_run(tab) }
  expect tab.bounding_box(css("canvas")) == map
  tab.scroll_by(css(".boats"), 0.0, 1000.0)
  expect is_within(tab.bounding_box("Follow Nell"), tab.bounding_box(css("footer")))
  for button in ["Follow Nell", "Retire Nell"] { tab.click(button) }
  expect tab.is_visible("She'll retire once her raft is delivered.")
}

const earlier = "Earlier boats"
const later = "Later boats"

// The boats whose buttons are whole, and under no arrow.
fn boats_in_sight(tab: BrowserTab) -> List<Text> {
  list = tab.bounding_box(css(".boats"))
  arrows =
    [earlier, later].filter(arrow => tab.is_visible(arrow)).map(arrow => tab.bounding_box(arrow))
  var seen = List<Text>()
  for index, button in tab.bounding_boxes(css(".boats button")) {
    if is_within(button, list) and not arrows.any(arrow => arrow.overlaps(button)) {
      seen.push(boat_names[index])
    }
  }

  seen
}

fn expect_arrows_toward_the_rest(tab: BrowserTab) {
  (seen, names) = (boats_in_sight(tab), tab.texts(css(".boats button")))
  expect tab.is_visible(earlier) == (seen.first() != names.first())
  expect tab.is_visible(later) or seen.last() == names.last()
}

// Presses an arrow until it goes, and returns the boats that came into sight on the way.
fn page_through(tab: BrowserTab, arrow: Str, is_touched: Bool) -> Set<Text> {
  var seen = Set.of(boats_in_sight(tab))
  for _ in boat_names {
    if not tab.is_visible(arrow) { break }
    if is_touched { tab.tap(arrow) } else { tab.click(arrow) }
    wait(100ms)
    expect_arrows_toward_the_rest(tab)
    for name in boats_in_sight(tab) { seen.add(name) }
  }

  expect not tab.is_visible(arrow)
  seen
}

test "at any width, arrows point to the boats that are out of sight, and they or Tab reach each" {
  set_time_limit(480s)
  is_touched = each(false, true)
  tab = open_still_map(900, 700, is_touched: is_touched)
  map = tab.bounding_box(css("canvas"))
  expect not tab.is_visible(earlier) and not tab.is_visible(later)
  for _ in 0..7 {
    draw_a_run(tab)
    expect_arrows_toward_the_rest(tab)
    expect tab.bounding_box(css("canvas")) == map
  }

  for width in [1600, 390, 600, 900] {
    tab.resize(width, 700)
    wait(100ms)
    expect tab.is_visible(later) == (width < 1600)
    for arrow in [later, earlier] {
      expect page_through(tab, arrow, is_touched) == Set.of(boat_names)
    }

    tab.focus("Follow Ada")
    for (key, names) in [("tab", boat_names[1..]), ("shift+tab", boat_names.reversed()[1..])] {
      for name in names {
        tab.press(key)
        wait(100ms)
        expect tab.is_focused("Follow {name}") and boats_in_sight(tab).has(name)
      }
    }
  }

  // The arrows go once the list fits again.
  for name in boat_names[7..] {
    for button in ["Follow {name}", "Retire {name}"] { tab.press_in(button, "enter") }
  }

  tab.click("1×")
  wait(300ms)
  expect boats_in_sight(tab) == boat_names[..7]
  expect not tab.is_visible(earlier) and not tab.is_visible(later)
  expect tab.bounding_box(css("canvas")) == map
}
