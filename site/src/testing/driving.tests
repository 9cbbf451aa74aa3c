// Opening the page, running its river, and pressing its signs.
import shading { Vec2 }
import test_tabs { BrowserTab, TestColor, css, open_blank_tab, wait }
import ../page/lens { Lens }
import ../traffic/river { narrows, places }
import ../world { World }
import ./reading { sign_of }

// A tab, with the world and the part of the map that it should be showing.
pub data RiverWindow { tab: BrowserTab, lens: Lens, world: World }

// The GPU is drawn in software, so it draws nothing until it's asked to.
pub fn open_river(width: Int = 1100, height: Int = 700, is_touched: Bool = false) -> RiverWindow {
  tab = open_blank_tab()
  tab.add_gpu()
  if is_touched { tab.add_touch_screen() }
  tab.resize(width, height)
  tab.set_frame_rate(10)
  tab.visit("/")
  box = tab.bounding_box(css("canvas"))
  var window = RiverWindow {
    tab,
    lens: Lens { width: box.width, height: box.height },
    world: World(),
  }

  window.skip_frames(1)
  window
}

// The river is paused, and the whole map is shown.
pub fn open_still_map(width: Int, height: Int, is_touched: Bool = false) -> BrowserTab {
  tab = open_river(width: width, height: height, is_touched: is_touched).tab
  tab.click("Pause")
  show_all(tab)
  tab
}

pub fn show_all(tab: BrowserTab) {
  wait(100ms)
  if tab.is_enabled("Show all") { tab.click("Show all") }
}

// Runs a paused river at 3× for this many of its seconds, and pauses it again.
pub fn run_for(tab: BrowserTab, seconds: Int) {
  tab.set_gpu_drawing(false)
  tab.set_frame_rate(4)
  tab.press_in("3×", "enter")
  wait(Duration.from_ms(seconds * 1000 / 3))
  tab.press_in("Pause", "enter")
}

pub fn run_at_normal_pace(tab: BrowserTab, time: Duration) {
  tab.set_frame_rate(10)
  tab.click("1×")
  wait(time)
  tab.click("Pause")
}

// Runs a page that was paused at the opening, by when it had had a tenth of a second.
pub fn run_until(tab: BrowserTab, seconds: Int) {
  fast = (seconds - 1) / 3 * 3
  run_for(tab, fast)
  run_at_normal_pace(tab, Duration.from_ms((seconds - fast) * 1000 - 100))
}

pub fn press_sign(tab: BrowserTab, name: Str, times: Int = 1) {
  for _ in 0..times { tab.click(sign_of(name)) }
}

// Makes each lock and bend one size larger if the tolls allow, this many times, a minute apart. The
// river has to be paused, and its signs must show their prices.
pub fn enlarge_each_minute(tab: BrowserTab, minutes: Int) {
  for _ in 0..minutes {
    for site in narrows {
      sign = "Enlarge {places[site].name}"
      if tab.is_visible(sign) { tab.press_in(sign, "enter") }
    }

    run_for(tab, 60)
  }
}

// Draws a frame of a river that's paused.
pub fn draw_still(tab: BrowserTab) {
  tab.set_gpu_drawing(true)
  wait(250ms)
  tab.set_gpu_drawing(false)
}

pub fn RiverWindow.skip_frames(edit self, count: Int) { @pass_frames(count, is_drawing: false) }

pub fn RiverWindow.draw(edit self) { @pass_frames(1, is_drawing: true) }

fn RiverWindow.pass_frames(edit self, count: Int, is_drawing: Bool) {
  @tab.set_gpu_drawing(is_drawing)
  wait(100ms * count)
  for _ in 0..count { @world.advance(0.1) }
}

pub fn RiverWindow.color(self, at: Vec2) -> TestColor {
  (x, y) = @lens.to_canvas(at)
  @tab.color_at(css("canvas"), x, y)
}

pub fn RiverWindow.point_at(self, at: Vec2) {
  (x, y) = @lens.to_canvas(at)
  @tab.point_at(css("canvas"), x, y)
}
