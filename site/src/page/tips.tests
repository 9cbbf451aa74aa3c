import test_tabs { BrowserTab, css, role, wait }
import ../testing/driving { open_still_map, run_for, run_until }
import ../testing/reading { sign_of }

with test_tabs

type Pointing = mouse | tab_key

fn tips_in(tab: BrowserTab) -> List<Text> { tab.texts(role(:tooltip)) }

// Sets a paused river running, brings up a tip, and lets a second pass.
fn rest_on(target: Str, pointing: Pointing, tab: BrowserTab) {
  tab.click("1×")
  match pointing {
    :mouse => tab.hover(target)
    :tab_key => {
      tab.focus(target)
      for key in ["tab", "shift+tab"] { tab.press(key) }
    }
  }

  wait(1s)
}

// It goes from three seconds after one season begins to three before the next.
fn run_through_season(tab: BrowserTab) {
  tab.click("Pause")
  run_for(tab, 234)
}

test "as a Drought comes or goes, Otter Bend's tip changes with its offer or goes" {
  set_time_limit(1920s)
  pointing = each(Pointing.mouse, Pointing.tab_key)
  tab = open_still_map(1280, 800)
  for _ in 0..2 { tab.click("Enlarge Otter Bend") }
  enlargement = "Enlarge it to take 5×6 barges, for 50 tolls"
  dredging = "Dredge it to take 5×3 barges for the rest of this Drought, for 100 tolls"
  run_until(tab, 477)
  for (before, after) in [(enlargement, dredging), (dredging, enlargement)] {
    rest_on(sign_of("Otter Bend"), pointing, tab)
    expect tips_in(tab) == [before]
    wait(5s)
    expect tips_in(tab).filter(tip => tip != after) == []
    if after == dredging { run_through_season(tab) }
  }

  tab.click("Pause")
  rest_on(sign_of("Otter Bend"), pointing, tab)
  expect tips_in(tab) == [enlargement]
}

// Nothing is pressed, since that would hide the tip anyway.
fn expect_tip_to_keep_up(owner: Str, tab: BrowserTab) {
  rest_on(owner, :mouse, tab)
  first = tips_in(tab)
  expect first.size == 1
  for _ in 0..20 {
    wait(250ms)
    current = if tab.count(owner) == 1 { tab.attribute(owner, "data-tip") } else { none }
    expect tips_in(tab).all(tip => tip == current)
    if current == first[0] { expect tips_in(tab) == first }
  }
}

// These are the other tips that a season changes. The full-size place has one only in a Drought.
test "a tip shows just what its control has to say now, and stays for as long as that's the same" {
  set_time_limit(1920s)
  (enlargements, in_harvest, in_drought) = each(
    (1, sign_of("Otter Bend"), css(".year .market")),
    (3, css(".year .market"), sign_of("Otter Bend")),
  )
  tab = open_still_map(1280, 800)
  for _ in 0..enlargements { tab.click("Enlarge Otter Bend") }
  run_until(tab, 477)
  expect_tip_to_keep_up(in_harvest, tab)
  run_through_season(tab)
  expect_tip_to_keep_up(in_drought, tab)
  expect tab.is_visible("Spring")
}
