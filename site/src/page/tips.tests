import test_tabs { BrowserTab, css, role, wait }
import ../looking { open_still_map, run_for, run_until, tolls_in }

with test_tabs

type Pointing = mouse | tab_key

fn sign_of(name: Str) -> Text { css(".sign", showing: name) }

fn tips_in(tab: BrowserTab) -> List<Text> { tab.texts(role(:tooltip)) }

// Sets a paused river running, brings up a tip, and lets a second pass.
fn rest_on(target: Str, pointing: Pointing, tab: BrowserTab) {
  tab.click("1×")
  match pointing {
    :mouse => tab.hover(target)
    :tab_key => {
      tab.focus(target)
      for key in ["tab", "shift+tab"] { tab.press(key) }
    }
  }

  wait(1s)
}

// It goes from three seconds after one season begins to three before the next.
fn run_through_season(tab: BrowserTab) {
  tab.click("Pause")
  run_for(tab, 234)
}

test "as a Drought comes or goes, Otter Bend's tip changes with its offer or goes" {
  set_time_limit(1920s)
  pointing = each(Pointing.mouse, Pointing.tab_key)
  tab = open_still_map(1280, 800)
  for _ in 0..2 { tab.click("Enlarge Otter Bend") }
  enlargement = "Enlarge it to take 5×6 barges, for 50 tolls"
  dredging = "Dredge it to take 5×3 barges for the rest of this Drought, for 100 tolls"
  run_until(tab, 477)
  for (before, after) in [(enlargement, dredging), (dredging, enlargement)] {
    rest_on(sign_of("Otter Bend"), pointing, tab)
    expect tips_in(tab) == [before]
    wait(5s)
    expect tips_in(tab).filter(tip => tip != after) == []
    if after == dredging { run_through_season(tab) }
  }

  tab.click("Pause")
  rest_on(sign_of("Otter Bend"), pointing, tab)
  expect tips_in(tab) == [enlargement]
}
