// Finding the page's signs, and reading what they and the bars say.
import test_tabs { BoundingBox, BrowserTab, css }
import ../traffic/river { is_dock, site_named }

// ## Signs

fn sign_selector(name: Str) -> Text {
  site = site_named(name)
  if is_dock(site) { "#dock-{site}" } else { "#narrows-{site}" }
}

// The sign of a dock, a lock or a bend, whether or not it's a button.
pub fn sign_of(name: Str) -> Text { css(sign_selector(name), showing: name) }

pub fn price_on(name: Str) -> Text { css("{sign_selector(name)} .price") }

// The lines below the place's name.
pub fn lines_on(name: Str, tab: BrowserTab) -> List<Text> {
  tab.texts(css("{sign_selector(name)} small"))
}

// A lock's or a bend's size and price, such as "2×3 ▲ 20".
pub fn offer_on(name: Str, tab: BrowserTab) -> Text { lines_on(name, tab)[0] }

pub fn chosen_in(tab: BrowserTab) -> List<Text> {
  tab.texts(css(".sign[aria-pressed='true'] strong"))
}

// ## The bars

fn figure_in(tab: BrowserTab, index: Int) -> Int? {
  tab.texts(css(".figures dd"))[index].replace(",", "").to_int()
}

pub fn delivered_in(tab: BrowserTab) -> Int? { figure_in(tab, 2) }

pub fn tolls_in(tab: BrowserTab) -> Int? { figure_in(tab, 3) }

pub fn boats_in(tab: BrowserTab) -> Int { tab.count(css(".boats button")) }

pub fn followed_in(tab: BrowserTab) -> List<Text> { tab.texts(css(".boats [aria-pressed='true']")) }

pub fn messages_in(tab: BrowserTab) -> List<Text> { tab.texts(css(".toast > span")) }

// ## Layout

pub fn is_within(box: BoundingBox, frame: BoundingBox) -> Bool {
  (frame.x <= box.x and box.x + box.width <= frame.x + frame.width)
    and (frame.y <= box.y and box.y + box.height <= frame.y + frame.height)
}
