import test_tabs { css }
import ../looking { is_within, open_still_map, tolls_in }

with test_tabs

// ## Prices

test "on a phone, the first tap on a lock's sign shows its price, and the second pays it" {
  set_time_limit(480s)
  tab = open_still_map(390, 800, is_touched: true)
  tab.tap("Enlarge High Lock")
  expect tolls_in(tab) == 230 and tab.is_enabled("Zoom out")
  expect is_within(tab.bounding_box("Enlarge High Lock"), tab.bounding_box(css("canvas")))
  expect tab.has_text("Enlarge High Lock", "2×3 ▲ 20")
  tab.tap("Enlarge High Lock")
  expect tolls_in(tab) == 210 and tab.has_text("Enlarge High Lock", "3×3")
}
