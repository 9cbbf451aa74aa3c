// Where the signs stand on the screen, and which of them can be seen or pressed there.
import browser
import page
import shading { Vec2, vec2 }
import ../rules/tow { Site }
import ../scene/course { site_pose }
import ../scene/layout { beside, half_width, quay_distance }
import ../traffic/river { docks, is_dock, narrows, places }
import ./camera

pub fn foot_of(site: Site) -> Vec2 {
  beside(site, 0, if is_dock(site) { quay_distance + 46 } else { half_width(site) + 24 }).at
}

// A sign can't shrink as far as the map does. These would cover a neighbor or their own place, so
// they stand elsewhere.
table moved_foot(name: Str, is_distant: Bool) -> Vec2? {
  "Poppy Landing" | false => vec2(1062, 850)
  "Poppy Landing" | true  => vec2(965, 722)
  "Mint Creek"    | true  => vec2(370, 1050)
  "Heron Bend"    | true  => vec2(1615, 560)
  "Otter Bend"    | true  => vec2(145, 755)
  _               | _     => none
}

// Stands its sign on the bank, and hangs it on the side away from the water, as far as the map's
// edges allow.
pub view Signpost(site: Site, children: view()) {
  live is_distant = camera.lens.is_distant()
  live foot = moved_foot(places[site].name, @is_distant) else foot_of(site)

  away = @foot - site_pose(site).at
  shift = away / away.max_abs_component() * 50 - 50
  (x, y) = camera.lens.to_canvas(@foot)
  (left, top, right, bottom) = camera.lens.bounds()

  <div
    class="signpost"
    style.left="{x}px"
    style.top="{y}px"
    style.translate="clamp({left - x}px, {F64(shift.x)}%, {right - x}px - 100%) clamp({top - y}px, {F64(shift.y)}%, {bottom - y}px - 100%)"
  >
    children()
  </div>
}

// A sign keeps its size as the map shrinks, so it may reach over another dock, or another sign.
pub fn dock_sign_under(event: PointerEvent) -> Site? {
  docks.last_where(dock => {
    sign = page.rect("#dock-{dock}") else return false
    0.0 <= event.client_x - sign.x <= sign.width and 0.0 <= event.client_y - sign.y <= sign.height
  })
}

// These lie over the docks' signs. The browser's own aim is kinder to a finger that just misses.
pub fn narrows_sign_under(event: PointerEvent) -> Site? {
  target = try browser.event_of(event.handle)?.target?.as<Element>()
  narrows.first_where(site => target.closest("#narrows-{site}") is not none)
}

// This asks the browser what's on the screen, since a price may be left out of a small sign, be off
// the map's edge, or lie under something else.
pub fn shows_price(site: Site) -> Bool {
  price = page.rect("#price-{site}") else return false
  for x in [price.x + 1.0, price.x + price.width - 1.0] {
    for y in [price.y + 1.0, price.y + price.height - 1.0] {
      if document.element_from_point(x, y)?.closest("#narrows-{site}") is none { return false }
    }
  }

  true
}
