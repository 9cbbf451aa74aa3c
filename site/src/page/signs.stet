// The signs that stand beside the docks, locks and bends.
import browser
import icons { Icon }
import page
import shading { Vec2, vec2 }
import ../rules/sections { Gauge, next_gauge }
import ../rules/tow { Site }
import ../scene/course { site_pose }
import ../scene/layout { beside, half_width, quay_distance }
import ../traffic/company { Company, price }
import ../traffic/river { is_dock, places }
import ../traffic/works { held_gauge }
import ./camera
import ./game
import ./pointer
import ./sketch

pub view DockSign(dock: Site) {
  live waiting = game.world.company.traffic.ledger.fleets[dock].size
  live is_served = game.world.company.traffic.connections.serves(dock)
  live is_market = game.world.company.calendar.open_market() == dock

  <Signpost site={dock}>
    // The map follows the pointer, so the only click to act on here is the keyboard's.
    <button
      class="plain sign"
      class.market={@is_market}
      id="dock-{dock}"
      aria-label={places[dock].name}
      aria-pressed={sketch.start == dock}
      on.click={if event.click_count == 0 { sketch.choose(dock) }}
    >
      <strong>
        if @is_market { <MarketStar dock={dock}/> } else { <Swatch dock={dock}/> }
        {places[dock].name}
      </strong>
      <small class.unserved={not @is_served}>
        if @is_served { "{@waiting} waiting" } else { "{@waiting} waiting, no run" }
      </small>
    </button>
  </Signpost>
}

// What a press on a lock's or a bend's sign buys.
pub data Offer { verb: Text, symbol: Text, cost: Int, tip: Text }

pub fn offer_at(company: Company, site: Site) -> Offer? {
  works = company.traffic.works
  built = works.built[site]
  if works.is_held(site) {
    cost = company.dredging_price()
    tip = "Dredge it to take {size_of(built)} barges for the rest of this Drought, for {cost} tolls"
    return Offer { verb: "Dredge", symbol: "Dredge", cost, tip }
  }

  cost = try price(built)
  var tip = "Enlarge it to take {size_of(next_gauge(built))} barges, for {cost} tolls"
  if works.would_hold(site, next_gauge(built)) {
    tip.add(". The Drought will hold it to {size_of(held_gauge)} unless you dredge it too.")
  }

  Offer { verb: "Enlarge", symbol: "▲", cost, tip }
}

pub view NarrowsSign(site: Site) {
  live gauge = game.world.company.traffic.works.gauge(site)
  live is_held = game.world.company.traffic.works.is_held(site)
  live offer = offer_at(game.world.company, site)
  live queue = game.world.company.traffic.queue_at(site)
  live tolls = game.world.company.tolls()

  // What was on offer as a pointer or a key went down. The click may come only as that's let go.
  var pressed_offer: Offer? = none

  fn click(event: PointerEvent) {
    has_changed = @pressed_offer.take() is some(pressed) and pressed != @offer
    if not has_changed and (event.click_count == 0 or pointer.was_tap_on(site)) { press(site) }
  }

  name = places[site].name

  <Signpost site={site}>
    if @offer is some(offer) {
      // The map hears its presses too. With both pointer handlers, it keeps its own click.
      <button
        class="plain sign"
        class.held={@is_held}
        id="narrows-{site}"
        aria-label="{offer.verb} {name}"
        data-tip={offer.tip}
        on.keydown={if not event.repeat { @pressed_offer = offer }}
        on.pointerdown={@pressed_offer = offer}
        on.pointermove={}
        on.click={click(event)}
      >
        <em>{name}</em>
        <small>
          "{size_of(@gauge)} "
          <span class="price" class.affordable={offer.cost <= @tolls}>
            "{offer.symbol} "<span id="price-{site}">{offer.cost}</span>
          </span>
        </small>
        if @queue > 0 {
          <small class="queue">"{@queue.with_noun("tow", "tows")} held up"</small>
        }
      </button>
    } else {
      <p class="sign" id="narrows-{site}">
        <em>{name}</em><small>"{size_of(@gauge)} each way"</small>
      </p>
    }
  </Signpost>
}

fn press(site: Site) {
  if not shows_price(site) {
    camera.close_in(foot_of(site))
  } else if game.world.company.traffic.works.is_held(site) {
    game.dredge(site)
  } else {
    game.enlarge(site)
  }
}

// This asks the browser what's on the screen, since a price may be left out of a small sign, be off
// the map's edge, or lie under something else.
pub fn shows_price(site: Site) -> Bool {
  price = page.rect("#price-{site}") else return false
  for x in [price.x + 1.0, price.x + price.width - 1.0] {
    for y in [price.y + 1.0, price.y + price.height - 1.0] {
      if document.element_from_point(x, y)?.closest("#narrows-{site}") is none { return false }
    }
  }

  true
}

fn size_of(gauge: Gauge) -> Text { "{gauge.width}×{gauge.length}" }

pub view Swatch(dock: Site) {
  color = places[dock].color

  <span
    class="swatch"
    style.background-color="rgb({color >> 16} {(color >> 8) & 255} {color & 255})"
  ></span>
}

// It takes the same room as a swatch, so no sign grows when its dock is the market.
pub view MarketStar(dock: Site) {
  color = places[dock].color

  <span class="swatch star" style.color="rgb({color >> 16} {(color >> 8) & 255} {color & 255})">
    <Icon name={icons.star}/>
  </span>
}

fn foot_of(site: Site) -> Vec2 {
  beside(site, 0, if is_dock(site) { quay_distance + 46 } else { half_width(site) + 24 }).at
}

// A sign can't shrink as far as the map does. These would cover a neighbor or their own place, so
// they stand elsewhere.
table moved_foot(name: Str, is_distant: Bool) -> Vec2? {
  "Poppy Landing" | false => vec2(1062, 850)
  "Poppy Landing" | true  => vec2(965, 722)
  "Mint Creek"    | true  => vec2(370, 1050)
  "Heron Bend"    | true  => vec2(1615, 560)
  "Otter Bend"    | true  => vec2(145, 755)
  _               | _     => none
}

// Stands its sign on the bank, and hangs it on the side away from the water, as far as the map's
// edges allow.
view Signpost(site: Site, children: view()) {
  live is_distant = camera.lens.is_distant()
  live foot = moved_foot(places[site].name, @is_distant) else foot_of(site)

  away = @foot - site_pose(site).at
  shift = away / away.max_abs_component() * 50 - 50
  (x, y) = camera.lens.to_canvas(@foot)
  (left, top, right, bottom) = camera.lens.bounds()

  <div
    class="signpost"
    style.left="{x}px"
    style.top="{y}px"
    style.translate="clamp({left - x}px, {F64(shift.x)}%, {right - x}px - 100%) clamp({top - y}px, {F64(shift.y)}%, {bottom - y}px - 100%)"
  >
    children()
  </div>
}
