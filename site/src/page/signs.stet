// The signs that stand beside the docks, locks and bends. press.stet says what a press does.
import ../rules/tow { Site }
import ../traffic/river { places }
import ./game
import ./offer { offer_at }
import ./press
import ./signposts { Signpost }
import ./sketch
import ./swatch { MarketStar, Swatch }

pub view DockSign(dock: Site) {
  live waiting = game.world.company.traffic.ledger.fleets[dock].size
  live is_served = game.world.company.traffic.connections.serves(dock)
  live is_market = game.world.company.calendar.open_market() == dock

  <Signpost site={dock}>
    <button
      class="plain sign"
      class.market={@is_market}
      id="dock-{dock}"
      aria-label={places[dock].name}
      aria-pressed={sketch.start == dock}
      on.click={press.click_dock(dock, event)}
    >
      <strong>
        if @is_market { <MarketStar dock={dock}/> } else { <Swatch dock={dock}/> }
        {places[dock].name}
      </strong>
      <small class.unserved={not @is_served}>
        if @is_served { "{@waiting} waiting" } else { "{@waiting} waiting, no run" }
      </small>
    </button>
  </Signpost>
}

pub view NarrowsSign(site: Site) {
  live gauge = game.world.company.traffic.works.allowed(site)
  live is_held = game.world.company.traffic.works.is_held(site)
  live offer = offer_at(game.world.company, site)
  live queue = game.world.company.traffic.queue_at(site)
  live tolls = game.world.company.tolls()

  name = places[site].name

  <Signpost site={site}>
    if @offer is some(offer) {
      // The map hears its presses too. With both pointer handlers, it keeps its own click.
      <button
        class="plain sign"
        class.held={@is_held}
        id="narrows-{site}"
        aria-label="{offer.verb()} {name}"
        data-tip={offer.tip}
        on.keydown={if not event.repeat { press.land_on_offer(offer) }}
        on.pointerdown={press.land_on_offer(offer)}
        on.pointermove={}
        on.click={press.click_offer(site, event)}
      >
        <em>{name}</em>
        <small>
          "{@gauge.label()} "
          <span class="price" class.affordable={offer.cost <= @tolls}>
            "{offer.symbol()} "<span id="price-{site}">{offer.cost}</span>
          </span>
        </small>
        if @queue > 0 {
          <small class="queue">"{@queue.with_noun("tow", "tows")} held up"</small>
        }
      </button>
    } else {
      <p class="sign" id="narrows-{site}">
        <em>{name}</em><small>"{@gauge.label()} each way"</small>
      </p>
    }
  </Signpost>
}
