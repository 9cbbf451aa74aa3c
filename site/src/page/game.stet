// The world that the page shows, how fast it runs, and the watcher's orders to it.
import widgets/toasts
import ../rules/tow { Site }
import ../traffic/calendar { Calendar }
import ../traffic/company { Refusal, least_crop }
import ../traffic/market { market_prize, market_size }
import ../traffic/river { places }
import ../world { World }

pub table Pace | label: Str | rate: F64 {
  paused       | "Pause"    | 0.0
  normal       | "1×"       | 1.0
  fast         | "3×"       | 3.0
}

pub var world = World()
pub var pace = Pace.normal

pub fn advance(seconds: F64) {
  (season, filled) = (@world.company.calendar.season(), @world.company.markets.filled())
  @world.advance(seconds, rate: @pace.rate)
  calendar = @world.company.calendar
  if @world.company.markets.filled() > filled {
    market = places[calendar.market()].name
    toasts.show("The market at {market} is filled, and pays {market_prize} tolls.", kind: :success)
  }

  if calendar.season() != season { toasts.show(announce(calendar)) }
}

fn announce(calendar: Calendar) -> Text {
  market = places[calendar.market()].name
  match calendar.season() {
    :spring => "Spring: locks and bends have their built size. The market is {market}."
    :harvest => "Harvest: deliver {market_size} barges to {market} to earn {market_prize} tolls."
    :drought => "Drought: locks and bends take no more than 3×3 until they're dredged."
  }
}

pub fn set_pace(chosen: Pace) { @pace = chosen }

pub fn draw_run(from: Site, to: Site) {
  name = @world.company.draw_run(from, to) catch refusal {
    toasts.show(explain(refusal))
    return
  }

  toasts.show("{name} now runs between {places[from].name} and {places[to].name}.", kind: :success)
}

pub fn retire(name: Str) { @world.company.retire(name) }

pub fn enlarge(site: Site) {
  @world.company.enlarge(site) catch refusal {
    toasts.show(explain(refusal))
    return
  }

  if @world.company.traffic.works.is_held(site) {
    toasts.show(
      "{places[site].name} is enlarged, but the Drought holds it to 3×3 until it's dredged."
    )
  }
}

pub fn dredge(site: Site) {
  @world.company.dredge(site) catch refusal { toasts.show(explain(refusal)) }
}

// Its message replaces any that said the place was enlarged.
pub fn undo() {
  purchase = @world.company.undo() catch refusal {
    toasts.show(explain(refusal))
    return
  }

  work = if purchase.work == :dredging { "dredging" } else { "enlargement" }
  toasts.show(
    "{places[purchase.site].name}'s {work} is undone, and {purchase.paid} tolls are back."
  )
}

pub fn buy_bumper_crop() {
  @world.company.buy_bumper_crop() catch refusal { toasts.show(explain(refusal)) }
}

fn explain(refusal: Refusal) -> Text {
  match refusal {
    :no_boat_left => "Every towboat is at work. Retire one to free it for a new run."
    :not_two_docks => "A run goes between two docks."
    :full_size => "That's as large as it can be."
    :not_held => "That doesn't need dredging."
    :nothing_to_undo => "There's nothing to undo."
    :crop_still_loading => "The last crop is still loading."
    :short_of_room(count) => "A crop needs {least_crop} free moorings, and the docks have {count}."
    :short_of_tolls(count) =>
      "You need {count.with_noun("more toll", "more tolls")}. Each delivery earns one."
  }
}
