// Every message that the page has for the watcher, and which is the latest. The words are
// worked out from the company as it is now, so a size or a price in them can't be out of date.
import ../company/calendar { Calendar }
import ../company/company { Company, Purchase, Refusal, least_crop }
import ../company/market { market_prize, market_size }
import ../rules/tow { Site }
import ../traffic/river { places }
import ../traffic/works { held_gauge }

pub type Message =
  | new_season(Calendar)
  | market_filled(Site)
  | new_run(boat: Text, from: Site, to: Site)
  | enlarged_but_held(Site)
  | undone(Purchase)
  | refused(Refusal)

// The time tells a message that's said again from the first one.
pub data Said { message: Message, at: MonotonicTime }

// Only the latest is kept, so none can come back. toast.stet shows it.
pub var latest: Said? = none

pub fn say(take message: Message) { @latest = Said { message, at: Clock.monotonic() } }

pub fn forget() { @latest = none }

pub fn Message.is_good_news(self) -> Bool { self is :market_filled(_) | :new_run(_, _, _) }

// This is none if the message is no longer true.
pub fn Message.words(self, company: Company) -> Text? {
  match self {
    :new_season(calendar) => announce(calendar)
    :market_filled(dock) =>
      "The market at {places[dock].name} is filled, and pays {market_prize} tolls."
    :new_run(boat, from, to) => "{boat} now runs between {places[from].name} and {places[to].name}."
    :enlarged_but_held(site) if company.traffic.works.is_held(site) => {
      (name, size) = (places[site].name, held_gauge.label())
      "{name} is enlarged, but the Drought holds it to {size} until it's dredged."
    }
    :undone(purchase) if company.undoable?.site != purchase.site => {
      work = if purchase.work == :dredging { "dredging" } else { "enlargement" }
      "{places[purchase.site].name}'s {work} is undone, and {purchase.paid} tolls are back."
    }
    :enlarged_but_held(_) | :undone(_) => none
    :refused(refusal) => explain(refusal, company.tolls())
  }
}

fn announce(calendar: Calendar) -> Text {
  market = places[calendar.market()].name
  match calendar.season() {
    :spring => "Spring: locks and bends have their built size. The market is {market}."
    :harvest => "Harvest: deliver {market_size} barges to {market} to earn {market_prize} tolls."
    :drought =>
      "Drought: locks and bends take no more than {held_gauge.label()} until they're dredged."
  }
}

fn explain(refusal: Refusal, tolls: Int) -> Text? {
  match refusal {
    :no_boat_left => "Every towboat is at work. Retire one to free it for a new run."
    :not_two_docks => "A run goes between two docks."
    :full_size => "That's as large as it can be."
    :not_held => "That doesn't need dredging."
    :nothing_to_undo => "There's nothing to undo."
    :crop_still_loading => "The last crop is still loading."
    :short_of_room(count) => "A crop needs {least_crop} free moorings, and the docks have {count}."
    :too_dear(price) if price > tolls =>
      "You need {(price - tolls).with_noun("more toll", "more tolls")}. Each delivery earns one."
    :too_dear(_) => none
  }
}
