// The world that the page shows, how fast it runs, and the watcher's orders to it.
import widgets/toasts
import ../rules/tow { Site }
import ../traffic/calendar { Calendar }
import ../traffic/company { Refusal, least_crop }
import ../traffic/market { market_prize, market_size }
import ../traffic/river { places }
import ../world { World }
import ./message { Message }

pub table Pace | label: Str | rate: F64 {
  paused       | "Pause"    | 0.0
  normal       | "1×"       | 1.0
  fast         | "3×"       | 3.0
}

pub var world = World()
pub var pace = Pace.normal

const message_time = 5s

// Only the latest message is kept, so none can come back. The count marks one that's said again.
var latest: Message? = none
var said_count = 0
var said_at = Clock.monotonic()
live words = @latest?.words(@world.company)
pub live is_counting_down = @latest is some(:too_dear(_))

fn say(take message: Message) {
  (@latest, @said_at) = (message, Clock.monotonic())
  @said_count += 1
}

// A toast that has a button goes when its task is stopped, which is the only way to take one down.
// This button is blank, and the style sheet hides it.
task show_latest {
  restart on @words, @said_count

  left = message_time - (Clock.monotonic() - @said_at)
  if @words is some(text) and left > 0s {
    kind: toasts.Kind = if @latest is some(:success(_)) { :success } else { :info }
    _ = await toasts.show_with_button(text, "", kind: kind, duration: left)
  }

  @latest = none
}

pub fn advance(seconds: F64) {
  (season, filled) = (@world.company.calendar.season(), @world.company.markets.filled())
  @world.advance(seconds, rate: @pace.rate)
  calendar = @world.company.calendar
  if @world.company.markets.filled() > filled {
    market = places[calendar.market()].name
    say(:success("The market at {market} is filled, and pays {market_prize} tolls."))
  }

  if calendar.season() != season { say(:plain(announce(calendar))) }
}

fn announce(calendar: Calendar) -> Text {
  market = places[calendar.market()].name
  match calendar.season() {
    :spring => "Spring: locks and bends have their built size. The market is {market}."
    :harvest => "Harvest: deliver {market_size} barges to {market} to earn {market_prize} tolls."
    :drought => "Drought: locks and bends take no more than 3×3 until they're dredged."
  }
}

pub fn set_pace(chosen: Pace) { @pace = chosen }

pub fn draw_run(from: Site, to: Site) {
  name = @world.company.draw_run(from, to) catch refusal {
    say(explain(refusal))
    return
  }

  say(:success("{name} now runs between {places[from].name} and {places[to].name}."))
}

pub fn retire(name: Str) { @world.company.retire(name) }

pub fn enlarge(site: Site) {
  @world.company.enlarge(site) catch refusal {
    say(explain(refusal))
    return
  }

  if @world.company.traffic.works.is_held(site) { say(:held(site)) }
}

pub fn dredge(site: Site) {
  @world.company.dredge(site) catch refusal { say(explain(refusal)) }
}

pub fn undo() {
  purchase = @world.company.undo() catch refusal {
    say(explain(refusal))
    return
  }

  say(:undone(purchase))
}

pub fn buy_bumper_crop() {
  @world.company.buy_bumper_crop() catch refusal { say(explain(refusal)) }
}

fn explain(refusal: Refusal) -> Message {
  text = match refusal {
    :no_boat_left => "Every towboat is at work. Retire one to free it for a new run."
    :not_two_docks => "A run goes between two docks."
    :full_size => "That's as large as it can be."
    :not_held => "That doesn't need dredging."
    :nothing_to_undo => "There's nothing to undo."
    :crop_still_loading => "The last crop is still loading."
    :short_of_room(count) => "A crop needs {least_crop} free moorings, and the docks have {count}."
    :short_of_tolls(count) => return :too_dear(@world.company.tolls() + count)
  }

  :plain(text)
}
