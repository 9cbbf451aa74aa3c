// The world that the page shows, how fast it runs, and the watcher's orders to it.
import ../rules/tow { Site }
import ../world { World }
import ./message { say }

pub table Pace | label: Str | rate: F64 {
  paused       | "Pause"    | 0.0
  normal       | "1×"       | 1.0
  fast         | "3×"       | 3.0
}

pub var world = World()
pub var pace = Pace.normal

pub fn advance(seconds: F64) {
  (season, filled) = (@world.company.calendar.season(), @world.company.markets.filled())
  @world.advance(seconds, rate: @pace.rate)
  calendar = @world.company.calendar
  if @world.company.markets.filled() > filled { say(:market_filled(calendar.market())) }
  if calendar.season() != season { say(:new_season(calendar)) }
}

pub fn set_pace(chosen: Pace) { @pace = chosen }

pub fn draw_run(from: Site, to: Site) {
  name = @world.company.draw_run(from, to) catch refusal {
    say(:refused(refusal))
    return
  }

  say(:new_run(name, from, to))
}

pub fn retire(name: Str) { @world.company.retire(name) }

pub fn enlarge(site: Site) {
  @world.company.enlarge(site) catch refusal {
    say(:refused(refusal))
    return
  }

  if @world.company.traffic.works.is_held(site) { say(:enlarged_but_held(site)) }
}

pub fn dredge(site: Site) {
  @world.company.dredge(site) catch refusal { say(:refused(refusal)) }
}

pub fn undo() {
  purchase = @world.company.undo() catch refusal {
    say(:refused(refusal))
    return
  }

  say(:undone(purchase))
}

pub fn buy_bumper_crop() {
  @world.company.buy_bumper_crop() catch refusal { say(:refused(refusal)) }
}
