// A bumper crop: buying one, and how it loads.
part of company

// A crop offers a barge to a random tier on each of this many ticks. A full tier gets none. If it
// has then loaded fewer than `least_crop`, it loads the rest as room appears.
const crop_ticks = 30 * ticks_per_second
pub const least_crop = 100
pub const bumper_crop_price = 100

// What's left of the latest crop.
data Crop { ticks_left: Size = 0, barges_owed: Size = 0 }

fn Crop.bumper() -> Crop { Crop { ticks_left: crop_ticks, barges_owed: least_crop } }

fn Crop.is_loading(self) -> Bool { @ticks_left > 0 or @barges_owed > 0 }

pub fn Company.buy_bumper_crop(edit self) fails Refusal {
  claim never panics except [tally]
  claim @leaves_tows_alone(old self) and @leaves_year_alone(old self)
  claim identical(@traffic.works, old @traffic.works) and @undoable == old @undoable
  spec room = moorings_left(old @traffic.ledger)
  spec tolls = (old self).tolls()
  spec is_loading = old @crop.ticks_left > 0 or old @crop.barges_owed > 0
  claim succeeds == (not is_loading and room >= 100 and tolls >= 100)
  claim if is_loading {
    fails :crop_still_loading
  } else if room < 100 {
    fails :short_of_room(count) and count == room
  } else if tolls < 100 {
    fails :too_dear(asked) and asked == 100
  }

  claim if succeeds {
    @tolls() == tolls - 100 and @crop == Crop { ticks_left: 600, barges_owed: 100 }
  } else {
    identical(self, old self)
  }

  if @crop.is_loading() { fail Refusal.crop_still_loading }
  free = free_moorings(@traffic.ledger)
  if free < least_crop { fail Refusal.short_of_room(free) }
  @pay(bumper_crop_price)
  @crop = Crop.bumper()
}

// What a tick does to a crop, while the ledger goes from `was` to `now`. It never owes a barge less
// unless one was loaded. After its 30 seconds, it waits only for room.
spec fn Crop.has_gone_on(self, before: Crop, was: Ledger, now: Ledger) -> Bool {
  0 <= before.barges_owed - @barges_owed <= now.launched - was.launched
    and @ticks_left == max(before.ticks_left - 1, 0)
    and if before.ticks_left == 0 and @barges_owed > 0 {
      @barges_owed < before.barges_owed or moorings_left(now) <= 0
    }
}

fn Crop.load(edit self, edit traffic: Traffic) {
  claim @has_gone_on(old self, old traffic.ledger, traffic.ledger)

  // Each barge that's loaded here counts toward the crop, and after its 30 seconds it loads no more
  // than it owes.
  spec target = old traffic.ledger.launched + old @barges_owed
  claim @barges_owed == max(target - traffic.ledger.launched, 0)
  claim if old @ticks_left == 0 { traffic.ledger.launched <= target }

  // It moves no boat, and delivers nothing.
  claim traffic.has_only_loaded(old traffic)

  launched = traffic.ledger.launched
  if @ticks_left > 0 {
    @ticks_left -= 1
    traffic.load_at_random()
  } else if @barges_owed > 0 {
    traffic.top_up()
  }

  if traffic.ledger.launched > launched and @barges_owed > 0 { @barges_owed -= 1 }
}
