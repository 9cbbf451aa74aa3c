// The barges as they're seen. Each comes out of a shed, glides from berth to berth, and at last
// slips into the shed at its own dock.
import ../rules/tally { tally }
import ../rules/tow { Barge, Site }
import ../traffic/river { places }
import ../traffic/traffic { Traffic }
import ./berths { Berth, berths, is_on_map }
import ./glide { Glide }
import ./layout { shed_berth, shed_door, tier_mouth }
import ./pose { Pose }

// A barge that changes hands first spends a moment heading for the aisle, to clear the moorings.
const detour_seconds: F32 = 0.55
const unloading_seconds: F32 = 2

// `age` is the time since the barge last changed hands.
pub data Floating { glide: Glide, moored_at: Site?, detour: Pose, age: F32 }

pub type Flotilla { pub readonly barges: Map<Barge, Floating> }
  claim every barge, floating in @barges { is_on_map(barge, floating.moored_at) }

pub fn Flotilla.new(traffic: Traffic) -> Flotilla {
  Flotilla {
    barges: Map.of(berths(traffic), berth => (berth.barge, at_rest(berth.pose, berth.moored_at))),
  }
}

fn at_rest(pose: Pose, moored_at: Site?) -> Floating {
  Floating { glide: Glide(pose), moored_at, detour: pose, age: detour_seconds }
}

pub fn Flotilla.follow(edit self, traffic: Traffic, seconds: F32) {
  claim never panics except [tally]

  for berth in berths(traffic) {
    if not @barges.has(berth.barge) { @barges[berth.barge] = launched(berth) }
    if edit @barges.get(berth.barge) is some(floating) { floating.go_to(berth, seconds) }
  }

  for barge, edit floating in @barges {
    if not traffic.ledger.afloat.has(barge) { floating.go_to_shed(barge.dock, seconds) }
  }

  @barges.retain(
    (barge, floating) => floating.moored_at != barge.dock or floating.age < unloading_seconds
  )
}

// A barge may be picked up in the very frame that it's launched, and then it starts in its raft.
fn launched(berth: Berth) -> Floating {
  claim never panics

  at_rest(berth.moored_at.map(dock => shed_berth(dock)) else berth.pose, none)
}

fn Floating.go_to(edit self, berth: Berth, seconds: F32) {
  proved require is_on_map(berth.barge, @moored_at)
  claim never panics

  if berth.moored_at != @moored_at and (berth.moored_at else @moored_at) is some(dock) {
    (@moored_at, @detour, @age) = (berth.moored_at, tier_mouth(dock, berth.barge.dock), 0)
  }

  @drift(berth.pose, seconds)
}

fn Floating.go_to_shed(edit self, dock: Site, seconds: F32) {
  proved require dock < places.size
  claim never panics

  if @moored_at != dock { (@moored_at, @detour, @age) = (dock, shed_door(dock), 0) }
  @drift(shed_berth(dock), seconds)
}

fn Floating.drift(edit self, goal: Pose, seconds: F32) {
  @age += seconds
  @glide.chase_either_way(if @age < detour_seconds { @detour } else { goal }, seconds)
}
