// Where a tow's raft lies on the map, whole or in sections, and where its towboat is.
import shading { Vec2, clamp, direction, mix, sign, smoothstep, vec2 }
import ../rules/raft { Block, RaftSize, Slot, Span, outline, slot }
import ../rules/sections { Gauge }
import ../rules/tow { Tow }
import ../traffic/boat { Boat, Crossing, tying_up_ticks }
import ../traffic/river { is_sound, places }
import ./course { route_pose }
import ./layout { anchorage, barge_length, barge_width, boat_length, channel_offset, lane_offset }
import ./pose { Pose }

// This is about how far a lock or a bend is from the sites on either side.
const approach_length: F32 = 135

// A whole raft or one section, and where its middle is.
pub data Piece { block: Block, pose: Pose }

// The towboat is behind the last piece.
pub fn pieces(tow: Tow, boat: Boat) -> List<Piece> {
  proved require is_sound(tow.route)
  claim never panics
  claim result.size == (if boat.phase is :crossing(under_way) { under_way.turn_count() } else { 1 })

  whole = outline(tow.raft.size)
  progress = F32(boat.progress(places[tow.site()].kind))
  :crossing(crossing) = boat.phase else {
    along = F32(tow.at) + (if boat.phase == :sailing { progress - 1 } else { 0 })
    return [Piece { block: whole, pose: raft_pose(tow, along) }]
  }

  sections: List<Block> = if crossing.sections.is_empty() { [whole] } else { crossing.sections }
  List.filled_by(sections.size, turn => {
    offset = middle(sections[turn]) - middle(whole)
    pose = if turn == crossing.turn {
      section_pose(tow, crossing, passage(crossing, progress, sections[turn], offset))
    } else {
      step = if turn < crossing.turn { tow.at + 1 } else { tow.at - 1 }
      raft_pose(tow, F32(step)).moved(offset.x, offset.y)
    }

    Piece { block: sections[turn], pose }
  })
}

// Tows keep to the right, with the raft and its boat centered on a site.
fn raft_pose(tow: Tow, along: F32) -> Pose {
  proved require is_sound(tow.route)

  course_pose(tow, along).moved(boat_length / 2, lane_offset)
}

// Where the river curves to the right, a raft's ends would swing out over midstream, so it keeps
// farther to the right, as far as the banks and quays allow.
fn course_pose(tow: Tow, along: F32) -> Pose {
  proved require is_sound(tow.route)

  pose = route_pose(tow.route, along)
  swings = [-0.25, 0.38].map(end => pose.offset_of(route_pose(tow.route, along + F32(end)).at).y)
  site = tow.route[along.round().to_int_clamped(0, tow.route.size - 1)]
  leeway: F32 = if places[site].kind == :bend { 7 } else { 4.3 }
  pose.moved(0, clamp(max(swings[0], swings[1]), 0, leeway))
}

// A section's middle steers by these marks, which are distances ahead of the middle of the narrows.
// They suit a section of three rows, which reaches 20 ahead and astern, or 37 astern with the
// towboat. They were tuned against the hulls in narrows.tests and berths.tests.
//
// Its stern has about drawn level with the bow of the longest raft, at -86, so it can sidle.
const clear_of_raft: F32 = -69

// Its bow is a little short of a lock's walls, which run from -33 to 33.
const short_of_walls: F32 = -61

// Its stern is 10 past those walls, which leaves room for a tug.
const clear_of_walls: F32 = 63

// Its bow has come to that of a full tow that's waiting in the other lane, at 86.
const at_waiting_tow: F32 = 67

// The towboat's stern is some 10 past the walls too.
const boat_clear_of_walls: F32 = 81

// Its bow is just short of the stern of the longest raft that can be rebuilt there, at 103.
const short_of_raft: F32 = 82

// How far the section whose turn it is lies ahead of the narrows, and to the right. It pulls clear
// of its raft, sidles into the channel, and does the reverse on the far side.
fn passage(crossing: Crossing, progress: F32, section: Block, offset: Vec2) -> Vec2 {
  channel = channel_offset(crossing.gauge)
  home = offset + vec2(boat_length / 2, lane_offset)
  (start, end) = (home - vec2(approach_length, 0), home + vec2(approach_length, 0))
  inside = vec2(boat_length / 2, channel)

  // It stops at the channel's mouth, so that what glides after it is lined up before it goes in.
  mouth = vec2(short_of_walls, channel)
  way_in = [start, vec2(clear_of_raft, home.y), mouth, mouth, inside]

  // Until the boat behind it is out too, it sidles only far enough to pass a tow that's waiting.
  passing = max(channel, F32(section.columns.size()) * barge_width / 2 - 5)
  way_out = [
    inside,
    vec2(clear_of_walls, channel),
    vec2(at_waiting_tow, passing),
    vec2(boat_clear_of_walls, passing),
    vec2(short_of_raft, home.y),
    end,
  ]

  match crossing.stage {
    :readying => start
    :entering => partway(way_in, progress, shortest_leg: if crossing.is_cut() { 25 } else { 0 })
    :lifting => inside
    :leaving => partway(way_out, progress, shortest_leg: if channel == 0 { 25 } else { 0 })
  }
}

// Near the narrows a section follows the river's curve. Alongside its raft it goes straight, or it
// would scrape its neighbors. A raft that's in one piece has none.
fn section_pose(tow: Tow, crossing: Crossing, place: Vec2) -> Pose {
  proved require is_sound(tow.route)

  curved = route_pose(tow.route, F32(tow.at) + place.x / approach_length).moved(0, place.y)
  if not crossing.is_cut() { return curved }
  side = sign(place.x)
  straight = course_pose(tow, F32(tow.at) + side).moved(place.x - side * approach_length, place.y)
  curved.mix(straight, smoothstep(60, 72, (place.x - 1).abs()))
}

// The point that's this share of the way along a path, where going sideways is three times as slow.
fn partway(path: [Vec2], share: F32, shortest_leg: F32 = 0) -> Vec2 {
  legs = List.filled_by(
    path.size - 1,
    index => max(((path[index + 1] - path[index]) * vec2(1, 3)).length(), shortest_leg),
  )
  var left = legs.sum() * share
  for index, leg in legs {
    if left < leg { return path[index].mix(path[index + 1], left / leg) }
    left -= leg
  }

  path[path.size - 1]
}

// How far a block's middle is ahead of the spiral's corner, and to the right of it.
fn middle(block: Block) -> Vec2 {
  vec2(-halfway(block.rows) * barge_length, halfway(block.columns) * barge_width)
}

fn halfway(span: Span) -> F32 { F32(span.from + span.to) / 2 }

pub fn Piece.slot_pose(self, place: Slot) -> Pose {
  center = vec2(-(F32(place.row) + 0.5) * barge_length, (F32(place.column) + 0.5) * barge_width)
  offset = center - middle(@block)
  @pose.moved(offset.x, offset.y)
}

// Where a boat of this length pushes a piece of a raft: on its center line, behind the last barge
// of its middle column or two.
pub fn Piece.pushing_pose(self, raft_size: RaftSize, length: F32) -> Pose {
  slots = List.filled_by(raft_size, position => slot(position)).filter(place => @block.has(place))
  hindmost = slots.min_by(
    place => ((2 * place.column + 1 - @block.columns.from - @block.columns.to).abs(), -place.row)
  ) else return @pose.moved(-length, 0)
  @pose.moved(@pose.offset_of(@slot_pose(hindmost).at).x - (barge_length + length) / 2, 0)
}

pub fn boat_pose(tow: Tow, boat: Boat) -> Pose {
  proved require is_sound(tow.route)
  claim never panics

  is_tying_up = boat.phase == :working and tow.at == 0 and boat.ticks < tying_up_ticks
  if boat.phase is :turning | :anchored or is_tying_up { return turning_pose(tow, boat) }
  all = pieces(tow, boat)
  all[all.size - 1].pushing_pose(tow.raft.size, boat_length)
}

// A boat swings round in the lane that it came by, and sidles to its anchorage. From there it
// sidles into the other lane, so it never passes over the boats that are anchored in line with it.
fn turning_pose(tow: Tow, boat: Boat) -> Pose {
  proved require is_sound(tow.route)

  dock = route_pose(tow.route, 0)
  anchor = dock.offset_of(anchorage(tow.site(), boat.anchorage))
  if boat.phase == :working { return dock.moved(anchor.x, lane_offset) }
  progress = F32(boat.progress(:dock))
  if progress >= 0.75 { return dock.moved(anchor.x, anchor.y) }
  swung = smoothstep(0, 0.4, progress)
  pose = dock.moved(mix(boat_length / 2, anchor.x, swung), -lane_offset)
  Pose { ..pose, facing: pose.facing.rotate(direction((1 - swung) * 3.14159)) }
}
