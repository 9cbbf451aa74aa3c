// Where on the map each barge belongs.
import ../rules/raft { slot }
import ../rules/tally { tally }
import ../rules/tow { Barge, Site, Tow }
import ../traffic/boat { Boat }
import ../traffic/conduct { is_on_course }
import ../traffic/river { is_sound, places }
import ../traffic/traffic { Traffic }
import ./formation { Piece, pieces }
import ./layout { mooring }
import ./pose { Pose }

pub data Berth { barge: Barge, pose: Pose, moored_at: Site? = none }
  where is_on_map(barge, moored_at)

pub fn is_on_map(barge: Barge, moored_at: Site?) -> Bool {
  barge.dock < places.size and (moored_at else 0) < places.size
}

pub fn berths(traffic: Traffic) -> List<Berth> {
  var all = List<Berth>()
  for dock, fleet in traffic.ledger.fleets { all += fleet_berths(dock, fleet) }
  for index in 0..traffic.boats.size { all += raft_berths(traffic, index) }

  all
}

fn fleet_berths(dock: Site, fleet: [Barge]) -> List<Berth> {
  proved require every barge in fleet { is_on_map(barge, dock) }
  claim never panics except [tally]

  var tier_sizes = Map<Site, Int>()
  fleet.map(barge => {
    rank = tier_sizes.get(barge.dock) else 0
    tier_sizes[barge.dock] = tally(rank, 1)
    Berth { barge, pose: mooring(dock, barge.dock, rank), moored_at: dock }
  })
}

pub fn raft_berths(traffic: Traffic, index: Size) -> List<Berth> {
  require index < traffic.boats.size

  tow_berths(traffic.ledger.tows[index], traffic.boats[index])
}

fn tow_berths(tow: Tow, boat: Boat) -> List<Berth> {
  proved require is_on_course(tow)

  var all = List<Berth>()
  for piece in pieces(tow, boat) {
    for position, lashed in tow.raft {
      place = slot(position)
      if piece.block.has(place) {
        all.push(Berth { barge: lashed.barge, pose: piece.slot_pose(place) })
      }
    }
  }

  all
}
