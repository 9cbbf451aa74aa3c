// Where on the map each barge belongs.
import ../rules/raft { slot }
import ../rules/tow { Barge, Site, Tow }
import ../traffic/boat { Boat }
import ../traffic/traffic { Traffic }
import ./formation { Piece, pieces }
import ./layout { mooring }
import ./pose { Pose }

pub data Berth { barge: Barge, pose: Pose, moored_at: Site? = none }

pub fn berths(traffic: Traffic) -> List<Berth> {
  var all = List<Berth>()
  for dock, fleet in traffic.ledger.fleets { all += fleet_berths(dock, fleet) }
  for index in 0..traffic.boats.size { all += raft_berths(traffic, index) }

  all
}

fn fleet_berths(dock: Site, fleet: [Barge]) -> List<Berth> {
  var tier_sizes = Map<Site, Int>()
  fleet.map(barge => {
    rank = tier_sizes.get(barge.dock) else 0
    tier_sizes[barge.dock] = rank + 1
    Berth { barge, pose: mooring(dock, barge.dock, rank), moored_at: dock }
  })
}

pub fn raft_berths(traffic: Traffic, index: Size) -> List<Berth> {
  tow_berths(traffic.ledger.tows[index], traffic.boats[index])
}

fn tow_berths(tow: Tow, boat: Boat) -> List<Berth> {
  var all = List<Berth>()
  for piece in pieces(tow, boat) {
    for position, lashed in tow.raft {
      place = slot(position)
      if piece.block.has(place) {
        all.push(Berth { barge: lashed.barge, pose: piece.slot_pose(place) })
      }
    }
  }

  all
}
