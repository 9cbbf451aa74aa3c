// Where on the map each barge belongs.
import ../rules/tow { Barge, Site }
import ../traffic/traffic { Traffic }
import ./layout { mooring }
import ./pose { Pose }

pub data Berth { barge: Barge, pose: Pose }

pub fn berths(traffic: Traffic) -> List<Berth> {
  var all = List<Berth>()
  for dock, fleet in traffic.ledger.fleets { all += fleet_berths(dock, fleet) }

  all
}

fn fleet_berths(dock: Site, fleet: [Barge]) -> List<Berth> {
  var tier_sizes = Map<Site, Int>()
  fleet.map(barge => {
    rank = tier_sizes.get(barge.dock) else 0
    tier_sizes[barge.dock] = rank + 1
    Berth { barge, pose: mooring(dock, barge.dock, rank) }
  })
}
