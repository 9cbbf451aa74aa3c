// Traffic that's set up by hand, for any module's tests. Only Traffic's own files can do this.

pub fn built_to(gauge: Gauge, site: Site) -> Traffic {
  var traffic = Traffic(1)
  while traffic.works.built[site] != gauge { traffic.enlarge(site) }

  traffic
}

// Puts a raft of 30 on the open water next to a lock or a bend, or on the open water before that.
pub fn add_raft(
  edit traffic: Traffic,
  name: Str,
  site: Site,
  is_upbound: Bool,
  is_behind: Bool = false,
) {
  head = docks.last_where(dock => river.route(0, dock).has(site)) else never
  route = if is_upbound { river.route(0, head) } else { river.route(head, 0) }
  (index, last) = (traffic.boats.size, route.size - 1)
  traffic.ledger.add_tow(route)
  traffic.boats.push(Boat { name, anchorage: index, phase: :waiting, ticks: casting_off_ticks })
  for _ in 0..30 {
    traffic.ledger.launch(route[0], route[last])
    traffic.ledger.pick_up(index, traffic.ledger.fleets[route[0]].size - 1, last)
  }

  next_to = (route.find(site) else never) - 1
  step = if is_behind {
    route[..next_to].find_last_where(river.is_open_water) else never
  } else {
    next_to
  }

  for _ in 0..step { traffic.ledger.advance(index) }
}

// The five purchases that give a place more room, and the size that it's built to beforehand.
pub table Upgrade | built: Gauge | is_dredging: Bool {
  small_to_medium | :small       | false
  medium_to_wide  | :medium      | false
  wide_to_full    | :wide        | false
  dredge_wide     | :wide        | true
  dredge_full     | :full        | true
}

// An empty river, on which `do_work` at this site will make that upgrade.
pub fn before_work(upgrade: Upgrade, site: Site) -> Traffic {
  var traffic = built_to(upgrade.built, site)
  if upgrade.is_dredging { traffic.begin_drought() }
  for _ in 0..3 * boat.ticks_per_second { traffic.tick() }
  traffic
}

pub fn do_work(edit traffic: Traffic, site: Site) -> Work {
  if traffic.works.is_held(site) {
    traffic.dredge(site)
    return :dredging
  }

  from = traffic.works.built[site]
  traffic.enlarge(site)
  :enlargement(from)
}
