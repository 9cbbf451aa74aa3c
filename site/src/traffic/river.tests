test "a route between two tributaries goes down one and up the other" {
  sites = route(site_named("Fern Hollow"), site_named("Marigold"))
  names = sites.map(site => places[site].name).filter(name => not name.is_empty())
  expect names == ["Fern Hollow", "Mill Lock", "Poppy Landing", "Quarry Lock", "Marigold"]
}

test "every route goes from neighbor to neighbor, and visits no site twice" {
  (from, to) = (docks[each(0..9)], docks[each(0..9)])
  sites = route(from, to)
  expect sites.first() == from and sites.last() == to and Set.of(sites).size == sites.size
  for step in 1..sites.size {
    expect places[max(sites[step - 1], sites[step])].downstream == min(sites[step - 1], sites[step])
  }
}

test "neighbors are about a tow's length apart" {
  for place in places {
    other = places[place.downstream else continue]
    expect 105 * 105 < (place.x - other.x).pow(2) + (place.y - other.y).pow(2) < 160 * 160
  }
}

// The rules of the road and the drawing both count on this.
test "a tow has somewhere to wait on each side of a fork, a lock or a bend" {
  for site in sites_of([:fork]) {
    expect (above(site) + [below(site)]).all(next => places[next].kind is :water | :dock)
  }

  for site in narrows {
    expect above(site) == [site + 1] and below(site) == site - 1
    expect places[site - 1].kind == :water and places[site + 1].kind == :water
  }
}

test "there's a run between any two docks, and between no other sites" {
  for from in 0..=places.size {
    for to in 0..=places.size {
      are_two_docks = docks.has(from) and docks.has(to) and from != to
      expect run_between(from, to) == if are_two_docks { some(route(from, to)) } else { none }
    }
  }
}

// The claims share these three with the code.
test "the docks, the narrows and the open water are told apart" {
  sites = List.filled_by(places.size + 1, site => Size(site))
  expect sites.filter(is_dock) == docks and docks.size == 9
  expect sites.filter(is_narrows) == narrows and narrows.size == 7
  expect sites.filter(is_open_water) == sites_of([:water, :dock])
}
