import ../traffic/river { places }

fn at(minutes: Int, ticks: Int = 0) -> Calendar { Calendar { ticks: minutes * 1200 + ticks } }

test "Spring, Harvest and Drought follow each other, each for four minutes" {
  for (minutes, season) in [(0, Season.spring), (4, :harvest), (8, :drought), (12, :spring)] {
    (first, last) = (at(minutes), at(minutes + 4, ticks: -1))
    expect first.season() == season and first.seconds_left() == 240
    expect last.season() == season and last.seconds_left() == 1
  }

  expect at(2).seconds_left() == 120 and at(1200 * 12 + 5).season() == :harvest
}

test "seven docks take turns as the market, each for a whole year" {
  names = [
    "Port Amber", "Mint Creek", "Rosebank", "Marigold", "Fern Hollow", "Heather Falls",
    "Cornflower", "Port Amber", "Mint Creek",
  ]

  for year, name in names {
    expect places[at(year * 12).market()].name == name
    expect places[at(year * 12 + 12, ticks: -1).market()].name == name
  }
}
