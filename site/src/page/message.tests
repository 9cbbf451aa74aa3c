import ../traffic/river { site_named }

test "a shortfall is the price less the tolls that there are now" {
  company = Company(1)
  expect Message.refused(:too_dear(250)).words(company)
    == "You need 20 more tolls. Each delivery earns one."
  expect Message.refused(:too_dear(231)).words(company)
    == "You need 1 more toll. Each delivery earns one."
  expect Message.refused(:too_dear(230)).words(company) is none
}

test "a place isn't said to be held outside a Drought" {
  expect Message.enlarged_but_held(site_named("Mill Lock")).words(Company(1)) is none
}
