fn site(name: Str, location: Str = "") -> Site { Site { name, location } }

test "names are alike by their telling words, however those are punctuated" {
  expect score(site("St. Mary's Hospital"), site("MARYS hospital - east wing")) == 2
  expect score(site("The New Library Building"), site("New Courthouse Building")) == 0
  expect score(site(""), site("")) == 0
}

test "a street address counts, and a town doesn't" {
  expect score(site("RMC", "40 Mill Rd"), site("Tower", "40 Mill Road, Dayton")) == 2
  expect score(site("RMC", "40 Mill Rd"), site("Tower", "42 Mill Rd")) == 0
  expect score(site("RMC", "Dayton, OH"), site("Tower", "Dayton, OH")) == 0
}
