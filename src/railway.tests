fn drops(train: Train, count: Size) -> List<(Town, Size)> {
  train.scatter(:squid, count, 1).map(spill => (spill.town, spill.count))
}

expect drops(:coast_local, 8) == [(:napping, 2), (:saltpan, 3), (:port, 3)]
expect drops(:express, 1) == [(:terminus, 1)]
expect drops(:express, 0) == []
expect Train.freight.squashes(:egg, 20) == 18 and Train.express.squashes(:durian, 20) == 2

test "a train keeps to one branch, and never turns back" {
  stops = each(Train.all).stops()
  expect stops.map(town => Int(town)).is_sorted()
  expect not (stops.any(town => town.branch == :hill) and stops.any(town => town.branch == :coast))
}

test "every town can be hit" {
  town = each(Town.all)
  expect Train.all.any(train => train.stops().has(town))
}
