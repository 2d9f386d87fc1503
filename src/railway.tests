fn drops(train: Train, count: Size) -> List<(Town, Size)> {
  train.scatter(:squid, count, 1).map(spill => (spill.town, spill.count))
}

expect drops(:coast_local, 8) == [(:napping, 2), (:saltpan, 3), (:port, 3)]
expect drops(:express, 1) == [(:terminus, 1)]
expect drops(:express, 0) == []
expect Train.freight.squashes(:egg, 20) == 18 and Train.express.squashes(:durian, 20) == 2

test "a train keeps to one branch, and never turns back" {
  stops = each(Train.all).stops()
  expect stops.map(town => Int(town)).is_sorted()
  expect not (stops.any(town => town.branch == :hill) and stops.any(town => town.branch == :coast))
}

test "every town can be hit" {
  town = each(Town.all)
  expect Train.all.any(train => train.stops().has(town))
}

test "what a train is said to land on a town is what it scatters there" {
  (train, good) = (each(Train.all), each(Good.all))
  for taken in 0..=185 {
    spills = train.scatter(good, taken - train.squashes(good, taken), 1)
    for town in Town.all {
      expect train.lands(town, good, taken)
        == spills.filter(spill => spill.town == town).sum(spill => spill.count)
    }
  }
}

expect Train.special.must_take(:spa, :mango, 6) == 22
expect Train.express.must_take(:terminus, :durian, 10) == 21
expect Train.express.must_take(:spa, :mango, 6) is none

test "the load that a train must take is enough, as is any larger one, and no smaller one is" {
  (train, good, wanted) = (each(Train.all), each(Good.all), each(1..=10))
  for town in train.stops() {
    fewest = train.must_take(town, good, wanted) else panic("the train calls there")
    for taken in 0..=185 {
      expect (train.lands(town, good, taken) >= wanted) == (taken >= fewest)
    }
  }
}
