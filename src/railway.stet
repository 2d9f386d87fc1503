// The towns down the line, the trains that call at them, and what falls off where.
import ./calendar { DayNumber }
import ./goods { Good }
import ./stalls { largest_load, stall_count }

// The line forks after the junction.
pub type Branch = trunk | hill | coast

// Towns are in the order in which a train would reach them. `size` scales their crazes.
pub table Town | title: Str          | branch: Branch | size: Size {
  napping      | "Little Napping"    | :trunk         | 2
  junction     | "Tamarind Junction" | :trunk         | 3
  temple       | "Temple Steps"      | :hill          | 3
  drizzle      | "Upper Drizzle"     | :hill          | 2
  spa          | "Royal Spa"         | :hill          | 7
  saltpan      | "Saltpan"           | :coast         | 2
  port         | "Port Pardon"       | :coast         | 4
  terminus     | "Grand Terminus"    | :coast         | 9
}

// `warning` is the horn's count in seconds when the train is on time. `crush` adds to the
// percentage of a pile that's squashed.
pub table Train | title: Str         | warning: Size | crush: Size {
  hill_local    | "hill local"       | 16            | 10
  coast_local   | "coast local"      | 16            | 10
  freight       | "cement freight"   | 17            | 40
  express       | "express"          | 12            | 0
  special       | "festival special" | 14            | 5
}

pub fn Train.stops(self) -> List<Town> {
  claim result.size >= 1

  match self {
    :hill_local => [:junction, :temple, :drizzle]
    :coast_local => [:napping, :saltpan, :port]
    :freight => [:napping, :junction]
    :express => [:port, :terminus]
    :special => [:junction, :temple, :spa]
  }
}

// At worst, a train takes five full piles of awnings and the five that were over them.
pub type Haul = Int where 0 <= it <= stall_count * (largest_load + 1)

// An accidental delivery of one kind of goods to one town.
pub data Spill { day: DayNumber, train: Train, town: Town, good: Good, count: Haul }

pub spec fn landed_on(spills: [Spill], town: Town, good: Good) -> Int {
  spills.sum(spill => if spill.town == town and spill.good == good { spill.count } else { 0 })
}

// Returns how many of the items that a train hits go under its wheels. Awnings only flap.
pub fn Train.squashes(self, good: Good, count: Size) -> Size {
  // Something always survives the trip.
  claim if count > 0 { result < count } else { result == 0 }

  if good == :awning { 0 } else { count * (good.softness + @crush) / 100 }
}

// Shares a load among the train's stops. What doesn't divide evenly clings on to the later ones.
pub fn Train.scatter(self, good: Good, count: Haul, day: DayNumber) -> List<Spill> {
  claim result.sum(spill => spill.count) == count
  claim every spill in result {
    spill.good == good
      and spill.day == day
      and spill.train == self
      and spill.count > 0
      and @stops().has(spill.town)
  }

  claim every town: Town { landed_on(result, town, good) == @share(town, count) }

  stops = @stops()
  var spills = List<Spill>(), aboard = count
  for at, town in stops {
    dropped = aboard / (stops.size - at)
    if dropped > 0 {
      spills.push(Spill { day, train: self, town, good, count: dropped })
    }

    aboard -= dropped
  }

  spills
}

// Returns how much of a load `scatter` drops on one town.
fn Train.share(self, town: Town, count: Size) -> Size {
  stops = @stops()
  at = stops.find(town) else return 0
  (count + at) / stops.size
}

// Returns how many land on a town, when the train takes this many items from the market.
pub fn Train.lands(self, town: Town, good: Good, taken: Size) -> Size {
  @share(town, taken - @squashes(good, taken))
}

// Returns the fewest items that the train must take for `wanted` of them to land on a town, or none
// if it doesn't call there.
pub fn Train.must_take(self, town: Town, good: Good, wanted: Haul) -> Size? {
  claim (result is not none) == @stops().has(town)

  // That load is enough, as is any larger one, and no smaller one is.
  claim if result is some(fewest) {
    every load: Haul { (@lands(town, good, load) >= wanted) == (load >= fewest) }
  }

  if not @stops().has(town) { return none }
  var taken: Size = 0
  while @lands(town, good, taken) < wanted {
    invariant every fewer in 0..taken { @lands(town, good, fewer) < wanted }

    taken += 1
  }

  taken
}
