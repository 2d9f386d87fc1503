import ./calendar { DayNumber, Weather }
import ./stalls { Shape }

// The helpers are all at the last stall, out of the way.
const idle: Posts = [4, 4, 4]

fn average_day(weather: Weather = :mild, number: DayNumber = 1, seconds_short: Int = 0) -> Day {
  Day { ..Day(0, number), weather, seconds_short, footfall: [100; 8] }
}

// Fills the stalls from the first, and gives each an awning.
fn market_of(layout: [(Good, Shape, Size)]) -> Market {
  var market = Market()
  for at, (good, shape, count) in layout {
    market.buy(good, count, 1)
    market.lay(at, good, shape, count)
    market.buy(:awning, 1, 1)
    market.raise_awning(at)
  }

  market
}

test "piles, awnings, helpers and festivals all draw shoppers" {
  var market = market_of([(:mango, :pile, 30), (:egg, :basket, 12)])
  expect shoppers(average_day(), market.stalls, idle, 0) == 21
  expect shoppers(average_day(), market.stalls, idle, 1) == 13
  expect shoppers(average_day(), market.stalls, idle, 2) == 0
  expect shoppers(average_day(), market.stalls, [0, 4, each(0, 4)], 0) == 32
  expect shoppers(average_day(number: 24), market.stalls, idle, 0) == 63

  market.furl_awning(0)
  expect shoppers(average_day(:scorching), market.stalls, idle, 0) == 11
}

test "two stalls of the same goods share their shoppers" {
  market = market_of([(:mango, :pile, 30), (:mango, :pile, 30)])
  expect shoppers(average_day(), market.stalls, idle, each(0, 1)) == 14
}

test "an early train moves trade to the afternoon" {
  (seconds_short, morning) = each((0, 10), (4, 4))
  day = average_day(seconds_short: seconds_short)
  var market = market_of([(:mango, :pile, 30)])
  expect serve_locals(edit market, day, idle, :before_train).get(:mango) == morning
  expect serve_locals(edit market, day, idle, :after_train).get(:mango) == 21 - morning
  expect market.purse.takings == 21 * 15
}

test "fans pay double for what's on the stalls, until it runs out" {
  var market = market_of([(:durian, :basket, 4), (:egg, :basket, 9), (:durian, :basket, 3)])
  market.buy(:durian, 20, 1)
  craze = Craze { spill: 0, town: :port, good: :durian, fans: 5 }
  visits = serve_fans(edit market, [craze, Craze { ..craze, spill: 1 }])
  expect visits.map(visit => visit.served) == [5, 2]
  expect market.purse.takings == 7 * 84 and visits.sum(visit => visit.takings()) == 7 * 84
}

test "squid rots faster in the open, and umbrellas keep" (seed: Int) {
  var market = market_of([(:squid, :pile, 30), (:squid, :pile, 30), (:umbrella, :pile, 30)])
  var rng = random.new(seed)
  market.furl_awning(1)
  market.furl_awning(2)
  spoiled = rot_overnight(edit market, average_day(:scorching), edit rng)
  expect 14 <= market.stalls[0].count <= 15 and 8 <= market.stalls[1].count <= 9
  expect spoiled == Map.of_pairs([(Good.squid, Quantity(60 - market.in_stock(:squid)))])
}

test "no weather rots more than there is" {
  var market = market_of([(each(Good.all), :pile, 36)]), rng = random.new(1)
  market.furl_awning(0)
  expect rot_overnight(edit market, average_day(each(Weather.all)), edit rng) succeeds
}
