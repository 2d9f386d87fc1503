fn year(seed: Int) -> List<Day> { List.filled_by(days_in_year, index => Day(seed, index + 1)) }

expect date_of(1) == "early March" and date_of(24) == "late February"
expect season_of(8) == :heat and season_of(9) == :monsoon and season_of(17) == :festivals

test "specials run on festival days, and only then" (seed: Int, has_prayed: Bool) {
  for day in year(seed) {
    expect (day.train(has_prayed) == :special) == (day.festival() is not none)
  }
}

test "nothing is free, and everything can be sold at cost or better" (seed: Int) {
  for day in year(seed) {
    for good in Good.all { expect 0 < day.cost(good) <= good.price }
  }
}

test "it rains in the monsoon, and never in the heat" {
  wet = year(each(1..=5)).filter(day => day.weather is :showers | :downpour)
  expect wet.count(day => day.season() == :heat) == 0
  expect wet.count(day => day.season() == :monsoon) >= 4
}

test "the express comes as often as the timetable says, and a third of trains are early" {
  var days = List<Day>()
  for seed in 0..5000 {
    days.append(year(seed).filter(day => day.timetabled == :hill_local))
  }

  expect 14 <= days.count(day => day.train(false) == :express) * 100 / days.size <= 15
  expect 49 <= days.count(day => day.train(true) == :express) * 100 / days.size <= 50
  expect 32 <= days.count(day => day.minutes_early() > 0) * 100 / days.size <= 34
}
