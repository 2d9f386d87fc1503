// The year: seasons, weather, festivals, wholesale prices and the timetable. A day depends only on
// the seed and its number, so nothing that the player does can reshuffle it.
import random
import ./goods { Good, kinds_of_goods }
import ./horn { Warning }
import ./railway { Train }

// There are two market days a month.
pub const days_in_year = 24
pub const days_in_season = 8

pub type DayNumber = Int where 1 <= it <= days_in_year

const months: List<Text> = [
  "March", "April", "May", "June", "July", "August", "September", "October", "November", "December",
  "January", "February",
]

pub table Season | title: Str        | rent: Size {
  heat           | "the heat"        | 150
  monsoon        | "the monsoon"     | 250
  festivals      | "festival season" | 400
}

// These are percentages. `bare_trade` is the share of its shoppers that a stall keeps without an
// awning. `rot` scales the night's spoilage, and a bare stall loses `extra_bare_rot` on top.
pub table Weather | title: Str | bare_trade: Size | rot: Size | extra_bare_rot: Size
    | umbrellas: Size {
  mild      | "Mild"       | 90 | 100 | 0  | 40
  hot       | "Hot"        | 70 | 130 | 10 | 100
  scorching | "Scorching"  | 50 | 170 | 20 | 200
  showers   | "Showers"    | 65 | 100 | 10 | 400
  downpour  | "A downpour" | 40 | 120 | 25 | 700
}

// Each festival brings a special train, a crowd, and a run on one kind of goods.
pub table Festival | day: DayNumber | title: Str                         | favorite: Good {
  water            | 4              | "the Water Festival"               | :umbrella
  boats            | 13             | "the Boat Races"                   | :squid
  lanterns         | 17             | "Lantern Night"                    | :garland
  fire             | 19             | "the Feast of Regrettable Curries" | :chili
  new_year         | 21             | "New Year"                         | :egg
  jubilee          | 24             | "the Stationmasters' Jubilee"      | :mango
}

pub type Cost = Int where 1 <= it <= 50
pub type Luck = Int where 80 <= it <= 120

pub data Day {
  number: DayNumber,
  weather: Weather,
  timetabled: Train,
  // The express takes the timetabled train's place if this is below its chance, out of 100.
  express_roll: Int,
  // An early train is a fast one, and this is how much it takes off the horn's usual count.
  seconds_short: Int,
  costs: [Cost; kinds_of_goods],
  // The percentage of their usual shoppers that each kind of goods draws, by luck.
  footfall: [Luck; kinds_of_goods],
} where 0 <= seconds_short <= 4

pub fn season_of(number: DayNumber) -> Season { Season.all[(number - 1) / days_in_season] }
pub fn Season.first_day(self) -> Int { Int(self) * days_in_season + 1 }

pub fn date_of(number: DayNumber) -> Text {
  "{if number % 2 == 1 { "early" } else { "late" }} {months[(number - 1) / 2]}"
}

pub fn festival_on(number: DayNumber) -> Festival? {
  Festival.all.first_where(festival => festival.day == number)
}

fn Season.skies(self) -> List<Weather> {
  match self {
    :heat => [:mild, :hot, :hot, :hot, :scorching, :scorching]
    :monsoon => [:hot, :showers, :showers, :showers, :downpour, :downpour]
    :festivals => [:mild, :mild, :mild, :mild, :hot, :showers]
  }
}

const ordinary_trains: List<Train> = [
  :hill_local,
  :hill_local,
  :coast_local,
  :coast_local,
  :freight,
  :express,
]

pub fn Day.new(seed: Int, number: DayNumber) -> Day {
  claim result.number == number

  var rng = random.stream(seed, number)
  skies = season_of(number).skies()
  weather = skies[rng.below(skies.size)]
  ordinary = ordinary_trains[rng.below(ordinary_trains.size)]
  timetabled: Train = if festival_on(number) is none { ordinary } else { :special }
  express_roll = rng.below(100)
  seconds_short = if rng.below(3) == 0 { rng.between(2, 4) } else { 0 }

  var costs: [Cost; kinds_of_goods] = [1; kinds_of_goods]
  var footfall: [Luck; kinds_of_goods] = [100; kinds_of_goods]
  for index, good in Good.all {
    costs[index] = (good.cost * rng.between(75, 125) + 50) / 100
    footfall[index] = rng.between(80, 120)
  }

  Day { number, weather, timetabled, express_roll, seconds_short, costs, footfall }
}

// Returns the luck of a night's rot. The days use the streams up to `days_in_year`, and the nights
// those after.
pub fn night_rng(seed: Int, number: DayNumber) -> random.Rng {
  random.stream(seed, days_in_year + number)
}

pub fn Day.season(self) -> Season { season_of(@number) }
pub fn Day.festival(self) -> Festival? { festival_on(@number) }
pub fn Day.cost(self, good: Good) -> Cost { @costs[Int(good)] }
pub fn Day.minutes_early(self) -> Int { @seconds_short * 15 }

// Returns the percentage that spoils tonight, in the store or under an awning.
pub fn Day.covered_rot(self, good: Good) -> Int { good.rot * @weather.rot / 100 }

// Returns the percentage that spoils tonight on a stall with no awning. What keeps, keeps anywhere.
pub fn Day.bare_rot(self, good: Good) -> Int {
  if good.rot == 0 { 0 } else { @covered_rot(good) + @weather.extra_bare_rot }
}

// Returns the percentage chance that today's train is the express. Nothing bumps a special.
pub fn Day.express_chance(self, has_prayed: Bool) -> Int {
  match @timetabled {
    :express => 100
    :special => 0
    :hill_local | :coast_local | :freight => if has_prayed { 50 } else { 15 }
  }
}

pub fn Day.train(self, has_prayed: Bool) -> Train {
  if @express_roll < @express_chance(has_prayed) { :express } else { @timetabled }
}

pub fn Day.warning(self, train: Train) -> Warning { train.warning - @seconds_short }
