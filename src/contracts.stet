// What the towns send for. An offer depends only on the seed and its number, as a day does. How far
// a contract has got is never stored. It's worked out from the list of spills, as a craze is.
import ./calendar { Day, DayNumber, Season, season_of }
import ./goods { Good, kinds_of_goods }
import ./horn { Scramble }
import ./railway { Haul, Spill, Town, Train }
import ./rules

pub const contracts_in_year = 11

pub type ContractNumber = Int where 1 <= it <= contracts_in_year

pub data Contract { number: ContractNumber, town: Town }

pub type Status = on_offer | lapsed | running | filled | failed(Failure)
pub type Failure = out_of_time | evicted

// A contract's size goes by the season of its offer.
table Terms | wanted: Size | fee: Size | deposit: Size {
  small     | 6            | 600       | 200
  medium    | 8            | 900       | 300
  large     | 10           | 1200      | 400
}

table terms_in(season: Season) -> Terms {
  :heat      => :small
  :monsoon   => :medium
  :festivals => :large
}

pub fn Contract.new(seed: Int, number: ContractNumber) -> Contract {
  from_terminus = Contract { number, town: :terminus }
  if number % 3 == 0 { return from_terminus }
  stops = Day(seed, from_terminus.last_day()).timetabled.stops()
  Contract { number, town: stops[stops.size - 1] }
}

pub fn offered_on(seed: Int, day: DayNumber) -> Contract? {
  claim (result is not none) == (day % 2 == 1 and day <= 21)
  claim if result is some(offer) { offer.first_day() == day }

  if day % 2 == 0 { return none }
  Contract(seed, try ContractNumber.of((day + 1) / 2))
}

// This is the day of the offer, and so the only day on which it can be signed.
pub fn Contract.first_day(self) -> DayNumber { 2 * @number - 1 }
pub fn Contract.last_day(self) -> DayNumber { @first_day() + 3 }
pub fn Contract.good(self) -> Good { Good.all[(@number - 1) % kinds_of_goods] }

fn Contract.terms(self) -> Terms { terms_in(season_of(@first_day())) }
pub fn Contract.wanted(self) -> Size { @terms().wanted }
pub fn Contract.deposit(self) -> Size { @terms().deposit }

pub fn Contract.fee(self) -> Size {
  @terms().fee * if @town == :terminus { 2 } else { 1 }
}

// Says whether a timetabled train calls at its town, from today through its last day. It doesn't
// look at what will really come, as that would give away the express.
pub fn Contract.has_train_due(self, seed: Int, today: DayNumber) -> Bool {
  for day in today..=@last_day() {
    if Day(seed, day).timetabled.stops().has(@town) { return true }
  }

  false
}

fn Contract.accepts(self, spill: Spill) -> Bool {
  spill.town == @town and spill.good == @good() and @first_day() <= spill.day <= @last_day()
}

// Counts the right goods that have reached the town in time, which may be more than it wanted.
pub fn Contract.landed(self, spills: [Spill]) -> Int {
  claim result == rules.arrived(self, spills)

  spills.sum(spill => if @accepts(spill) { spill.count } else { 0 })
}

pub fn Contract.lacking(self, spills: [Spill]) -> Haul { max(@wanted() - @landed(spills), 0) }
pub fn Contract.is_filled(self, spills: [Spill]) -> Bool { @landed(spills) >= @wanted() }

// Returns the places in the list of the spills that counted. Once it's filled, no more do.
pub fn Contract.counted(self, spills: [Spill]) -> List<Size> {
  claim every index in result { index < spills.size }

  var counted = List<Size>()
  for index, spill in spills {
    if @accepts(spill) and not @is_filled(spills[..index]) { counted.push(index) }
  }

  counted
}

// Returns how many of its goods would land on its town, if the train came now.
pub fn Contract.forecast(self, train: Train, scramble: Scramble) -> Size {
  train.lands(@town, @good(), scramble.at_risk(@good()))
}
