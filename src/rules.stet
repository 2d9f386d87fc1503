// The terms in which `Game` and `Game.play` make their claims: first the books, which every move
// keeps, then a day from its morning to its night, and then contracts. The proofs about them are in
// lemmas.stet. None of this is built or run, and it's kept apart from the code so that one slip
// can't change both.
part lemmas

import ./calendar { Day, DayNumber, days_in_year }
import ./contracts { Contract, offered_on }
import ./crazes { Craze, crazes_on }
import ./full_market { has_time_for_all }
import ./game { DayReport, Game, MorningMove, Outcome, Phase }
import ./goods { Good, highest_price }
import ./helpers { Helper }
import ./horn { Scramble }
import ./market { Account, Market, has_lost, is_dropped_by }
import ./railway { Spill, Town, Train, landed_on }
import ./stalls { Job, Part, Stall, StallIndex, after_train, exposed, largest_load, stall_count }
import ./trade { Tally, Visit, queued_at, rotted_at_rates, sold_to, tallied }

// These repeat the code's figures on purpose, from what the player is told. Don't define one by the
// code's constant, or a wrong figure there would still be proved right.
const stated_offering = 60
pub const stated_fine = 100
pub const stated_braking_seconds = 10
const stated_days_in_season = 8
const stated_contracts_in_year = 11
const stated_days_to_deliver = 3  // These follow the day of the offer.
const stated_highest_fee = 2400   // Grand Terminus pays this in festival season.

// --- The books, the purse and the calendar ---

// What the player is told of a move is all that it did to the books, the purse and the calendar.
pub spec fn accounts_for(before: Game, after: Game, outcome: Outcome) -> Bool {
  opaque
  entered_in_books(before.market, after.market, outcome)
    and paid_for(before, after, outcome)
    and time_passed(before, after, outcome)
    and signed_for(before, after, outcome)
}

// What was bought, sold or spoiled went in that column, and nothing else did.
spec fn entered_in_books(before: Market, after: Market, outcome: Outcome) -> Bool {
  every good: Good {
    (was, now) = (before.account(good), after.account(good))
    bought = if outcome is :arranged(tally) { tallied(tally, good) } else { 0 }
    sold = match outcome {
      :opened(tally) => tallied(tally, good)
      :day_ended(report) => tallied(report.sold, good) + sold_to(report.visits, good)
      else => 0
    }

    spoiled = if outcome is :day_ended(report) { tallied(report.spoiled, good) } else { 0 }
    now.bought == was.bought + bought
      and now.sold == was.sold + sold
      and now.spoiled == was.spoiled + spoiled
      and if outcome is not :day_ended(_) { has_lost(was, now, 0) }
  }
}

// Stock, the shrine, a flag and the rent each cost what they say. `Game` claims the deposits.
spec fn paid_for(before: Game, after: Game, outcome: Outcome) -> Bool {
  (was, now) = (before.market.purse, after.market.purse)
  has_paid_rent = outcome is :day_ended(_) and after.phase != :over(:evicted)
  now.stock == was.stock + (if outcome is :arranged(bought) { bill(before.day, bought) } else { 0 })
    and now.offerings == was.offerings + (if outcome == :prayed { stated_offering } else { 0 })
    and now.fines == was.fines + (if outcome is :flagged(_) { stated_fine } else { 0 })
    and now.rent == was.rent + (if has_paid_rent { before.day.season().rent } else { 0 })
    and if outcome is :arranged(_) | :signed(_) | :flagged(_) { now.takings == was.takings }
}

spec fn bill(day: Day, bought: Tally) -> Int {
  opaque

  claim if bought.is_empty() { result == 0 }

  Good.all.sum(good => day.cost(good) * tallied(bought, good))
}

// Only the night moves the calendar on. A year ends early only if the rent can't be paid.
spec fn time_passed(before: Game, after: Game, outcome: Outcome) -> Bool {
  if outcome is not :day_ended(_) {
    return after.day == before.day and after.phase is not :over(_)
  }

  match after.phase {
    :morning => after.day.number == before.day.number + 1
    :over(:year_done) => before.day.number == days_in_year
    :over(:evicted) => after.market.purse.cash < before.day.season().rent
    :horn(_, _) => false
  }
}

pub const richest_sellout = stall_count * largest_load * highest_price

// Counts the mornings and afternoons of trade so far.
pub spec fn sellouts(day: Int, phase: Phase) -> Int {
  match phase {
    :morning => 2 * day - 2
    :horn(_, _) => 2 * day - 1
    :over(_) => 2 * day
  }
}

// --- The morning ---

pub spec fn laid_out(before: Game, after: Game, move: MorningMove) -> Bool {
  every at: StallIndex {
    is_as_asked(before.market.stalls[at], after.market.stalls[at], before.plan[at], at, move)
  }
}

// A morning's move leaves a stall as it was asked to, and leaves the others alone.
pub spec fn is_as_asked(
  was: Stall,
  now: Stall,
  planned: Stall,
  at: Int,
  move: MorningMove,
) -> Bool {
  match move {
    :lay(here, shape, good, asked) if here == at => {
      now == Stall { ..was, good, shape, count: now.count }
        and if asked is some(count) { now.count == count } else { now.count > 0 }
    }
    :clear(here) if here == at => now.count == 0 and now.has_awning == was.has_awning
    :raise(places) if places.any(here => here == at) => now == Stall { ..was, has_awning: true }
    :furl(here) if here == at => now == Stall { ..was, has_awning: false }
    :restock => now == Stall { ..planned, has_awning: was.has_awning or planned.has_awning }
    :open => now == Stall { ..was, count: now.count } and now.count <= was.count
    else => now == was
  }
}

// A step of a morning's arranging has only bought things, and has added them to its tally.
pub spec fn stocked(before: Game, after: Game, earlier: Tally, bought: Tally) -> Bool {
  (was, now) = (before.market.purse, after.market.purse)
  after.day == before.day
    and after.phase == before.phase
    and after.posts == before.posts
    and after.visits == before.visits
    and after.signed == before.signed
    and after.flagged == before.flagged
    and after.market.spills == before.market.spills
    and now.has_only_paid(:stock, was)
    and now.stock == was.stock + bill(before.day, bought) - bill(before.day, earlier)
    and every good: Good {
      (page, later) = (before.market.account(good), after.market.account(good))
      later.bought == page.bought + tallied(bought, good) - tallied(earlier, good)
        and later == Account { ..page, bought: later.bought, stored: later.stored }
    }
}

pub spec fn is_in_books(bought: Tally, market: Market) -> Bool {
  every good: Good { tallied(bought, good) <= market.account(good).bought }
}

// --- The horn and the flag ---

// An order that names no part means the pile, or else the awning.
pub spec fn job_meant(scramble: Scramble, at: StallIndex, part: Part?) -> Job {
  has_pile = scramble.stalls[at].has(:pile) and not scramble.folded.has(Job { at, part: :pile })
  Job { at, part: part else if has_pile { :pile } else { :awning } }
}

pub spec fn can_obey(scramble: Scramble, named: Helper?, job: Job) -> Bool {
  if named is some(helper) { return scramble.can_fold(helper, job) }
  any helper: Helper { scramble.can_fold(helper, job) }
}

// The job was done by the helper who was named, if any was, and the player is told so.
pub spec fn obeyed(
  before: Scramble,
  after: Scramble,
  named: Helper?,
  job: Job,
  outcome: Outcome,
) -> Bool {
  outcome is :folded(helper, done)
    and done == job
    and (named is none or named == helper)
    and after.follows(before, helper, job)
}

spec fn season_number(day: Int) -> Int { (day - 1) / stated_days_in_season }

pub spec fn can_flag(game: Game) -> Bool {
  game.phase is :horn(_, scramble)
    and game.market.purse.cash >= stated_fine
    and not has_time_for_all(
      game.market.stalls,
      game.posts,
      scramble.count + stated_braking_seconds,
    )
    and every day in game.flagged { season_number(day) != season_number(game.day.number) }
}

// The count grew by the braking, the player is told the new one, and the fine was paid. The
// helpers, their work and all else are as they were.
pub spec fn braked(before: Game, after: Game, outcome: Outcome) -> Bool {
  before.phase is :horn(_, was)
    and after.phase is :horn(_, now)
    and now.count == was.count + stated_braking_seconds
    and outcome == :flagged(now.count)
    and now.folded == was.folded
    and now.workers == was.workers
    and after.flagged == before.flagged + [before.day.number]
    and after.market.purse.cash == before.market.purse.cash - stated_fine
    and after.market.stalls == before.market.stalls
    and after.market.accounts == before.market.accounts
    and after.plan == before.plan
    and after.has_prayed == before.has_prayed
    and after.seed == before.seed
}

// Each flag is from a later season than the one before, and none is from the future.
pub spec fn flagged_in_turn(flagged: [DayNumber], today: Int) -> Bool {
  every day in flagged { day <= today } and every later in 0..flagged.size {
    every earlier in 0..later {
      season_number(flagged[earlier]) < season_number(flagged[later])
    }
  }
}

// --- The train, the fans and the night ---

// Compares the game as the player stood back for the train with the game that night.
pub spec fn day_ended(
  before: Game,
  after: Game,
  train: Train,
  folded: [Job],
  report: DayReport,
) -> Bool {
  opaque
  report.train == train
    and report.day == before.day
    and report.before == before.market
    and train_passed(before.market, after.market, train, before.day.number, folded)
    and fans_came(before, after, folded, report.visits)
    and any dusk: Market { night_passed(before, dusk, after.market) }
}

// The train took all that was in its way and nothing else, and spilled only at its own stops.
pub spec fn train_passed(
  before: Market,
  after: Market,
  train: Train,
  day: Int,
  folded: [Job],
) -> Bool {
  every good: Good {
    has_lost(before.account(good), after.account(good), exposed(before.stalls, folded, good))
  }
    and every at: StallIndex {
      (was, now) = (before.stalls[at], after.stalls[at])
      now.has_awning == (was.has_awning and folded.has(Job { at, part: :awning }))
        and if was.shape == :pile and not folded.has(Job { at, part: :pile }) { now.count == 0 }
    }
    and before.spills.is_prefix_of(after.spills)
    and every spill in after.spills[before.spills.size..] { is_dropped_by(spill, train, day) }
}

// The fans were those of the day's crazes, and they queued for what the train had spared.
pub spec fn fans_came(before: Game, after: Game, folded: [Job], visits: [Visit]) -> Bool {
  visits.map(visit => visit.craze) == crazes_on(before.market.spills, before.day.number)
    and queued_at(visits, after_train(before.market.stalls, folded))
    and after.visits == before.visits + visits
}

pub spec fn comes_from(craze: Craze, spills: [Spill]) -> Bool {
  craze.spill < spills.size
    and spills[craze.spill].town == craze.town
    and spills[craze.spill].good == craze.good
}

// Nothing spoiled until dusk, when the train and the shoppers had gone. Then each place lost that
// day's percentage for it, by the awnings that were left, and nothing else happened to the goods.
pub spec fn night_passed(before: Game, dusk: Market, after: Market) -> Bool {
  opaque
  every at: StallIndex {
    dusk.stalls[at] == Stall { ..after.stalls[at], count: dusk.stalls[at].count }
      and dusk.stalls[at].count <= before.market.stalls[at].count
  }
    and every good: Good {
      was = before.market.account(good)
      dusk.account(good)
          == Account { ..after.account(good), spoiled: was.spoiled, stored: was.stored }
        and rotted_at_rates(dusk, after, before.day, good)
    }
}

// --- Contracts ---

pub spec fn can_sign(game: Game) -> Bool {
  game.phase == :morning
    and offered_on(game.seed, game.day.number) is some(offer)
    and offer.deposit() <= game.market.purse.cash
    and every contract in game.signed { contract.number != offer.number }
}

// Only the day's offer is ever signed, and no contract is ever dropped.
spec fn signed_for(before: Game, after: Game, outcome: Outcome) -> Bool {
  if outcome is not :signed(contract) { return after.signed == before.signed }
  offered_on(before.seed, before.day.number) == contract
    and after.signed == before.signed + [contract]
}

// There's an offer on each odd day.
spec fn offer_day(contract: Contract) -> Int { 2 * contract.number - 1 }

pub spec fn signed_in_turn(signed: [Contract], today: Int) -> Bool {
  opaque

  claim if result { signed.size <= stated_contracts_in_year }

  every turn, contract in signed { turn < contract.number and offer_day(contract) <= today }
    and every later in 0..signed.size {
      every earlier in 0..later { signed[earlier].number < signed[later].number }
    }
}

// Counts its goods that landed on its town, on the day of the offer or the three after.
pub spec fn arrived(contract: Contract, spills: [Spill]) -> Int {
  opaque

  claim result >= 0

  spills.sum(spill => {
    is_in_time = 0 <= spill.day - offer_day(contract) <= stated_days_to_deliver
    if is_in_time and spill.town == contract.town and spill.good == contract.good() {
      spill.count
    } else {
      0
    }
  })
}

pub spec fn is_earned(contract: Contract, spills: [Spill]) -> Bool {
  arrived(contract, spills) >= contract.wanted()
}

// Each running contract got just what was forecast for it, as the player stood back for the train.
pub spec fn landed_as_forecast(before: Game, spills: [Spill]) -> Bool {
  opaque
  before.phase is :horn(train, scramble) and every contract in before.running() {
    arrived(contract, spills)
      == arrived(contract, before.market.spills) + contract.forecast(train, scramble)
  }
}

pub spec fn deposits_on(contracts: [Contract]) -> Int {
  opaque
  contracts.sum(contract => contract.deposit())
}

pub spec fn deposits_earned(contracts: [Contract], spills: [Spill]) -> Int {
  opaque

  claim 0 <= result <= deposits_on(contracts)

  contracts.sum(contract => if is_earned(contract, spills) { contract.deposit() } else { 0 })
}

pub spec fn fees_earned(contracts: [Contract], spills: [Spill]) -> Int {
  opaque

  claim 0 <= result <= stated_highest_fee * contracts.size

  contracts.sum(contract => if is_earned(contract, spills) { contract.fee() } else { 0 })
}

// Those of these contracts that are filled have paid, and nothing else has changed.
pub spec fn collected(before: Market, after: Market, contracts: [Contract]) -> Bool {
  (was, now) = (before.purse, after.purse)
  after.stalls == before.stalls
    and after.accounts == before.accounts
    and after.spills == before.spills
    and now.has_same_outgoings(was)
    and now.takings == was.takings
    and now.deposits == was.deposits
    and now.deposits_returned == was.deposits_returned + deposits_earned(contracts, before.spills)
    and now.fees == was.fees + fees_earned(contracts, before.spills)
}
