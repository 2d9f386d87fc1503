// Who buys what: locals before and after the train, fans who ride in on it, and the night's rot.
import random
import ./calendar { Day }
import ./crazes { Craze, fan_price }
import ./goods { Good }
import ./helpers { Helper, Posts }
import ./market { Market }
import ./stalls { Stall, StallIndex, stall_count }

// How many of each kind of goods, in the order in which they came up.
pub type Tally = Map<Good, Int>

pub data Visit { craze: Craze, served: Size }

pub fn Visit.takings(self) -> Int { @served * fan_price(@craze.good) }

pub type Session = before_train | after_train

// Goods have only left the stalls, and none by train.
spec fn only_dwindled(before: Market, after: Market) -> Bool {
  after.spills == before.spills
    and every at: StallIndex {
      after.stalls[at] == Stall { ..before.stalls[at], count: after.stalls[at].count }
        and after.stalls[at].count <= before.stalls[at].count
    }
    and every good: Good {
      (was, now) = (before.account(good), after.account(good))
      now.bought == was.bought and now.squashed == was.squashed and now.delivered == was.delivered
    }
}

// Returns how many locals a stall draws in a whole day. `luck` is a percentage.
pub fn shoppers(day: Day, stalls: [Stall], posts: Posts, at: StallIndex, luck: Size = 100) -> Int {
  stall = stalls[at]
  if stall.count == 0 { return 0 }
  patter = Helper.all.filter(helper => posts[Int(helper)] == at).map(helper => helper.patter)
  sellers = stalls.count(other => other.good == stall.good and other.count > 0)
  percentages = [
    luck,
    stall.shape.appeal,
    if stall.has_awning { 100 } else { day.weather.bare_trade },
    if stall.good == :umbrella { day.weather.umbrellas } else { 100 },
    festival_trade(day, stall.good),
    100 + (patter.max() else 0),  // A second helper only gets in the way of the better one.
    200 / (sellers + 1),  // Stalls with the same goods draw a few more people, and share them.
  ]

  var thousandths = stall.good.shoppers * 1000
  for percentage in percentages { thousandths = thousandths * percentage / 100 }
  (thousandths + 500) / 1000
}

fn festival_trade(day: Day, good: Good) -> Int {
  festival = day.festival() else return 100
  if festival.favorite == good { 300 } else { 140 }
}

pub fn serve_locals(edit market: Market, day: Day, posts: Posts, session: Session) -> Tally {
  claim only_dwindled(old market, market)

  // An early train cuts the morning short, which leaves more on the piles for it to hit.
  morning_share = 50 - day.minutes_early() / 2
  stalls = market.stalls
  var sold = Tally()
  for at, stall in stalls {
    invariant only_dwindled(old market, market)

    all_day = shoppers(day, stalls, posts, at, day.footfall[Int(stall.good)])
    morning = all_day * morning_share / 100
    count = min(stall.count, if session == :before_train { morning } else { all_day - morning })
    market.sell(at, count, stall.good.price)
    if count > 0 { sold.get_or_insert(stall.good, 0) += count }
  }

  sold
}

// Fans buy one each, from any stall that has it. They can't see into the store.
pub fn serve_fans(edit market: Market, crazes: [Craze]) -> List<Visit> {
  claim only_dwindled(old market, market)

  var visits = List<Visit>()
  for craze in crazes {
    invariant only_dwindled(old market, market)

    var served = 0
    for at in 0..stall_count {
      invariant only_dwindled(old market, market)

      if market.stalls[at].good != craze.good { continue }
      count = min(market.stalls[at].count, craze.fans - served)
      market.sell(at, count, fan_price(craze.good))
      served += count
    }

    visits.push(Visit { craze, served })
  }

  visits
}

pub fn rot_overnight(edit market: Market, day: Day, edit rng: random.Rng) -> Tally {
  claim only_dwindled(old market, market)

  var spoiled = Tally()
  for good in Good.all {
    invariant only_dwindled(old market, market)

    sheltered = day.rot(good)
    var total = share_of(market.account(good).stored, sheltered, edit rng)
    market.spoil_in_store(good, total)
    for at in 0..stall_count {
      invariant only_dwindled(old market, market)

      stall = market.stalls[at]
      if stall.good != good { continue }
      exposure = if stall.has_awning or good.rot == 0 { 0 } else { day.weather.bare_rot }
      count = share_of(stall.count, sheltered + exposure, edit rng)
      market.spoil_on_stall(at, count)
      total += count
    }

    if total > 0 { spoiled[good] = total }
  }

  spoiled
}

// Rounds by chance, so that a last durian neither keeps forever nor always dies.
fn share_of(count: Size, percentage: Int, edit rng: random.Rng) -> Size {
  (count * percentage + rng.below(100)) / 100
}
