// Who buys what: locals before and after the train, fans who ride in on it, and the night's rot.
import random
import ./calendar { Day, Luck }
import ./crazes { Craze, Crowd, fan_price }
import ./goods { Good }
import ./helpers { Helper, Posts }
import ./market { Account, Market }
import ./purse { fees_limit, starting_cash, takings_limit }
import ./stalls { Stall, StallIndex, for_sale, stall_count }

// A number of items. Each cost at least a baht, so there can't be more.
pub type Quantity = Int where 0 <= it <= starting_cash + takings_limit + fees_limit

// How many of each kind of goods, in the order in which they came up.
pub type Tally = Map<Good, Quantity>

pub spec fn tallied(tally: Tally, good: Good) -> Int { tally.get(good) else 0 }

pub data Visit { craze: Craze, served: Crowd }

pub fn Visit.takings(self) -> Int { @served * fan_price(@craze.good) }

pub type HalfDay = before_train | after_train

// Goods have only left the stalls, and none by train.
spec fn only_dwindled(before: Market, after: Market) -> Bool {
  after.spills == before.spills
    and after.prospects() <= before.prospects()
    and every at: StallIndex {
      after.stalls[at] == Stall { ..before.stalls[at], count: after.stalls[at].count }
        and after.stalls[at].count <= before.stalls[at].count
    }
    and every good: Good {
      (was, now) = (before.account(good), after.account(good))
      now.bought == was.bought and now.squashed == was.squashed and now.delivered == was.delivered
    }
}

// Returns how many locals a stall draws in a whole day. `luck` is a percentage.
pub fn shoppers(
  day: Day,
  stalls: [Stall; stall_count],
  posts: Posts,
  at: StallIndex,
  luck: Luck = 100,
) -> Size {
  stall = stalls[at]
  if stall.count == 0 { return 0 }
  patter = Helper.all.filter(helper => posts[Int(helper)] == at).map(helper => helper.patter)
  sellers = stalls.count(other => other.good == stall.good and other.count > 0)
  percentages = [
    luck,
    stall.shape.appeal,
    if stall.has_awning { 100 } else { day.weather.bare_trade },
    if stall.good == :umbrella { day.weather.umbrellas } else { 100 },
    festival_trade(day, stall.good),
    100 + (patter.max() else 0),  // A second helper only gets in the way of the better one.
    200 / (sellers + 1),  // Stalls with the same goods draw a few more people, and share them.
  ]

  var thousandths = stall.good.shoppers * 1000
  for step, percentage in percentages {
    invariant 0 <= thousandths <= 20_000 << (3 * step)  // No percentage is as much as 800.

    thousandths = thousandths * percentage / 100
  }

  (thousandths + 500) / 1000
}

fn festival_trade(day: Day, good: Good) -> Int {
  festival = day.festival() else return 100
  if festival.favorite == good { 300 } else { 140 }
}

// The tally went into the sold column, and each item in it brought in its usual price.
pub spec fn sold_to_locals(before: Market, after: Market, sold: Tally) -> Bool {
  after.purse.takings == before.purse.takings + after.sold_worth() - before.sold_worth()
    and only_sales_differ(before, after)
    and every good: Good {
      after.account(good).sold == before.account(good).sold + tallied(sold, good)
    }
}

spec fn only_sales_differ(before: Market, after: Market) -> Bool {
  after.purse.has_same_outgoings(before.purse)
    and after.purse.has_same_contracts(before.purse)
    and every good: Good {
      after.account(good) == Account { ..before.account(good), sold: after.account(good).sold }
    }
}

pub fn serve_locals(edit market: Market, day: Day, posts: Posts, half: HalfDay) -> Tally {
  require market.prospects() <= takings_limit
  claim only_dwindled(old market, market)

  claim sold_to_locals(old market, market, result)

  // An early train cuts the morning short, which leaves more on the piles for it to hit.
  morning_share = 50 - day.minutes_early() / 2
  stalls = market.stalls
  var sold = Tally()
  for at, stall in stalls {
    invariant only_dwindled(old market, market)
    invariant sold_to_locals(old market, market, sold)

    all_day = shoppers(day, stalls, posts, at, day.footfall[Int(stall.good)])
    morning = all_day * morning_share / 100
    count = min(stall.count, if half == :before_train { morning } else { all_day - morning })
    market.sell(at, count, stall.good.price)
    if count > 0 { sold.get_or_insert(stall.good, 0) += count }
  }

  sold
}

// Counts the items of one kind that fans bought.
pub spec fn sold_to(visits: [Visit], good: Good) -> Int {
  visits.sum(visit => if visit.craze.good == good { visit.served } else { 0 })
}

// Returns what fans' purchases would have cost a local, which is half of what the fans paid.
pub spec fn usual_worth(visits: [Visit]) -> Int {
  visits.sum(visit => visit.served * visit.craze.good.price)
}

// Each group of fans got one item each, or else all that the groups before it had left.
pub spec fn queued_at(visits: [Visit], stalls: [Stall]) -> Bool {
  every turn, visit in visits {
    left = for_sale(stalls, visit.craze.good) - sold_to(visits[..turn], visit.craze.good)
    visit.served == min(visit.craze.fans, left)
  }
}

// Fans buy one each, from any stall that has it. They can't see into the store.
pub fn serve_fans(edit market: Market, crazes: [Craze]) -> List<Visit> {
  require market.prospects() <= takings_limit
  claim only_dwindled(old market, market) and only_sales_differ(old market, market)
  claim result.map(visit => visit.craze) == crazes
  claim queued_at(result, old market.stalls)
  claim market.purse.takings == old market.purse.takings + 2 * usual_worth(result)
  claim market.sold_worth() == (old market).sold_worth() + usual_worth(result)
  claim every good: Good {
    market.account(good).sold == (old market).account(good).sold + sold_to(result, good)
  }

  var visits = List<Visit>()
  for craze in crazes {
    invariant queued_at(visits, old market.stalls)  // Each group finds what the earlier ones left.
    invariant only_dwindled(old market, market) and only_sales_differ(old market, market)
    invariant every good: Good {
      market.account(good).sold == (old market).account(good).sold + sold_to(visits, good)
        and for_sale(market.stalls, good)
          == for_sale(old market.stalls, good) - sold_to(visits, good)
    }

    visits.push(Visit { craze, served: serve_craze(edit market, craze) })
  }

  visits
}

// Returns how many of the fans got what they came for.
fn serve_craze(edit market: Market, craze: Craze) -> Crowd {
  require market.prospects() <= takings_limit
  claim result == min(craze.fans, for_sale(old market.stalls, craze.good))
  claim sold_at_double(old market, market, craze.good, result)

  var served = 0
  for at in 0..stall_count {
    invariant served == min(craze.fans, for_sale((old market.stalls)[..at], craze.good))

    if market.stalls[at].good != craze.good { continue }
    count = min(market.stalls[at].count, craze.fans - served)
    market.sell(at, count, fan_price(craze.good))
    served += count
  }

  served
}

spec fn sold_at_double(before: Market, after: Market, good: Good, count: Int) -> Bool {
  only_dwindled(before, after)
    and only_sales_differ(before, after)
    and after.sold_worth() == before.sold_worth() + count * good.price
    and after.purse.takings == before.purse.takings + 2 * count * good.price
    and every kind: Good {
      sold = if kind == good { count } else { 0 }
      after.account(kind).sold == before.account(kind).sold + sold
        and for_sale(after.stalls, kind) == for_sale(before.stalls, kind) - sold
    }
}

// The tally went into the spoiled column, and nothing was sold. Umbrellas and awnings keep.
spec fn rotted(before: Market, after: Market, spoiled: Tally) -> Bool {
  after.purse == before.purse and every good: Good {
    (was, now) = (before.account(good), after.account(good))
    now.spoiled == was.spoiled + tallied(spoiled, good)
      and now.sold == was.sold
      and if good is :umbrella | :awning { now.spoiled == was.spoiled }
  }
}

// What was lost is this percentage of what there was, rounded up or down to a whole item.
spec fn is_share(lost: Int, count: Int, percentage: Int) -> Bool {
  -100 < 100 * lost - count * percentage < 100
}

// Wherever these goods were, they lost the day's percentage for that place.
pub spec fn rotted_at_rates(before: Market, after: Market, day: Day, good: Good) -> Bool {
  stored = before.account(good).stored
  is_share(stored - after.account(good).stored, stored, day.covered_rot(good))
    and every at: StallIndex { stall_rotted(before.stalls[at], after.stalls[at], day, good) }
}

spec fn stall_rotted(was: Stall, now: Stall, day: Day, good: Good) -> Bool {
  percentage = if was.has_awning { day.covered_rot(good) } else { day.bare_rot(good) }
  was.good != good or is_share(was.count - now.count, was.count, percentage)
}

spec fn is_untouched(before: Market, after: Market, good: Good) -> Bool {
  after.account(good).stored == before.account(good).stored and every at: StallIndex {
    before.stalls[at].good != good or after.stalls[at] == before.stalls[at]
  }
}

pub fn rot_overnight(edit market: Market, day: Day, edit rng: random.Rng) -> Tally {
  claim market.sold_worth() == (old market).sold_worth()
  claim only_dwindled(old market, market) and rotted(old market, market, result)
  claim every good: Good { rotted_at_rates(old market, market, day, good) }

  var spoiled = Tally()
  for index, good in Good.all {
    invariant only_dwindled(old market, market) and rotted(old market, market, spoiled)
    invariant every kind: Good { Int(kind) < index or not spoiled.has(kind) }
    invariant every kind: Good {
      if Int(kind) < index {
        rotted_at_rates(old market, market, day, kind)
      } else {
        is_untouched(old market, market, kind)
      }
    }

    total = rot(edit market, day, good, edit rng)
    if total > 0 { spoiled[good] = total }
  }

  spoiled
}

// Returns how many of these goods spoil, in the store and on the stalls.
fn rot(edit market: Market, day: Day, good: Good, edit rng: random.Rng) -> Quantity {
  claim spoiled_some(old market, market, good, result)
  claim rotted_at_rates(old market, market, day, good)
  claim every kind: Good { kind == good or is_untouched(old market, market, kind) }

  var total = share_of(market.account(good).stored, day.covered_rot(good), edit rng)
  market.spoil_in_store(good, total)
  for at in 0..stall_count {
    invariant spoiled_some(old market, market, good, total)
    invariant every other: StallIndex {
      (was, now) = ((old market.stalls)[other], market.stalls[other])
      if other < at and was.good == good { stall_rotted(was, now, day, good) } else { now == was }
    }

    stall = market.stalls[at]
    if stall.good != good { continue }
    percentage = if stall.has_awning { day.covered_rot(good) } else { day.bare_rot(good) }
    count = share_of(stall.count, percentage, edit rng)
    market.spoil_on_stall(at, count)
    total += count
  }

  total
}

spec fn spoiled_some(before: Market, after: Market, good: Good, count: Int) -> Bool {
  only_dwindled(before, after)
    and after.purse == before.purse
    and if good is :umbrella | :awning { count == 0 }
    and every kind: Good {
      (was, now) = (before.account(kind), after.account(kind))
      now.sold == was.sold and now.spoiled == was.spoiled + if kind == good { count } else { 0 }
    }
}

// Rounds by chance, so that a last durian neither keeps forever nor always dies.
fn share_of(count: Quantity, percentage: Int, edit rng: random.Rng) -> Quantity {
  require 0 <= percentage <= 100
  claim result <= count and is_share(result, count, percentage)

  (count * percentage + rng.below(100)) / 100
}
