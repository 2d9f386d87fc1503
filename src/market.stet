// The stalls, the store behind them and the books. Only this module can move an item, so it's here
// that every item is proved to be accounted for.
import ./calendar { DayNumber }
import ./goods { Good, highest_price, kinds_of_goods }
import ./purse { Expense, Purse, fees_limit, takings_limit }
import ./railway { Spill, Town, Train, landed_on }
import ./stalls { Job, Shape, Stall, StallIndex, after_train, exposed, stall_count }

// The books' page for one kind of goods.
pub data Account {
  bought: Size = 0,
  sold: Size = 0,
  spoiled: Size = 0,
  squashed: Size = 0,
  delivered: Size = 0,
  stored: Size = 0,
}

pub type Market {
  pub readonly purse: Purse,
  pub readonly stalls: [Stall; stall_count],
  pub readonly accounts: [Account; kinds_of_goods],
  pub readonly spills: List<Spill> = [],
}
  // Every item that was bought is in exactly one place.
  claim every good: Good { is_balanced(@accounts[Int(good)], on_stalls(@stalls, good)) }
  // What the books call delivered is exactly what the map shows.
  claim every good: Good { @accounts[Int(good)].delivered == spilled(@spills, good) }
  // Nothing was free.
  claim every good: Good { @accounts[Int(good)].bought <= @purse.stock }

spec fn spilled(spills: [Spill], good: Good) -> Int {
  spills.sum(spill => if spill.good == good { spill.count } else { 0 })
}

spec fn is_balanced(page: Account, laid_out: Int) -> Bool {
  page.bought == page.sold + page.spoiled + page.squashed + page.delivered + page.stored + laid_out
}

spec fn on_stalls(stalls: [Stall], good: Good) -> Int { stalls.sum(stall => stall.holding(good)) }

pub type CantAfford {}

pub fn Market.new() -> Market {
  Market { purse: Purse(), stalls: [Stall {}; stall_count], accounts: [Account {}; kinds_of_goods] }
}

pub fn Market.account(self, good: Good) -> Account { @accounts[Int(good)] }

// Returns what the books' sold column comes to, at the prices that locals pay.
pub spec fn Market.sold_worth(self) -> Int {
  opaque
  Good.all.sum(good => good.price * @account(good).sold)
}

// Counts what's in the store and on the stalls.
pub fn Market.in_stock(self, good: Good) -> Int {
  claim result == @account(good).stored + on_stalls(@stalls, good)

  @account(good).stored + count_on(@stalls, good)
}

fn count_on(stalls: [Stall; stall_count], good: Good) -> Int {
  stalls.sum(stall => stall.holding(good))
}

// Returns what the takings would reach if all that's on the stalls sold at the highest price.
pub fn Market.prospects(self) -> Int {
  @purse.takings + highest_price * @stalls.sum(stall => stall.count)
}

pub fn Market.pay(edit self, expense: Expense, amount: Size) {
  if not @purse.pay(expense, amount) { fail CantAfford {} }
}

pub fn Market.collect(edit self, fee: Size, deposit: Size) {
  require deposit <= fee
  require @purse.fees + fee <= fees_limit, @purse.deposits_returned + deposit <= @purse.deposits

  @purse.collect(fee, deposit)
}

// Buys into the store. The count can be anything that the player typed.
pub fn Market.buy(edit self, good: Good, count: Size, unit_cost: Size) {
  require unit_cost >= 1
  claim fails == (count * unit_cost > old @purse.cash)
  claim if fails { self == old self }
  claim if succeeds {
    @purse.cash == old @purse.cash - count * unit_cost
      and @account(good).bought == (old self).account(good).bought + count
  }

  bill = Size.of(i128(count) * unit_cost) else fail CantAfford {}
  @pay(:stock, bill)
  edit account = @accounts[Int(good)]
  account.bought += count
  account.stored += count
}

// Puts a stall's goods back in the store. Its awning stays.
pub fn Market.clear(edit self, at: StallIndex) {
  claim @stalls[at].count == 0

  edit stall = @stalls[at]
  @accounts[Int(stall.good)].stored += stall.count
  stall = Stall { has_awning: stall.has_awning }
}

// Fills an empty stall from the store.
pub fn Market.lay(edit self, at: StallIndex, good: Good, shape: Shape, count: Size) {
  require @stalls[at].count == 0, count <= @account(good).stored, count <= shape.capacity

  @accounts[Int(good)].stored -= count
  @stalls[at] = Stall { good, shape, count, has_awning: @stalls[at].has_awning }
}

pub fn Market.raise_awning(edit self, at: StallIndex) {
  require not @stalls[at].has_awning, @account(:awning).stored > 0

  @accounts[Int(Good.awning)].stored -= 1
  @stalls[at].has_awning = true
}

pub fn Market.furl_awning(edit self, at: StallIndex) {
  require @stalls[at].has_awning

  @accounts[Int(Good.awning)].stored += 1
  @stalls[at].has_awning = false
}

pub fn Market.sell(edit self, at: StallIndex, count: Size, unit_price: Size) {
  require count <= @stalls[at].count, unit_price <= highest_price, @prospects() <= takings_limit
  claim @prospects() <= (old self).prospects()
  claim @purse.cash == old @purse.cash + count * unit_price
  claim @account(@stalls[at].good).sold == (old self).account(@stalls[at].good).sold + count
  claim @sold_worth() == (old self).sold_worth() + count * @stalls[at].good.price

  @stalls[at].count -= count
  @accounts[Int(@stalls[at].good)].sold += count
  @purse.earn(count * unit_price)
}

pub fn Market.spoil_on_stall(edit self, at: StallIndex, count: Size) {
  require count <= @stalls[at].count

  @stalls[at].count -= count
  @accounts[Int(@stalls[at].good)].spoiled += count
}

pub fn Market.spoil_in_store(edit self, good: Good, count: Size) {
  require count <= @account(good).stored

  edit account = @accounts[Int(good)]
  account.stored -= count
  account.spoiled += count
}

// Lets the day's train through, after the helpers have done the jobs in `folded`.
pub fn Market.pass_train(edit self, train: Train, day: DayNumber, folded: [Job]) {
  // Baskets and folded piles keep all that they hold, and any other pile is swept bare.
  claim every at: StallIndex {
    @stalls[at].good == (old @stalls)[at].good
      and @stalls[at].count
        == if (old @stalls)[at].shape == :basket or folded.has(Job { at, part: :pile }) {
          (old @stalls)[at].count
        } else {
          0
        }
  }

  claim every at: StallIndex {
    @stalls[at].has_awning
      == ((old @stalls)[at].has_awning and folded.has(Job { at, part: :awning }))
  }

  // The train doesn't reach the store or the cash, and what it takes is squashed or delivered.
  claim @purse == old @purse and @sold_worth() == (old self).sold_worth()
  claim every good: Good {
    only_train_losses_differ((old self).account(good), @account(good))
  }

  claim every good: Good {
    has_lost((old self).account(good), @account(good), exposed(old @stalls, folded, good))
  }

  // Earlier spills keep their numbers, and new ones are at this train's stops.
  claim @spills.size >= (old @spills).size and @spills[..(old @spills).size] == old @spills
  claim every spill in @spills[(old @spills).size..] { is_dropped_by(spill, train, day) }

  // Each town gets just what the train is said to land there.
  claim every town: Town, good: Good {
    landed_on(@spills[(old @spills).size..], town, good)
      == train.lands(town, good, exposed(old @stalls, folded, good))
  }

  left = after_train(@stalls, folded)
  var accounts = @accounts, dropped = List<Spill>()
  for index, good in Good.all {
    invariant every kind: Good {
      only_train_losses_differ(@accounts[Int(kind)], accounts[Int(kind)])
        and is_balanced(
          accounts[Int(kind)],
          on_stalls(if Int(kind) < index { left } else { @stalls }, kind),
        )
        and accounts[Int(kind)].delivered == spilled(@spills, kind) + spilled(dropped, kind)
    }

    invariant every spill in dropped { is_dropped_by(spill, train, day) }
    invariant every town: Town, kind: Good {
      landed_on(dropped, town, kind)
        == if Int(kind) < index {
          train.lands(town, kind, exposed(@stalls, folded, kind))
        } else {
          0
        }
    }

    swept = count_on(@stalls, good) - count_on(left, good)
    prove swept == exposed(@stalls, folded, good)
    squashed = train.squashes(good, swept)
    accounts[index].squashed += squashed
    accounts[index].delivered += swept - squashed
    dropped.append(train.scatter(good, swept - squashed, day))
  }

  dropped.sort_by(spill => Int(spill.town))
  @stalls = left
  @accounts = accounts
  @spills.append(dropped)
}

spec fn only_train_losses_differ(before: Account, after: Account) -> Bool {
  after == Account { ..before, squashed: after.squashed, delivered: after.delivered }
}

// A train took just this many, and if it took any, some of them reached a town.
pub spec fn has_lost(before: Account, after: Account, count: Int) -> Bool {
  after.squashed + after.delivered == before.squashed + before.delivered + count
    and after.squashed >= before.squashed
    and after.delivered >= before.delivered + min(count, 1)
}

pub spec fn is_dropped_by(spill: Spill, train: Train, day: Int) -> Bool {
  spill.train == train and spill.day == day and spill.count > 0 and train.stops().has(spill.town)
}
