// The stalls, the store behind them and the books. Only this module can move an item, so it's here
// that every item is proved to be accounted for.
import ./goods { Good, kinds_of_goods }
import ./purse { Expense, Purse }
import ./stalls { Shape, Stall, StallIndex, stall_count }

// The books' page for one kind of goods.
pub data Account {
  bought: Size = 0,
  sold: Size = 0,
  spoiled: Size = 0,
  squashed: Size = 0,
  delivered: Size = 0,
  stored: Size = 0,
}

pub type Market {
  pub readonly purse: Purse,
  pub readonly stalls: [Stall; stall_count],
  pub readonly accounts: [Account; kinds_of_goods],
}
  // Every item that was bought is in exactly one place.
  claim every good: Good { is_balanced(@accounts[Int(good)], on_stalls(@stalls, good)) }

spec fn is_balanced(page: Account, laid_out: Int) -> Bool {
  page.bought == page.sold + page.spoiled + page.squashed + page.delivered + page.stored + laid_out
}

spec fn on_stalls(stalls: [Stall], good: Good) -> Int { stalls.sum(stall => stall.holding(good)) }

pub type CantAfford { pub readonly cash: Size }

pub fn Market.new() -> Market {
  Market { purse: Purse(), stalls: [Stall {}; stall_count], accounts: [Account {}; kinds_of_goods] }
}

pub fn Market.account(self, good: Good) -> Account { @accounts[Int(good)] }

// Counts what's in the store and on the stalls.
pub fn Market.in_stock(self, good: Good) -> Int {
  claim result == @account(good).stored + on_stalls(@stalls, good)

  @account(good).stored + @stalls.sum(stall => stall.holding(good))
}

pub fn Market.pay(edit self, expense: Expense, amount: Size) {
  if not @purse.pay(expense, amount) { fail CantAfford { cash: @purse.cash } }
}

// Buys into the store. The count can be anything that the player typed.
pub fn Market.buy(edit self, good: Good, count: Size, unit_cost: Size) {
  claim fails == (count * unit_cost > old @purse.cash)
  claim if fails { self == old self }
  claim if succeeds {
    @purse.cash == old @purse.cash - count * unit_cost
      and @account(good).bought == (old self).account(good).bought + count
  }

  bill = Size.of(i128(count) * unit_cost) else fail CantAfford { cash: @purse.cash }
  @pay(:stock, bill)
  edit account = @accounts[Int(good)]
  account.bought += count
  account.stored += count
}

// Puts a stall's goods back in the store. Its awning stays.
pub fn Market.clear(edit self, at: StallIndex) {
  edit stall = @stalls[at]
  @accounts[Int(stall.good)].stored += stall.count
  stall = Stall { has_awning: stall.has_awning }
}

// Fills an empty stall from the store.
pub fn Market.lay(edit self, at: StallIndex, good: Good, shape: Shape, count: Size) {
  require @stalls[at].count == 0, count <= @account(good).stored, count <= shape.capacity

  @accounts[Int(good)].stored -= count
  @stalls[at] = Stall { good, shape, laid: count, count, has_awning: @stalls[at].has_awning }
}

pub fn Market.raise_awning(edit self, at: StallIndex) {
  require not @stalls[at].has_awning, @account(:awning).stored > 0

  @accounts[Int(Good.awning)].stored -= 1
  @stalls[at].has_awning = true
}

pub fn Market.furl_awning(edit self, at: StallIndex) {
  require @stalls[at].has_awning

  @accounts[Int(Good.awning)].stored += 1
  @stalls[at].has_awning = false
}

pub fn Market.sell(edit self, at: StallIndex, count: Size, unit_price: Size) {
  require count <= @stalls[at].count
  claim @purse.cash == old @purse.cash + count * unit_price
  claim @account(@stalls[at].good).sold == (old self).account(@stalls[at].good).sold + count

  @stalls[at].count -= count
  @accounts[Int(@stalls[at].good)].sold += count
  @purse.earn(count * unit_price)
}

pub fn Market.spoil_on_stall(edit self, at: StallIndex, count: Size) {
  require count <= @stalls[at].count

  @stalls[at].count -= count
  @accounts[Int(@stalls[at].good)].spoiled += count
}

pub fn Market.spoil_in_store(edit self, good: Good, count: Size) {
  require count <= @account(good).stored

  edit account = @accounts[Int(good)]
  account.stored -= count
  account.spoiled += count
}
