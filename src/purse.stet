// The player's money, in baht, and where it has gone.

pub const starting_cash = 1000

// This isn't a rule of the game. `Game` proves that a year can't bring in as much, which is what
// keeps every sum from overflowing.
pub const takings_limit = 1_000_000

// Nor is this, which is more than a year's contracts can pay.
pub const fees_limit = 30_000

pub type Expense = stock | rent | offering | deposit | fine

pub type Purse {
  pub readonly cash: Size = starting_cash,
  pub readonly takings: Size = 0,
  pub readonly stock: Size = 0,
  pub readonly rent: Size = 0,
  pub readonly offerings: Size = 0,
  pub readonly deposits: Size = 0,
  pub readonly deposits_returned: Size = 0,
  pub readonly fees: Size = 0,
  pub readonly fines: Size = 0,
}
  claim @cash
    == starting_cash
      + @takings
      + @fees
      + @deposits_returned
      - @stock
      - @rent
      - @offerings
      - @deposits
      - @fines
  claim @takings <= takings_limit and @fees <= fees_limit
  // No deposit comes back that wasn't paid.
  claim @deposits_returned <= @deposits
  // Each comes back with a larger fee, which keeps the deposits from overflowing too.
  claim @deposits_returned <= @fees

pub fn Purse.new() -> Purse { Purse {} }

pub spec fn Purse.has_same_outgoings(self, other: Purse) -> Bool {
  @stock == other.stock
    and @rent == other.rent
    and @offerings == other.offerings
    and @fines == other.fines
}

pub spec fn Purse.has_same_contracts(self, other: Purse) -> Bool {
  @deposits == other.deposits
    and @deposits_returned == other.deposits_returned
    and @fees == other.fees
}

spec fn Purse.spent_on(self, expense: Expense) -> Int {
  match expense {
    :stock => @stock
    :rent => @rent
    :offering => @offerings
    :deposit => @deposits
    :fine => @fines
  }
}

// Nothing has come in since `before`, and nothing has gone out but under this heading.
pub spec fn Purse.has_only_paid(self, expense: Expense, before: Purse) -> Bool {
  @takings == before.takings
    and @fees == before.fees
    and @deposits_returned == before.deposits_returned
    and every other: Expense {
      other == expense or @spent_on(other) == before.spent_on(other)
    }
}

pub fn Purse.earn(edit self, amount: Size) {
  require @takings + amount <= takings_limit
  claim @cash == old @cash + amount

  @cash += amount
  @takings += amount
}

// Takes in what a filled contract pays. Neither part is a sale.
pub fn Purse.collect(edit self, fee: Size, deposit: Size) {
  require deposit <= fee, @fees + fee <= fees_limit, @deposits_returned + deposit <= @deposits

  @cash += fee + deposit
  @fees += fee
  @deposits_returned += deposit
}

// Returns false if there isn't enough. Nobody at this market gives credit.
pub fn Purse.pay(edit self, expense: Expense, amount: Size) -> Bool {
  claim result == (amount <= old @cash)
  claim if result { @cash == old @cash - amount } else { self == old self }

  if amount > @cash { return false }
  @cash -= amount
  match expense {
    :stock => @stock += amount
    :rent => @rent += amount
    :offering => @offerings += amount
    :deposit => @deposits += amount
    :fine => @fines += amount
  }

  true
}

test "each payment goes under its own heading, down to the last baht" {
  var purse = Purse()
  purse.earn(50)
  expect purse.pay(:stock, 700) and purse.pay(:rent, 300)
  expect not purse.pay(:offering, 51)
  expect purse.pay(:offering, 50)
  expect purse == Purse { cash: 0, takings: 50, stock: 700, rent: 300, offerings: 50 }
}
