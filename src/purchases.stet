// Adds up what a run of moves buys, so that it can be reported in one sentence.
import ./goods { Good }
import ./market { Market }
import ./page { Page, baht }
import ./reports { itemized }
import ./rules
import ./trade { Tally, tallied }

pub data Purchases { bought: Tally = Tally(), spent: Int = 0 }

// They're among the purchases in the books, which is what keeps their sums in range.
pub spec fn Purchases.is_within(self, market: Market) -> Bool {
  rules.is_in_books(@bought, market) and 0 <= @spent <= market.purse.stock
}

// `market` is the market after the move, whose books must have all of this in them.
pub fn Purchases.add(edit self, bought: Tally, spent: Int, market: ProofOnly<Market>) {
  proved require 0 <= @spent + spent <= market.purse.stock and every good: Good {
    tallied(@bought, good) + tallied(bought, good) <= market.account(good).bought
  }

  claim @is_within(market)

  for good, count in bought {
    invariant every kind: Good {
      added = if _rest.has(kind) { 0 } else { tallied(bought, kind) }
      tallied(@bought, kind) == tallied(old @bought, kind) + added
    }

    @bought.get_or_insert(good, 0) += count
  }

  @spent += spent
}

// Reports them, if there are any, and starts again from nothing.
pub fn Purchases.report(edit self, edit page: Page) {
  claim @bought.is_empty() and @spent == 0

  if not @bought.is_empty() { page.say("You buy {itemized(@bought)} for {baht(@spent)}.") }
  self = Purchases {}
}
