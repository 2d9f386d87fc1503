test "the books follow a mango from the wholesaler to its end" {
  var market = Market()
  market.buy(:mango, 30, 7)
  market.lay(0, :mango, :pile, 20)
  market.sell(0, 6, 15)
  market.spoil_on_stall(0, 2)
  market.spoil_in_store(:mango, 1)
  expect market.account(:mango) == Account { bought: 30, sold: 6, spoiled: 3, stored: 9 }
  expect market.in_stock(:mango) == 21
  expect market.purse.cash == 1000 - 210 + 90

  market.clear(0)
  expect market.account(:mango).stored == 21
}

test "an awning is in stock whether it's up or furled" {
  var market = Market()
  market.buy(:awning, 1, 40)
  market.raise_awning(2)
  market.clear(2)
  expect market.stalls[2].has_awning and market.in_stock(:awning) == 1

  market.furl_awning(2)
  expect market.account(:awning) == Account { bought: 1, stored: 1 }
}

test "an order that's too dear is refused, however large" {
  var market = Market()
  expect market.buy(:durian, each(42, 1 << 56), 24) fails CantAfford {}
  expect market == Market()
}

// Has two piles of mangoes, a basket of eggs and a pile of squid, under two awnings.
fn dressed_market() -> Market {
  var market = Market()
  market.buy(:mango, 40, 1)
  market.buy(:egg, 12, 1)
  market.buy(:squid, 9, 1)
  market.buy(:awning, 2, 1)
  market.lay(0, :mango, :pile, 30)
  market.lay(1, :mango, :pile, 10)
  market.lay(2, :egg, :basket, 12)
  market.lay(3, :squid, :pile, 9)
  market.raise_awning(2)
  market.raise_awning(3)
  market
}

test "the train takes the piles and awnings that weren't folded" {
  var market = dressed_market()
  market.pass_train(:express, 4, [Job { at: 3, part: :pile }, Job { at: 3, part: :awning }])
  expect market.stalls.map(stall => stall.count) == [0, 0, 12, 9, 0]
  expect market.stalls.map(stall => stall.has_awning) == [false, false, false, true, false]
  expect market.account(:mango) == Account { bought: 40, squashed: 10, delivered: 30 }
  expect market.spills == [
    Spill { day: 4, train: :express, town: :port, good: :mango, count: 15 },
    Spill { day: 4, train: :express, town: :terminus, good: :mango, count: 15 },
    Spill { day: 4, train: :express, town: :terminus, good: :awning, count: 1 },
  ]
}
