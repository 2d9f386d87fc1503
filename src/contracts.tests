fn year_of_offers(seed: Int) -> List<Contract> {
  List.filled_by(24, index => index + 1).filter_map(day => offered_on(seed, day))
}

test "a year's offers come on odd days, with the goods and terms of their turn" (seed: Int) {
  offers = year_of_offers(seed)
  expect offers.map(offer => Int(offer.number)) == [1, 2, 3, 4, 5, 6, 7, 8, 9, 10, 11]
  expect offers.map(offer => Int(offer.first_day())) == [1, 3, 5, 7, 9, 11, 13, 15, 17, 19, 21]
  expect offers.map(offer => Int(offer.last_day())) == [4, 6, 8, 10, 12, 14, 16, 18, 20, 22, 24]
  expect offers.map(offer => offer.good().one.first_bytes(1)).join("") == "mdsecguamds"
  for index, offer in offers {
    (wanted, fee, deposit) = [(6, 600, 200), (8, 900, 300), (10, 1200, 400)][index / 4]
    expect offered_on(seed, offer.first_day()) == offer
    expect offer.wanted() == wanted and offer.deposit() == deposit
    expect offer.fee() == if offer.town == :terminus { 2 * fee } else { fee }
  }
}

test "an offer is from Grand Terminus, or from where its last day's train ends" (seed: Int) {
  for offer in year_of_offers(seed) {
    last_stop = Day(seed, offer.last_day()).timetabled.stops().last()
    expect offer.town == if offer.number is 3 | 6 | 9 { Town.terminus } else { last_stop }
  }
}

expect year_of_offers(3).map(offer => offer.town) == [
  :spa,
  :port,
  :terminus,
  :port,
  :junction,
  :terminus,
  :drizzle,
  :port,
  :terminus,
  :terminus,
  :spa,
]

test "only the right goods on the right town count, from the first day through the last" {
  contract = Contract { number: 2, town: :port }
  spill = Spill { day: each(3, 6), train: :express, town: :port, good: :durian, count: 5 }
  miss = each(
    Spill { ..spill, day: 2 },
    Spill { ..spill, day: 7 },
    Spill { ..spill, town: :terminus },
    Spill { ..spill, good: :mango },
  )
  expect contract.lacking([spill, miss]) == 1 and not contract.is_filled([spill, miss])
  expect contract.is_filled([spill, miss, Spill { ..spill, day: 6, count: 1 }])
}

test "the spill that fills a contract is the last that counts" {
  spill = Spill { day: 3, train: :express, town: :port, good: :durian, count: 3 }
  spills = [
    spill,
    Spill { ..spill, town: :terminus },
    Spill { ..spill, day: 4 },
    Spill { ..spill, day: 5 },
  ]
  expect Contract { number: 2, town: :port }.counted(spills) == [0, 2]
}
