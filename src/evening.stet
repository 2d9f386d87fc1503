// The rest of a day, once the player stands back for the train.
part of game

fn Game.finish_day(edit self, train: Train, scramble: Scramble) -> DayReport {
  proved require @phase == :horn(train, scramble)
  claim rules.day_ended(old self, self, train, scramble.folded, result)
  claim rules.accounts_for(old self, self, :day_ended(result))
  claim rules.landed_as_forecast(old self, @market.spills)
  claim @posts == old @posts and @flagged == old @flagged

  day = @day
  before = @market
  crazes = @crazes()
  running = @running()
  @market.pass_train(train, day.number, scramble.folded)
  proof rules.forecasts_kept(old self, train, scramble, @market.spills)
  proof rules.train_settles(old self, old @signed, @market.spills)

  // The next proof is slow without this.
  prove rules.fees_earned(@signed, @market.spills) <= fees_limit
  collect_fees(edit @market, running)
  spec settled = @market.purse
  prove settled.deposits == before.purse.deposits and settled.fines == before.purse.fines
  prove @market.sold_worth() == before.sold_worth()
  visits = trade.serve_fans(edit @market, crazes)
  @visits.extend(visits)
  sold = trade.serve_locals(edit @market, day, @posts, :after_train)

  var rng = night_rng(@seed, day.number)
  spec at_dusk = @market
  spoiled = trade.rot_overnight(edit @market, day, edit rng)
  prove @market.purse.has_same_contracts(settled)
  prove @market.purse.fines == before.purse.fines
  prove @market.sold_worth() == at_dusk.sold_worth()
  if pay_rent(edit @market, day) is some(ending) {
    @phase = :over(ending)
  } else {
    @phase = :morning
    @day = Day(@seed, day.number + 1)
    @has_prayed = false
  }

  // Taking the parts of `day_ended` one at a time keeps its proof short.
  prove rules.train_passed(before, @market, train, day.number, scramble.folded)
  prove rules.fans_came(old self, self, scramble.folded, visits)
  prove rules.night_passed(old self, at_dusk, @market)
  DayReport { day, train, before, contracts: running, visits, sold, spoiled }
}

// `running` is from before the train, so none of these has been paid yet.
fn collect_fees(edit market: Market, running: [Contract]) {
  proved require market.purse.fees + rules.fees_earned(running, market.spills) <= fees_limit
  proved require market.purse.deposits_returned + rules.deposits_earned(running, market.spills)
    <= market.purse.deposits
  claim rules.collected(old market, market, running)

  for turn, contract in running {
    invariant rules.collected(old market, market, running[..turn])

    if contract.is_filled(market.spills) { market.collect(contract.fee(), contract.deposit()) }
  }
}

// Returns how the year ends, if it ends tonight.
fn pay_rent(edit market: Market, day: Day) -> Ending? {
  claim market.purse.has_same_contracts(old market.purse)
  claim market.purse.fines == old market.purse.fines

  market.pay(:rent, day.season().rent) catch _ { return :evicted }
  if day.number == days_in_year { :year_done } else { none }
}
