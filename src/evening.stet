// The rest of a day, once the player stands back for the train.
part of game

fn Game.finish_day(edit self, train: Train, scramble: Scramble) -> DayReport {
  proved require @phase == :horn(train, scramble)
  claim rules.day_ended(old self, self, train, scramble.folded, result)
  claim rules.accounts_for(old self, self, :day_ended(result))
  claim rules.landed_as_forecast(old self, @market.spills)
  claim @posts == old @posts and @flagged == old @flagged

  var rng = night_rng(@seed, @day.number)
  running = @running()

  // The evening is played out on a copy of the market, which then takes its place.
  var market = @market_after(train, scramble)
  collect_fees(edit market, running)
  visits = trade.serve_fans(edit market, @crazes())
  sold = trade.serve_locals(edit market, @day, @posts, :after_train)
  spec at_dusk = market
  spoiled = trade.rot_overnight(edit market, @day, edit rng)
  ending = pay_rent(edit market, @day)

  day = @day
  before = replace(edit @market, market)
  @visits.extend(visits)
  if ending is some(how) {
    @phase = :over(how)
  } else {
    @phase = :morning
    @day = Day(@seed, day.number + 1)
    @has_prayed = false
  }

  prove at_dusk.purse.has_same_outgoings(before.purse)

  // Taking the parts of `day_ended` one at a time keeps its proof short.
  prove rules.train_passed(before, @market, train, day.number, scramble.folded)
  prove rules.fans_came(old self, self, scramble.folded, visits)
  prove rules.night_passed(old self, at_dusk, @market)
  DayReport { day, train, before, contracts: running, visits, sold, spoiled }
}

// Returns the market as the train leaves it. What it has newly earned is for the running contracts.
fn Game.market_after(self, train: Train, scramble: Scramble) -> Market {
  proved require @phase == :horn(train, scramble)
  claim rules.landed_as_forecast(self, result.spills)
  claim rules.fees_earned(@signed, result.spills)
    == @market.purse.fees + rules.fees_earned(@running(), result.spills)
    <= fees_limit
  claim rules.deposits_earned(@signed, result.spills)
    == @market.purse.deposits_returned + rules.deposits_earned(@running(), result.spills)

  var market = @market
  market.pass_train(train, @day.number, scramble.folded)
  proof rules.forecasts_kept(self, train, scramble, market.spills)
  proof rules.train_settles(self, @signed, market.spills)
  market
}

// `running` is from before the train, so none of these has been paid yet.
fn collect_fees(edit market: Market, running: [Contract]) {
  proved require market.purse.fees + rules.fees_earned(running, market.spills) <= fees_limit
  proved require market.purse.deposits_returned + rules.deposits_earned(running, market.spills)
    <= market.purse.deposits
  claim rules.collected(old market, market, running)
  claim market.sold_worth() == (old market).sold_worth()

  for turn, contract in running {
    invariant rules.collected(old market, market, running[..turn])

    if contract.is_filled(market.spills) { market.collect(contract.fee(), contract.deposit()) }
  }
}

// Returns how the year ends, if it ends tonight.
fn pay_rent(edit market: Market, day: Day) -> Ending? {
  claim market.purse.has_only_paid(:rent, old market.purse)
  claim market.sold_worth() == (old market).sold_worth()

  market.pay(:rent, day.season().rent) catch _ { return :evicted }
  if day.number == days_in_year { :year_done } else { none }
}
