// Carries out the morning's moves. One may be refused halfway, as `Game.play` works on a draft.
part of game

fn Game.apply_in_morning(edit self, move: MorningMove) -> Outcome {
  proved require @phase == :morning
  claim if succeeds { rules.accounts_for(old self, self, result) }
  claim if succeeds { rules.laid_out(old self, self, move) }
  claim if succeeds {
    @market.spills == old @market.spills and @visits == old @visits
  }

  claim if succeeds {
    result is :arranged(_) | :prayed | :signed(_) or (move == :open and result is :opened(_))
  }

  claim if succeeds { (move == :sign) == (result is :signed(_)) }
  claim if succeeds { @flagged == old @flagged }
  claim if move == :sign { succeeds == rules.can_sign(old self) }

  claim if move == :open {
    succeeds and @phase is :horn(_, scramble) and scramble.is_fresh(@posts)
  }

  claim if succeeds {
    @posts[..]
      == if move is :place(helper, at) {
        (old @posts).with_item_at(Int(helper), at)
      } else {
        (old @posts)[..]
      }
  }

  var bought = Tally()
  match move {
    :buy(good, count) => @buy(good, count, edit bought)
    :lay(at, shape, good, asked) => @lay(at, shape, good, asked, edit bought)
    :clear(at) => @clear(at)
    :raise(places) => @raise(places, edit bought)
    :furl(at) => @furl(at)
    :restock => @restock(edit bought)
    :place(helper, at) => @posts[Int(helper)] = at
    :pray => return @pray()
    :sign => return @sign()
    :open => return @open()
  }

  :arranged(bought)
}

fn Game.lay(edit self, at: StallIndex, shape: Shape, good: Good, asked: Size?, edit bought: Tally) {
  proved require @phase == :morning and rules.is_in_books(bought, @market)
  claim if succeeds { rules.stocked(old self, self, old bought, bought) }
  claim if succeeds { rules.laid_out(old self, self, :lay(at, shape, good, asked)) }

  @market.clear(at)
  stored = @market.account(good).stored
  if asked is none and stored == 0 { fail Refusal.none_in_store(good) }
  count = asked else min(stored, shape.capacity)
  if count > shape.capacity { fail Refusal.too_many(shape) }
  @plan[at] = Stall { ..@plan[at], good, shape, count }
  @fill(at, edit bought)
}

fn Game.clear(edit self, at: StallIndex) {
  proved require @phase == :morning

  @plan[at].count = 0
  @market.clear(at)
}

fn Game.raise(edit self, places: [StallIndex], edit bought: Tally) {
  proved require @phase == :morning and rules.is_in_books(bought, @market)
  claim if succeeds { rules.stocked(old self, self, old bought, bought) }
  claim if succeeds { rules.laid_out(old self, self, :raise(copy places)) }

  for at in places {
    @plan[at].has_awning = true
    @shelter(at, edit bought)
  }
}

fn Game.furl(edit self, at: StallIndex) {
  proved require @phase == :morning

  @plan[at].has_awning = false
  if @market.stalls[at].has_awning { @market.furl_awning(at) }
}

fn Game.restock(edit self, edit bought: Tally) {
  proved require @phase == :morning and rules.is_in_books(bought, @market)
  claim if succeeds { rules.stocked(old self, self, old bought, bought) }
  claim if succeeds { rules.laid_out(old self, self, :restock) }

  for at in 0..stall_count {
    invariant every other: StallIndex {
      (was, now) = ((old @market.stalls)[other], @market.stalls[other])
      if other < at {
        rules.is_as_asked(was, now, @plan[other], other, :restock)
      } else {
        now == was
      }
    }

    @fill(at, edit bought)
    if @plan[at].has_awning { @shelter(at, edit bought) }
  }
}

fn Game.buy(edit self, good: Good, count: Size, edit bought: Tally) {
  proved require @phase == :morning and rules.is_in_books(bought, @market)
  claim if succeeds { rules.stocked(old self, self, old bought, bought) }
  claim @market.stalls == old @market.stalls
  claim if succeeds {
    @market.account(good).stored == (old @market).account(good).stored + count
  }

  @market.buy(good, count, @day.cost(good))
  bought.get_or_insert(good, 0) += count
  proof rules.bill_grows(@day, old bought, bought, good, count)
}

fn Game.buy_up_to(edit self, good: Good, needed: Size, edit bought: Tally) {
  proved require @phase == :morning and rules.is_in_books(bought, @market)

  shortfall = needed - @market.account(good).stored
  if shortfall > 0 { @buy(good, shortfall, edit bought) }
}

fn Game.fill(edit self, at: StallIndex, edit bought: Tally) {
  proved require @phase == :morning and rules.is_in_books(bought, @market)
  claim if succeeds { rules.stocked(old self, self, old bought, bought) }
  claim if succeeds {
    filled = Stall { ..@plan[at], has_awning: (old @market.stalls)[at].has_awning }
    @market.stalls[..] == (old @market.stalls).with_item_at(at, filled)
  }

  planned = @plan[at]
  @market.clear(at)
  @buy_up_to(planned.good, planned.count, edit bought)
  @market.lay(at, planned.good, planned.shape, planned.count)
}

fn Game.shelter(edit self, at: StallIndex, edit bought: Tally) {
  proved require @phase == :morning and rules.is_in_books(bought, @market)
  claim if succeeds { rules.stocked(old self, self, old bought, bought) }
  claim if succeeds {
    sheltered = Stall { ..(old @market.stalls)[at], has_awning: true }
    @market.stalls[..] == (old @market.stalls).with_item_at(at, sheltered)
  }

  if @market.stalls[at].has_awning { return }
  @buy_up_to(:awning, 1, edit bought)
  @market.raise_awning(at)
}

fn Game.pray(edit self) -> Outcome {
  proved require @phase == :morning

  if @has_prayed { fail Refusal.already_prayed }
  if @day.express_chance(true) == @day.express_chance(false) {
    fail Refusal.prayer_is_useless(@day.timetabled)
  }

  @market.pay(:offering, offering)
  @has_prayed = true
  :prayed
}

fn Game.sign(edit self) -> Outcome {
  proved require @phase == :morning

  contract = offered_on(@seed, @day.number) else fail Refusal.no_offer
  if @has_signed(contract) { fail Refusal.already_signed(contract) }
  @market.pay(:deposit, contract.deposit())
  proof rules.nothing_has_arrived(contract, @market.spills)
  @signed.push(contract)
  :signed(contract)
}

fn Game.open(edit self) -> Outcome {
  proved require @phase == :morning

  sold = trade.serve_locals(edit @market, @day, @posts, :before_train)
  train = @day.train(@has_prayed)
  @phase = :horn(train, Scramble(@day.warning(train), @market.stalls, @posts))
  :opened(sold)
}
