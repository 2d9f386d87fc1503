// Proofs about the terms in rules.stet. The first is a rule of the game in its own right, and the
// rest are steps toward it or toward `Game`'s claims.
part of rules

// Every deposit is returned, lost or still held.
pub proof fn deposits_add_up(game: Game) {
  spec lost = game.signed.filter(contract => game.status(contract) is :failed(_))
  claim game.market.purse.deposits
    == game.market.purse.deposits_returned + deposits_on(lost) + deposits_on(game.running())

  deposits_split(game, game.signed)
}

proof fn deposits_split(game: Game, contracts: [Contract]) {
  require every contract in contracts { game.has_signed(contract) }
  claim deposits_on(contracts)
    == deposits_earned(contracts, game.market.spills)
      + deposits_on(contracts.filter(contract => game.status(contract) is :failed(_)))
      + deposits_on(contracts.filter(contract => game.status(contract) == :running))

  if not contracts.is_empty() { deposits_split(game, contracts[..contracts.size - 1]) }
}

pub proof fn bill_grows(day: Day, earlier: Tally, bought: Tally, good: Good, count: Int) {
  require every kind: Good {
    tallied(bought, kind) == tallied(earlier, kind) + if kind == good { count } else { 0 }
  }

  claim bill(day, bought) == bill(day, earlier) + count * day.cost(good) by { cases good }
}

pub proof fn nothing_has_arrived(contract: Contract, spills: [Spill]) {
  require every spill in spills { spill.day < contract.first_day() }
  claim arrived(contract, spills) == 0
}

// A day's spills add to what has arrived for a contract only until its last day.
pub proof fn arrivals_grow(contract: Contract, earlier: [Spill], later: [Spill], today: Int) {
  require earlier.is_prefix_of(later), contract.first_day() <= today
  require every spill in later[earlier.size..] { spill.day == today }
  claim arrived(contract, later)
    == arrived(contract, earlier)
      + if today > contract.last_day() {
        0
      } else {
        landed_on(later[earlier.size..], contract.town, contract.good())
      }

  claim arrived(contract, later) >= arrived(contract, earlier)
}

pub proof fn forecasts_kept(game: Game, train: Train, scramble: Scramble, later: [Spill]) {
  require game.phase == :horn(train, scramble), game.market.spills.is_prefix_of(later)
  require every spill in later[game.market.spills.size..] { spill.day == game.day.number }
  require every town: Town, good: Good {
    landed_on(later[game.market.spills.size..], town, good)
      == train.lands(town, good, exposed(game.market.stalls, scramble.folded, good))
  }

  claim landed_as_forecast(game, later)

  prove every contract in game.running() {
    arrived(contract, later)
      == arrived(contract, game.market.spills) + contract.forecast(train, scramble)
  } by {
    arrivals_grow(contract, game.market.spills, later, game.day.number)
  }
}

// What a train earns is earned by the contracts that were running when it came.
pub proof fn train_settles(game: Game, contracts: [Contract], later: [Spill]) {
  require game.phase is :horn(_, _), game.market.spills.is_prefix_of(later)
  require every spill in later[game.market.spills.size..] { spill.day == game.day.number }
  require every contract in contracts {
    game.has_signed(contract) and contract.first_day() <= game.day.number
  }

  spec running = contracts.filter(contract => game.status(contract) == :running)
  claim fees_earned(contracts, later)
    == fees_earned(contracts, game.market.spills) + fees_earned(running, later)
  claim deposits_earned(contracts, later)
    == deposits_earned(contracts, game.market.spills) + deposits_earned(running, later)

  if contracts.last() is some(last) {
    arrivals_grow(last, game.market.spills, later, game.day.number)
    train_settles(game, contracts[..contracts.size - 1], later)
  }
}
