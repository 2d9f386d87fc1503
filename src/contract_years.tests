// Follows whole years of contracts with a plain model, written from `help` and NOTES.md, and
// compares it with the screens. The model counts each spill as it lands, where the game looks
// back at the list.
import ./calendar { Day }
import ./game { Game }
import ./goods { Good }
import ./page { baht, listed }
import ./player { Turn, play_year_as }
import ./playing { reply_to }
import ./railway { Town, Train }
import ./screens { between, flattened, number_in }

data Deal {
  number: Int,
  town: Town,
  good: Good,
  wanted: Int,
  fee: Int,
  deposit: Int,
  last_day: Int,
  status: Text = "on offer",
  landed: Int = 0,
  spills: List<Int> = [],  // These are numbered as the player sees them.
}

fn Deal.new(seed: Int, day: Int) -> Deal {
  number = (day + 1) / 2
  last_stop = Day(seed, day + 3).timetabled.stops().last() else panic("a train stops somewhere")
  town = if number is 3 | 6 | 9 { Town.terminus } else { last_stop }
  (wanted, usual_fee, deposit) = [(6, 600, 200), (8, 900, 300), (10, 1200, 400)][(day - 1) / 8]
  fee = if town == :terminus { 2 * usual_fee } else { usual_fee }
  Deal { number, town, good: Good.all[(number - 1) % 8], wanted, fee, deposit, last_day: day + 3 }
}

fn Deal.progress(self) -> Text { "{@town.title} has {@landed} of {@good.counted(@wanted)}" }

// Expects the day's report to say what the train did for a running contract.
fn Deal.follow_train(edit self, turn: Turn) {
  game = turn.session.game
  var counted = "Nothing lands for"
  for index in turn.before.market.spills.size..game.market.spills.size {
    spill = game.market.spills[index]
    if spill.town != @town or spill.good != @good { continue }
    @landed += spill.count
    @spills.push(index + 1)
    counted = "Spill #{index + 1} counts toward"
  }

  report = flattened(turn.reply)
  expect report.contains("{counted} contract {@number}: {@progress()}.")
  if @landed >= @wanted {
    @status = "filled"
    expect report.contains("Contract {@number} is filled! You get a fee of {baht(@fee)}, and ")
  } else if turn.before.day.number == @last_day or game.phase == :over(:evicted) {
    @status = "failed"
    cause = if turn.before.day.number == @last_day {
      "is out of time"
    } else {
      "goes down with your market"
    }

    expect report.contains(
      "Contract {@number} {cause}, and has failed. You lose your deposit of {baht(@deposit)}."
    )
  }
}

fn follow(edit deals: List<Deal>, turn: Turn) {
  var settled = 0
  for edit deal in deals {
    if deal.status == "on offer" {
      if turn.typed == "open" { deal.status = "lapsed" }
      can_pay = turn.before.market.purse.cash >= deal.deposit
      if turn.typed == "sign" and can_pay { deal.status = "running" }
    } else if deal.status == "running" and turn.ended_day() {
      deal.follow_train(turn)
      if deal.status != "running" { settled += 1 }
    }
  }

  report = flattened(turn.reply)
  expect report.count("is filled!") + report.count("has failed.") == settled

  game = turn.session.game
  is_new_day = turn.ended_day() and game.phase == :morning
  if is_new_day and game.day.number % 2 == 1 and game.day.number <= 21 {
    deals.push(Deal(game.seed, game.day.number))
  }
}

fn check_money(game: Game, deals: [Deal]) {
  filled = deals.filter(deal => deal.status == "filled")
  lost_or_held = deals.filter(deal => deal.status is "failed" | "running")
  purse = game.market.purse
  expect purse.fees == filled.sum(deal => deal.fee)
  expect purse.deposits_returned == filled.sum(deal => deal.deposit)
  expect purse.deposits == purse.deposits_returned + lost_or_held.sum(deal => deal.deposit)
}

fn check_list(screen: Str, deals: [Deal]) {
  entries = deals.map(deal => {
    spills = listed(deal.spills.map(number => "#{number}"))
    "Contract {deal.number}, from {deal.town.title}: {deal.status} "
      + "{deal.good.counted(deal.wanted)} by day {deal.last_day}, for {baht(deal.fee)} against a "
      + "deposit of {baht(deal.deposit)}"
      + if deal.landed > 0 { " {deal.landed} landed, by {spills}" } else { "" }
  })

  expect between(flattened(screen), "─ ", " [") == entries.join(" ")
}

// Expects `look` and the map to have the offered and running contracts, and no others.
fn check_current(look: Str, map: Str, deals: [Deal]) {
  current = deals.filter(deal => deal.status is "on offer" | "running")
  expect map.count("Contract ") == current.size
  expect look.count("To fill it in one go") == current.size
  for deal in current {
    heading = "Contract {deal.number} is {deal.status}"
    above = map.cut_text(heading).0
    expect Town.all.last_where(town => above.contains("{town.title} ★")) == deal.town

    told = between(look, heading, "To fill it") else panic("look has {heading}")
    expect told.contains("by day {deal.last_day}")
    expect told.contains(deal.progress()) == (deal.status == "running")
  }
}

fn check_ending(turn: Turn, deals: [Deal]) {
  filled = deals.count(deal => deal.status == "filled")
  signed = filled + deals.count(deal => deal.status == "failed")
  expect flattened(turn.reply)
    .contains("You signed {signed.with_noun("contract", "contracts")}, and filled {filled}.")
  for number in 1..=turn.session.game.market.spills.size {
    named = between(flattened(turn.screen("trace {number}")), "counted toward contract ", ".")
    expect named.map(word => number_in(word))
      == deals.first_where(deal => deal.spills.has(number))?.number
  }
}

test "all year, contracts pay, fail and are shown as the model says" (seed: Int) {
  set_time_limit(120s)
  var deals: List<Deal> = [Deal(seed, 1)]
  _ = play_year_as(seed, :signing, turn => {
    follow(edit deals, turn)
    check_money(turn.session.game, deals)
    if turn.typed is "sign" | "open" or turn.ended_day() {
      screens = ["contracts", "look", "map"].map(command => turn.screen(command))
      check_list(screens[0], deals)
      check_current(flattened(screens[1]), flattened(screens[2]), deals)
    }

    if turn.session.game.phase is :over(_) { check_ending(turn, deals) }
  })
}

// Expects a morning to warn of just the contracts whose towns the timetable doesn't reach in time.
fn check_warnings(morning: Str, timetable: Str, deals: [Deal]) {
  for deal in deals.filter(deal => deal.status is "on offer" | "running") {
    is_due = timetable.cut_text("Day {deal.last_day + 1} ").0.contains(deal.town.title)
    told = between(morning, "Contract {deal.number} is {deal.status}", "\n\n")
      else panic("the morning has contract {deal.number}")
    expect between(flattened(told), "Warning: no timetabled train calls at ", ".")
      == if is_due { none } else { "{deal.town.title} by day {deal.last_day}" }

    // The warning goes on to say that an express could fill it.
    expect is_due or Train.express.stops().has(deal.town)
  }
}

test "all year, the morning warns of exactly the contracts that no train is due for" (seed: Int) {
  set_time_limit(120s)
  var deals: List<Deal> = [Deal(seed, 1)]
  _ = play_year_as(seed, :signing, turn => {
    follow(edit deals, turn)
    if turn.session.game.phase == :morning {
      morning = if turn.ended_day() { turn.reply } else { turn.screen("look") }
      check_warnings(morning, turn.screen("timetable"), deals)
    } else if turn.typed == "open" {
      expect not (turn.reply + turn.screen("look")).contains("Warning")
    }
  })
}

// Types a line that ends in `wait`. `said` is all that has been printed since the market opened.
fn check_forecasts(turn: Turn, said: Str, line: Str) {
  var session = turn.session
  before = turn.session.game
  text = flattened("{said} {reply_to(edit session, line)}")
  if session.game.phase is :horn(_, _) { return }  // A fold was refused, so the train hasn't come.
  fresh = session.game.market.spills[before.market.spills.size..]
  for contract in before.running() {
    last_said = text.split_text("If you wait now, ")
        .list()[1..]
        .last_where(words => between(words, "will land for contract ", ",") == "{contract.number}")
      else panic("the horn speaks of every running contract")
    expect number_in(last_said.cut(' ').0)
      == fresh
        .filter(spill => spill.town == contract.town and spill.good == contract.good())
        .sum(spill => spill.count)
  }
}

test "all year, what the horn last said would land is what lands" (seed: Int) {
  set_time_limit(120s)
  var said = ""
  _ = play_year_as(seed, each(:signing, :flagging), turn => {
    said = if turn.typed == "open" { turn.reply } else { said + "\n" + turn.reply }
    if turn.session.game.phase is :horn(_, _) and not turn.session.game.running().is_empty() {
      for line in ["wait", "fold 5; wait", "undo; wait"] { check_forecasts(turn, said, line) }
    }
  })
}

test "the player fills contracts, in one go and in several, and fails them both ways" {
  var seen = Set<Text>()
  for seed in 0..12 {
    _ = play_year_as(seed, :signing, turn => {
      report = flattened(turn.reply)
      for words in ["is filled!", "is out of time", "goes down with"] {
        if report.contains(words) { seen.add(words) }
      }

      game = turn.session.game
      for contract in game.signed.filter(contract => game.status(contract) == :filled) {
        seen.add(if contract.counted(game.market.spills).size == 1 { "one go" } else { "several" })
      }
    })
  }

  expect seen.size == 5
}
