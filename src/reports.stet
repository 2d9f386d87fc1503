// The pages that look back: the day's events, the books and the end of the year.
import ./calendar { days_in_year }
import ./contracts_view
import ./game { DayReport, Ending, Game }
import ./goods { Good }
import ./indignities { fashion }
import ./market { Market }
import ./page { Ink, Page, baht, listed, name_of, some_of, spill_tag }
import ./purse { starting_cash }
import ./trade { Tally, Visit }
import ./transit_map { show_damage }

pub fn itemized(tally: Tally) -> Text { listed(tally.map((good, count) => some_of(good, count))) }

pub fn show_sales(edit page: Page, buyers: Str, sold: Tally) {
  if sold.is_empty() { return page.say("{buyers} buy nothing.") }
  takings = sold.map((good, count) => good.price * count).sum()
  page.say("{buyers} buy {itemized(sold)}, for {baht(takings)}.")
}

// `game` is the game after that day.
pub fn show_day(edit page: Page, report: DayReport, game: Game) {
  require report.before.spills.size <= game.market.spills.size

  page.heading("The {report.train.title} comes through")
  show_train(edit page, report, game.market)
  contracts_view.show_deliveries(edit page, report, game)
  page.heading("Afternoon and night")
  for good in Good.all {
    show_fans(edit page, good, report.visits.filter(visit => visit.craze.good == good))
  }

  show_sales(edit page, "Locals", report.sold)
  if not report.spoiled.is_empty() { page.say("Spoiled overnight: {itemized(report.spoiled)}.") }
  if game.phase == :over(:evicted) {
    contracts_view.show_forfeits(edit page, game)
  } else {
    rent = report.day.season().rent
    page.say("You pay {baht(rent)} in rent, and have {baht(game.market.purse.cash)}.")
  }
}

fn show_train(edit page: Page, report: DayReport, market: Market) {
  require report.before.spills.size <= market.spills.size

  var taken = Tally(), squashed = Tally()
  for good in Good.all {
    count = market.account(good).squashed - report.before.account(good).squashed
    delivered = market.account(good).delivered - report.before.account(good).delivered
    if count > 0 { squashed[good] = count }
    if count + delivered > 0 { taken[good] = count + delivered }
  }

  if taken.is_empty() {
    return page.say("""
      It clears the baskets by a finger's width. Nothing is lost, and nobody down the line hears of
      you.
      """)
  }

  var at_market: List<Text> = ["It takes {itemized(taken)}."]
  if not squashed.is_empty() {
    at_market.push("Squashed on the spot: {itemized(squashed)}.")
  }

  show_damage(edit page, market.spills, report.day.number, report.train, at_market)

  // Each town's news is of whatever hit it hardest.
  page.gap()
  fresh = market.spills[report.before.spills.size..]
  news = report.train.stops().filter_map(town => {
    fresh
      .filter(spill => spill.town == town)
      .max_by(spill => spill.count * spill.good.impact)
      .map(spill => fashion(spill))
  })

  page.say(news.join(" "))
}

fn show_fans(edit page: Page, good: Good, visits: [Visit]) {
  if visits.is_empty() { return }
  fans = visits.sum(visit => visit.craze.fans)
  served = visits.sum(visit => visit.served)
  origins = listed(visits.map(visit => "{visit.craze.town.title} ({spill_tag(visit.craze.spill)})"))
  takings = Ink.bold.paint(baht(visits.sum(visit => visit.takings())))
  result = if served == 0 {
    "You have none out."
  } else if served < fans {
    "You sell {served} for {takings}, and run out."
  } else {
    "You sell {served} for {takings}."
  }

  page.say(
    "The train brought {fans.with_noun("fan", "fans")} of {name_of(good)} from {origins}. {result}"
  )
}

pub fn show_books(edit page: Page, game: Game) {
  page.heading("The books")
  var rows: List<List<Text>> = [
    ["", "bought", "= sold", "+ spoiled", "+ squashed", "+ delivered", "+ in stock"],
  ]
  for good in Good.all {
    account = game.market.account(good)
    counts: List<Int> = [
      account.bought,
      account.sold,
      account.spoiled,
      account.squashed,
      account.delivered,
      game.market.in_stock(good),
    ]
    rows.push([name_of(good)] + counts.map(count => count.with_commas()))
  }

  page.columns(rows)
  page.gap()
  purse = game.market.purse
  from_fans = game.visits.sum(visit => visit.takings())
  page.columns([
    ["", "in", "out"],
    ["Savings", baht(starting_cash)],
    ["Sales to locals", baht(purse.takings - from_fans)],
    ["Sales to fans", baht(from_fans)],
    ["Contract fees", baht(purse.fees)],
    ["Deposits returned", baht(purse.deposits_returned)],
    ["Stock and awnings", "", baht(purse.stock)],
    ["Rent", "", baht(purse.rent)],
    ["The shrine", "", baht(purse.offerings)],
    ["Fines", "", baht(purse.fines)],
    ["Deposits paid", "", baht(purse.deposits)],
    [Ink.bold.paint("Cash"), Ink.bold.paint(baht(purse.cash))],
  ])
}

table reputation(cash: Int) -> Str {
  0..1000        => "a Cautionary Tale"
  1000..4000     => "an Honest Stallholder"
  4000..8000     => "a Local Nuisance"
  8000..14_000   => "a Hazard to Navigation"
  14_000..22_000 => "the Terror of the Timetable"
  else           => "the Mango Mogul, by Royal Appointment and in spite of it"
}

pub fn show_ending(edit page: Page, game: Game, ending: Ending) {
  show_books(edit page, game)
  cash = game.market.purse.cash
  match ending {
    :evicted => {
      page.heading("Evicted", :alarm)
      page.say("""
        The rent is {baht(game.day.season().rent)} and you have {baht(cash)}. On day
        {game.day.number} of {days_in_year}, the railway folds your stalls for you. It takes them
        no time at all.
        """)
    }
    :year_done => {
      page.heading("The year is over")
      title = Ink.bold.paint(reputation(cash))
      page.say("You end it with {baht(cash)}, known up and down the line as {title}.")
    }
  }

  filled = game.signed.count(contract => game.status(contract) == :filled)
  page.say("You signed {game.signed.size.with_noun("contract", "contracts")}, and filled {filled}.")
  show_best_spill(edit page, game)
  show_seed(edit page, game)
}

pub fn show_seed(edit page: Page, game: Game) {
  page.say("To play this year again, start with --seed {game.seed}")
}

fn show_best_spill(edit page: Page, game: Game) {
  var earnings = Map<Size, Int>()
  for turn, visit in game.visits {
    invariant every index, earned in earnings {
      index < game.market.spills.size and 0 <= earned <= turn * 10_000
    }

    if visit.served > 0 {
      earnings.get_or_insert(visit.craze.spill, 0) += visit.takings()
    }
  }

  best = earnings.entry_list().max_by(entry => entry.value) else return
  spill = game.market.spills[best.key]
  page.say("""
    Your best advertisement was {spill_tag(best.key)}, {some_of(spill.good, spill.count)} on
    {spill.town.title}, which brought in {baht(best.value)}.
    """)
}
