// Compares the prices on the screens with the money that changes hands.
import ./calendar { Day }
import ./goods { Good }
import ./market { Market }
import ./player { Turn, play_year, play_year_as }
import ./playing { cash_of, flat_reply_to, plain_days, reply_to }
import ./screens { between, figures_for, flattened, number_in }
import ./session { Session }
import ./trade

test "the table has no price for awnings but the fans'" {
  var session = Session(3)
  morning = session.welcome().text(false)
  expect figures_for(morning, :awning) == "฿27 - - 0% 0% -"
  expect figures_for(morning, :umbrella) == "฿15 ฿30 - 0% 0% -"
  expect figures_for(reply_to(edit session, "awning 1 2 3; open; wait"), :awning)
    == "฿23 - - 0% 0% 3 at ฿80"

  report = flat_reply_to(edit session, "basket 1 awning 12; open; wait")
  expect report.contains("You sell 3 for ฿240.") and report.contains("[Day 3, ฿583]")
}

test "help says who buys awnings, what an offering costs, and that spending is final" {
  var session = Session(3)
  expect flat_reply_to(edit session, "help").contains(
    each(
      "Only fans buy awnings, at ฿80, from a pile or a basket.",
      "An offering costs ฿60,",
      "What you spend in the morning can't be taken back",
    )
  )
}

// Returns what the day's locals pay for one item, on a pile under an awning, with Noi to sell it.
fn takings_for_one(good: Good, day: Day) -> Int {
  var market = Market()
  for needed in [good, :awning] { market.buy(needed, 1, day.cost(needed)) }
  market.lay(0, good, :pile, 1)
  market.raise_awning(0)
  for half in trade.HalfDay.all { _ = trade.serve_locals(edit market, day, [0, 2, 4], half) }
  market.purse.takings
}

test "all year, goods sell for what locals really pay, and have a dash if none will" (seed: Int) {
  set_time_limit(120s)
  _ = play_year(seed, turn => if turn.session.game.phase == :morning {
    morning = turn.screen("look")
    for good in Good.all {
      paid = takings_for_one(good, turn.session.game.day)
      expect between(figures_for(morning, good), " ", " ") == if paid > 0 { "฿{paid}" } else { "-" }
    }
  })
}

test "the morning gives an offering's price beside the odds, until you've prayed" {
  var session = Session(3)
  expect flattened(each(session.welcome().text(false), reply_to(edit session, "look"))).contains(
    "There's a 15% chance of the express instead. If you pray, an offering costs ฿60 and makes "
      + "that 50%."
  )
  expect reply_to(edit session, "pray").contains("[Day 1, ฿940]")
  expect flat_reply_to(edit session, "look")
    .contains("There's a 50% chance of the express instead. Contract 1")
}

test "there's no price for an offering when a festival special or the express is due" {
  var session = Session(3), mornings: List<Text> = [flattened(session.welcome().text(false))]
  for _ in 1..=24 { mornings.push(plain_days(edit session, 1)) }

  for (day, train) in [(4, "festival special"), (8, "express")] {
    morning = mornings[day - 1]
    expect morning.contains("The {train} is due") and not morning.contains("offering")
  }

  expect session.game.phase == :over(:year_done) and cash_of(session) == 3679
}

fn price_after(screen: Str, words: Str) -> Int? {
  between(flattened(screen), "{words} ", " ").map(price => number_in(price))
}

// Returns what the day's screens said that a move would cost, if they said.
fn quoted_price(turn: Turn, morning: Str, horn: Str) -> Int? {
  match turn.typed {
    "pray" => price_after(morning, "an offering costs")
    "sign" => price_after(try morning.cut_text("is on offer").1, "a deposit of")
    "flag" => price_after(horn, "a fine of")
    "wait" => price_after(morning, "The rent is")
    else => Good.all.sum(good => {
      bought =
        turn.session.game.market.account(good).bought - turn.before.market.account(good).bought
      bought * number_in(figures_for(morning, good).cut(' ').0)
    })
  }
}

test "all year, a move takes no money but the price that the screen gave for it" (seed: Int) {
  set_time_limit(120s)
  var morning = Session(seed).welcome().text(false), horn = ""
  _ = play_year_as(seed, :flagging, turn => {
    (was, now) = (turn.before.market.purse, turn.session.game.market.purse)
    earned = now.takings
      + now.fees
      + now.deposits_returned
      - (was.takings + was.fees + was.deposits_returned)
    spent = was.cash + earned - now.cash
    if spent != 0 { expect quoted_price(turn, morning, horn) == spent }

    if turn.session.game.phase == :morning { morning = turn.screen("look") }
    if turn.typed == "open" { horn = turn.reply }
  })
}
