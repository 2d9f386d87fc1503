import ./player { Habit, Turn, play_year, play_year_as }
import ./screens { between, flattened, number_in, row_in }

// Lets the train through with nothing folded, and returns the day's report in one line.
fn reckless_day(edit game: Game) -> Text {
  _ = game.play(:morning(:open))
  :day_ended(report) = game.play(:horn(:wait)) else panic("waiting ends the day")
  var page = Page()
  show_day(edit page, report, game)
  page.text(false).words().list().join(" ")
}

fn durian_trader() -> Game {
  var game = Game(1)
  _ = game.play(:morning(:lay(0, :pile, :durian, 12)))
  _ = game.play(:morning(:raise([0])))
  game
}

test "a day's report says what the train took, and who came because of it" {
  var game = durian_trader()
  first = reckless_day(edit game)
  expect first.contains("It takes 11 durians and 1 awning. ┃ Squashed on the spot: 5 durians.")
  expect first.ends_with("You pay ฿150 in rent, and have ฿527.")

  _ = game.play(:morning(:lay(0, :basket, :durian, 2)))
  second = reckless_day(edit game)
  expect second.contains("Nothing is lost")
  expect second.contains("4 fans of durians from Little Napping (#1) and Tamarind Junction (#2).")
  expect second.contains("You sell 1 for ฿84, and run out.")
  expect second.contains("1 fan of awnings from Tamarind Junction (#3). You have none out.")
}

test "the books say where everything went" {
  var game = durian_trader(), page = Page()
  _ = reckless_day(edit game)
  _ = game.play(:morning(:buy(:egg, 10)))
  show_books(edit page, game)
  text = page.text(false)
  expect text.contains("           bought  = sold  + spoiled  + squashed  + delivered  + in stock")
  expect text.contains("durians        12       1          0           5            6           0")
  expect text.contains("eggs           10       0          0           0            0          10")
  expect text.contains("awnings         1       0          0           0            1           0")
  expect text.contains("Sales to locals       ฿42\n")
}

test "an eviction says what was owed" {
  var game = Game(1), page = Page()
  while game.phase == :morning { _ = reckless_day(edit game) }
  show_ending(edit page, game, :evicted)
  expect page.text(false).contains("The rent is ฿150 and you have ฿100. On day 7 of 24")
}

// The books that a player could keep from the game's sentences alone.
data Diary {
  bought: Map<Good, Int> = Map(),
  sold: Map<Good, Int> = Map(),
  spoiled: Map<Good, Int> = Map(),
  squashed: Map<Good, Int> = Map(),
  taken: Map<Good, Int> = Map(),
  money: Map<Text, Int> = Map(),
}

fn good_named(word: Str) -> Good {
  Good.all.first_where(good => word == good.one or word == good.many) else panic("{word}?")
}

// Adds a list such as "3 mangoes, 1 egg and 2 squid" to a column.
fn enter(edit column: Map<Good, Int>, items: Text?) {
  list = items else return
  words = list.replace(",", "").words().filter(word => word != "and").map(word => "{word}")
  for pair in words.chunks(2) {
    column.get_or_insert(good_named(pair[1]), 0) += number_in(pair[0])
  }
}

fn Diary.enter_money(edit self, heading: Str, amount: Text?) {
  if amount is some(written) { @money.get_or_insert(heading, 0) += number_in(written) }
}

fn Diary.read(edit self, reply: Str) {
  text = flattened(reply)
  if between(text, "You buy ", ".") is some(purchase) {
    enter(edit @bought, "{purchase.cut_text(" for ").0}")
    @enter_money("Stock and awnings", between(purchase, " for ", "."))
  }

  for buyers in ["The morning's shoppers buy ", "Locals buy "] {
    if between(text, buyers, ".") is some(sale) and sale != "nothing" {
      enter(edit @sold, "{sale.cut_text(" for ").0}")
      @enter_money("Sales to locals", between(sale, " for ", "."))
    }
  }

  for good in Good.all {
    visit = between(text, " of {good.many} from ", "The train brought") else continue
    sale = between(visit, "). You sell ", ".") else continue
    @sold.get_or_insert(good, 0) += number_in(sale.cut(' ').0)
    @enter_money("Sales to fans", between(sale, " for ", " "))
  }

  enter(edit @taken, between(text, "Your market It takes ", "."))
  enter(edit @squashed, between(text, "Squashed on the spot: ", "."))
  enter(edit @spoiled, between(text, "Spoiled overnight: ", "."))
  @enter_money("Rent", between(text, "You pay ", " in rent"))
  @enter_money("The shrine", between(text, "You leave ", " at the shrine"))
  @enter_money("Fines", between(text, "The railway fines you ", ", which"))
  @enter_money("Deposits paid", between(text, "You sign contract ", ".")
    .map(sentence => { "{sentence.cut_last(' ').1 else ""}" }))

  for payment in text.split_text("is filled!").list()[1..] {
    @enter_money("Contract fees", between(payment, "a fee of ", " "))
    @enter_money("Deposits returned", between(payment, "your deposit of ", " back"))
  }
}

fn printed_row(books: Str, heading: Str) -> List<Int> {
  row_in(books, heading).words().map(word => number_in(word))
}

fn check_books(turn: Turn, diary: Diary) {
  books = turn.screen("books")
  market = turn.session.game.market
  for good in Good.all {
    told = [diary.bought, diary.sold, diary.spoiled, diary.squashed, diary.taken]
    [bought, sold, spoiled, squashed, taken] =
      told.map(column => column.get(good) else 0) else panic("there are five columns")
    row: List<Int> = [
      bought,
      sold,
      spoiled,
      squashed,
      taken - squashed,
      bought - sold - spoiled - taken,
    ]
    expect printed_row(books, good.many) == row

    kept = market.account(good)
    expect row == [
      kept.bought,
      kept.sold,
      kept.spoiled,
      kept.squashed,
      kept.delivered,
      market.in_stock(good),
    ]
  }

  var cash = 1000
  incomings = ["Sales to locals", "Sales to fans", "Contract fees", "Deposits returned"]
  for heading in incomings[..]
      + ["Stock and awnings", "Rent", "The shrine", "Fines", "Deposits paid"] {
    amount = diary.money.get(heading) else 0
    expect printed_row(books, heading) == [amount]
    cash += if incomings.has(heading) { amount } else { -amount }
  }

  expect printed_row(books, "Savings") == [1000]
  expect printed_row(books, "Cash") == [cash] and market.purse.cash == cash
}

test "all year, the printed books are the sum of what the player was told" (seed: Int) {
  set_time_limit(120s)
  var diary = Diary {}
  _ = play_year_as(seed, each(Habit.all), turn => {
    diary.read(turn.reply)
    if turn.before.market != turn.session.game.market { check_books(turn, diary) }
  })
}

// Expects each group of fans to be put down to its own spill and town.
fn check_origins(turn: Turn) {
  game = turn.session.game
  for good in Good.all {
    var origins = List<Text>()
    for index, spill in game.market.spills {
      is_craze = spill.good == good and 1 <= turn.before.day.number - spill.day <= 4
      if is_craze { origins.push("{spill.town.title} (#{index + 1})") }
    }

    told = between(flattened(turn.reply), " of {good.many} from ", ". You ") else ""
    expect told.replace(" and ", ", ") == origins.join(", ")
  }
}

fn check_ending(screen: Str, game: Game) {
  text = flattened(screen)
  cash = game.market.purse.cash
  if game.phase == :over(:year_done) {
    expect text.contains("with {baht(cash)}, known up and down the line as {reputation(cash)}.")
  }

  earnings = List.filled_by(game.market.spills.size, index => {
    served = game.visits.sum(visit => if visit.craze.spill == index { visit.served } else { 0 })
    served * 2 * game.market.spills[index].good.price
  })

  most = earnings.max() else 0
  best = between(text, "Your best advertisement was ", ",").map(tag => number_in(tag) - 1)
  expect best.map(index => earnings[index]) == if most == 0 { none } else { most }
  expect text.contains("which brought in {baht(most)}.") == (most > 0)
  expect text.contains("--seed {game.seed} ")
}

test "all year and at its end, the reports credit the right spills" (seed: Int) {
  set_time_limit(120s)
  _ = play_year(seed, turn => if turn.ended_day() {
    check_origins(turn)
    if turn.session.game.phase is :over(_) { check_ending(turn.reply, turn.session.game) }
  })
}
