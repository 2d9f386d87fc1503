import ./market_view { show_morning }
import ./page { Page }
import ./playing { open_and_wait }
import ./screens { check_width }
import ./stalls { Load }

fn Game.arrange(edit self, moves: [MorningMove]) {
  for move in moves { _ = @play(:morning(move)) }
}

fn Game.order(edit self, moves: [HornMove]) {
  for move in moves { _ = @play(:horn(move)) }
}

test "laying out uses the store first, and buys the rest" {
  var game = Game(1)
  game.arrange([:buy(:mango, 15), :lay(0, :basket, :mango, none)])
  expect game.market.stalls[0].count == 12
  expect game.play(:morning(:lay(1, :pile, :mango, 20)))
    == :arranged(Map.of_pairs([(Good.mango, 17)]))
  expect game.market.purse.cash == 1000 - 32 * game.day.cost(:mango)
  expect game.play(:morning(:lay(2, :pile, :mango, none))) fails :none_in_store(:mango)
  expect game.play(:morning(:lay(2, :basket, :egg, 13))) fails :too_many(:basket)
}

test "restocking replaces what was sold and what the train took" {
  var game = Game(1)
  game.arrange([:lay(0, :pile, :egg, 30), :lay(1, :basket, :chili, 10), :raise([1])])
  stalls = game.market.stalls
  open_and_wait(edit game)
  expect game.market.stalls != stalls
  game.arrange([:restock])
  expect game.market.stalls == stalls
}

test "undo gives back the whole count, and no more" {
  var game = Game(1)
  game.arrange([:lay(0, :pile, :egg, 30), :raise([0]), :open])
  at_horn = game.phase
  game.order([:fold(none, 0, none), :undo])
  expect game.phase == at_horn
}

test "durians that are left out bring fans the next market day" {
  var game = Game(1)
  game.arrange([:lay(0, :pile, :durian, 12)])
  open_and_wait(edit game)
  expect game.visits == [] and game.crazes().size == game.market.spills.size > 0
  game.arrange([:lay(0, :basket, :durian, 12)])
  open_and_wait(edit game)
  expect game.visits.sum(visit => visit.served) > 0
}

// Returns how many mangoes the fourth stall sells before the train, and how many after.
fn mangoes_sold(noi_at: StallIndex) -> (Int, Int) {
  var game = Game(1)
  game.arrange([:lay(3, :pile, :mango, 36), :place(:noi, noi_at), :open])
  morning = game.market.account(:mango).sold
  game.order([:fold(:chai, 3, :pile), :wait])
  (morning, game.market.account(:mango).sold - morning)
}

test "a helper sells where they were placed, both before the train and after it" {
  (helped, alone) = (mangoes_sold(3), mangoes_sold(0))
  expect helped.0 > alone.0 and helped.1 > alone.1
}

test "overnight, the store rots at the day's rate, and unsold goods stay out" (seed: Int) {
  var game = Game(seed)
  rate = game.day.covered_rot(:squid)
  game.arrange([:buy(:squid, 40), :lay(0, :basket, :awning, 3)])
  stalls = game.market.stalls
  open_and_wait(edit game)
  expect 40 * rate / 100 <= game.market.account(:squid).spoiled <= (40 * rate).ceil_div(100)
  expect game.market.stalls == stalls
}

test "moves wait for their time of day" {
  var game = Game(1)
  expect game.play(:horn(:wait)) fails :not_until_horn
  game.arrange([:open])
  expect game.play(:morning(:clear(0))) fails :not_after_horn
}

test "an idle trader is evicted when the rent can't be paid" {
  var game = Game(1)
  for _ in 0..7 { open_and_wait(edit game) }
  expect game.phase == :over(:evicted) and game.market.purse.cash == 100
  expect game.play(:morning(:open)) fails :year_is_over
}

test "the shrine takes one offering a day" {
  var game = Game(1)
  game.day.timetabled = :special
  expect game.play(:morning(:pray)) fails :prayer_is_useless(:special)
  game.day.timetabled = :freight
  game.day.express_roll = 49
  game.arrange([:pray])
  expect game.play(:morning(:pray)) fails :already_prayed
  expect game.market.purse.cash == 940
  game.arrange([:open])
  expect game.phase is :horn(:express, _)
}

// Only this file can stage a game, and playing up to such a morning would take most of a year.
test "a morning with cheap goods, a thousand in store and a hundred fans fits the page" {
  var game = Game(1), page = Page()
  for train in [Train.express, :special, :hill_local, :coast_local] {
    for at in 0..stall_count {
      game.market.buy(:durian, 36, 1)
      game.market.lay(at, :durian, :pile, 36)
      game.market.sell(at, 2, 84)
    }

    game.market.pass_train(train, 1, [])
  }

  game.market.buy(:durian, 1000, 1)
  game.day = Day { ..Day(1, 3), weather: :scorching, costs: [5, 18, 11, 2, 3, 6, 12, 19] }
  show_morning(edit page, game)
  text = page.text(false)
  expect text.contains(
    "  durians    cheap ฿18    ฿42      1000           17%          37%  133 at ฿84\n"
  )
  check_width(text)
}

// One day's orders. Generated moves are mostly refused, so the stalls are laid out on purpose.
data Orders {
  layout: [(Shape, Good, Load, Bool); stall_count],
  morning: List<MorningMove>,
  horn: List<HornMove>,
}

fn Game.attempt(edit self, move: Move) -> Outcome? {
  before = self
  outcome = @play(move) catch _ {
    expect self == before
    return none
  }

  for good in Good.all {
    page = @market.account(good)
    expect page.bought
      == page.sold + page.spoiled + page.squashed + page.delivered + @market.in_stock(good)
  }

  outcome
}

// Watches the day from outside, and compares what it's told with what happens.
fn Game.check_day(edit self, orders: Orders) {
  for at, (shape, good, count, has_awning) in orders.layout {
    _ = @attempt(:morning(:lay(at, shape, good, count)))
    if has_awning { _ = @attempt(:morning(:raise([at]))) }
  }

  for move in orders.morning + [:open] { _ = @attempt(:morning(move)) }
  at_horn = @market
  var saved = List<Job>(), fines = 0
  for move in orders.horn + [:wait] {
    match @attempt(:horn(move)) {
      some(:folded(_, job)) => saved.push(job)
      some(:undone) => saved.clear()
      some(:flagged(_)) => fines += 100
      some(:day_ended(report)) => return @check_report(at_horn, saved, fines, report)
      else => {}
    }
  }

  panic("waiting always ends the day")
}

fn Game.check_report(self, at_horn: Market, saved: [Job], fines: Int, report: DayReport) {
  var taken = List<Good>()
  for at, stall in at_horn.stalls {
    if stall.shape == :pile and not saved.has(Job { at, part: :pile }) {
      taken.grow_by(stall.count, stall.good)
    }

    if stall.has_awning and not saved.has(Job { at, part: :awning }) { taken.push(:awning) }
  }

  var takings = 0
  for good in Good.all {
    was = at_horn.account(good)
    now = @market.account(good)
    expect now.squashed + now.delivered - was.squashed - was.delivered
      == taken.count(g => g == good)
    expect taken.has(good) == @market.spills[at_horn.spills.size..].any(spill => spill.good == good)
    expect now.spoiled - was.spoiled == (report.spoiled.get(good) else 0)

    to_locals = report.sold.get(good) else 0
    to_fans = report.visits.filter(visit => visit.craze.good == good).sum(visit => visit.served)
    expect now.sold - was.sold == to_locals + to_fans
    takings += (to_locals + 2 * to_fans) * good.price
  }

  rent = if @phase == :over(:evicted) { 0 } else { report.day.season().rent }
  filled_today = report.contracts.filter(contract => contract.is_filled(@market.spills))
  earned = filled_today.sum(contract => contract.fee() + contract.deposit())
  expect @market.purse.cash == at_horn.purse.cash + takings + earned - fines - rent
  for visit in report.visits {
    spill = at_horn.spills[visit.craze.spill]
    expect spill.town == visit.craze.town and spill.good == visit.craze.good
  }
}

test "however it's played, each day's report is what happened" (seed: Int, days: List<Orders>) {
  var game = Game(seed)
  for orders in days {
    if game.phase == :morning { game.check_day(orders) }
  }
}

test "the report is what happened on a day that fills a contract" {
  var game = Game(0)
  game.arrange([:sign])
  for _ in 0..3 { open_and_wait(edit game) }
  layout: [(Shape, Good, Load, Bool); stall_count] = [(:basket, :mango, 0, false); stall_count]
  game.check_day(Orders { layout, morning: [:lay(2, :pile, :mango, 31)], horn: [] })
  expect game.market.purse.fees == 600 and game.market.purse.cash == 887
}
