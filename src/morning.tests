// Types the morning's commands into the game and into a plain model, written from the help and
// NOTES.md, and compares the two after each one.
import ./calendar { Day }
import ./game { Game }
import ./goods { Good }
import ./helpers { Helper, Posts }
import ./playing { reply_to }
import ./session { Session }
import ./stalls { Shape, Stall, StallIndex }

// With only three kinds, stalls often draw on the same store. Awnings can be stock too.
type Ware = Good where it is :egg | :durian | :awning
type Wanted = Int where 1 <= it <= 37

type Step =
  | buy(Ware, Wanted)
  | lay(StallIndex, Shape, Ware, Wanted?)
  | clear(StallIndex)
  | awnings(StallIndex, StallIndex)
  | furl(StallIndex)
  | restock
  | place(Helper, StallIndex)
  | pray
  | trade_for_a_day

table typed(step: Step) -> Text {
  :buy(good, count)                  => "buy {count} {good.many}"
  :lay(at, shape, good, some(count)) => "{shape.name} {at + 1} {good.one} {count}"
  :lay(at, shape, good, none)        => "{shape.name} {at + 1} {good.one}"
  :clear(at)                         => "clear {at + 1}"
  :awnings(first, second)            => "awning {first + 1} {second + 1}"
  :furl(at)                          => "furl {at + 1}"
  :restock                           => "restock"
  :place(helper, at)                 => "place {helper.name} {at + 1}"
  :pray                              => "pray"
  :trade_for_a_day                   => "open; wait"
}

// The store isn't kept. It's whatever is owned and isn't on a stall.
data Model {
  day: Day,
  cash: Int = 1000,
  owned: [Int; 8] = [0; 8],
  stalls: [Stall; 5] = [Stall {}; 5],
  arranged: [Stall; 5] = [Stall {}; 5],
  posts: Posts = [0, 2, 4],
  has_prayed: Bool = false,
}

fn Model.stored(self, good: Good) -> Int {
  overhead = if good == :awning { @stalls.count(stall => stall.has_awning) } else { 0 }
  on_sale = @stalls.sum(stall => if stall.good == good { stall.count } else { 0 })
  @owned[Int(good)] - on_sale - overhead
}

fn Model.buy(edit self, good: Good, count: Int) {
  @owned[Int(good)] += count
  @cash -= count * @day.costs[Int(good)]
}

fn Model.set(edit self, at: StallIndex, shape: Shape, good: Good, count: Int) {
  @stalls[at] = Stall { ..@stalls[at], shape, good, count }
  @arranged[at] = Stall { ..@arranged[at], shape, good, count }
}

fn Model.cover(edit self, at: StallIndex, has_awning: Bool) {
  @stalls[at].has_awning = has_awning
  @arranged[at].has_awning = has_awning
}

// Returns none if the step has to be refused.
fn after(take model: Model, step: Step) -> Model? {
  match step {
    :buy(good, count) => model.buy(good, count)
    :lay(at, shape, good, asked) => {
      model.stalls[at].count = 0
      room = if shape == :pile { 36 } else { 12 }
      count = asked else min(model.stored(good), room)
      if not (1 <= count <= room) { return none }
      model.set(at, shape, good, count)
    }
    :clear(at) => model.set(at, :basket, :mango, 0)
    :awnings(first, second) => for at in [first, second] { model.cover(at, true) }
    :furl(at) => model.cover(at, false)
    :restock => model.stalls = model.arranged
    :place(helper, at) => model.posts[Int(helper)] = at
    :pray => {
      if model.has_prayed or model.day.timetabled is :express | :special { return none }
      model.has_prayed = true
      model.cash -= 60
    }
    :trade_for_a_day => panic("the model leaves trade to the game")
  }

  for good in Good.all { model.buy(good, max(-model.stored(good), 0)) }
  if model.cash >= 0 { model } else { none }
}

// Takes the game's word for the cash and the stock that a day's trade has left.
fn Model.wake(edit self, game: Game) {
  @day = Day(game.seed, @day.number + 1)
  @has_prayed = false
  @cash = game.market.purse.cash
  @stalls = game.market.stalls
  for index, good in Good.all { @owned[index] = game.market.in_stock(good) }
}

fn as_seen(stall: Stall) -> Stall {
  if stall.count == 0 { Stall { has_awning: stall.has_awning } } else { stall }
}

fn Model.check(self, game: Game) {
  expect game.day == @day and game.has_prayed == @has_prayed and game.posts == @posts
  expect game.market.purse.cash == @cash
  expect game.market.stalls.map(stall => as_seen(stall)) == @stalls.map(stall => as_seen(stall))
  for good in Good.all { expect game.market.account(good).stored == @stored(good) }
}

fn check_steps(seed: Int, steps: [Step]) {
  var session = Session(seed), model = Model { day: Day(seed, 1) }
  for step in steps {
    _ = reply_to(edit session, typed(step))
    if session.game.phase is :over(_) { return }
    if step == :trade_for_a_day {
      model.wake(session.game)
    } else if after(model, step) is some(next) {
      model = next
    }

    model.check(session.game)
  }
}

test "the morning's commands do what was asked, and buy only what's lacking" (
  seed: Int,
  steps: List<Step>,
) {
  check_steps(seed, steps + [:trade_for_a_day, :restock])
}

test "any two changes to a stall are kept through a day's trade and a restock" {
  changes: List<Step> = [
    :buy(:egg, 5),
    :buy(:awning, 1),
    :lay(4, :pile, :egg, 30),
    :lay(4, :basket, :egg, none),
    :lay(4, :basket, :awning, 2),
    :clear(4),
    :awnings(4, 4),
    :furl(4),
  ]
  start: List<Step> = [:lay(4, :pile, :egg, 20), :awnings(3, 4)]
  check_steps(1, start + [each(changes), each(changes), :trade_for_a_day, :restock])
}
