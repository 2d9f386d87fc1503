// Compares what the morning says will rot with what the night takes.
import ./game { Game }
import ./goods { Good }
import ./market { Market }
import ./player { play_year }
import ./playing { reply_to }
import ./screens { figures_for, number_in }
import ./session { Session }
import ./trade

// Day 2 of this year is scorching, between two days that are only hot.
fn scorching_morning() -> Session {
  var session = Session(3)
  _ = reply_to(edit session, "open; wait")
  session
}

// Returns the percentages in one row of the morning's table, from left to right.
fn rates_shown(morning: Str, good: Good) -> List<Int> {
  figures_for(morning, good)
    .words()
    .filter_map(word => word.strip_suffix("%").map(digits => number_in(digits)))
}

test "the first morning gives both rates, even when they're equal" {
  hot = Session(3).welcome().text(false)
  expect rates_shown(hot, :mango) == [15, 25]
  expect rates_shown(hot, :squid) == [39, 49]
  expect rates_shown(hot, :chili) == [5, 15]
  expect rates_shown(Session(12).welcome().text(false), :squid) == [30, 30]
}

test "a scorching morning heads each rate with its place, and look shows the same" {
  var session = Session(3)
  dawn = reply_to(edit session, "open; wait")
  morning = each(dawn, reply_to(edit session, "look"))
  expect morning.contains("""
                                               rot tonight  rot tonight
                                               in store or  on a stall,    fans on
                      costs  sells  in store  under awning    no awning  the train
        mangoes    cheap ฿5    ฿15         -           20%          40%          -
        durians         ฿29    ฿42         -           17%          37%          -
        squid           ฿15    ฿27         -           51%          71%          -
        eggs             ฿3     ฿8         -           10%          30%          -
        chilies    cheap ฿3    ฿10         -            6%          26%          -
        garlands         ฿7    ฿18         -           42%          62%          -
        umbrellas       ฿14    ฿30         -            0%           0%          -
        awnings         ฿23      -         -            0%           0%          -
      """)
}

test "the morning warns that chilies with no awning will lose a quarter" {
  var session = scorching_morning()
  morning = reply_to(edit session, "look")
  expect reply_to(edit session, "pile 5 chili 36; open; fold 5; wait")
    .contains("Spoiled overnight: 7 chilies.")
  expect session.game.market.stalls[4].count == 24 - 7
  expect rates_shown(morning, :chili) == [6, 26]
}

// No screen shows the market between the last sale and the night, so this plays the afternoon.
fn market_at_dusk(game: Game) -> Market {
  :horn(train, scramble) = game.phase else panic("the horn has sounded")
  var market = game.market
  market.pass_train(train, game.day.number, scramble.folded)
  _ = trade.serve_fans(edit market, game.crazes())
  _ = trade.serve_locals(edit market, game.day, game.posts, :after_train)
  market
}

fn check_loss(had: Int, left: Int, percentage: Int) {
  expect had * percentage / 100 <= had - left <= (had * percentage).ceil_div(100)
}

fn check_night(morning: Str, dusk: Market, dawn: Market) {
  for good in Good.all {
    [covered, bare] = rates_shown(morning, good) else panic("all goods have two rates")
    check_loss(dusk.account(good).stored, dawn.account(good).stored, covered)
    for at, stall in dusk.stalls {
      if stall.good != good { continue }
      check_loss(stall.count, dawn.stalls[at].count, if stall.has_awning { covered } else { bare })
    }
  }
}

test "all year, each place loses the percentage that the morning showed for it" (seed: Int) {
  set_time_limit(120s)
  var morning = Session(seed).welcome().text(false)
  _ = play_year(seed, turn => if turn.ended_day() {
    check_night(morning, market_at_dusk(turn.before), turn.session.game.market)
    morning = turn.reply
  })
}

test "a basket rots at the bare rate, unless its awning is saved from the train" {
  (typed, sold, spoiled) = each(
    ("basket 2 durian 12; open; wait", 1, 4),
    ("basket 3 durian 12; awning 3; open; fold 3; wait", 2, 2),
    ("basket 3 durian 12; awning 3; open; wait", 1, 4),
  )
  var session = scorching_morning()
  expect reply_to(edit session, typed).contains("Spoiled overnight: {spoiled} durians.")
  expect session.game.market.account(:durian).sold == sold
  expect session.game.market.in_stock(:durian) == 12 - sold - spoiled
}

test "the night goes by the weather of the day just played" {
  var session = scorching_morning()
  expect reply_to(edit session, "buy 25 squid; open; wait").contains("Spoiled overnight: 13 squid.")
}
