fn Game.arrange(edit self, moves: [MorningMove]) {
  for move in moves { _ = @play(:morning(move)) }
}

fn Game.order(edit self, moves: [HornMove]) {
  for move in moves { _ = @play(:horn(move)) }
}

fn Game.idle_day(edit self) {
  @arrange([:open])
  @order([:wait])
}

test "laying out uses the store first, and buys the rest" {
  var game = Game(1)
  game.arrange([:buy(:mango, 15), :lay(0, :basket, :mango, none)])
  expect game.market.stalls[0].count == 12
  expect game.play(:morning(:lay(1, :pile, :mango, 20)))
    == :arranged(Map.of_pairs([(Good.mango, 17)]))
  expect game.market.purse.cash == 1000 - 32 * game.day.cost(:mango)
  expect game.play(:morning(:lay(2, :pile, :mango, none))) fails :none_in_store(:mango)
  expect game.play(:morning(:lay(2, :basket, :egg, 13))) fails :too_many(:basket)
}

test "restocking replaces what was sold and what the train took" {
  var game = Game(1)
  game.arrange([:lay(0, :pile, :egg, 30), :lay(1, :basket, :chili, 10), :raise(1)])
  stalls = game.market.stalls
  game.idle_day()
  expect game.market.stalls != stalls
  game.arrange([:restock])
  expect game.market.stalls == stalls
}

test "undo gives back the whole count, and no more" {
  var game = Game(1)
  game.arrange([:lay(0, :pile, :egg, 30), :raise(0), :open])
  at_horn = game.phase
  game.order([:fold(none, 0, none), :undo])
  expect game.phase == at_horn
}

test "durians that are left out bring fans the next market day" {
  var game = Game(1)
  game.arrange([:lay(0, :pile, :durian, 12)])
  game.idle_day()
  expect game.visits == [] and game.crazes().size == game.market.spills.size > 0
  game.arrange([:lay(0, :basket, :durian, 12)])
  game.idle_day()
  expect game.visits.sum(visit => visit.served) > 0
}

test "moves wait for their time of day" {
  var game = Game(1)
  expect game.play(:horn(:wait)) fails :not_until_horn
  game.arrange([:open])
  expect game.play(:morning(:clear(0))) fails :not_after_horn
}

test "an idle trader is evicted when the rent can't be paid" {
  var game = Game(1)
  for _ in 0..7 { game.idle_day() }
  expect game.phase == :over(:evicted) and game.market.purse.cash == 100
  expect game.play(:morning(:open)) fails :year_is_over
}

test "the shrine takes one offering a day" {
  var game = Game(1)
  game.day.timetabled = :special
  expect game.play(:morning(:pray)) fails :prayer_is_useless(:special)
  game.day.timetabled = :freight
  game.day.express_roll = 49
  game.arrange([:pray])
  expect game.play(:morning(:pray)) fails :already_prayed
  expect game.market.purse.cash == 940
  game.arrange([:open])
  expect game.phase is :horn(:express, _)
}
