// Plays whole years in three styles, to check that the joke is also the winning strategy.
import ./crazes { fans_of }
import ./game { Game, HornMove, MorningMove }
import ./goods { Good }
import ./stalls { Part, Shape }

// The timid keep to bare baskets. The diligent pile high and fold what they can. The shameless do
// too, but feed the last stall to every fast train, and stock the first for the fans.
type Style = timid | diligent | shameless

// A player who's refused just goes without.
fn try_move(edit game: Game, move: MorningMove) {
  _ = game.play(:morning(move)) catch _ {}
}

fn try_order(edit game: Game, move: HornMove) {
  _ = game.play(:horn(move)) catch _ {}
}

fn play_day(edit game: Game, style: Style) {
  seasonal: Good = if game.day.season() == :monsoon { :umbrella } else { :garland }
  staples: List<(Good, Size)> = [
    (:chili, 22),
    (:egg, 28),
    (:mango, 26),
    (seasonal, 12),
    (:squid, 14),
  ]
  is_baiting =
    style == :shameless and game.day.timetabled is :express | :special and game.day.number < 23
  bait: Good = if game.day.number % 3 == 0 { :squid } else { :durian }
  stake = min(game.market.purse.cash / 100, 20)  // This leaves enough to stock up for the fans.
  for at, (good, count) in staples {
    fans = fans_of(game.crazes(), good)
    if style == :timid {
      try_move(edit game, :lay(at, :basket, good, min(count / 2, 12)))
    } else if is_baiting and at == 4 {
      try_move(edit game, :lay(at, :pile, bait, stake))
    } else if style == :shameless and at == 0 and fans_of(game.crazes(), :durian) > 3 {
      // A fast train may not leave time to fold the fans' durians.
      shape: Shape = if is_baiting { :basket } else { :pile }
      wanted = fans_of(game.crazes(), :durian) + 4
      try_move(edit game, :lay(at, shape, :durian, min(wanted, shape.capacity)))
    } else {
      try_move(
        edit game,
        :lay(at, if count + fans > 12 { :pile } else { :basket }, good, min(count + fans, 36)),
      )
    }

    needs_awning = style != :timid and game.day.weather != :mild and at >= 2
    try_move(edit game, if needs_awning { :raise([at]) } else { :furl(at) })
  }

  try_move(edit game, :open)
  for part in Part.all {
    for at in [0, 4, 2, 3, 1] {
      if not (is_baiting and at == 4 and part == :pile) {
        try_order(edit game, :fold(none, at, part))
      }
    }
  }

  try_order(edit game, :wait)
}

fn final_cash(seed: Int, style: Style) -> Int {
  var game = Game(seed)
  while game.phase == :morning { play_day(edit game, style) }
  game.market.purse.cash
}

test "folding beats caution, and spilling on purpose beats both" {
  seed = each(0..12)
  expect final_cash(seed, :timid) < 1000 < final_cash(seed, :diligent)
  expect 2 * final_cash(seed, :diligent) < final_cash(seed, :shameless)
}
