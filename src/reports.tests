// Lets the train through with nothing folded, and returns the day's report in one line.
fn reckless_day(edit game: Game) -> Text {
  _ = game.play(:morning(:open))
  :day_ended(report) = game.play(:horn(:wait)) else panic("waiting ends the day")
  var page = Page()
  show_day(edit page, report, game.market)
  page.text(false).words().list().join(" ")
}

fn durian_trader() -> Game {
  var game = Game(1)
  _ = game.play(:morning(:lay(0, :pile, :durian, 12)))
  _ = game.play(:morning(:raise([0])))
  game
}

test "a day's report says what the train took, and who came because of it" {
  var game = durian_trader()
  first = reckless_day(edit game)
  expect first.contains("It takes 11 durians and 1 awning. ┃ Squashed on the spot: 5 durians.")
  expect first.ends_with("You pay ฿150 in rent, and have ฿527.")

  _ = game.play(:morning(:lay(0, :basket, :durian, 2)))
  second = reckless_day(edit game)
  expect second.contains("Nothing is lost")
  expect second.contains("4 fans of durians from Little Napping (#1) and Tamarind Junction (#2).")
  expect second.contains("You sell 1 for ฿84, and run out.")
  expect second.contains("1 fan of awnings from Tamarind Junction (#3). You have none out.")
}

test "the books say where everything went" {
  var game = durian_trader(), page = Page()
  _ = reckless_day(edit game)
  _ = game.play(:morning(:buy(:egg, 10)))
  show_books(edit page, game)
  text = page.text(false)
  expect text.contains("           bought  = sold  + spoiled  + squashed  + delivered  + in stock")
  expect text.contains("durians        12       1          0           5            6           0")
  expect text.contains("eggs           10       0          0           0            0          10")
  expect text.contains("awnings         1       0          0           0            1           0")
  expect text.contains("Sales to locals       ฿42\n")
}

test "an eviction says what was owed" {
  var game = Game(1), page = Page()
  while game.phase == :morning { _ = reckless_day(edit game) }
  show_ending(edit page, game, :evicted)
  expect page.text(false).contains("The rent is ฿150 and you have ฿100. On day 7 of 24")
}
