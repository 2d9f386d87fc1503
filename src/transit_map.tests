fn idle_day(edit game: Game) {
  _ = game.play(:morning(:open))
  _ = game.play(:horn(:wait))
}

// The first day's freight takes a pile of durians.
fn after_a_spill() -> Game {
  var game = Game(1)
  _ = game.play(:morning(:lay(0, :pile, :durian, 12)))
  idle_day(edit game)
  game
}

test "the map follows the damage stop by stop" {
  var page = Page()
  spills = [
    Spill { day: 2, train: :freight, town: :napping, good: :egg, count: 1 },
    Spill { day: 5, train: :special, town: :junction, good: :squid, count: 1 },
    Spill { day: 5, train: :special, town: :temple, good: :mango, count: 4 },
  ]
  show_damage(edit page, spills, 5, :special, ["Oh dear."])
  expect page.text(false) == """
      ◆     Your market
      ┃       Oh dear.
      ○     Little Napping
      ●     Tamarind Junction  s
      ┃       #2 1 squid landed on a man who had changed trains by mistake, who
      ┃         carried on as if nothing had happened.
      ┣━━┓
      ┃  ●  Temple Steps  mmmm
      ┃  ┃    #3 4 mangoes caught the chief temple monkey in the middle of a
      ┃  ┃      yawn.
      ┃  ○  Upper Drizzle
      ┃  ○  Royal Spa
      ┃
      ○     Saltpan
      ○     Port Pardon
      ○     Grand Terminus
    """
}

test "only the track that the train ran on is lit" {
  lit = Town.all.filter(town => track_ink(:express, town) != :faint)
  expect lit == [:napping, :junction, :saltpan, :port, :terminus]
}

test "every craze is on the map, under its town, and stays there when it's over" {
  var game = after_a_spill(), during = Page(), after = Page()
  show_crazes(edit during, game)
  expect game.crazes().size == 2
  expect during.text(false).contains("Little Napping  ★\n  ┃       #1 A craze for durians: ")
  expect during.text(false).contains("Tamarind Junction  ★★\n  ┃       #2 A craze for durians: ")

  // Without these sales, the rent would end the year before the crazes do.
  _ = game.play(:morning(:lay(0, :basket, :durian, 8)))
  for _ in 0..4 { idle_day(edit game) }
  expect game.day.number == 6
  show_crazes(edit after, game)
  expect game.crazes() == []
    and after.text(false).contains("Little Napping  ★\n  ┃       Got over #1")
}

test "a trace goes from the stall to the takings" {
  var game = after_a_spill(), page = Page()
  _ = game.play(:morning(:lay(0, :basket, :durian, 12)))
  idle_day(edit game)
  show_trace(edit page, game, 1)
  text = page.text(false)
  expect text.contains("On day 1, in early March, you left durians in the way of the")
  expect text.contains("#2 3 durians")
  expect text.contains("Fans who have ridden in: 2. You served 2, for ฿168.")
  expect text.ends_with("Still to come: 3, 2 and 2 fans on days 3 to 5.")
}
