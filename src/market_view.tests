import ./game { MorningMove }

fn dressed_game() -> Game {
  var game = Game(1)
  moves: List<MorningMove> = [
    :lay(0, :pile, :mango, 36),
    :lay(1, :basket, :egg, 12),
    :lay(3, :pile, :squid, 8),
    :raise([0]),
    :raise([1]),
  ]
  for move in moves { _ = game.play(:morning(move)) }
  game
}

test "piles stand tall, baskets lie flat, and awnings cover both" {
  var page = Page()
  show_stalls(edit page, dressed_game())
  expect page.text(false) == """

      ╭┬┬┬┬┬┬┬┬┬┬┬╮  ╭┬┬┬┬┬┬┬┬┬┬┬╮
      │   mmmmm   │  │           │
      │  mmmmmmm  │  │           │
      │ mmmmmmmmm │  │           │                     sssss
      │ ┌───────┐ │  │╰eeeeeeeee╯│                   ┌───────┐
     ═╪══╪══╪══╪══╪══╪══╪══╪══╪══╪══╪══╪══╪══╪══╪══╪══╪══╪══╪══╪══╪══╪══╪══╪══╪═
         1 pile        2 basket        3 empty        4 pile         5 empty
       36 mangoes       12 eggs                       8 squid
      ~32 shoppers   ~13 shoppers                   ~8 shoppers
           Noi                           Lek                          Chai
    """
}

test "the morning gives the weather, the train and the prices" {
  var page = Page()
  show_morning(edit page, Game(1))
  text = page.text(false)
  expect text.contains("Hot. A stall with no awning will lose 30% of its shoppers.")
  expect text.contains("The cement freight is due, for Little Napping and Tamarind Junction.")
  expect text.contains("  squid      cheap ฿11    ฿27         -           39%")
}

test "the horn gives an early train's real count, and brackets what there's no time for" {
  var page = Page(), game = dressed_game()
  _ = game.play(:morning(:open))
  _ = game.play(:horn(:fold(:noi, 0, :awning)))
  :horn(train, scramble) = game.phase else panic("the horn has sounded")
  announce_horn(edit page, game, train, scramble)
  show_scramble(edit page, scramble)
  text = page.text(false)
  expect text.contains("HOOOOOOORN! 14 seconds") and text.contains("45 minutes early")
  expect text.ends_with("""
      seconds to fold, with the walk   Noi   Lek  Chai
      1  29 mangoes                   (13)  (17)  (18)
      2  the awning                   (10)    7    14
      4  6 squid                      (16)    8     8
      seconds left                      7    14    14
    """)
}
