import ./calendar { Day }
import ./commands { Verb }
import ./game { Ending }
import ./player { play_year }
import ./playing { cash_of, flat_reply_to, plain_days, reply_to }
import ./screens { between, drawings_in, flattened }
import ./market_view

test "the first day that the welcome suggests can be played in any year" (seed: Int) {
  var session = Session(seed)
  welcome = session.welcome().text(false)
  for line in welcome.lines().filter(line => line.starts_with("  pile ")) {
    _ = reply_to(edit session, line)
  }

  expect session.game.phase is :horn(_, _)
}

test "a refusal stops its line before the train is let through" {
  var session = Session(1)
  reply = reply_to(edit session, "pile 1 mango 30; open; fold 2; wait")
  expect reply.contains(
    "Nothing at stall 2 is in the train's way.\nThe rest of that line was skipped."
  )
  expect session.game.phase is :horn(_, _)
}

test "a line with a typing mistake does nothing" {
  var session = Session(1)
  expect reply_to(edit session, "pile 1 mango 30; opne")
    .starts_with("Nobody here knows how to \"opne\".")
  expect session.game == Game(1)
}

test "a fold's jobs go in the order typed, and another order may save more" {
  var session = Session(3)
  _ = reply_to(edit session, "pile 1 mango 26; pile 2 egg 24; basket 3 squid 6; pile 4 durian 6")
  _ = reply_to(edit session, "pile 5 chili 20; awning 1 3; open")
  hasty = reply_to(edit session, "fold 1 2 4 5")
  expect hasty.count("folds away") == 3 and hasty.contains("hasn't time for the pile at stall 5.")
  expect session.game.phase is :horn(_, kept) and kept.folded.map(job => job.at + 1) == [1, 2, 4]

  expect reply_to(edit session, "undo; fold 1 2 5 4").count("folds away") == 4
  expect session.game.phase is :horn(_, all) and all.folded.map(job => job.at + 1) == [1, 2, 5, 4]
}

test "help says that the order of jobs matters, and what rots faster" {
  var session = Session(1)
  expect flat_reply_to(edit session, "help").contains(
    each(
      "Jobs go in the order typed, and another order may save more.",
      "goods rot faster on a stall with no awning, baskets included.",
      "A stall whose awning left with the train is bare that night.",
    )
  )
}

// Chai needs 8 seconds for an awning, and 2 to walk to the next.
test "the count that's printed is the time that there is" {
  for seed in 0..200 {
    var session = Session(seed)
    reply = reply_to(edit session, "awning all; place chai 1; open")
    after = reply.cut_text("HOOOOOOORN! ").1 else panic("the horn is announced")
    count = after.cut(' ').0.to_int() else panic("the horn gives a count")
    _ = reply_to(edit session, "fold chai 1 2 3 4 5")
    _ = reply_to(edit session, "wait")
    expect session.game.market.in_stock(:awning) == (count + 2) / 10
  }
}

test "quit gives the seed, in the morning and at the horn" (seed: Int) {
  var session = Session(seed)
  _ = reply_to(edit session, each("look", "open"))
  expect reply_to(edit session, "quit")
    == "You leave with ฿1,000. Mind the gap.\nTo play this year again, start with --seed {seed}"
}

test "quit doesn't repeat the seed once the year has ended, either way" {
  var endings = Set<Ending>()
  for seed in 0..12 {
    _ = play_year(seed, turn => if turn.session.game.phase is :over(ending) {
      endings.add(ending)
      expect turn.screen("quit") == "You leave with {baht(cash_of(turn.session))}. Mind the gap."
    })
  }

  expect endings.size == 2
}

test "only spills that happened can be traced" {
  var session = Session(1)
  _ = reply_to(edit session, "awning 1; open; wait")
  expect reply_to(edit session, "trace 1").contains("you left awnings in the way")
  expect reply_to(edit session, "trace 2").starts_with("There's no spill #2.")
}

test "every command fits the page, whenever it's typed" (seed: Int, verbs: List<Verb>) {
  var session = Session(seed)
  for verb in verbs { _ = reply_to(edit session, verb.usage) }  // This checks the width.
}

test "a mistyped word is quoted back, and can't send codes to the terminal" {
  var session = Session(1)
  line = each("WORD", "buy 3 WORD", "buy WORD eggs", "place WORD 1", "clear WORD", "trace WORD")
  reply = session.respond(line.replace("WORD", "x\u{1b}[2j\u{7}\u{202e}")).text(true)
  expect reply.contains("\"x\u{fffd}[2j\u{fffd}\u{fffd}\"") and session.game == Game(1)
}

test "the prompt counts down each helper's seconds" {
  var session = Session(1)
  expect reply_to(edit session, "awning 3; open")
    .ends_with("[Noi 14s, Lek 14s, Chai 14s] fold undo flag wait help")
  expect reply_to(edit session, "fold 3")
    .ends_with("[Noi 14s, Lek 8s, Chai 14s] fold undo flag wait help")
}

test "a line's purchases are reported together, even if it ends in a refusal" {
  var session = Session(1)
  expect reply_to(edit session, "awning all; pile 1 egg 10; pile 2 durian 36")
    .starts_with("You buy 5 awnings and 10 eggs for ฿175.\nYou can't afford that")
}

test "awnings that can't all be afforded cost nothing" {
  var session = Session(1)
  _ = reply_to(edit session, "buy 300 eggs")
  before = session.game
  expect reply_to(edit session, each("awning all", "awning 1 2 3 4"))
    .starts_with("You can't afford that")
  expect session.game == before
  expect reply_to(edit session, "awning 1 2 3").starts_with("You buy 3 awnings for ฿87.")
}

test "the timetable gives today's train and the next three" {
  var session = Session(3)
  expect reply_to(edit session, "timetable").contains("""
      Day 1   coast local       Little Napping, Saltpan and Port Pardon
      Day 2   hill local        Tamarind Junction, Temple Steps and Upper Drizzle
      Day 3   coast local       Little Napping, Saltpan and Port Pardon
      Day 4   festival special  Tamarind Junction, Temple Steps and Royal Spa

    """)
}

test "at any time, the timetable gives what's due up to day 24, and never what will come" (
  seed: Int,
) {
  set_time_limit(120s)
  _ = play_year(seed, turn => {
    today = turn.session.game.day.number
    rows = [today, today + 1, today + 2, today + 3].filter(day => day <= 24).map(day => {
      train = Day(seed, day).timetabled
      "Day {day} {train.title} {market_view.stops_of(train)}"
    })

    expect between(flattened(turn.screen("timetable")), "─ ", " The express may") == rows.join(" ")
  })
}

test "a layout that's refused says why, draws no stalls and costs nothing" {
  (typed, refusal) = each(
    ("basket 1 egg 13", "A basket holds 12 at most."),
    ("pile 1 egg 37", "A pile holds 36 at most."),
    ("pile 1 egg", "The store has no eggs. Add how many, and they'll be bought."),
  )
  var session = Session(3)
  reply = reply_to(edit session, typed)
  expect reply.starts_with(refusal) and drawings_in(reply) == 0 and cash_of(session) == 1000
}

test "praying twice takes one offering" {
  var session = Session(3)
  reply = reply_to(edit session, "pray; pray")
  expect reply.count("You leave ฿60 at the shrine") == 1 and cash_of(session) == 940
  expect reply.contains("The shrine heard you the first time.")
}

test "the shrine takes nothing when a festival special or the express is due" {
  (day, refusal, cash) = each(
    (4, "Not even the shrine can cancel the festival special.", 1549),
    (8, "Save your money. The express is due anyway.", 2406),
  )
  var session = Session(3)
  _ = plain_days(edit session, day - 1)
  expect cash_of(session) == cash
  expect reply_to(edit session, "pray").starts_with(refusal) and cash_of(session) == cash
}

test "purchases on each side of a page are reported in their turn, and the stalls once" {
  var session = Session(3)
  reply = reply_to(edit session, "pile 1 egg 10; timetable; pile 2 mango 10")
  (first, some(rest)) = reply.cut_text("You buy 10 mangoes for ฿70.")
    else panic("the mangoes are reported by themselves")
  expect first.starts_with("You buy 10 eggs for ฿20.\n\nThe timetable")
  expect drawings_in(first) == 0 and drawings_in(rest) == 1 and cash_of(session) == 910
}

test "after a look, the stalls are drawn again only if a move follows it" {
  (typed, drawings) = each(("pile 1 egg 10; look", 1), ("look; pile 2 egg 10", 2))
  var session = Session(3)
  expect drawings_in(reply_to(edit session, typed)) == drawings
}

test "a line that quits reports its purchases, and draws no stalls" {
  var session = Session(3)
  expect reply_to(edit session, "pile 1 egg 10; quit") == """
    You buy 10 eggs for ฿20.
    You leave with ฿980. Mind the gap.
    To play this year again, start with --seed 3
    """
}
