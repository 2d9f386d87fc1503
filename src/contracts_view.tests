// Plays for contracts by typing, and reads the screens. Most of these years are --seed 3.
import ./playing { cash_of, flat_reply_to, idle_days, plain_days, reply_to }
import ./screens { flattened, says }
import ./session { Session }

test "the first morning has an offer in the town's own voice, and look shows it again" {
  var session = Session(3)
  expect says(
    each(flattened(session.welcome().text(false)), flat_reply_to(edit session, "look")),
    """
      Contract 1 is on offer: Royal Spa wants 6 mangoes by day 4, for ฿600 against a deposit of ฿200.
      To take it, sign before you open. To fill it in one go, the festival special must take 22.
      "One does not ask. One merely mentions mangoes, and that the Belgian ambassador has been
      prescribed a chutney bath."
      """,
  )
}

test "an offer is gone once the market opens, and an even day has none" {
  var session = Session(3)
  expect not flat_reply_to(edit session, "open; look; wait; look").contains("Contract")
}

test "an offer names every train that calls at its town" {
  var session = Session(3)
  expect says(plain_days(edit session, 8), """
    Contract 5 is on offer: Tamarind Junction wants 8 chilies by day 12, for ฿900 against a deposit
    of ฿300. To take it, sign before you open. To fill it in one go, the hill local must take 29, or
    the cement freight must take 29, or the festival special must take 28.
    """)
  expect says(plain_days(edit session, 10), """
    Contract 10 is on offer: Grand Terminus wants 10 durians by day 22, for ฿2,400 against a deposit
    of ฿400. To take it, sign before you open. To fill it in one go, the express must take 21.
    """)
}

test "signing pays the deposit, and the contract is then running" {
  var session = Session(3)
  expect says(
    reply_to(edit session, "sign"),
    "You sign contract 1, and hand Royal Spa a deposit of ฿200.",
  )
  expect cash_of(session) == 800
    and says(reply_to(edit session, "books"), "Deposits paid ฿200 Cash ฿800")

  screen = flat_reply_to(edit session, each("look", "open; look", "open; wait"))
  expect not screen.contains("on offer") and says(screen, """
    Contract 1 is running: Royal Spa has 0 of 6 mangoes, and wants the rest by day 4. To fill it in
    one go, the festival special must take 22.
    """)
}

test "a sign that's refused costs nothing" {
  (typed, refusal) = each(
    ("sign", "You've signed contract 1 already."),
    ("open", "Not now, there's a train coming!"),
    ("sign; open", "Not now, there's a train coming!"),
    ("open; wait", "There's no contract on offer today."),
    ("sign; open; wait", "There's no contract on offer today."),
    ("buy 3 mangoes; buy 390 eggs", "You can't afford that"),
  )
  var session = Session(3)
  _ = reply_to(edit session, typed)
  before = session.game
  expect flat_reply_to(edit session, "sign").starts_with(refusal) and session.game == before
}

test "the last baht can go on a deposit" {
  var session = Session(3)
  _ = reply_to(edit session, "buy 400 eggs; sign")
  expect cash_of(session) == 0 and session.game.signed.size == 1
}

test "nothing is offered after day 21" {
  var session = Session(3)
  _ = plain_days(edit session, 22)
  expect flat_reply_to(edit session, "sign").starts_with("There's no contract on offer today.")
}

test "part of a delivery leaves less for the next train to take" {
  var session = Session(3)
  expect says(plain_days(edit session, 2), """
    Port Pardon wants 6 durians by day 6, for ฿600 against a deposit of ฿200. To take it, sign
    before you open. To fill it in one go, the coast local must take 19, or the express must take 13.
    """)
  expect says(reply_to(edit session, "sign; clear all; pile 2 durian 12; open; wait"), """
    Contract 2 is running: Port Pardon has 4 of 6 durians, and wants the rest by day 6. To fill it
    in one go, the coast local must take 4, or the express must take 4.
    """)
}

// Day 4 is contract 1's last, and its train is the festival special.
fn fourth_morning(first_line: Str = "sign") -> Session {
  var session = Session(3)
  _ = reply_to(edit session, first_line)
  idle_days(edit session, 3)
  session
}

test "a filled contract pays its fee and returns its deposit, and neither is a sale" {
  var session = fourth_morning()
  expect says(reply_to(edit session, "pile 1 mango 36; open; wait"), "[Day 5, ฿892]")
  books = flat_reply_to(edit session, "books")
  expect says(books, "mangoes 36 12 0 7 17 0")
  expect says(
    books,
    "Sales to locals ฿180 Sales to fans ฿0 Contract fees ฿600 Deposits returned ฿200",
  )
  expect says(books, "Deposits paid ฿200 Cash ฿892")
}

test "the same spill pays nothing to a player who didn't sign" {
  var session = fourth_morning("")
  expect says(reply_to(edit session, "pile 1 mango 36; open; wait"), "[Day 5, ฿292]")
}

test "the fee comes in time for the rent, but one item short earns nothing" {
  var enough = fourth_morning(), short = fourth_morning()
  _ = reply_to(edit enough, "pile 2 mango 30; buy 25 chili; open")
  expect cash_of(enough) == 130 and says(reply_to(edit enough, "wait"), "[Day 5, ฿780]")

  ending = flat_reply_to(edit short, "pile 2 mango 29; buy 25 chili; open; wait")
  expect says(ending, "The rent is ฿150 and you have ฿138.")
  expect says(ending, "You signed 1 contract, and filled 0.")
}

test "a contract that nothing lands for loses its deposit" {
  var session = Session(3)
  _ = reply_to(edit session, "sign")
  expect says(plain_days(edit session, 4), "[Day 5, ฿1,653]")
  books = flat_reply_to(edit session, "books")
  expect says(books, "Contract fees ฿0 Deposits returned ฿0") and says(books, "Deposits paid ฿200")
}

// Contract 2 has 4 of its 6 durians, and contract 3 has just been signed.
fn two_running() -> Session {
  var session = Session(3)
  _ = plain_days(edit session, 2)
  _ = reply_to(edit session, "sign; clear all; pile 2 durian 12; open; wait")
  _ = plain_days(edit session, 1)
  _ = reply_to(edit session, "sign; clear all")
  session
}

test "one train can fill two contracts, or only one of them" {
  var express = two_running(), local = two_running()
  expect says(
    reply_to(edit express, "pray; pile 1 durian 6; pile 2 squid 18; open; wait"),
    "[Day 6, ฿2,547]",
  )

  morning = flat_reply_to(edit local, "pile 1 durian 6; pile 2 squid 18; open; wait")
  expect says(morning, "[Day 6, ฿1,207]") and not morning.contains("Contract 2 is running")
  expect says(morning, "Contract 3 is running: Grand Terminus has 0 of 6 squid")
}

test "extra items earn nothing, and the last train of the year still counts" {
  var session = Session(3)
  _ = plain_days(edit session, 20)
  _ = reply_to(edit session, "sign")
  _ = plain_days(edit session, 3)
  expect says(reply_to(edit session, "timetable"), """
    ─ Day 24 festival special Tamarind Junction, Temple Steps and Royal Spa The express may
    """)

  ending = flat_reply_to(edit session, "clear all; pile 2 squid 36; pile 4 squid 12; open; wait")
  expect session.game.market.spills.any(spill => spill.town == :spa and spill.count == 11)
  expect says(ending, "Contract fees ฿1,200") and says(ending, """
    You end it with ฿4,243, known up and down the line as a Local Nuisance. You signed 1 contract,
    and filled 1.
    """)
}

test "the day's report says what counted and what was paid, before the afternoon" {
  var session = two_running()
  expect says(reply_to(edit session, "pray; pile 1 durian 6; pile 2 squid 18; open; wait"), """
    Spill #4 counts toward contract 2: Port Pardon has 6 of 6 durians. Contract 2 is filled! You get
    a fee of ฿600, and your deposit of ฿200 back. Spill #7 counts toward contract 3: Grand Terminus
    has 6 of 6 squid. Contract 3 is filled! You get a fee of ฿1,200, and your deposit of ฿200 back.
    Afternoon and night
    """)
}

test "a contract fails on its last day, and not before" {
  var session = Session(3)
  _ = reply_to(edit session, "sign")
  expect not plain_days(edit session, 3).contains("failed")
  expect says(plain_days(edit session, 1), """
    Nothing lands for contract 1: Royal Spa has 0 of 6 mangoes. Contract 1 is out of time, and has
    failed. You lose your deposit of ฿200.
    """)
  expect not plain_days(edit session, 1).contains("ontract 1")
}

test "an eviction on a contract's last day loses its deposit only once" {
  var session = fourth_morning()
  report = flat_reply_to(edit session, "pile 2 mango 29; buy 25 chili; open; wait")
  expect report.count("You lose your deposit") == 1 and says(report, """
    Spill #3 counts toward contract 1: Royal Spa has 5 of 6 mangoes. Contract 1 is out of time, and
    has failed.
    """)
}

test "an eviction fails both running contracts" {
  var session = Session(3)
  _ = reply_to(edit session, "sign; open; wait; open; wait")
  expect says(reply_to(edit session, "sign; buy 90 eggs; open; wait"), """
    Contract 1 goes down with your market, and has failed. You lose your deposit of ฿200. Contract 2
    goes down with your market, and has failed. You lose your deposit of ฿200. The books
    """)
  expect says(reply_to(edit session, "look"), "You signed 2 contracts, and filled 0.")
}

test "the horn says what will land, and says so again after a fold, an undo or a look" {
  var session = fourth_morning()
  steps = [("pile 1 mango 36; open", 6), ("fold 1", 0), ("look", 0), ("undo", 6), ("look", 6)]
  for (typed, count) in steps {
    reply = flat_reply_to(edit session, typed)
    expect reply.count("If you wait now") == 1
    expect says(reply, "If you wait now, {count} mangoes will land for contract 1, which lacks 6.")
  }

  expect says(
    reply_to(edit session, "wait"),
    "Spill #3 counts toward contract 1: Royal Spa has 6 of 6",
  )
}

test "the horn's last word is true, even if the train comes on the same line as a fold" {
  var session = fourth_morning()
  said = flat_reply_to(edit session, "pile 1 mango 36; open")
    + flat_reply_to(edit session, each("fold 1; wait", "look; fold 1; wait", "fold 1; map; wait"))
  expect says(said, "Nothing lands for contract 1")
  expect said.split_text("If you wait now, ").last()?.starts_with("0 mangoes will land") == true
}

test "a line that's cut short gives the forecast once, and it isn't repeated until it's stale" {
  var session = fourth_morning()
  _ = reply_to(edit session, "pile 1 mango 36; open")
  reply = flat_reply_to(edit session, "fold 1 2; wait")
  expect says(reply, """
    mangoes at stall 1. Nothing at stall 2 is in the train's way. The rest of that line was skipped.
    """)
  expect reply.count("folds away") == 1 and session.game.phase is :horn(_, _)
  expect reply.count("If you wait now") == 1
  expect reply.contains("If you wait now, 0 mangoes will land for contract 1")

  refused = flat_reply_to(edit session, "fold 1 awning")
  expect refused.starts_with("There's no awning standing at stall 1.")
  report = flat_reply_to(edit session, "wait")
  expect not refused.contains("If you wait now") and not report.contains("If you wait now")
}

test "the horn speaks of each running contract, on the train's route or not" {
  var session = two_running()
  expect says(reply_to(edit session, "pile 1 durian 6; pile 2 squid 18; open"), """
    If you wait now, 2 durians will land for contract 2, which lacks 2. If you wait now, 0 squid
    will land for contract 3, which lacks 6.
    """)
}

test "a raised awning counts toward a contract for awnings" {
  var session = Session(3)
  expect says(plain_days(edit session, 14), "Contract 8 is on offer: Port Pardon wants 8 awnings")
  expect says(
    reply_to(edit session, "sign; clear all; pile 2 awning 21; awning 4; open"),
    "now, 8 awnings",
  )
  expect says(reply_to(edit session, "fold 4"), "now, 7 awnings will land")
  report = flat_reply_to(edit session, "undo; wait")
  expect says(report, "now, 8 awnings will land") and says(report, "Contract 8 is filled!")
  expect says(report, "[Day 16, ฿2,519]")
}

test "a year with nothing signed ends as it always did, and all eleven offers lapse" {
  var session = Session(3)
  expect says(plain_days(edit session, 24), "You end it with ฿3,679,")
  towns = [
    "Royal Spa", "Port Pardon", "Grand Terminus", "Port Pardon", "Tamarind Junction",
    "Grand Terminus", "Upper Drizzle", "Port Pardon", "Grand Terminus", "Grand Terminus",
    "Royal Spa",
  ]
  list = flat_reply_to(edit session, "contracts")
  for index, town in towns {
    expect says(list, "Contract {index + 1}, from {town}: lapsed")
  }

  expect list.count("Contract ") == 11
  expect says(list, "lapsed 8 chilies by day 12, for ฿900 against a deposit of ฿300 Contract 6")
  expect says(list, "lapsed 10 durians by day 22, for ฿2,400 against a deposit of ฿400 Contract 11")
}

test "the list follows a contract from its offer to its end" {
  (typed, status) = each(
    ("", "on offer"),
    ("open", "lapsed"),
    ("sign", "running"),
    ("sign; open", "running"),
    ("sign; buy 400 eggs; open; wait", "failed"),
  )
  var session = Session(3)
  _ = reply_to(edit session, typed)
  expect says(reply_to(edit session, "contracts"), """
    ─ Contract 1, from Royal Spa: {status} 6 mangoes by day 4, for ฿600 against a deposit of ฿200 [
    """)
}

test "the list gives the spills that counted" {
  var express = two_running(), local = two_running()
  _ = reply_to(edit express, "pray; pile 1 durian 6; pile 2 squid 18; open; wait")
  expect reply_to(edit express, "contracts").contains("""
    Contract 1, from Royal Spa: lapsed
      6 mangoes by day 4, for ฿600 against a deposit of ฿200
    Contract 2, from Port Pardon: filled
      6 durians by day 6, for ฿600 against a deposit of ฿200
      6 landed, by #3 and #4
    Contract 3, from Grand Terminus: filled
      6 squid by day 8, for ฿1,200 against a deposit of ฿200
      6 landed, by #7
    """)

  _ = reply_to(edit local, "pile 1 durian 6; pile 2 squid 18; open; wait")
  expect says(
    reply_to(edit local, "contracts"),
    "by #3 and #8 Contract 3, from Grand Terminus: running",
  )
}

test "no spill counts toward an offer that lapsed" {
  var session = fourth_morning("")
  _ = reply_to(edit session, "pile 1 mango 36; open; wait")
  expect not flat_reply_to(edit session, "contracts").has('#')
}

test "the map has offered and running contracts under their towns, which they don't mark as hit" {
  var session = Session(3)
  _ = plain_days(edit session, 2)
  _ = reply_to(edit session, "sign; clear all; pile 2 durian 12; open; wait")
  _ = plain_days(edit session, 1)
  map = flat_reply_to(edit session, "map")
  expect says(map, """
    ● Port Pardon ★★ Contract 2 is running until day 6: Port Pardon has 4 of 6 durians. #3 A craze
    """)
  expect map.count("Contract") == 2 and says(map, """
    ○ Grand Terminus ★★★★★ Contract 3 is on offer: 6 squid by day 8, for ฿1,200 against a deposit of
    ฿200.
    """)

  // The offer lapses, and the other is filled.
  _ = reply_to(edit session, "clear all; pile 1 durian 6; open; wait")
  expect not flat_reply_to(edit session, "map").contains("Contract")
}

test "a trace names the contract that its spill counted toward" {
  var signed = fourth_morning(), unsigned = fourth_morning("")
  _ = reply_to(edit signed, "pile 1 mango 36; open; wait")
  expect says(reply_to(edit signed, "trace 3"), "It counted toward contract 1.")
  expect not flat_reply_to(edit signed, "trace 2").contains("contract")

  _ = reply_to(edit unsigned, "pile 1 mango 36; open; wait")
  expect not flat_reply_to(edit unsigned, "trace 3").contains("contract")
}

fn warning_by(last_day: Int) -> Text {
  "Warning: no timetabled train calls at Grand Terminus by day {last_day}. Only an unscheduled "
    + "express could fill it, and none may come, even with offerings."
}

test "a contract that no train is due for warns each morning, and its deposit is still lost" {
  var session = Session(19)
  expect says(plain_days(edit session, 4), "the express must take 12. {warning_by(8)}")
  expect says(reply_to(edit session, "sign; pray; look"), warning_by(8))
  for _ in 6..=8 {
    expect says(plain_days(edit session, 1), warning_by(8))
    expect says(reply_to(edit session, "pray; look"), warning_by(8))
  }

  ending = plain_days(edit session, 1)
  expect says(ending, "Contract 3 is out of time") and says(ending, "[Day 9, ฿2,161]")
}

test "the warning begins on the morning after the last timetabled train" {
  var session = Session(22)
  expect not plain_days(edit session, 4).contains("Warning")
  expect not flat_reply_to(edit session, "sign; look").contains("Warning")
  expect says(plain_days(edit session, 1), warning_by(8))
}

test "each contract's warning goes by the timetable to its last day, and not by what will come" {
  var session = Session(3)
  for _ in 0..15 { expect not plain_days(edit session, 1).contains("Warning") }
  expect says(plain_days(edit session, 1), warning_by(20))
  _ = reply_to(edit session, "sign")
  expect says(plain_days(edit session, 1), warning_by(20))

  (running, some(offer)) = plain_days(edit session, 1)
      .cut_text("Contract 10 is on offer: Grand Terminus")
    else panic("day 19 has an offer")
  expect says(running, "The express comes through") and says(running, warning_by(20))
  expect not offer.contains("Warning")
}

test "help explains how to take a contract, fill it and lose it" {
  var session = Session(3)
  expect says(
    reply_to(edit session, "help"),
    each(
      "sign take this morning's contract",
      "contracts see every offer so far",
      "timetable see the trains due",
      "Sign before you open, or the offer lapses.",
      "leave the goods in front of a train that calls there.",
      "A contract may get no train at all.",
      "the express may also replace the one that you were counting on.",
      "you get the fee and your deposit back, before that night's rent.",
      "or you're evicted, you lose the deposit",
    ),
  )
}
