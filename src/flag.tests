// Waves the red flag by typing, and reads the screens. The chosen years are --seed 3.
import ./player { play_year_as }
import ./playing { cash_of, flat_reply_to, idle_days, plain_days, plain_morning, reply_to }
import ./screens { between, flattened }
import ./session { Session }

// Expects the line to be refused for this reason, and to change nothing.
fn Session.expect_refusal(edit self, line: Str, reason: Str) {
  before = @game
  expect flat_reply_to(edit self, line).starts_with(reason) and @game == before
}

test "a flag saves three piles from an express that's an hour early" {
  var session = Session(3)
  _ = plain_days(edit session, 13)
  horn = flat_reply_to(edit session, plain_morning)
  expect horn.contains("HOOOOOOORN! 8 seconds") and horn.contains("express, 60 minutes early")
  expect flat_reply_to(edit session, "fold 1").contains("hasn't time") and cash_of(session) == 2669

  waved = flat_reply_to(edit session, "flag")
  expect waved.starts_with("You wave the red flag, and the driver brakes. \"On wet rails!")
  expect waved.contains("fines you ฿100, which leaves ฿2,569. The count is now 18 seconds.")
  expect waved.contains("seconds left 18 18 18") and cash_of(session) == 2569
  expect flat_reply_to(edit session, "look").starts_with("HOOOOOOORN! 18 seconds")
  expect flat_reply_to(edit session, "fold 1 3 5").contains("[Noi 7s, Lek 5s, Chai 9s]")
  expect flat_reply_to(edit session, "wait").contains("Nothing is lost")
}

test "a flag keeps what's folded, and undo keeps the flag's seconds and its fine" {
  var session = Session(3)
  _ = reply_to(edit session, plain_morning)
  expect flat_reply_to(edit session, "fold 1 3 5").contains("[Noi 7s, Lek 7s, Chai 9s]")
  var unflagged = copy session
  expect flat_reply_to(edit unflagged, "wait").contains("[Day 2, ฿1,252]")

  waved = flat_reply_to(edit session, "flag")
  expect waved.contains("[Noi 17s, Lek 17s, Chai 19s]") and waved.count(" folded") == 3
  undone = flat_reply_to(edit session, "undo")
  expect undone.contains("[Noi 26s, Lek 26s, Chai 26s]") and undone.count(" folded") == 0
  session.expect_refusal("flag", "You've used this season's flag")
  _ = reply_to(edit session, "fold 1 3 5")
  expect flat_reply_to(edit session, "wait").contains("[Day 2, ฿1,152]")
}

test "a flag makes time for four piles and three awnings" {
  var session = Session(3)
  _ = reply_to(edit session, "pile 1 mango 26; pile 2 egg 24; basket 3 squid 6; pile 4 durian 6")
  waved = flat_reply_to(edit session, "pile 5 chili 20; awning 1 3 5; open; flag")
  expect waved.contains("The count is now 26 seconds.") and cash_of(session) == 865
  folded = flat_reply_to(
    edit session,
    "fold noi 1; fold noi 1; fold lek 2; fold lek 3; fold chai 5; fold chai 5; fold chai 4",
  )
  expect folded.count("folds away") == 7 and folded.contains("[Noi 11s, Lek 8s, Chai 3s]")
  expect flat_reply_to(edit session, "wait").contains("Nothing is lost")
}

test "there's one flag a season, and each costs one fine" {
  var session = Session(3), unflagged = Session(3)
  for day in 1..=24 {
    _ = reply_to(edit session, plain_morning)
    if day is 8 | 9 | 17 {
      expect flat_reply_to(edit session, "flag").contains("the driver brakes")
    }

    if day == 16 {
      session.expect_refusal("flag", "You've used this season's flag")
    }

    for line in ["fold 1 3 5", "wait"] { _ = reply_to(edit session, line) }
  }

  expect session.game.phase == :over(:year_done) and cash_of(session) == 3379
  expect flat_reply_to(edit session, "books").contains("Fines ฿300 ")
  session.expect_refusal("flag", "The market is closed")
  _ = plain_days(edit unflagged, 24)
  expect cash_of(unflagged) == 3679 and flat_reply_to(edit unflagged, "books").contains("Fines ฿0 ")
}

test "an unused flag doesn't carry over" {
  var session = Session(3)
  _ = plain_days(edit session, 8)
  expect flat_reply_to(edit session, "{plain_morning}; flag; fold 1 3 5; wait")
    .contains("the driver brakes")
  _ = reply_to(edit session, plain_morning)
  session.expect_refusal("flag", "You've used this season's flag")
}

test "the last ฿100 pays the fine, and then not the rent" {
  var session = Session(3)
  idle_days(edit session, 6)
  expect cash_of(session) == 100
  session.expect_refusal("flag", "There's no train yet.")
  waved = flat_reply_to(edit session, "open; flag")
  expect waved.contains("HOOOOOOORN! 13 seconds") and waved.contains("The count is now 23 seconds.")
  expect cash_of(session) == 0 and flat_reply_to(edit session, "wait").contains("Evicted")
}

test "a flag is refused if the fine can't be paid" {
  var session = Session(3)
  idle_days(edit session, 6)
  _ = reply_to(edit session, "buy 1 egg; open")
  session.expect_refusal("flag", "You can't pay the ฿100 fine")
  expect flat_reply_to(edit session, "look").starts_with("HOOOOOOORN! 13 seconds")
    and cash_of(session) == 96
}

test "after a flag, the horn says again what will land, and it does" {
  var session = Session(3)
  _ = reply_to(edit session, "sign")
  idle_days(edit session, 3)
  forecast = "If you wait now, 6 mangoes will land for contract 1"
  horn = flat_reply_to(edit session, "pile 1 mango 36; open")
  expect horn.contains("HOOOOOOORN! 12 seconds") and horn.contains(forecast)

  var hasty = copy session
  expect flat_reply_to(edit hasty, "flag; wait").contains(forecast)
  waved = flat_reply_to(edit session, "flag")
  expect waved.contains("The count is now 22 seconds.") and waved.contains(forecast)
  report = flat_reply_to(edit session, "wait")
  expect report.contains("Contract 1 is filled!") and report.contains("[Day 5, ฿792]")
}

// Awnings sell to nobody but fans, so these piles are still there at the horn.
const easy_market =
  "pile 1 a 1; pile 2 a 1; pile 3 a 1; pile 4 a 1; pile 5 a 1; awning all; place noi 3; place lek 1"

test "a flag that would make time for a full market is refused, before or after orders" {
  var session = Session(3)
  _ = reply_to(edit session, "{easy_market}; open; {each("", "fold noi 1")}")
  session.expect_refusal("flag", "The driver looks the other way.")
  expect session.game.is_flag_unused()
}

test "a full market gets its flag if something must still be left" {
  var session = Session(3)
  waved =
    flat_reply_to(edit session, "{easy_market}; pile 1 a 4; pile 2 a 4; place noi 1; open; flag")
  expect waved.contains("The count is now 26 seconds.")
}

test "a market that's one awning short of full can be saved whole" {
  var session = Session(3)
  _ = reply_to(edit session, "{easy_market}; furl 4; open; flag")
  expect flat_reply_to(edit session, "fold lek 1 1 2 2; fold noi 3 3 4; fold chai 5 5")
      .count("folds away")
    == 9
  expect flat_reply_to(edit session, "wait").contains("Nothing is lost")
}

test "the horn says when you still have the flag, and what it costs" {
  var session = Session(3)
  reminder = "You still have this season's red flag: 10 more seconds, for a fine of ฿100."
  expect flat_reply_to(edit session, plain_morning).contains(reminder)
    and flat_reply_to(edit session, "look").contains(reminder)
  expect not flat_reply_to(edit session, "flag; look; fold 1 3 5; wait").contains(reminder)
  _ = plain_days(edit session, 6)
  expect not flat_reply_to(edit session, "{plain_morning}; fold 1 3 5; wait").contains(reminder)
  expect session.game.day.number == 9
    and flat_reply_to(edit session, plain_morning).contains(reminder)
}

const offer = "10 more seconds, for a fine of ฿100"

// With 4 durians the flag would save it whole, and with 16 it wouldn't.
fn full_layout(durians: Int) -> Text {
  "pile 1 mango 26; pile 2 egg 24; pile 3 squid 8; pile 4 durian {durians}; pile 5 chili 16; "
    + "awning all"
}

test "the horn says that the driver won't brake for a full market that could be saved" {
  var session = Session(3)
  for line in ["{full_layout(4)}; open", "look"] {
    horn = flat_reply_to(edit session, line)
    expect not horn.contains(offer) and horn.ends_with("] fold undo wait help")
    expect horn.contains(
      "You still have this season's red flag, but it won't work today: the driver won't brake for "
        + "this full market, as you'd have time for all five piles and all five awnings."
    )
  }

  session.expect_refusal("flag", "The driver looks the other way.")
}

test "the horn offers the flag to a full market that couldn't be saved, until it's waved" {
  var session = Session(3)
  horn = flat_reply_to(edit session, "{full_layout(16)}; open")
  expect horn.contains(offer) and horn.ends_with("] fold undo flag wait help")

  waved = flat_reply_to(edit session, "flag")
  expect waved.contains("which leaves ฿763. The count is now 26 seconds.")
  expect waved.ends_with("] fold undo wait help")
    and not flat_reply_to(edit session, "look").contains("flag")
  session.expect_refusal("clear 1", "Not now, there's a train coming! You can fold, undo or wait.")
}

test "the horn offers the flag to a player with ฿100, and not to one with ฿96" {
  var enough = Session(3)
  idle_days(edit enough, 6)
  var short = copy enough
  offered = flat_reply_to(edit enough, "open")
  expect offered.contains(offer) and offered.ends_with("] fold undo flag wait help")
  expect flat_reply_to(edit enough, "clear 1").contains("You can fold, undo, flag or wait.")

  withheld = flat_reply_to(edit short, "buy 1 egg; open")
  expect not withheld.contains(offer) and withheld.ends_with("] fold undo wait help")
  expect withheld.contains(
    "You still have this season's red flag, but it won't work today: you can't pay the ฿100 fine."
  )
  expect flat_reply_to(edit short, "clear 1").contains("You can fold, undo or wait.")
}

test "help explains the flag" {
  var session = Session(3)
  expect flat_reply_to(edit session, "help").contains(
    each(
      "flag make the driver brake, for a fine (once a season)",
      "That adds 10 seconds for every helper, and the railway fines you ฿100 on the spot.",
      "Undo takes back your orders, but not the flag, its seconds or its fine.",
      "one flag a season (days 1 to 8, 9 to 16 and 17 to 24), and it doesn't carry over.",
      "The driver won't brake if that would give you time for all five piles and all five awnings.",
    )
  )
}

test "all year, a flag works once a season, and changes neither train nor shoppers" (seed: Int) {
  set_time_limit(120s)
  var seasons_used = List<Int>()
  _ = play_year_as(seed, :flagging, turn => {
    (before, after) = (turn.before, turn.session.game)
    season = (before.day.number - 1) / 8
    if turn.typed == "open" {
      expect turn.reply.contains("You still have") == not seasons_used.has(season)
    }

    if turn.typed != "flag" { return }

    // This player's full markets are far too large to be saved.
    if seasons_used.has(season) or before.market.purse.cash < 100 {
      expect after == before
      return
    }

    seasons_used.push(season)
    expect after.market.purse.cash == before.market.purse.cash - 100
    var flagged = copy after, unflagged = copy before
    :day_ended(report) = flagged.play(:horn(:wait)) else panic("waiting ends the day")
    :day_ended(usual) = unflagged.play(:horn(:wait)) else panic("waiting ends the day")
    expect report.train == usual.train and flagged.visits == unflagged.visits
    expect flagged.market.accounts == unflagged.market.accounts
    expect flagged.market.spills == unflagged.market.spills
  })
}

// Waves the flag in a copy of the game, and expects the horn to have foretold what came of it.
// `reply` is the answer to the last line, which was `typed`.
fn check_offer(session: Session, typed: Str, reply: Str) {
  var trial = copy session
  look = flat_reply_to(edit trial, "look")
  advice = flat_reply_to(edit trial, "clear 1")
  answer = flat_reply_to(edit trial, "flag")
  works = trial.game != session.game

  expect between(advice, "You can ", ".")
    == if works { "fold, undo, flag or wait" } else { "fold, undo or wait" }
  for screen in [reply, look] {
    expect screen.ends_with(
      if works { "] fold undo flag wait help" } else { "] fold undo wait help" }
    )
  }

  horn = if typed == "open" { reply } else { look }
  expect horn.contains(offer) == works
  expect horn.contains("You still have") == not answer.starts_with("You've used")
  expect horn.contains("won't brake") == answer.starts_with("The driver looks the other way.")
  expect horn.contains("can't pay") == answer.starts_with("You can't pay")
}

test "the horn offers the flag exactly when it works, for any mix of reasons to refuse it" {
  set_time_limit(120s)
  var session = Session(each(0..4))
  _ = reply_to(edit session, each("open; wait", "open; flag; wait"))
  _ = reply_to(edit session, easy_market)
  _ = reply_to(edit session, each("", "furl 4", "pile 1 a 4; pile 2 a 4; place noi 1"))

  // This many eggs leave just enough for the fine.
  eggs = (cash_of(session) - 100) / session.game.day.cost(:egg)
  _ = reply_to(edit session, "buy {each(eggs, eggs + 1)} eggs")
  for typed in ["open", "fold 3", "undo", "flag", "undo"] {
    reply = flat_reply_to(edit session, typed)
    check_offer(session, typed, reply)
  }
}

test "all year, the horn offers the flag exactly when it works" (seed: Int) {
  set_time_limit(120s)
  _ = play_year_as(seed, :flagging, turn => if turn.session.game.phase is :horn(_, _) {
    check_offer(turn.session, turn.typed, flattened(turn.reply))
  })
}
