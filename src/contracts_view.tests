// Plays for contracts by typing, and reads the screens. All of these years are --seed 3.
import ./player { flattened }
import ./session { Session }

fn Session.reply(edit self, line: Str) -> Text { flattened(@respond(line).text(false)) }

// Returns the last day's report, and the morning after it.
fn Session.plain_days(edit self, count: Int) -> Text {
  var reply = ""
  for _ in 0..count {
    _ = @reply("pile 1 mango 26; pile 3 egg 24; pile 5 chili 20; open; fold 1 3 5")
    reply = @reply("wait")
  }

  reply
}

// Joins a paragraph's lines, as `reply` does.
fn says(screen: Str, words: Str) -> Bool { screen.contains(flattened(words)) }

test "the first morning has an offer in the town's own voice, and look shows it again" {
  var session = Session(3)
  expect says(each(flattened(session.welcome().text(false)), session.reply("look")), """
    Contract 1 is on offer: Royal Spa wants 6 mangoes by day 4, for ฿600 against a deposit of ฿200.
    To take it, sign before you open. To fill it in one go, the festival special must take 22.
    "One does not ask. One merely mentions mangoes, and that the Belgian ambassador has been
    prescribed a chutney bath."
    """)
}

test "an offer is gone once the market opens, and an even day has none" {
  var session = Session(3)
  expect not session.reply("open; look; wait; look").contains("Contract")
}

test "an offer names every train that calls at its town" {
  var session = Session(3)
  expect says(session.plain_days(8), """
    Contract 5 is on offer: Tamarind Junction wants 8 chilies by day 12, for ฿900 against a deposit
    of ฿300. To take it, sign before you open. To fill it in one go, the hill local must take 29, or
    the cement freight must take 29, or the festival special must take 28.
    """)
  expect says(session.plain_days(10), """
    Contract 10 is on offer: Grand Terminus wants 10 durians by day 22, for ฿2,400 against a deposit
    of ฿400. To take it, sign before you open. To fill it in one go, the express must take 21.
    """)
}
