// Compares the prices on the screens with the money that changes hands.
import ./player { between, flattened }
import ./session { Session }

fn Session.reply(edit self, line: Str) -> Text { @respond(line).text(false) }

// Returns a row of the morning's table, from its cost on.
fn row_for(screen: Str, goods: Str) -> Text {
  row = between(screen, "\n  {goods} ", "\n") else panic("all goods are in the table")
  flattened(row).trim_prefix("cheap ")
}

test "the table has no price for awnings but the fans'" {
  var session = Session(3)
  morning = session.welcome().text(false)
  expect row_for(morning, "awnings") == "฿27 - - 0% 0% -"
  expect row_for(morning, "umbrellas") == "฿15 ฿30 - 0% 0% -"
  expect row_for(session.reply("awning 1 2 3; open; wait"), "awnings") == "฿23 - - 0% 0% 3 at ฿80"

  report = flattened(session.reply("basket 1 awning 12; open; wait"))
  expect report.contains("You sell 3 for ฿240.") and report.contains("[Day 3, ฿583]")
}
