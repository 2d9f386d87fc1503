// Compares what the morning says will rot with what the night takes.
import ./goods { Good }
import ./player { between, number_in }
import ./session { Session }

fn Session.reply(edit self, line: Str) -> Text { @respond(line).text(false) }

// Day 2 of this year is scorching, between two days that are only hot.
fn scorching_morning() -> Session {
  var session = Session(3)
  _ = session.reply("open; wait")
  session
}

// Returns the percentages in one row of the morning's table, from left to right.
fn rates_shown(morning: Str, good: Good) -> List<Int> {
  row = between(morning, "\n  {good.many} ", "\n") else panic("all goods have a row")
  row.words().filter_map(word => word.strip_suffix("%").map(digits => number_in(digits)))
}

test "the morning warns that chilies with no awning will lose a quarter" {
  var session = scorching_morning()
  morning = session.reply("look")
  expect session.reply("pile 5 chili 36; open; fold 5; wait")
    .contains("Spoiled overnight: 7 chilies.")
  expect session.game.market.stalls[4].count == 24 - 7
  expect rates_shown(morning, :chili) == [6, 26]
}
