import ./playing { reply_to }
import ./screens { between, number_in, says }
import ./session { Session }

test "year gives the seasons' rents, the festivals and the trains" {
  var session = Session(3)
  year = reply_to(edit session, "year")
  expect says(year, """
    Days 1 to 8 are the heat, at ฿150 a day in rent.
    Days 9 to 16 are the monsoon, at ฿250 a day in rent.
    Days 17 to 24 are festival season, at ฿400 a day in rent.
    """)

  festivals = year.lines().filter_map(line => line.strip_prefix("  Day "))
  expect festivals.map(row => number_in(row.cut(' ').0)) == [4, 13, 17, 19, 21, 24]
  expect festivals[0].ends_with("the Water Festival: umbrellas")

  trains = between(year, "The trains", "\n\n") else panic("the trains are listed")
  expect trains.lines()[1..].size == 5
  expect says(trains, "express 12 s Port Pardon and Grand Terminus")
}

test "a question mark prints just what help does" {
  var session = Session(3)
  help = reply_to(edit session, "help")
  expect help.contains("Worth knowing") and reply_to(edit session, "?") == help
}
