import ./page { without_ink }

test "every landing names what fell, and has no blanks left" {
  for town in Town.all {
    for good in Good.all {
      for day in 1..=15 {
        text = without_ink(landing(Spill { day, train: :express, town, good, count: 3 }))
        expect text.starts_with("3 {good.many} ") and not text.contains("WH")
      }
    }
  }
}

test "a squid can land on a stationmaster" {
  spill = Spill { day: 4, train: :freight, town: :junction, good: :squid, count: 1 }
  expect without_ink(landing(spill))
    == "1 squid landed on the stationmaster, who carried on as if nothing had happened."
  expect fashion(spill) == "Tamarind Junction has founded a Squid Appreciation Society."
}
