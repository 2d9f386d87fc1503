import ./page { without_ink }
import ./railway { Train }

test "every landing names what fell, and has no blanks left" {
  train = each(Train.all)
  for town in train.stops() {
    for good in Good.all {
      for day in 1..=15 {
        text = without_ink(landing(Spill { day, train, town, good, count: 3 }, day))
        expect text.starts_with("3 {good.many} ") and not text.contains("WH")
      }
    }
  }
}

test "no two stops on one run get the same joke" {
  turns = each(Train.all).scatter(:mango, 9, 1).map(spill => turn_of(spill) % 3)
  expect Set.of(turns).size == turns.size
}

test "a squid can land on a stationmaster" {
  spill = Spill { day: 4, train: :freight, town: :junction, good: :squid, count: 1 }
  expect without_ink(landing(spill, 0))
    == "1 squid landed on the stationmaster, who carried on as if nothing had happened."
  expect fashion(spill) == "Tamarind Junction has founded a Squid Appreciation Society."
}

test "every town asks in its own words, names the goods, and leaves no blanks" {
  number = each(1..=11)
  pleas = Town.all.map(town => without_ink(plea(Contract { number, town })))
  expect Set.of(pleas.map(text => "{text.first_bytes(6)}")).size == pleas.size
  for text in pleas {
    expect text.contains(Contract(1, number).good().many) and not text.contains("WH")
  }
}
