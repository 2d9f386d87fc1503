fn durians(day: Int, town: Town, count: Size) -> Spill {
  Spill { day, train: :express, town, good: :durian, count }
}

fn fans_by_day(spills: [Spill], index: Size) -> List<Int> {
  List.filled_by(7, days_after => Int(fans(spills, index, spills[index].day + days_after)))
}

expect crazes_on([], each(1..=24)) == []

test "a craze starts the next market day, peaks and fades" {
  expect fans_by_day([durians(3, :terminus, 9)], 0) == [0, 9, 13, 10, 7, 0, 0]
}

test "one durian on a village still makes a convert" {
  expect fans_by_day([durians(3, :napping, 1)], 0) == [0, 1, 1, 1, 1, 0, 0]
}

test "a town is half as impressed the second time, until it forgets" {
  first = durians(3, :terminus, 9)
  expect fans([first, durians(11, :terminus, 9)], 1, 13) == 7
  expect fans([first, durians(12, :terminus, 9)], 1, 14) == 13
  expect fans([first, durians(4, :terminus, 9)], 0, 5) == 13
}

test "crazes for the same goods add up" {
  crazes = crazes_on([durians(1, :spa, 9), durians(5, :port, 9), durians(5, :terminus, 9)], 7)
  expect crazes.map(craze => craze.spill) == [1, 2]
  expect fans_of(crazes, :durian) == 6 + 13 and fans_of(crazes, :mango) == 0
}
