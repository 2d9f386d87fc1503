// Every stall has a pile of 12 under an awning. Noi is at the first, Lek in the middle and Chai at
// the last.
fn full_market(warning: Warning) -> Scramble {
  stall = Stall { shape: :pile, count: 12, has_awning: true }
  Scramble(warning, [stall; stall_count], [0, 2, 4])
}

test "a job that takes the last second is done, and one more second is too many" {
  var scramble = full_market(16), early = full_market(15)
  first = Job { at: 4, part: :pile }
  second = Job { at: 3, part: :pile }
  scramble.fold(:chai, first)
  scramble.fold(:chai, second)
  expect scramble.seconds_left(:chai) == 0 and scramble.seconds_left(:lek) == 16

  early.fold(:chai, first)
  expect early.fold(:chai, second) fails :no_time(:chai, _)
  expect early.folded == [first]
}

test "nothing is folded twice" {
  var scramble = full_market(16)
  job = Job { at: 2, part: :awning }
  scramble.fold(:lek, job)
  expect scramble.fold(:lek, job) fails :not_standing(_)
  expect scramble.standing().size == 9
}

test "a basket needs no folding" {
  scramble = Scramble(16, [Stall { shape: :basket, count: 9 }; stall_count], [0, 2, 4])
  expect scramble.standing() == []
}

test "the readiest helper is the one who'd finish first" {
  var scramble = full_market(16)
  expect scramble.readiest(Job { at: 3, part: :pile }) == :chai
  scramble.fold(:chai, Job { at: 4, part: :pile })
  expect scramble.readiest(Job { at: 3, part: :pile }) == :lek
}

test "whatever the orders, something is left standing" (orders: List<(Helper, Job)>) {
  var scramble = full_market(longest_warning)
  for (helper, job) in orders {
    scramble.fold(helper, job) catch _ {}
  }

  expect not scramble.standing().is_empty()
}

test "braking gives everyone ten more seconds from where they stand, and undo keeps them" {
  var scramble = full_market(16)
  job = Job { at: 3, part: :pile }
  scramble.fold(:chai, job)
  expect scramble.brake()
  expect Helper.all.map(helper => scramble.seconds_left(helper)) == [26, 26, 17]
  expect scramble.folded == [job] and scramble.places() == [0, 2, 3]

  scramble.undo()
  expect Helper.all.map(helper => scramble.seconds_left(helper)) == [26, 26, 26]
  expect scramble.folded == [] and scramble.places() == [0, 2, 4]
}

test "the driver won't make time for a full market, however much has been wasted" {
  stalls = [Stall { shape: :pile, count: 1, has_awning: true }; stall_count]
  var scramble = Scramble(15, stalls, [2, 0, 4]), earlier = Scramble(14, stalls, [2, 0, 4])
  scramble.fold(:noi, Job { at: 4, part: :awning })
  before = scramble
  expect not scramble.brake() and scramble == before
  expect earlier.brake() and earlier.count == 24
}
