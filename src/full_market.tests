// Larger piles than this are seldom saved, so they'd test little.
type SmallPile = Int where 1 <= it <= 13

fn full_of(counts: [Int; stall_count]) -> [Stall; stall_count] {
  var stalls = [Stall { shape: :pile, has_awning: true }; stall_count]
  for at, count in counts { stalls[at].count = count }
  stalls
}

test "the easiest full market takes 25 seconds" {
  stalls = full_of([1; stall_count])
  expect can_be_saved(stalls, [2, 0, 4], 25)
  expect not can_be_saved(stalls, [each(0..5), each(0..5), each(0..5)], 24)
}

test "a market that lacks one pile or one awning isn't full" {
  var stalls = full_of([1; stall_count])
  stalls[each(0..5)] = each(
    Stall { shape: :pile, count: 1 },
    Stall { shape: :basket, count: 1, has_awning: true },
    Stall { shape: :pile, count: 0, has_awning: true },
  )
  expect not can_be_saved(stalls, [2, 0, 4], 27)
}

// A plain model, with its own copy of the helpers' speeds. It numbers the jobs from 0 to 9, and
// tries them in every order.
data Round { at: Int, seconds: Int = 0, jobs: List<Int> = [] }

const longest_count = 27

fn rounds_from(round: Round, who: Int, counts: [Int; stall_count]) -> List<Round> {
  var rounds: List<Round> = [round]
  for job in 0..10 {
    at = job / 2
    work = if job % 2 == 0 { 5 + counts[at].ceil_div([4, 3, 6][who]) } else { [7, 6, 8][who] }
    seconds = round.seconds + [3, 1, 2][who] * (at - round.at).abs() + work
    if round.jobs.has(job) or seconds > longest_count { continue }
    rounds.append(rounds_from(Round { at, seconds, jobs: round.jobs + [job] }, who, counts))
  }

  rounds
}

// Returns the shortest count that saves everything, if any count does.
fn shortest_count(counts: [Int; stall_count], posts: Posts) -> Int? {
  rounds = [0, 1, 2].map(who => rounds_from(Round { at: posts[who] }, who, counts))
  var totals = List<Int>()
  for noi in rounds[0] {
    for lek in rounds[1] {
      if lek.jobs.any(job => noi.jobs.has(job)) { continue }
      for chai in rounds[2] {
        if noi.jobs.size + lek.jobs.size + chai.jobs.size != 10 { continue }
        if chai.jobs.any(job => noi.jobs.has(job) or lek.jobs.has(job)) { continue }
        totals.push(max(noi.seconds, max(lek.seconds, chai.seconds)))
      }
    }
  }

  totals.min()
}

fn check_against_model(counts: [Int; stall_count], posts: Posts) {
  shortest = shortest_count(counts, posts)
  for seconds in 23..=longest_count {
    expect can_be_saved(full_of(counts), posts, seconds)
      == (shortest is some(enough) and enough <= seconds)
  }
}

test "wherever the helpers stand, it agrees with trying every order" {
  counts = each([1, 1, 1, 1, 1], [3, 6, 4, 5, 12], [7, 2, 3, 8, 1])
  check_against_model(counts, [each(0..5), each(0..5), each(0..5)])
}

test "whatever the piles, it agrees with trying every order" (
  piles: [SmallPile; stall_count],
  posts: Posts,
) {
  check_against_model([piles[0], piles[1], piles[2], piles[3], piles[4]], posts)
}
