// Works out whether there's time for five piles and five awnings, with the best possible orders.
import ./helpers { Helper, Posts, helper_count, quickest_job }
import ./stalls { Job, Stall, StallIndex, stall_count }

// A set of jobs, with a bit for each of a full market's ten.
pub type Share = u16 where it <= every_job

const every_job: u16 = 0b11111_11111

fn only(job: Job) -> Share { u16(1) << (2 * job.at + Int(job.part)) }

fn includes(share: Share, job: Job) -> Bool {
  claim result == holds(share, job)

  (share & only(job)) != 0
}

pub fn with_job(share: Share, job: Job) -> Share {
  claim every other: Job {
    holds(result, other) == (holds(share, other) or other == job)
  }

  share | only(job)
}

// Chai gets whatever Noi and Lek leave.
fn left_over(nois: Share, leks: Share) -> Share {
  claim every job: Job {
    holds(result, job) == not (holds(nois, job) or holds(leks, job))
  }

  every_job & ~(nois | leks)
}

// The quickest way is to walk to the nearer end of the share, and work along to the other.
fn least_seconds(
  helper: Helper,
  post: StallIndex,
  share: Share,
  stalls: [Stall; stall_count],
) -> Int {
  claim result == quickest_round(helper, post, share, stalls)

  var work = 0, left = post, right = post
  for at in 0..stall_count {
    // All three allow for the stalls before this one.
    invariant work == work_before(helper, share, stalls, at)
    invariant left == (if left_end(post, share) < at { left_end(post, share) } else { post })
    invariant post <= right <= right_end(post, share)
      and (right_end(post, share) >= at or right == right_end(post, share))

    has_pile = includes(share, Job { at, part: :pile })
    has_awning = includes(share, Job { at, part: :awning })
    if has_pile { work += helper.seconds_to_fold(stalls[at], :pile) }
    if has_awning { work += helper.seconds_to_fold(stalls[at], :awning) }
    if has_pile or has_awning {
      left = min(left, at)
      right = max(right, at)
    }
  }

  work + helper.stride * (min(post - left, right - post) + right - left)
}

// Returns false for a market that isn't full.
pub fn can_be_saved(stalls: [Stall; stall_count], posts: Posts, seconds: Int) -> Bool {
  claim result == has_time_for_all(stalls, posts, seconds)

  if not stalls.all(stall => stall.has(:pile) and stall.has(:awning)) { return false }

  noi = shares_within(seconds, :noi, posts[0], stalls)
  lek = shares_within(seconds, :lek, posts[1], stalls)
  chai = shares_within(seconds, :chai, posts[2], stalls)

  noi.any(nois => lek.any(leks => chai.has(left_over(nois, leks))))
}

fn shares_within(
  seconds: Int,
  helper: Helper,
  post: StallIndex,
  stalls: [Stall; stall_count],
) -> Set<Share> {
  claim every share: Share {
    result.has(share) == (quickest_round(helper, post, share, stalls) <= seconds)
  }

  var shares = Set<Share>()
  for number in 0..every_job + 1 {
    invariant every share: Share {
      shares.has(share)
        == (share < number and quickest_round(helper, post, share, stalls) <= seconds)
    }

    if least_seconds(helper, post, number, stalls) <= seconds { shares.add(number) }
  }

  shares
}

// The rest is for the proof that when `can_be_saved` says no, no orders fold everything.

spec fn holds(share: Share, job: Job) -> Bool {
  opaque
  (share & only(job)) != 0
}

spec fn work_at(helper: Helper, share: Share, stall: Stall, at: StallIndex) -> Int {
  (if holds(share, Job { at, part: :pile }) { helper.seconds_to_fold(stall, :pile) } else { 0 })
    + (if holds(share, Job { at, part: :awning }) { helper.furling } else { 0 })
}

spec fn work_in(helper: Helper, share: Share, stalls: [Stall; stall_count]) -> Int {
  work_before(helper, share, stalls, stall_count)
}

spec fn work_before(helper: Helper, share: Share, stalls: [Stall; stall_count], end: Int) -> Int {
  range_list(0, stall_count)
    .sum(at => if at < end { work_at(helper, share, stalls[at], at) } else { 0 })
}

spec fn visits(share: Share, at: StallIndex) -> Bool {
  holds(share, Job { at, part: :pile }) or holds(share, Job { at, part: :awning })
}

// These give the ends of the stretch that holds a helper's post and their share.
spec fn left_end(post: StallIndex, share: Share) -> Int {
  opaque

  claim 0 <= result <= post and (result == post or visits(share, result))
  claim every at: StallIndex {
    if visits(share, at) { result <= at }
  }

  range_list(0, stall_count).first_where(at => at == post or visits(share, at)) else post
}

spec fn right_end(post: StallIndex, share: Share) -> Int {
  opaque

  claim post <= result < stall_count and (result == post or visits(share, result))
  claim every at: StallIndex {
    if visits(share, at) { result >= at }
  }

  range_list(0, stall_count).last_where(at => at == post or visits(share, at)) else post
}

spec fn quickest_round(
  helper: Helper,
  post: StallIndex,
  share: Share,
  stalls: [Stall; stall_count],
) -> Int {
  opaque
  (left, right) = (left_end(post, share), right_end(post, share))
  work_in(helper, share, stalls) + helper.stride * (min(post - left, right - post) + right - left)
}

pub spec fn has_time_for_all(stalls: [Stall; stall_count], posts: Posts, seconds: Int) -> Bool {
  opaque
  stalls.all(stall => stall.has(:pile) and stall.has(:awning)) and any nois: Share, leks: Share {
    quickest_round(:noi, posts[0], nois, stalls) <= seconds
      and quickest_round(:lek, posts[1], leks, stalls) <= seconds
      and quickest_round(:chai, posts[2], left_over(nois, leks), stalls) <= seconds
  }
}

// A helper who has done a share and stands at `at` has spent at least this long, in whatever order.
// They've walked their stretch both ways, but for the part between their post and where they are.
pub spec fn has_spent(
  helper: Helper,
  post: StallIndex,
  share: Share,
  stalls: [Stall; stall_count],
  at: StallIndex,
  seconds: Int,
) -> Bool {
  opaque
  (left, right) = (left_end(post, share), right_end(post, share))
  left <= at <= right
    and seconds
      >= work_in(helper, share, stalls) + helper.stride * (2 * (right - left) - (at - post).abs())
}

pub spec fn is_everything(folded: [Job]) -> Bool {
  opaque
  range_list(0, stall_count)
    .all(at => folded.has(Job { at, part: :pile }) and folded.has(Job { at, part: :awning }))
}

// Each folded thing is in one helper's share, and nothing else is in any.
pub spec fn is_shared_out(folded: [Job], shares: [Share; helper_count]) -> Bool {
  opaque
  every job: Job {
    shares.count(share => holds(share, job)) == if folded.has(job) { 1 } else { 0 }
  }
}

pub proof fn one_more_job(
  helper: Helper,
  post: StallIndex,
  share: Share,
  stalls: [Stall; stall_count],
  at: StallIndex,
  seconds: Int,
  job: Job,
) {
  require has_spent(helper, post, share, stalls, at, seconds), not holds(share, job)

  spec needed =
    helper.seconds_to_walk(at, job.at) + helper.seconds_to_fold(stalls[job.at], job.part)
  claim has_spent(helper, post, with_job(share, job), stalls, job.at, seconds + needed)

  prove left_end(post, with_job(share, job)) == min(left_end(post, share), job.at)
  prove right_end(post, with_job(share, job)) == max(right_end(post, share), job.at)
  prove every here: StallIndex {
    work_at(helper, with_job(share, job), stalls[here], here)
      == work_at(helper, share, stalls[here], here)
        + if here == job.at { helper.seconds_to_fold(stalls[job.at], job.part) } else { 0 }
  }

  prove work_in(helper, with_job(share, job), stalls)
    == work_in(helper, share, stalls) + helper.seconds_to_fold(stalls[job.at], job.part)
}

proof fn no_round_is_quicker(
  helper: Helper,
  post: StallIndex,
  share: Share,
  stalls: [Stall; stall_count],
  at: StallIndex,
  seconds: Int,
) {
  require has_spent(helper, post, share, stalls, at, seconds)
  claim quickest_round(helper, post, share, stalls) <= seconds
}

proof fn same_jobs(one: Share, other: Share) {
  require every job: Job { holds(one, job) == holds(other, job) }
  claim one == other

  prove every at: StallIndex {
    includes(one, Job { at, part: :pile }) == includes(other, Job { at, part: :pile })
      and includes(one, Job { at, part: :awning }) == includes(other, Job { at, part: :awning })
  }
}

// Ten jobs take three helpers at least 20 seconds, without any walking.
pub proof fn too_short_for_all(stalls: [Stall; stall_count], posts: Posts, seconds: Int) {
  require helper_count * seconds < 2 * stall_count * quickest_job
  claim not has_time_for_all(stalls, posts, seconds)

  if stalls.all(stall => stall.has(:pile) and stall.has(:awning)) {
    prove every nois: Share, leks: Share {
      quickest_round(:noi, posts[0], nois, stalls)
          + quickest_round(:lek, posts[1], leks, stalls)
          + quickest_round(:chai, posts[2], left_over(nois, leks), stalls)
        >= 2 * stall_count * quickest_job
    } by {
      // Each helper takes at least six seconds a job, and every job is somebody's.
      no_job_is_quicker(:noi, posts[0], nois, stalls)
      no_job_is_quicker(:lek, posts[1], leks, stalls)

      // Chai has whatever the others leave.
      no_job_is_quicker(:chai, posts[2], left_over(nois, leks), stalls)
      none_is_missed(nois, leks)
    }
  }
}

spec fn jobs_at(share: Share, at: StallIndex) -> Int {
  (if holds(share, Job { at, part: :pile }) { 1 } else { 0 })
    + (if holds(share, Job { at, part: :awning }) { 1 } else { 0 })
}

spec fn size_of(share: Share) -> Int { range_list(0, stall_count).sum(at => jobs_at(share, at)) }

proof fn none_is_missed(nois: Share, leks: Share) {
  claim size_of(nois) + size_of(leks) + size_of(left_over(nois, leks)) >= 2 * stall_count

  prove every at: StallIndex {
    jobs_at(nois, at) + jobs_at(leks, at) + jobs_at(left_over(nois, leks), at) >= 2
  }
}

proof fn no_job_is_quicker(
  helper: Helper,
  post: StallIndex,
  share: Share,
  stalls: [Stall; stall_count],
) {
  require stalls.all(stall => stall.has(:pile) and stall.has(:awning))
  claim quickest_round(helper, post, share, stalls) >= quickest_job * size_of(share)

  prove every at: StallIndex {
    work_at(helper, share, stalls[at], at) >= quickest_job * jobs_at(share, at)
  }
}

// If everything has been folded within a count, then `can_be_saved` would have said so.
pub proof fn something_is_left(
  stalls: [Stall; stall_count],
  posts: Posts,
  seconds: Int,
  folded: [Job],
  shares: [Share; helper_count],
  places: Posts,
  spent: [Int; helper_count],
) {
  require not has_time_for_all(stalls, posts, seconds), is_shared_out(folded, shares)
  require every job in folded { stalls[job.at].has(job.part) }
  require every who, helper in Helper.all {
    spent[who] <= seconds
      and has_spent(helper, posts[who], shares[who], stalls, places[who], spent[who])
  }

  claim not is_everything(folded)

  if is_everything(folded) {
    // These two steps keep the proof quick.
    prove every job: Job { folded.has(job) } by {
      cases job.at
      cases job.part
    }

    prove every job: Job {
      holds(shares[2], job) == not (holds(shares[0], job) or holds(shares[1], job))
    }

    same_jobs(shares[2], left_over(shares[0], shares[1]))
    no_round_is_quicker(:noi, posts[0], shares[0], stalls, places[0], spent[0])
    no_round_is_quicker(:lek, posts[1], shares[1], stalls, places[1], spent[1])
    no_round_is_quicker(:chai, posts[2], shares[2], stalls, places[2], spent[2])
    prove every at: StallIndex {
      folded.has(Job { at, part: :pile }) and folded.has(Job { at, part: :awning })
    }
  }
}
