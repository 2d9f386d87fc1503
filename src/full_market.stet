// Works out whether there's time for five piles and five awnings, with the best possible orders.
import arrays
import ./helpers { Helper, Posts }
import ./stalls { Job, Part, Stall, StallIndex, stall_count }

// A set of jobs, with a bit for each of a full market's ten.
pub type Share = u16 where it <= every_job

const every_job: u16 = 0b11111_11111

fn only(job: Job) -> Share { u16(1) << (2 * job.at + Int(job.part)) }
fn includes(share: Share, job: Job) -> Bool { (share & only(job)) != 0 }

// The quickest way is to walk to the nearer end of the share, and work along to the other.
fn least_seconds(
  helper: Helper,
  post: StallIndex,
  share: Share,
  stalls: [Stall; stall_count],
) -> Int {
  var work = 0, left = post, right = post
  for at in 0..stall_count {
    for part in Part.all {
      if not includes(share, Job { at, part }) { continue }
      work += helper.seconds_to_fold(stalls[at], part)
      left = min(left, at)
      right = max(right, at)
    }
  }

  work + helper.stride * (min(post - left, right - post) + right - left)
}

// Returns false for a market that isn't full.
pub fn can_be_saved(stalls: [Stall; stall_count], posts: Posts, seconds: Int) -> Bool {
  if not stalls.all(stall => stall.has(:pile) and stall.has(:awning)) { return false }

  fits = arrays.map([Helper.noi, :lek, :chai], helper => List.filled_by(every_job + 1, share => {
    least_seconds(helper, posts[Int(helper)], Share(share), stalls) <= seconds
  }))

  // Chai gets whatever Noi and Lek leave.
  for nois in 0..=every_job {
    if not fits[0][nois] { continue }
    for leks in 0..=every_job {
      if fits[1][leks] and fits[2][every_job & ~(nois | leks)] { return true }
    }
  }

  false
}
