// The seconds between the horn and the train. The helpers work at the same time, so each has the
// whole count to spend.
import ./full_market { Share, has_spent, has_time_for_all, is_everything, is_shared_out }
import ./goods { Good }
import ./helpers { Helper, Posts, helper_count, quickest_job }
import ./rules { stated_braking_seconds }
import ./stalls { Job, Part, Stall, StallIndex, after_train, exposed, stall_count }

pub const longest_warning = 17

// What the driver adds to the count by braking for a red flag.
pub const braking_seconds = 10

pub type Warning = Int where 0 <= it <= longest_warning
pub type Count = Int where 0 <= it <= longest_warning + braking_seconds

pub data Worker { at: StallIndex, seconds_spent: Size = 0 }

pub type Scramble {
  // The count that the horn gave, and any braking. This is the only record of when the train comes.
  pub readonly count: Count,
  pub readonly stalls: [Stall; stall_count],
  pub readonly posts: Posts,
  pub readonly workers: [Worker; helper_count],
  pub readonly folded: List<Job> = [],
  // Which helper did which jobs. Only the proof needs it, but a proof-only field would lose `==`.
  shares: [Share; helper_count] = [0, 0, 0],
}
  // Nobody is still working when the train arrives.
  claim every worker in @workers { worker.seconds_spent <= @count }
  claim @folded.size <= @workers.sum(worker => worker.seconds_spent / quickest_job)
  // A full market has ten things to fold. There's never time for them all, or for more than six
  // unless the driver brakes.
  claim not is_everything(@folded)
  claim if @count <= longest_warning { @folded.size <= 6 }
  // That's because the count is too short for the best orders, and nobody does better than those.
  claim not has_time_for_all(@stalls, @posts, @count)
  claim is_shared_out(@folded, @shares)
  claim every helper: Helper {
    worker = @workers[Int(helper)]
    has_spent(
      helper,
      @posts[Int(helper)],
      @shares[Int(helper)],
      @stalls,
      worker.at,
      worker.seconds_spent,
    )
  }
  // Only what was in the train's way gets folded, and only once.
  claim every job in @folded { @stalls[job.at].has(job.part) and @folded.count_of(job) == 1 }

pub type CantFold = not_standing(Job) | no_time(Helper, Job)

// Nothing is folded, and each helper is at their post with the whole count to spend.
pub spec fn Scramble.is_fresh(self, posts: Posts) -> Bool {
  @folded.is_empty()
    and every helper: Helper { @workers[Int(helper)] == Worker { at: posts[Int(helper)] } }
}

// Says when on the horn's count a helper would be done with a job, if they set off for it now.
spec fn Scramble.finish_time(self, helper: Helper, job: Job) -> Int {
  worker = @workers[Int(helper)]
  worker.seconds_spent
    + helper.seconds_to_walk(worker.at, job.at)
    + helper.seconds_to_fold(@stalls[job.at], job.part)
}

pub spec fn Scramble.can_fold(self, helper: Helper, job: Job) -> Bool {
  @stalls[job.at].has(job.part) and not @folded.has(job) and @finish_time(helper, job) <= @count
}

// One more job is done. It took its helper to the stall, and nobody else moved or lost any time.
pub spec fn Scramble.follows(self, before: Scramble, helper: Helper, job: Job) -> Bool {
  @folded == before.folded + [job]
    and @workers[Int(helper)].at == job.at
    and @workers[Int(helper)].seconds_spent == before.finish_time(helper, job)
    and every other: Helper {
      other == helper or @workers[Int(other)] == before.workers[Int(other)]
    }
}

pub fn Scramble.new(warning: Warning, stalls: [Stall; stall_count], posts: Posts) -> Scramble {
  claim result.count == warning and result.folded.is_empty()
  claim every helper: Helper { result.seconds_left(helper) == warning }
  claim result.is_fresh(posts) and result.stalls == stalls

  proof full_market.too_short_for_all(stalls, posts, warning)
  Scramble { count: warning, stalls, posts, workers: workers_at(posts) }
}

fn workers_at(posts: Posts) -> [Worker; helper_count] {
  [Worker { at: posts[0] }, Worker { at: posts[1] }, Worker { at: posts[2] }]
}

// Takes back every order, and leaves the count as it is.
pub fn Scramble.undo(edit self) {
  claim @is_fresh(@posts)
    and @count == old @count
    and @stalls == old @stalls
    and @posts == old @posts

  self = Scramble { count: @count, stalls: @stalls, posts: @posts, workers: workers_at(@posts) }
}

// Lengthens the count, unless that would make time for a full market. It goes by the posts and not
// by the orders so far, since those can be undone.
pub fn Scramble.brake(edit self) -> Bool {
  require @count <= longest_warning
  claim result == not has_time_for_all(old @stalls, old @posts, old @count + stated_braking_seconds)
  claim identical(self, Scramble { ..old self, count: @count })
  claim @count == old @count + if result { stated_braking_seconds } else { 0 }

  longer = @count + braking_seconds
  if full_market.can_be_saved(@stalls, @posts, longer) { return false }
  @count = longer
  true
}

pub fn Scramble.is_standing(self, job: Job) -> Bool {
  @stalls[job.at].has(job.part) and not @folded.has(job)
}

// Lists what the train would take if it came now.
pub fn Scramble.standing(self) -> List<Job> {
  claim every job: Job {
    result.has(job) == (@stalls[job.at].has(job.part) and not @folded.has(job))
  }

  var jobs = List<Job>()
  for at in 0..stall_count {
    for part in Part.all {
      if @is_standing(Job { at, part }) { jobs.push(Job { at, part }) }
    }
  }

  jobs
}

// Counts the items of one kind that the train would take if it came now.
pub fn Scramble.at_risk(self, good: Good) -> Size {
  claim result == exposed(@stalls, @folded, good)

  left = after_train(@stalls, @folded)
  @stalls.sum(stall => stall.holding(good)) - left.sum(stall => stall.holding(good))
}

// Returns what to fold at a stall when the player doesn't say.
pub fn Scramble.first_standing(self, at: StallIndex) -> Job? {
  (pile, awning) = (Job { at, part: :pile }, Job { at, part: :awning })
  if @is_standing(pile) { pile } else if @is_standing(awning) { awning } else { none }
}

pub fn Scramble.places(self) -> Posts { [@workers[0].at, @workers[1].at, @workers[2].at] }

pub fn Scramble.seconds_left(self, helper: Helper) -> Int {
  @count - @workers[Int(helper)].seconds_spent
}

// This includes the walk.
pub fn Scramble.seconds_needed(self, helper: Helper, job: Job) -> Int {
  helper.seconds_to_walk(@workers[Int(helper)].at, job.at)
    + helper.seconds_to_fold(@stalls[job.at], job.part)
}

pub fn Scramble.has_time(self, helper: Helper, job: Job) -> Bool {
  @seconds_needed(helper, job) <= @seconds_left(helper)
}

// Returns whoever would have the job done soonest.
pub fn Scramble.readiest(self, job: Job) -> Helper {
  claim every helper: Helper {
    if @has_time(helper, job) { @has_time(result, job) }
  }

  Helper.all.min_by(helper => @seconds_needed(helper, job) - @seconds_left(helper))
    else panic("there are three helpers")
}

pub fn Scramble.fold(edit self, helper: Helper, job: Job) {
  // A job is done exactly when it fits in what's left of the count, and uses just that much of it.
  claim succeeds == (old self).can_fold(helper, job)
  claim if succeeds { @follows(old self, helper, job) }
  claim if fails { self == old self }
  claim @count == old @count and @stalls == old @stalls and @posts == old @posts

  // The horn's table prints `seconds_needed` and `seconds_left`, which the claims above don't use.
  // These say that a job goes by those figures too.
  claim succeeds
    == ((old self).is_standing(job)
      and (old self).seconds_needed(helper, job) <= (old self).seconds_left(helper))
  claim if succeeds {
    every other: Helper {
      @seconds_left(other)
        == (old self).seconds_left(other)
          - if other == helper { (old self).seconds_needed(helper, job) } else { 0 }
    }
  }

  if not @is_standing(job) { fail CantFold.not_standing(job) }
  if not @has_time(helper, job) { fail CantFold.no_time(helper, job) }
  seconds_spent = @workers[Int(helper)].seconds_spent + @seconds_needed(helper, job)
  spec who = Int(helper)
  proof full_market.one_more_job(
    helper,
    @posts[who],
    @shares[who],
    @stalls,
    @workers[who].at,
    @workers[who].seconds_spent,
    job,
  )
  @workers[Int(helper)] = Worker { at: job.at, seconds_spent }
  @folded.push(job)
  @shares[Int(helper)] = full_market.with_job(@shares[Int(helper)], job)
  proof full_market.something_is_left(
    @stalls,
    @posts,
    @count,
    @folded,
    @shares,
    [@workers[0].at, @workers[1].at, @workers[2].at],
    [@workers[0].seconds_spent, @workers[1].seconds_spent, @workers[2].seconds_spent],
  )
}

// When the player is shown that nothing is standing, the train has nothing to take.
pub proof fn nothing_standing_is_safe(scramble: Scramble, good: Good) {
  require every job: Job { not scramble.is_standing(job) }
  claim exposed(scramble.stalls, scramble.folded, good) == 0

  prove every at: StallIndex {
    not scramble.is_standing(Job { at, part: :pile })
      and not scramble.is_standing(Job { at, part: :awning })
  }
}
