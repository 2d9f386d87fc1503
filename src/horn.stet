// The seconds between the horn and the train. The helpers work at the same time, so each has the
// whole count to spend.
import ./helpers { Helper, Posts, helper_count, quickest_job }
import ./stalls { Job, Part, Stall, StallIndex, stall_count }

pub const longest_warning = 17

pub type Warning = Int where 0 <= it <= longest_warning

pub data Worker { at: StallIndex, seconds_spent: Size = 0 }

pub type Scramble {
  // The count that the horn gave. This is the only record of when the train comes.
  pub readonly warning: Warning,
  pub readonly stalls: [Stall; stall_count],
  pub readonly workers: [Worker; helper_count],
  pub readonly folded: List<Job> = [],
}
  // Nobody is still working when the train arrives.
  claim every worker in @workers { worker.seconds_spent <= @warning }
  claim @folded.size <= @workers.sum(worker => worker.seconds_spent / quickest_job)
  // A full market has ten things to fold, and there's never time for more than six.
  claim @folded.size <= 6

pub type CantFold = not_standing(Job) | no_time(Helper, Job)

pub fn Scramble.new(warning: Warning, stalls: [Stall; stall_count], posts: Posts) -> Scramble {
  claim result.warning == warning and result.folded.is_empty()
  claim every helper: Helper { result.seconds_left(helper) == warning }

  workers = [Worker { at: posts[0] }, Worker { at: posts[1] }, Worker { at: posts[2] }]
  Scramble { warning, stalls, workers }
}

pub fn Scramble.is_standing(self, job: Job) -> Bool {
  @stalls[job.at].has(job.part) and not @folded.has(job)
}

// Lists what the train would take if it came now.
pub fn Scramble.standing(self) -> List<Job> {
  var jobs = List<Job>()
  for at in 0..stall_count {
    for part in Part.all {
      if @is_standing(Job { at, part }) { jobs.push(Job { at, part }) }
    }
  }

  jobs
}

pub fn Scramble.seconds_left(self, helper: Helper) -> Int {
  @warning - @workers[Int(helper)].seconds_spent
}

// This includes the walk.
pub fn Scramble.seconds_needed(self, helper: Helper, job: Job) -> Int {
  helper.seconds_to_walk(@workers[Int(helper)].at, job.at)
    + helper.seconds_to_fold(@stalls[job.at], job.part)
}

pub fn Scramble.has_time(self, helper: Helper, job: Job) -> Bool {
  @seconds_needed(helper, job) <= @seconds_left(helper)
}

// Returns whoever would have the job done soonest.
pub fn Scramble.readiest(self, job: Job) -> Helper {
  claim every helper: Helper {
    if @has_time(helper, job) { @has_time(result, job) }
  }

  Helper.all.min_by(helper => @seconds_needed(helper, job) - @seconds_left(helper))
    else panic("there are three helpers")
}

pub fn Scramble.fold(edit self, helper: Helper, job: Job) {
  // A job is done exactly when it fits in what's left of the count, and uses just that much of it.
  claim succeeds
    == ((old self).is_standing(job)
      and (old self).seconds_needed(helper, job) <= (old self).seconds_left(helper))
  claim if fails { self == old self }
  claim if succeeds { @folded == old @folded + [job] }
  claim if succeeds {
    every other: Helper {
      @seconds_left(other)
        == (old self).seconds_left(other)
          - if other == helper { (old self).seconds_needed(helper, job) } else { 0 }
    }
  }

  claim @warning == old @warning and @stalls == old @stalls

  if not @is_standing(job) { fail CantFold.not_standing(job) }
  if not @has_time(helper, job) { fail CantFold.no_time(helper, job) }
  seconds_spent = @workers[Int(helper)].seconds_spent + @seconds_needed(helper, job)
  @workers[Int(helper)] = Worker { at: job.at, seconds_spent }
  @folded.push(job)
}
