// The terms in which `Game.play` claims what each move does. None of this is built or run, and it's
// kept apart from the code so that one slip can't change both.
import ./game { Outcome }
import ./goods { Good }
import ./helpers { Helper }
import ./horn { Scramble }
import ./market { Market, has_lost, is_dropped_by }
import ./railway { Train }
import ./stalls { Job, Part, StallIndex, exposed }
import ./trade { sold_to, tallied }

// An order that names no part means the pile, or else the awning.
pub spec fn job_meant(scramble: Scramble, at: StallIndex, part: Part?) -> Job {
  has_pile = scramble.stalls[at].has(:pile) and not scramble.folded.has(Job { at, part: :pile })
  Job { at, part: part else if has_pile { :pile } else { :awning } }
}

pub spec fn can_obey(scramble: Scramble, named: Helper?, job: Job) -> Bool {
  if named is some(helper) { return scramble.can_fold(helper, job) }
  any helper: Helper { scramble.can_fold(helper, job) }
}

// The job was done by the helper who was named, if any was, and the player is told so.
pub spec fn obeyed(
  before: Scramble,
  after: Scramble,
  named: Helper?,
  job: Job,
  outcome: Outcome,
) -> Bool {
  outcome is :folded(helper, done)
    and done == job
    and (named is none or named == helper)
    and after.follows(before, helper, job)
}

// Compares the market at the horn with the market that night.
pub spec fn train_passed(
  before: Market,
  after: Market,
  train: Train,
  day: Int,
  folded: [Job],
) -> Bool {
  every good: Good {
    has_lost(before.account(good), after.account(good), exposed(before.stalls, folded, good))
  }
    and every at: StallIndex {
      (was, now) = (before.stalls[at], after.stalls[at])
      now.has_awning == (was.has_awning and folded.has(Job { at, part: :awning }))
        and if was.shape == :pile and not folded.has(Job { at, part: :pile }) { now.count == 0 }
    }
    and before.spills.is_prefix_of(after.spills)
    and every spill in after.spills[before.spills.size..] { is_dropped_by(spill, train, day) }
}

pub spec fn entered_in_books(before: Market, after: Market, outcome: Outcome) -> Bool {
  every good: Good {
    (was, now) = (before.account(good), after.account(good))
    bought = if outcome is :arranged(tally) { tallied(tally, good) } else { 0 }
    sold = match outcome {
      :opened(tally) => tallied(tally, good)
      :day_ended(report) => tallied(report.sold, good) + sold_to(report.visits, good)
      else => 0
    }

    spoiled = if outcome is :day_ended(report) { tallied(report.spoiled, good) } else { 0 }
    now.bought == was.bought + bought
      and now.sold == was.sold + sold
      and now.spoiled == was.spoiled + spoiled
      and if outcome is not :day_ended(_) { has_lost(was, now, 0) }
  }
}
