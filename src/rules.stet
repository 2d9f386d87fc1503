// The terms in which `Game.play` claims what each move does. None of this is built or run, and it's
// kept apart from the code so that one slip can't change both.
import ./game { Outcome }
import ./helpers { Helper }
import ./horn { Scramble }
import ./stalls { Job, Part, StallIndex }

// An order that names no part means the pile, or else the awning.
pub spec fn job_meant(scramble: Scramble, at: StallIndex, part: Part?) -> Job {
  has_pile = scramble.stalls[at].has(:pile) and not scramble.folded.has(Job { at, part: :pile })
  Job { at, part: part else if has_pile { :pile } else { :awning } }
}

pub spec fn can_obey(scramble: Scramble, named: Helper?, job: Job) -> Bool {
  if named is some(helper) { return scramble.can_fold(helper, job) }
  any helper: Helper { scramble.can_fold(helper, job) }
}

// The job was done by the helper who was named, if any was, and the player is told so.
pub spec fn obeyed(
  before: Scramble,
  after: Scramble,
  named: Helper?,
  job: Job,
  outcome: Outcome,
) -> Bool {
  outcome is :folded(helper, done)
    and done == job
    and (named is none or named == helper)
    and after.follows(before, helper, job)
}
