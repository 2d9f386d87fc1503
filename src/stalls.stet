// A stall, and the parts of it that stand in a train's way.
import ./goods { Good }

pub const stall_count = 5

// Stalls stand in a row, and the player numbers them from 1.
pub type StallIndex = Int where 0 <= it < stall_count

// No stall holds more than a full pile.
pub const largest_load = 36
pub type Load = Int where 0 <= it <= largest_load

// `appeal` is the percentage of its shoppers that a stall of this shape catches.
pub table Shape | capacity: Size | appeal: Size {
  basket        | 12             | 70
  pile          | 36             | 150
}

// A stall whose count is 0 is bare, and its `good` and `shape` mean nothing.
pub data Stall {
  good: Good = :mango,
  shape: Shape = :basket,
  count: Load = 0,
  has_awning: Bool = false,
}

pub type Part = pile | awning

// A pile is on a trestle, so it's too tall for the train until the last item has gone.
pub fn Stall.has(self, part: Part) -> Bool {
  match part {
    :pile => @shape == :pile and @count > 0
    :awning => @has_awning
  }
}

// Counts the items of one kind that are at this stall, including the awning over it.
pub fn Stall.holding(self, good: Good) -> Int {
  (if @good == good { @count } else { 0 }) + (if good == :awning and @has_awning { 1 } else { 0 })
}

// One thing for a helper to fold.
pub data Job { at: StallIndex, part: Part }

// Counts the items of one kind that can be bought, which an awning overhead can't.
pub spec fn for_sale(stalls: [Stall], good: Good) -> Int {
  stalls.sum(stall => if stall.good == good { stall.count } else { 0 })
}

// Counts the items of one kind that are still in the train's way after these jobs.
pub spec fn exposed(stalls: [Stall; stall_count], folded: [Job], good: Good) -> Int {
  opaque
  range_list(0, stall_count).sum(at => {
    stall = stalls[at]
    is_piled = stall.shape == :pile and not folded.has(Job { at, part: :pile })
    is_flapping = stall.has_awning and not folded.has(Job { at, part: :awning })
    (if is_piled and stall.good == good { stall.count } else { 0 })
      + (if is_flapping and good == :awning { 1 } else { 0 })
  })
}

// Returns the stalls as a train leaves them.
pub fn after_train(stalls: [Stall; stall_count], folded: [Job]) -> [Stall; stall_count] {
  claim every at: StallIndex {
    is_spared = stalls[at].shape == :basket or folded.has(Job { at, part: :pile })
    result[at].good == stalls[at].good
      and result[at].count == (if is_spared { stalls[at].count } else { 0 })
      and result[at].has_awning == (stalls[at].has_awning and folded.has(Job { at, part: :awning }))
  }

  claim every good: Good {
    stalls.sum(stall => stall.holding(good)) - result.sum(stall => stall.holding(good))
      == exposed(stalls, folded, good)
  }

  var left = stalls
  for at in 0..stall_count {
    if stalls[at].has(:pile) and not folded.has(Job { at, part: :pile }) { left[at].count = 0 }
    if not folded.has(Job { at, part: :awning }) { left[at].has_awning = false }
  }

  left
}
