// The three helpers, and how long things take them.
import ./stalls { Part, Stall, StallIndex }

pub const helper_count = 3

// `patter` is the percentage that a helper adds to a stall's shoppers. `stride` is the seconds from
// one stall to the next, `armful` the items cleared from a pile in a second, and `furling` the
// seconds for an awning.
pub table Helper | title: Str | patter: Size | stride: Size | armful: Size | furling: Size
    | knack: Str {
  noi  | "Noi"  | 50 | 3 | 4 | 7 | "could sell a squid its own ink, but will not be hurried"
  lek  | "Lek"  | 15 | 1 | 3 | 6 | "is nine, very fast, and good with awnings"
  chai | "Chai" | 25 | 2 | 6 | 8 | "clears a pile like a man leaving a wedding"
}

// Where each helper stands, in the order of `Helper.all`.
pub type Posts = [StallIndex; helper_count]

const trestle_seconds = 5

// No job is quicker than this, whoever does it.
pub const quickest_job = 6

pub fn Helper.seconds_to_fold(self, stall: Stall, part: Part) -> Int {
  claim if stall.has(part) { result >= quickest_job }

  match part {
    :pile => trestle_seconds + stall.count.ceil_div(@armful)
    :awning => @furling
  }
}

pub fn Helper.seconds_to_walk(self, from: StallIndex, to: StallIndex) -> Int {
  @stride * (to - from).abs()
}

expect Helper.all.size == helper_count
expect Helper.chai.seconds_to_fold(Stall { shape: :pile, count: 25 }, :pile) == 10
expect Helper.noi.seconds_to_walk(4, 1) == 9
