// What spills do to towns. A craze is never stored. It's worked out from the list of spills, so
// there's no way to have one without the other.
import ./goods { Good }
import ./railway { Spill, Town }

// A craze lasts this many market days, from the one after its spill.
pub const craze_days = 4

// The percentage of its peak that a craze reaches on each of its days.
const arc = [70, 100, 80, 50]

// A town that was hit by the same goods within this many days is harder to impress.
const memory_days = 8

// The largest haul of durians brings about half this many from the largest town.
pub type Crowd = Int where 0 <= it <= 100

// The people whom one spill brings to the market on one day. `spill` is its place in the list.
pub data Craze { spill: Size, town: Town, good: Good, fans: Crowd }

// Fans have come a long way, and pay double.
pub fn fan_price(good: Good) -> Size { 2 * good.price }

pub fn is_raging(spill: Spill, day: Int) -> Bool { spill.day < day <= spill.day + craze_days }

// Returns how many people the spill at this index brings in on a day.
pub fn fans(spills: [Spill], index: Size, day: Int) -> Crowd {
  require index < spills.size
  claim (result > 0) == (1 <= day - spills[index].day <= 4)

  spill = spills[index]
  if not is_raging(spill, day) { return 0 }
  repeats = spills[..index].count(earlier => {
    earlier.town == spill.town
      and earlier.good == spill.good
      and spill.day - earlier.day <= memory_days
  })

  // Four times the durians only make twice the impression.
  peak_hundredths = (spill.count * 100).isqrt() * spill.good.impact * spill.town.size / 2
  share = peak_hundredths * arc[day - spill.day - 1] / (1 + repeats)
  1 + share / 10_000
}

pub fn crazes_on(spills: [Spill], day: Int) -> List<Craze> {
  // Every craze goes back to an earlier spill of those goods on that town.
  claim every craze in result {
    craze.spill < spills.size
      and spills[craze.spill].town == craze.town
      and spills[craze.spill].good == craze.good
      and spills[craze.spill].day < day
      and craze.fans > 0
  }

  // Every spill is a craze for the next four market days.
  claim every index, spill in spills {
    if 1 <= day - spill.day <= 4 {
      any craze in result { craze.spill == index }
    }
  }

  // There are no others, none comes twice, and the oldest is first.
  claim every craze in result {
    day - spills[craze.spill].day <= 4 and craze.fans == fans(spills, craze.spill, day)
  }

  claim every later in 1..result.size { result[later - 1].spill < result[later].spill }

  var crazes = List<Craze>()
  for index, spill in spills {
    if is_raging(spill, day) {
      crazes.push(Craze {
        spill: index,
        town: spill.town,
        good: spill.good,
        fans: fans(spills, index, day),
      })
    }
  }

  crazes
}

pub fn fans_of(crazes: [Craze], good: Good) -> Int {
  crazes.sum(craze => if craze.good == good { craze.fans } else { 0 })
}

// No later spill changes a craze, so the numbers that the map forecasts stay true.
pub proof fn forecasts_hold(earlier: [Spill], later: [Spill], index: Size, day: Int) {
  require earlier.is_prefix_of(later), index < earlier.size
  claim fans(later, index, day) == fans(earlier, index, day)
}
