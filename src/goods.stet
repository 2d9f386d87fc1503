// What can be bought, sold and lost to a train.

// `cost` is the wholesaler's usual price, and `price` is what a local pays, both in baht.
// `shoppers` is how many locals want one on an ordinary day, and if none do, `price` only sets what
// a fan pays. `rot` is the percentage that spoils in a mild night, and `softness` the percentage
// that bursts when a train hits a pile. `impact` is how well a town remembers being hit by one.
pub table Good | one: Str | many: Str | cost: Size | price: Size | shoppers: Size | rot: Size
    | softness: Size | impact: Size {
  mango    | "mango"    | "mangoes"   | 7  | 15 | 14 | 12 | 25 | 4
  durian   | "durian"   | "durians"   | 24 | 42 | 3  | 10 | 10 | 9
  squid    | "squid"    | "squid"     | 14 | 27 | 8  | 30 | 15 | 7
  egg      | "egg"      | "eggs"      | 3  | 8  | 18 | 6  | 50 | 6
  chili    | "chili"    | "chilies"   | 4  | 10 | 12 | 4  | 10 | 5
  garland  | "garland"  | "garlands"  | 8  | 18 | 6  | 25 | 15 | 5
  umbrella | "umbrella" | "umbrellas" | 16 | 30 | 3  | 0  | 20 | 4
  awning   | "awning"   | "awnings"   | 25 | 40 | 0  | 0  | 0  | 4
}

pub const kinds_of_goods = 8

// What a fan pays for a durian.
pub const highest_price = 84

// Returns, for example, "1 mango" or "3 mangoes".
pub fn Good.counted(self, count: Int) -> Text { count.with_noun(@one, @many) }

expect Good.all.size == kinds_of_goods
expect Good.chili.counted(1) == "1 chili" and Good.chili.counted(3) == "3 chilies"
