// Reads what the player types.
import ./game { Move }
import ./goods { Good }
import ./helpers { Helper }
import ./stalls { Part, Shape, StallIndex, stall_count }

pub table Verb | usage: Str        | purpose: Str {
  pile         | "pile 1 mango 24" | "heap up to 36 on a stall, buying what the store lacks"
  basket       | "basket 2 egg 12" | "the same, but flat: up to 12, and safe from trains"
  awning       | "awning 1 2"      | "put up awnings against sun and rain (or: awning all)"
  furl         | "furl 1 2"        | "take awnings down and store them"
  clear        | "clear 1 2"       | "put stalls' goods back in the store"
  restock      | "restock"         | "refill every stall as you last arranged it"
  buy          | "buy 20 chili"    | "buy for the store, while it's cheap"
  place        | "place noi 3"     | "stand a helper at a stall, to sell and to be near it"
  pray         | "pray"            | "leave an offering, for better odds of the express"
  sign         | "sign"            | "take this morning's contract, and pay its deposit"
  open         | "open"            | "trade until the horn"
  fold         | "fold 1 3"        | "save piles, or else awnings (or: fold lek 3 awning)"
  undo         | "undo"            | "take back all your orders since the horn"
  flag         | "flag"            | "make the driver brake, for a fine (once a season)"
  wait         | "wait"            | "stand back for the train"
  look         | "look"            | "see the market again"
  map          | "map"             | "see the line, and its crazes"
  trace        | "trace 2"         | "follow a numbered spill from your stall to its craze"
  books        | "books"           | "see where every item and every baht went"
  contracts    | "contracts"       | "see every offer so far, and what became of it"
  timetable    | "timetable"       | "see the trains due today and on the next three days"
  year         | "year"            | "see the seasons, festivals and trains"
  help         | "help"            | "see this"
  quit         | "quit"            | "leave the railway (the year isn't saved)"
}

pub type Command =
  | play(Move)
  | look
  | map
  | trace(Size)  // This is a place in the list of spills, which may be past its end.
  | books
  | contracts
  | timetable
  | year
  | help
  | quit

pub type Misread =
  | unknown_verb(Text)
  | unknown_good(Text)
  | unknown_helper(Text)
  | unknown_stall(Text)
  | bad_number(Text)
  | bad_form(Verb)

// A line can hold several commands, separated by semicolons. One mistake rejects them all.
pub fn parse(line: Str) -> List<Command> fails Misread {
  lowered = line.lower_ascii()
  var commands = List<Command>()
  for sentence in lowered.split(';') {
    words = sentence.words().list()
    first = words.first() else continue
    verb = Verb.from_name(if first == "?" { "help" } else { first })
      else fail Misread.unknown_verb(first)
    commands.append(parse_sentence(verb, words[1..]))
  }

  commands
}

fn parse_sentence(verb: Verb, words: [Str]) -> List<Command> {
  match (verb, words) {
    (:pile, _) => [parse_layout(verb, :pile, words)]
    (:basket, _) => [parse_layout(verb, :basket, words)]
    (:awning, [_, ..]) => [:play(:morning(:raise(parse_stalls(words))))]
    (:furl, [_, ..]) => parse_stalls(words).map(at => Command.play(:morning(:furl(at))))
    (:clear, [_, ..]) => parse_stalls(words).map(at => Command.play(:morning(:clear(at))))
    (:restock, []) => [:play(:morning(:restock))]
    (:buy, [first, second]) => {
      (good, count) = parse_amount(first, second)
      [:play(:morning(:buy(good, count)))]
    }
    (:place, [helper, stall]) => [:play(:morning(:place(parse_helper(helper), parse_stall(stall))))]
    (:pray, []) => [:play(:morning(:pray))]
    (:sign, []) => [:play(:morning(:sign))]
    (:open, []) => [:play(:morning(:open))]
    (:fold, _) => parse_fold(words)
    (:undo, []) => [:play(:horn(:undo))]
    (:flag, []) => [:play(:horn(:flag))]
    (:wait, []) => [:play(:horn(:wait))]
    (:look, []) => [:look]
    (:map, []) => [:map]
    (:trace, [number]) => [:trace(parse_number(number.trim_prefix("#")) - 1)]
    (:books, []) => [:books]
    (:contracts, []) => [:contracts]
    (:timetable, []) => [:timetable]
    (:year, []) => [:year]
    (:help, _) => [:help]
    (:quit, []) => [:quit]
    else => fail Misread.bad_form(verb)
  }
}

// The count is optional.
fn parse_layout(verb: Verb, shape: Shape, words: [Str]) -> Command {
  match words {
    [stall, good] => :play(:morning(:lay(parse_stall(stall), shape, parse_good(good), none)))
    [stall, first, second] => {
      at = parse_stall(stall)
      (good, count) = parse_amount(first, second)
      :play(:morning(:lay(at, shape, good, count)))
    }
    else => fail Misread.bad_form(verb)
  }
}

// The count can be on either side of the goods. If one word is wrong, the other says which it is.
fn parse_amount(first: Str, second: Str) -> (Good, Size) {
  is_count_first = is_number(first) or find_good(second) is not none
  (good, count) = if is_count_first { (second, first) } else { (first, second) }
  (parse_good(good), parse_number(count))
}

// Takes stalls, and at most one helper and one part, in any order.
fn parse_fold(words: [Str]) -> List<Command> {
  var helpers = List<Helper>(), parts = List<Part>(), stalls = List<StallIndex>()
  for word in words {
    if Part.from_name(word.trim_suffix("s")) is some(part) {
      parts.push(part)
    } else if Helper.from_name(word) is some(helper) {
      helpers.push(helper)
    } else if is_number(word) {
      stalls.push(parse_stall(word))
    } else {
      fail Misread.bad_form(:fold)
    }
  }

  if stalls.is_empty() or helpers.size > 1 or parts.size > 1 { fail Misread.bad_form(:fold) }
  stalls.map(at => Command.play(:horn(:fold(helpers.first(), at, parts.first()))))
}

fn is_number(word: Str) -> Bool { word.bytes.all(byte => byte.is_digit()) }

fn parse_number(word: Str) -> Size {
  if word.to_int() is some(number) and number > 0 and Size.of(number) is some(size) { return size }
  fail Misread.bad_number(word)
}

fn parse_stall(word: Str) -> StallIndex {
  if word.to_int() is some(number) and 1 <= number <= stall_count { return number - 1 }
  fail Misread.unknown_stall(word)
}

fn parse_stalls(words: [Str]) -> List<StallIndex> {
  if words is ["all"] { return List.filled_by(stall_count, at => StallIndex(at)) }
  words.map(word => parse_stall(word))
}

fn parse_helper(word: Str) -> Helper {
  Helper.from_name(word) else fail Misread.unknown_helper(word)
}

fn parse_good(word: Str) -> Good { find_good(word) else fail Misread.unknown_good(word) }

// No two goods begin with the same letter, so any start of a name will do.
fn find_good(word: Str) -> Good? {
  spelling = word.replace("chilli", "chili")
  Good.all.first_where(good => good.many.starts_with(spelling) or spelling == "{good.one}s")
}
