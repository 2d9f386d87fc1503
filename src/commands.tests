import ./game { HornMove, MorningMove }

fn morning(moves: [MorningMove]) -> List<Command> {
  moves.map(move => Command.play(:morning(move)))
}

fn horn(moves: [HornMove]) -> List<Command> { moves.map(move => Command.play(:horn(move))) }

expect parse(each("", "  ", ";;")) == []

expect parse(each("pile 1 mango 24", " PILE 1  24 Mangoes", "pile 1 m 24"))
  == morning([:lay(0, :pile, :mango, 24)])

expect parse("basket 5 chillies") == morning([:lay(4, :basket, :chili, none)])
expect parse(each("buy 3 squid", "buy squids 3")) == morning([:buy(:squid, 3)])

expect parse("awning 2 4; place lek 1; open") == morning([:raise([1, 3]), :place(:lek, 0), :open])

expect parse("furl all") == parse("furl 1 2 3 4 5")
expect parse("fold 1 3; wait") == horn([:fold(none, 0, none), :fold(none, 2, none), :wait])
expect parse(each("fold lek 3 awning", "fold awnings 3 lek")) == horn([:fold(:lek, 2, :awning)])
expect parse(each("trace 7", "trace #7")) == [:trace(6)]

expect parse("open; dance") fails :unknown_verb("dance")
expect parse("buy 3 pianos") fails :unknown_good("pianos")
expect parse("place bob 1") fails :unknown_helper("bob")
expect parse("clear {each("0", "6", "-9223372036854775808", "x")}") fails :unknown_stall(_)
expect parse("buy {each("0", "-1", "1.5", "99999999999999999999")} eggs") fails :bad_number(_)
expect parse(each("buy eggs 1,000", "pile 1 1,000 eggs")) fails :bad_number("1,000")
expect parse(each("fold", "fold lek", "fold lek noi 1", "fold all")) fails :bad_form(:fold)
expect parse("open sesame") fails :bad_form(:open)

test "every example in the help is understood" { expect parse(each(Verb.all).usage) succeeds }

test "all goods can be named by their first letter, or in full" {
  good = each(Good.all)
  expect parse("buy 1 {each(good.one.first_bytes(1), good.one, good.many)}")
    == morning([:buy(good, 1)])
}

// Swaps the last two words, or doesn't.
fn in_either_order(start: Str, count: Str, goods: Str) -> Text {
  each("{start} {count} {goods}", "{start} {goods} {count}")
}

test "on either side of the goods, a count is read as a count" (number: Int, good: Good) {
  start = each("buy", "pile 1", "basket 5")
  sign = if number < 0 { "" } else { "+" }
  count = each("{number}", "{sign}{number}", "{number}.5", "{number},000", "#{number}", "ten")
  line = in_either_order(start, count, good.many)
  if count.to_int() is some(wanted) and 1 <= wanted <= 1 << 56 {
    expect parse(line) == parse("{start} {wanted} {good.many}")
  } else {
    expect parse(line) fails :bad_number(_)
  }
}

test "on either side of a count, other words are read as goods" (count: u16) {
  start = each("buy", "pile 1", "basket 5")
  expect parse(in_either_order(start, "{count}", "pianos")) fails :unknown_good("pianos")
}

test "any words are understood or refused" (verb: Verb, words: List<Text>) {
  _ = parse("{verb.name} {words.join(" ")}") catch _ {}
}
