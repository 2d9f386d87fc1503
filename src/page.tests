expect Ink.red.paint("a b") == "\u{1b}[91ma\u{1b}[0m \u{1b}[91mb\u{1b}[0m"
expect without_ink(some_of(:mango, 2) + " from Mum") == "2 mangoes from Mum"
expect spill_tag(0) == "#1"
expect listed([]) == "" and listed(["a"]) == "a" and listed(["a", "b", "c"]) == "a, b and c"
expect listed(["a", "b", "c"], "or") == "a, b or c"

expect wrapped(Ink.red.paint("one two three"), 7).map(row => without_ink(row))
  == ["one two", "three"]

test "every row of a header is faint, and no other" {
  var page = Page()
  page.columns([["a"], ["b"], ["c"]], header_rows: 2)
  expect page.text(true) == "  {Ink.faint.paint("a")}\n  {Ink.faint.paint("b")}\n  c"
}

test "color doesn't move a column" {
  var page = Page()
  page.columns([["", "cost"], [name_of(:mango), baht(7)], [name_of(:egg), baht(1200)]])
  expect page.text(false) == "             cost\n  mangoes      ฿7\n  eggs     ฿1,200"
}
