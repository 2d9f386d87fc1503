// Helpers for tests that read what the game prints.
import ./goods { Good }
import ./page { page_width, width_of }

pub fn check_width(screen: Str) {
  for line in screen.lines() { expect width_of(line) <= page_width }
}

// Joins a screen's words into one line, without the map's track.
pub fn flattened(screen: Str) -> Text { screen.words().filter(word => word != "┃").join(" ") }

// Returns the text between the first `start` and the next `end`.
pub fn between(text: Str, start: Str, end: Str) -> Text? {
  "{(try text.cut_text(start).1).cut_text(end).0}"
}

// Reads a number such as "12", "฿1,200" or "(9)".
pub fn number_in(word: Str) -> Int {
  word.replace("฿", "").replace(",", "").trim_chars(ascii_set("().#")).to_int()
    else panic("{word} isn't a number")
}

// Says whether a screen has these words, wherever the lines of either are broken.
pub fn says(screen: Str, words: Str) -> Bool { flattened(screen).contains(flattened(words)) }

// Counts the drawings of the stalls, by the end of the track that they stand on.
pub fn drawings_in(screen: Str) -> Int { screen.count("═\n") }

// Returns what follows a heading in a table's first column, just as it's printed.
pub fn row_in(screen: Str, heading: Str) -> Text {
  between(screen, "\n  {heading} ", "\n") else panic("there's no row for {heading}")
}

// Returns the figures in a row of the morning's table, from its cost on, a space apart.
pub fn figures_for(morning: Str, good: Good) -> Text {
  flattened(row_in(morning, good.many)).trim_prefix("cheap ")
}
