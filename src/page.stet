// Lines of colored text on their way to the terminal.
import unicode/wrapping
import ./goods { Good }

pub const page_width = 78

// These are the terminal's sixteen standard colors, so they follow the player's theme.
pub table Ink | code: Str {
  bold        | "1"
  faint       | "90"
  alarm       | "1;31"
  red         | "91"
  green       | "32"
  lime        | "92"
  brown       | "33"
  yellow      | "93"
  blue        | "94"
  purple      | "35"
  pink        | "95"
  cyan        | "36"
  white       | "97"
}

// Each word is painted separately, so that a line can be wrapped between any two.
pub fn Ink.paint(self, text: Str) -> Text {
  text.split(' ')
    .map(word => if word.is_empty() { "" } else { "\u{1b}[{@code}m{word}\u{1b}[0m" })
    .join(" ")
}

pub fn without_ink(text: Str) -> Text {
  var plain = "", is_in_code = false
  for char in text.chars {
    if char == '\u{1b}' { is_in_code = true }
    if not is_in_code { plain.push_char(char) }
    if char == 'm' { is_in_code = false }
  }

  plain
}

// Every character that the game draws is one column wide.
pub fn width_of(text: Str) -> Int { without_ink(text).char_count() }

pub fn padded(text: Str, width: Size) -> Text { text + " ".repeat(max(width - width_of(text), 0)) }

pub fn centered(text: Str, width: Size) -> Text {
  padded(" ".repeat(max(width - width_of(text), 0) / 2) + text, width)
}

pub fn wrapped(text: Str, width: Int) -> List<Text> {
  wrapping.at_spaces(text, F64(width), word => F64(width_of(word)))
}

pub table ink_of(good: Good) -> Ink {
  :mango    => :yellow
  :durian   => :lime
  :squid    => :pink
  :egg      => :white
  :chili    => :red
  :garland  => :brown
  :umbrella => :blue
  :awning   => :cyan
}

// Draws goods as their first letter.
pub fn glyphs(good: Good, count: Size) -> Text {
  ink_of(good).paint(good.one.first_bytes(1).repeat(count))
}

pub fn some_of(good: Good, count: Int) -> Text { ink_of(good).paint(good.counted(count)) }
pub fn name_of(good: Good) -> Text { ink_of(good).paint(good.many) }
pub fn baht(amount: Int) -> Text { "฿{amount.with_commas()}" }

// The player knows a spill by its place in the market's list, counted from 1.
pub fn spill_tag(index: Size) -> Text { "#{index + 1}" }

// Returns, for example, "a, b and c".
pub fn listed(items: [Text], conjunction: Str = "and") -> Text {
  if items.size < 2 { return items.join("") }
  "{items[..items.size - 1].join(", ")} {conjunction} {items[items.size - 1]}"
}

pub type Page { lines: List<Text> = [] }

pub fn Page.new() -> Page { Page {} }

pub fn Page.line(edit self, text: Str) { @lines.push(text.trim_end()) }

pub fn Page.append(edit self, take more: Page) { @lines.append(more.lines) }

// Leaves one blank line, however often it's called.
pub fn Page.gap(edit self) {
  if @lines.last() is not some("") { @lines.push("") }
}

// Adds a paragraph. Its line breaks are only for the source code's sake.
pub fn Page.say(edit self, text: Str) {
  @lines.append(wrapped(text.replace("\n", " "), page_width))
}

pub fn Page.heading(edit self, title: Str, ink: Ink = :bold) {
  @gap()
  @line(ink.paint(title + " " + "─".repeat(max(page_width - width_of(title) - 1, 0))))
}

// The header is the top rows. The first column is aligned left, and the others right.
pub fn Page.columns(edit self, rows: [List<Text>], header_rows: Size = 1) {
  var widths = List<Int>()
  for row in rows {
    widths.grow_to(row.size, 0)
    for at, cell in row { widths[at] = max(widths[at], width_of(cell)) }
  }

  for index, row in rows {
    var text = ""
    for at, cell in row {
      space = " ".repeat(widths[at] - width_of(cell))
      text.add(if at == 0 { "  {cell}{space}" } else { "  {space}{cell}" })
    }

    @line(if index < header_rows { Ink.faint.paint(text) } else { text })
  }
}

pub fn Page.text(self, has_color: Bool) -> Text {
  text = @lines.join("\n")
  if has_color { text } else { without_ink(text) }
}
