// The map of the line, with notes beside its stops.
import ./calendar { date_of, days_in_year }
import ./contracts_view
import ./crazes { craze_days, fans }
import ./game { Game }
import ./indignities { fashion, landing }
import ./page { Ink, Page, baht, glyphs, listed, name_of, padded, page_width, spill_tag, wrapped }
import ./railway { Branch, Spill, Town, Train }

const track_width = 8

table line_ink(branch: Branch) -> Ink {
  :trunk => :brown
  :hill  => :green
  :coast => :blue
}

// What's written at a stop: `badge` beside its name, and `wants` and `lines` below. Only `lines`
// say that the town was hit.
data Note { badge: Text = "", wants: List<Text> = [], lines: List<Text> = [] }

// Draws the line. With a train, only the track that it ran on is in color.
fn draw_map(edit page: Page, train: Train?, origin: Note, note_at: fn(Town) -> Note) {
  draw_stop(
    edit page,
    Ink.brown.paint("◆"),
    Ink.brown.paint("┃"),
    Ink.bold.paint("Your market"),
    origin,
  )
  for town in Town.all {
    note = note_at(town)
    here = track_ink(train, town)
    onward = onward_ink(train, town)?.paint("┃") else " "
    coast_line = track_ink(train, :saltpan).paint("┃")
    beside = if town.branch == :hill { "{coast_line}  " } else { "" }
    is_hit = not note.lines.is_empty()
    if town == :temple {
      page.line("  {fork_ink(train).paint("┣")}{here.paint("━━┓")}")
    }

    if town == :saltpan { page.line("  {coast_line}") }
    name = if is_hit { Ink.bold.paint(town.title) } else { here.paint(town.title) }
    draw_stop(
      edit page,
      beside + here.paint(if is_hit { "●" } else { "○" }),
      beside + onward,
      name,
      note,
    )
  }
}

fn draw_stop(edit page: Page, marker: Str, onward: Str, name: Str, note: Note) {
  page.line("{padded("  {marker}", track_width)}{name}  {note.badge}")
  for text in note.wants + note.lines {
    for index, row in wrapped(text, page_width - track_width - 4) {
      page.line("{padded("  {onward}", track_width)}{if index == 0 { "  " } else { "    " }}{row}")
    }
  }
}

// Returns the color of the track that leaves a town, unless its line ends there.
table onward_ink(train: Train?, town: Town) -> Ink? {
  _ | :junction         => fork_ink(train)
  _ | :spa or :terminus => none
  _ | _                 => track_ink(train, Town.all[Int(town) + 1])
}

// Trains for both branches run on the track between the junction and the fork.
fn fork_ink(train: Train?) -> Ink {
  to_coast = track_ink(train, :saltpan)
  if to_coast == :faint { track_ink(train, :temple) } else { to_coast }
}

// Returns the color of the track that leads into a town.
fn track_ink(train: Train?, town: Town) -> Ink {
  running = train else return line_ink(town.branch)
  is_on_route = running.stops().any(stop => {
    Int(town) <= Int(stop) and (town.branch == :trunk or town.branch == stop.branch)
  })

  if is_on_route { line_ink(town.branch) } else { :faint }
}

fn bold_tag(index: Size) -> Text { Ink.bold.paint(spill_tag(index)) }

// Returns the places in the list of the spills that pass a test.
fn spills_where(spills: [Spill], wanted: fn(Spill) -> Bool) -> List<Size> {
  claim every index in result { index < spills.size }

  var found = List<Size>()
  for index, spill in spills {
    if wanted(spill) { found.push(index) }
  }

  found
}

fn damage_note(spills: [Spill], indexes: [Size]) -> Note {
  require every index in indexes { index < spills.size }

  Note {
    badge: indexes.map(index => glyphs(spills[index].good, min(spills[index].count, 7))).join(" "),
    lines: indexes.map(index => "{bold_tag(index)} {landing(spills[index], index)}"),
  }
}

// Follows one day's train, stop by stop.
pub fn show_damage(edit page: Page, spills: [Spill], day: Int, train: Train, at_market: [Text]) {
  draw_map(edit page, train, Note { lines: copy at_market }, town => {
    damage_note(spills, spills_where(spills, spill => spill.day == day and spill.town == town))
  })
}

pub fn show_crazes(edit page: Page, game: Game) {
  spills = game.market.spills
  today = game.next_train_day()
  page.heading("The line")
  draw_map(edit page, none, Note {}, town => {
    live = spills_where(spills, spill => spill.town == town and today <= spill.day + craze_days)
    faded = spills_where(spills, spill => spill.town == town and today > spill.day + craze_days)
    var lines = live.map(index => {
      "{bold_tag(index)} A craze for {name_of(spills[index].good)}: {outlook(game, index)}."
    })

    if not faded.is_empty() {
      lines.push(Ink.faint.paint("Got over {faded.map(index => spill_tag(index)).join(" ")}"))
    }

    wants = contracts_view.notes_for(game, town)
    Note { badge: Ink.faint.paint("★".repeat(town.size.ceil_div(2))), wants, lines }
  })

  page.gap()
  page.say(
    if spills.is_empty() {
      "You haven't hit anything yet. The more stars a town has, the bigger its crazes."
    } else {
      "The more stars a town has, the bigger its crazes. To follow one: trace {spills.size}"
    }
  )
}

fn last_train_day(game: Game) -> Int {
  if game.phase is :over(_) { game.day.number } else { days_in_year }
}

// Says how many fans are still to come, on the days that are left to play.
fn outlook(game: Game, index: Size) -> Text {
  require index < game.market.spills.size

  spills = game.market.spills
  first = max(game.next_train_day(), spills[index].day + 1)
  last = min(spills[index].day + craze_days, last_train_day(game))
  if first > last { return "it will outlive your market" }
  days = if first == last { "day {first}" } else { "days {first} to {last}" }
  counts = List.filled_by(last - first + 1, offset => fans(spills, index, first + offset))
  if counts.any(count => count != counts[0]) {
    return "{listed(counts.map(count => "{count}"))} fans on {days}"
  }

  "{counts[0].with_noun("fan", "fans")} {if first == last { "on" } else { "a day on" }} {days}"
}

pub fn show_trace(edit page: Page, game: Game, index: Size) {
  require index < game.market.spills.size

  spills = game.market.spills
  spill = spills[index]
  page.heading("Spill {spill_tag(index)}")
  origin = "On day {spill.day}, in {date_of(spill.day)}, you left {name_of(spill.good)} in the "
    + "way of the {spill.train.title}."
  draw_map(edit page, spill.train, Note { lines: [origin] }, town => {
    damage_note(spills, if town == spill.town { [index] } else { [] })
  })

  page.gap()
  for contract in game.signed {
    if contract.counted(spills).has(index) {
      page.say("It counted toward contract {contract.number}.")
    }
  }

  visits = game.visits.filter(visit => visit.craze.spill == index)
  page.say(fashion(spill))
  if not visits.is_empty() {
    page.say("""
      Fans who have ridden in: {visits.sum(visit => visit.craze.fans)}. You served
      {visits.sum(visit => visit.served)}, for {baht(visits.sum(visit => visit.takings()))}.
      """)
  }

  if game.next_train_day() > spill.day + craze_days {
    page.say("That craze is over.")
  } else if game.phase is not :over(_) {
    page.say("Still to come: {outlook(game, index)}.")
  }
}
