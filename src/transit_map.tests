import ./player { Turn, play_year, play_year_as }
import ./playing { cash_of, flat_reply_to, open_and_wait, reply_to }
import ./screens { between, flattened, number_in }
import ./session { Session }

// The first day's freight takes a pile of durians.
fn after_a_spill() -> Game {
  var game = Game(1)
  _ = game.play(:morning(:lay(0, :pile, :durian, 12)))
  open_and_wait(edit game)
  game
}

test "the map follows the damage stop by stop" {
  var page = Page()
  spills = [
    Spill { day: 2, train: :freight, town: :napping, good: :egg, count: 1 },
    Spill { day: 5, train: :special, town: :junction, good: :squid, count: 1 },
    Spill { day: 5, train: :special, town: :temple, good: :mango, count: 4 },
  ]
  show_damage(edit page, spills, 5, :special, ["Oh dear."])
  expect page.text(false) == """
      ◆     Your market
      ┃       Oh dear.
      ○     Little Napping
      ●     Tamarind Junction  s
      ┃       #2 1 squid landed on a man who had changed trains by mistake, who
      ┃         carried on as if nothing had happened.
      ┣━━┓
      ┃  ●  Temple Steps  mmmm
      ┃  ┃    #3 4 mangoes caught the chief temple monkey in the middle of a
      ┃  ┃      yawn.
      ┃  ○  Upper Drizzle
      ┃  ○  Royal Spa
      ┃
      ○     Saltpan
      ○     Port Pardon
      ○     Grand Terminus
    """
}

test "only the track that the train ran on is lit" {
  lit = Town.all.filter(town => track_ink(:express, town) != :faint)
  expect lit == [:napping, :junction, :saltpan, :port, :terminus]
}

test "a hill train's track stays lit from the junction to the fork" {
  var page = Page()
  spill = Spill { day: 1, train: :hill_local, town: :junction, good: :egg, count: 1 }
  show_damage(edit page, [spill], 1, :hill_local, [])
  expect not page.text(true).cut_text("━").0.contains("\u{1b}[{Ink.faint.code}m")
}

// Reads a map in color, and says whether each piece of track is lit, by its row and column.
fn read_track(screen: Str) -> Map<(Int, Int), Bool> {
  var track = Map<(Int, Int), Bool>()
  for row, line in screen.lines() {
    var column = 0
    for run in "0m{line}".split('\u{1b}') {
      (code, some(text)) = run.cut('m') else panic("a color's code ends in m")
      for char in text.chars {
        if char is '◆' | '●' | '○' | '┃' | '┣' | '━' | '┓' {
          track[(row, column)] = code != "[{Ink.faint.code}"
        }

        column += 1
      }
    }
  }

  track
}

test "the lit track runs unbroken from the market to the train's last stop, and nowhere else" {
  var page = Page()
  train = each(Train.all)
  show_damage(edit page, train.scatter(:mango, each(0..=3), 1), 1, train, ["Oh dear."])
  track = read_track(page.text(true))

  // Walks back from the last stop, up the page where it can, and otherwise to the left.
  last_stop = train.stops().last() else panic("a train stops somewhere")
  var row = page.text(false).lines().find_where(line => line.contains(last_stop.title))
    else panic("every town is on the map")
  var column = if last_stop.branch == :hill { 5 } else { 2 }, route = Set<(Int, Int)>()
  while track.has((row, column)) {
    route.add((row, column))
    if track.has((row - 1, column)) { row -= 1 } else { column -= 1 }
  }

  expect route.has((0, 2))
  for place, is_lit in track { expect is_lit == route.has(place) }
}

test "every craze is on the map, under its town, and stays there when it's over" {
  var game = after_a_spill(), during = Page(), after = Page()
  show_crazes(edit during, game)
  expect game.crazes().size == 2
  expect during.text(false).contains("Little Napping  ★\n  ┃       #1 A craze for durians: ")
  expect during.text(false).contains("Tamarind Junction  ★★\n  ┃       #2 A craze for durians: ")

  // Without these sales, the rent would end the year before the crazes do.
  _ = game.play(:morning(:lay(0, :basket, :durian, 8)))
  for _ in 0..4 { open_and_wait(edit game) }
  expect game.day.number == 6
  show_crazes(edit after, game)
  expect game.crazes() == []
    and after.text(false).contains("Little Napping  ★\n  ┃       Got over #1")
}

test "the map says that nothing has been hit, until there's a spill to trace" {
  var session = Session(3)
  before = flat_reply_to(edit session, "map")
  expect before.contains("You haven't hit anything yet.") and not before.contains("To follow one")

  _ = reply_to(edit session, "awning 1 2 3; open; wait")
  after = flat_reply_to(edit session, "map")
  expect after.contains("To follow one: trace 3") and not after.contains("You haven't hit")
}

test "after an eviction, the map promises no more fans" {
  var game = after_a_spill(), page = Page()
  _ = game.play(:morning(:buy(:egg, game.market.purse.cash / game.day.cost(:egg))))
  open_and_wait(edit game)
  expect game.phase == :over(:evicted) and game.day.number == 2
  show_crazes(edit page, game)
  expect page.text(false).contains("#1 A craze for durians: it will outlive your market.")
}

test "a trace goes from the stall to the takings" {
  var game = after_a_spill(), page = Page()
  _ = game.play(:morning(:lay(0, :basket, :durian, 12)))
  open_and_wait(edit game)
  show_trace(edit page, game, 1)
  text = page.text(false)
  expect text.contains("On day 1, in early March, you left durians in the way of the")
  expect text.contains("#2 3 durians")
  expect text.contains("Fans who have ridden in: 2. You served 2, for ฿168.")
  expect text.ends_with("Still to come: 3, 2 and 2 fans on days 3 to 5.")
}

// Reads a printed map, and returns the notes under each town that has its stop filled in.
fn notes_by_town(screen: Str) -> Map<Town, Text> {
  var notes = Map<Town, Text>(), here: Town? = none
  for line in screen.lines() {
    if line.contains("●") {
      here = Town.all.first_where(town => line.contains("{town.title}  "))
    } else if line.contains("○") or not line.starts_with("  ") {
      here = none
    } else if here is some(town) and not line.contains("┣") {
      notes.get_or_insert(town, "").add(" {line}")
    }
  }

  Map.of(notes.entry_list(), entry => (entry.key, flattened(entry.value)))
}

// One numbered note on a map.
data Tag { town: Town, index: Int, text: Text }

fn tags_on(screen: Str) -> List<Tag> {
  var tags = List<Tag>()
  for town, notes in notes_by_town(screen) {
    for note in notes.cut_text("Got over").0.split('#').list()[1..] {
      (number, text) = note.cut(' ')
      tags.push(Tag { town, index: number_in(number) - 1, text: text else "" })
    }
  }

  tags.sorted_by(tag => tag.index)
}

// Expects the map to show where each of these spills landed, and nothing else.
fn check_landings(screen: Str, spills: [Spill], first: Int, count: Int) {
  tags = tags_on(screen)
  expect tags.map(tag => tag.index) == List.filled_by(count, offset => first + offset)
  for tag in tags {
    spill = spills[tag.index]
    expect tag.town == spill.town and tag.text.starts_with("{spill.good.counted(spill.count)} ")
  }
}

test "all year, each day's map shows that train's spills and no others" (seed: Int) {
  set_time_limit(120s)
  _ = play_year(seed, turn => if turn.ended_day() {
    (earlier, spills) = (turn.before.market.spills.size, turn.session.game.market.spills)
    check_landings(turn.reply, spills, earlier, spills.size - earlier)
  })
}

// Reads "3, 2 and 2 fans on days 3 to 5." or "1 fan a day on days 3 to 5." as fans by day.
fn read_outlook(text: Str) -> Map<Int, Int> {
  var promised = Map<Int, Int>()
  if text.starts_with("it will outlive") { return promised }
  (fans_part, some(days_part)) = text.cut_text(" on day") else panic("{text} names no days")
  counts = numbers_in(fans_part)
  days = numbers_in(days_part)
  for day in days[0]..=days[days.size - 1] {
    promised[day] = if counts.size == 1 { counts[0] } else { counts[day - days[0]] }
  }

  promised
}

fn numbers_in(text: Str) -> List<Int> {
  text.words().filter(word => word[0].is_digit()).map(word => number_in(word))
}

// Returns the fans that a printed map promises, by day and then by spill.
fn read_promises(screen: Str, spills: [Spill]) -> Map<Int, Map<Int, Int>> {
  var promises = Map<Int, Map<Int, Int>>()
  for tag in tags_on(screen) {
    outlook = tag.text.strip_prefix("A craze for {spills[tag.index].good.many}: ")
      else panic("{tag.text} names the wrong goods")
    for day, count in read_outlook(outlook) {
      promises.get_or_insert(day, Map())[tag.index] = count
    }
  }

  promises
}

// Every spill is on the map once, under its own town, and is a craze for four days. It promises
// fans for just those of the four that are still to be played.
fn check_line(screen: Str, game: Game) {
  spills = game.market.spills
  var found = List<Int>()
  for town, notes in notes_by_town(screen) {
    for word in notes.words().filter(word => word.starts_with("#")) {
      found.push(number_in(word) - 1)
      expect spills[number_in(word) - 1].town == town
    }
  }

  expect found.sorted() == List.filled_by(spills.size, index => index)
  days_done = game.day.number - if game.phase is :over(_) { 0 } else { 1 }
  expect tags_on(screen).map(tag => tag.index)
    == found.sorted().filter(index => days_done - spills[index].day < 4)

  promises = read_promises(screen, spills)
  for day in 1..=28 {
    is_to_come = game.phase is not :over(_) and days_done < day <= 24
    expect (promises.get(day)?.keys() else [])
      == found.sorted().filter(index => is_to_come and 1 <= day - spills[index].day <= 4)
  }
}

test "on whatever day the player is evicted, the map is still true" (seed: Int) {
  set_time_limit(120s)
  _ = play_year(seed, turn => if turn.ended_day() and turn.session.game.phase == :morning {
    var session = turn.session
    _ = reply_to(edit session, "buy {cash_of(session) / session.game.day.cost(:egg)} eggs")
    _ = reply_to(edit session, "clear all; open; wait")
    expect session.game.phase == :over(:evicted)
    check_line(reply_to(edit session, "map"), session.game)
  })
}

test "all year, the map has every spill, and the fans that it promises turn up" (seed: Int) {
  set_time_limit(120s)
  var promises = List<Map<Int, Map<Int, Int>>>()
  _ = play_year_as(
    seed,
    each(:plain, :signing),
    turn => if turn.ended_day() or turn.typed == "open" {
      game = turn.session.game
      screen = turn.screen("map")
      check_line(screen, game)
      if turn.ended_day() {
        today = turn.before.day.number
        came = Map.of(game.visits[turn.before.visits.size..], visit => {
          (Int(visit.craze.spill), Int(visit.craze.fans))
        })

        // The latest map has them all. Older ones only knew of older spills.
        expect promises.last()?.get(today) == came or came.is_empty()
        for promised in promises.filter_map(by_day => by_day.get(today)) {
          expect promised.all((index, count) => came.get(index) == count)
        }
      }

      promises.push(read_promises(screen, game.market.spills))
    },
  )
}

fn check_trace(turn: Turn, index: Size) {
  game = turn.session.game
  spill = game.market.spills[index]
  screen = turn.screen("trace {index + 1}")
  text = flattened(screen)
  expect text.contains("On day {spill.day}, in ")
  expect text.contains("you left {spill.good.many} in the way of the {spill.train.title}.")
  check_landings(screen, game.market.spills, index, 1)

  visits = game.visits.filter(visit => visit.craze.spill == index)
  served = visits.sum(visit => visit.served)
  totals: List<Int> = [visits.sum(visit => visit.craze.fans), served]
  expect between(text, "ridden in: ", ", for").map(told => numbers_in(told))
    == if visits.is_empty() { none } else { totals }
  expect between(text, "You served {served}, for ", ".").map(amount => number_in(amount))
    == if visits.is_empty() { none } else { served * 2 * spill.good.price }

  expect text.contains("That craze is over.") == (visits.size == 4)
  outlook = between(text, "Still to come: ", ".")
  expect (outlook is not none) == (visits.size < 4 and game.phase is not :over(_))
  if outlook is some(to_come) {
    expect flattened(turn.screen("map"))
      .contains("#{index + 1} A craze for {spill.good.many}: {to_come}.")
  }
}

test "all year, a trace gives its own spill's story" (seed: Int) {
  set_time_limit(120s)
  _ = play_year(seed, turn => if turn.ended_day() {
    game = turn.session.game

    // Each night takes every tenth spill, and the last takes them all.
    for index in 0..game.market.spills.size {
      if game.phase is :over(_) or index % 10 == game.day.number % 10 { check_trace(turn, index) }
    }
  })
}
