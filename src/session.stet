// Turns a line from the player into a page for the player.
import ./commands { Command, parse }
import ./contracts_view
import ./game { Game, Outcome }
import ./goods { Good }
import ./guide
import ./indignities
import ./market_view { describe }
import ./narration { explain_misread, explain_refusal }
import ./page { Ink, Page, baht }
import ./reports { itemized }
import ./rules
import ./scenes { show_prompt, show_scene, show_stalls }
import ./trade { Tally, tallied }
import ./transit_map

pub type Session { pub readonly game: Game, pub readonly has_quit: Bool = false }

// What's left to show at the end of a line. Purchases are added up, and the stalls drawn once,
// however many of the line's commands change them.
data Pending { bought: Tally = Tally(), spent: Int = 0, needs_redraw: Bool = false }

// The line's purchases are among those in the books, which is what keeps their sums in range.
spec fn Pending.is_within(self, game: Game) -> Bool {
  rules.is_in_books(@bought, game.market) and 0 <= @spent <= game.market.purse.stock
}

fn Pending.show_purchases(edit self, edit page: Page) {
  claim @bought.is_empty() and @spent == 0

  if not @bought.is_empty() { page.say("You buy {itemized(@bought)} for {baht(@spent)}.") }
  @bought = Tally()
  @spent = 0
}

pub fn Session.new(seed: Int) -> Session { Session { game: Game(seed) } }

pub fn Session.welcome(self) -> Page {
  var page = Page()
  guide.show_welcome(edit page)
  page.gap()
  reports.show_seed(edit page, @game)
  show_scene(edit page, @game)
  show_prompt(edit page, @game)
  page
}

// Returns what to say if the input stops without a quit. A year that's over has given its seed.
pub fn Session.farewell(self) -> Page? {
  if @game.phase is :over(_) { return none }
  var page = Page()
  reports.show_seed(edit page, @game)
  page
}

// A refusal drops the rest of its line, so that a slip in "fold 9; wait" doesn't let the train in.
pub fn Session.respond(edit self, line: Str) -> Page {
  var page = Page(), pending = Pending {}
  commands = parse(line) catch misread {
    page.say(Ink.red.paint(explain_misread(misread)))
    List<Command>()
  }

  for index, command in commands {
    invariant pending.is_within(@game)  // This is why no line is too long to add up.

    @obey(command, edit page, edit pending) catch refusal {
      pending.show_purchases(edit page)
      page.say(Ink.red.paint(explain_refusal(refusal, @game)))
      if index + 1 < commands.size { page.say("The rest of that line was skipped.") }
      break
    }

    if @has_quit { return page }
  }

  pending.show_purchases(edit page)
  if pending.needs_redraw { show_stalls(edit page, @game) }
  show_prompt(edit page, @game)
  page
}

fn Session.obey(edit self, command: Command, edit page: Page, edit pending: Pending) {
  proved require pending.is_within(@game)
  claim pending.is_within(@game)

  if command is not :play(_) { pending.show_purchases(edit page) }
  match command {
    :play(move) => {
      // "fold 1; wait" never gets to its redraw, and the horn's last word mustn't be out of date.
      if move == :horn(:wait) and pending.needs_redraw {
        contracts_view.show_forecast(edit page, @game)
      }

      cash_before = @game.market.purse.cash
      outcome = @game.play(move)
      @narrate(outcome, cash_before - @game.market.purse.cash, edit page, edit pending)
      pending.needs_redraw = outcome is not :day_ended(_)
    }
    :look => {
      show_scene(edit page, @game)
      pending.needs_redraw = false
    }
    :map => transit_map.show_crazes(edit page, @game)
    :trace(number) if 1 <= number <= @game.market.spills.size => {
      transit_map.show_trace(edit page, @game, number - 1)
    }
    :trace(number) => page.say("There's no spill #{number}. The map has all that there are.")
    :books => reports.show_books(edit page, @game)
    :contracts => contracts_view.show_all(edit page, @game)
    :timetable => guide.show_timetable(edit page, @game.seed, @game.day.number)
    :year => guide.show_year(edit page)
    :help => guide.show_help(edit page)
    :quit => {
      @has_quit = true
      page.say("You leave with {baht(@game.market.purse.cash)}. Mind the gap.")
      if @game.phase is not :over(_) { reports.show_seed(edit page, @game) }
    }
  }
}

fn Session.narrate(self, outcome: Outcome, spent: Int, edit page: Page, edit pending: Pending) {
  proved require match outcome {
    :arranged(bought) => {
      0 <= pending.spent + spent <= @game.market.purse.stock and every good: Good {
        tallied(pending.bought, good) + tallied(bought, good) <= @game.market.account(good).bought
      }
    }
    :opened(_) => @game.phase is :horn(_, _)
    :day_ended(report) => report.before.spills.size <= @game.market.spills.size
    else => true
  }

  claim pending.is_within(@game)

  if outcome is not :arranged(_) { pending.show_purchases(edit page) }
  match outcome {
    :arranged(bought) => {
      for good, count in bought {
        invariant every kind: Good {
          added = if _rest.has(kind) { 0 } else { tallied(bought, kind) }
          tallied(pending.bought, kind) == tallied(old pending.bought, kind) + added
        }

        pending.bought.get_or_insert(good, 0) += count
      }

      pending.spent += spent
    }
    :prayed => page.say("""
      You leave {baht(spent)} at the shrine of the Spirit of the Points. The chance of the express
      is now {@game.day.express_chance(true)}%.
      """)
    :signed(contract) => page.say("""
      You sign contract {contract.number}, and hand {contract.town.title} a deposit of {baht(spent)}.
      """)
    :opened(sold) => {
      :horn(train, scramble) = @game.phase else panic("opening ends at the horn")
      reports.show_sales(edit page, "The morning's shoppers", sold)
      market_view.announce_horn(edit page, @game, train, scramble)
    }
    :folded(helper, job) => {
      page.say(
        "{helper.title} folds away {describe(job, @game.market.stalls)} at stall {job.at + 1}."
      )
    }
    :undone => page.say("Everyone goes back to where they were, muttering.")
    :flagged(count) => {
      page.say("""
        You wave the red flag, and the driver brakes. "{indignities.drivers_view(@game.day.season())}"
        """)
      page.say("The railway fines you {baht(spent)}, which leaves {baht(@game.market.purse.cash)}.")
      page.say("The count is now {Ink.alarm.paint("{count} seconds")}.")
    }
    :day_ended(report) => {
      reports.show_day(edit page, report, @game.market)
      show_scene(edit page, @game)
    }
  }
}
