// Runs a line from the player, a command at a time, and returns a page for the player.
import ./commands { Command, parse }
import ./contracts_view
import ./game { Game, Move, Outcome }
import ./guide
import ./narration { explain_misread, explain_refusal, show_outcome }
import ./page { Ink, Page, baht, spill_tag }
import ./purchases { Purchases }
import ./reports
import ./scenes { show_prompt, show_scene, show_stalls }
import ./transit_map

pub type Session { pub readonly game: Game, pub readonly has_quit: Bool = false }

// What has gone out of date since the player last saw it.
type Stale = nothing | stalls | stalls_and_forecast

table stale_after(outcome: Outcome) -> Stale {
  :arranged(_) or :prayed or :signed(_)                 => :stalls
  :opened(_) or :folded(_, _) or :undone or :flagged(_) => :stalls_and_forecast
  :day_ended(_)                                         => :nothing  // A new scene follows it.
}

// What's held back during a line, so that it's shown once however many moves change it.
data Pending { purchases: Purchases = Purchases {}, stale: Stale = :nothing }

// Shows what's due before a command. The rest can wait for the end of the line.
fn Pending.make_way(edit self, command: Command, edit page: Page, game: Game) {
  match command {
    // The horn's last word on a contract must be true, and the train ends the horn.
    :play(:horn(:wait)) if @stale == :stalls_and_forecast => {
      contracts_view.show_forecast(edit page, game)
    }
    :play(_) => {}  // It may buy more.
    else => @purchases.report(edit page)
  }
}

pub fn Session.new(seed: Int) -> Session { Session { game: Game(seed) } }

pub fn Session.welcome(self) -> Page {
  var page = Page()
  guide.show_welcome(edit page)
  page.gap()
  reports.show_seed(edit page, @game)
  show_scene(edit page, @game)
  show_prompt(edit page, @game)
  page
}

// Returns the last word, on a quit or when the input stops. A year that's over has given its seed.
pub fn Session.farewell(self) -> Page? {
  if @game.phase is :over(_) { return none }
  var page = Page()
  reports.show_seed(edit page, @game)
  page
}

// A refusal drops the rest of its line, so that a slip in "fold 9; wait" doesn't let the train in.
pub fn Session.respond(edit self, line: Str) -> Page {
  var page = Page(), pending = Pending {}
  commands = parse(line) catch misread {
    page.say(Ink.red.paint(explain_misread(misread)))
    List<Command>()
  }

  for index, command in commands {
    invariant pending.purchases.is_within(@game.market)  // So no line is too long to add up.

    pending.make_way(command, edit page, @game)
    @obey(command, edit page, edit pending) catch refusal {
      pending.purchases.report(edit page)
      page.say(Ink.red.paint(explain_refusal(refusal, @game)))
      if index + 1 < commands.size { page.say("The rest of that line was skipped.") }
      break
    }

    if @has_quit { return page }
  }

  pending.purchases.report(edit page)
  if pending.stale != :nothing { show_stalls(edit page, @game) }
  show_prompt(edit page, @game)
  page
}

fn Session.obey(edit self, command: Command, edit page: Page, edit pending: Pending) {
  proved require pending.purchases.is_within(@game.market)
  claim pending.purchases.is_within(@game.market)

  match command {
    :play(move) => {
      outcome = @play(move, edit page, edit pending.purchases)
      pending.stale = stale_after(outcome)
    }
    :look => {
      show_scene(edit page, @game)
      pending.stale = :nothing
    }
    :map => transit_map.show_crazes(edit page, @game)
    :trace(index) if index < @game.market.spills.size => {
      transit_map.show_trace(edit page, @game, index)
    }
    :trace(index) =>
      page.say("There's no spill {spill_tag(index)}. The map has all that there are.")
    :books => reports.show_books(edit page, @game)
    :contracts => contracts_view.show_all(edit page, @game)
    :timetable => guide.show_timetable(edit page, @game.seed, @game.day.number)
    :year => guide.show_year(edit page)
    :help => guide.show_help(edit page)
    :quit => {
      @has_quit = true
      page.say("You leave with {baht(@game.market.purse.cash)}. Mind the gap.")
      if @farewell() is some(farewell) { page.append(farewell) }
    }
  }
}

fn Session.play(edit self, move: Move, edit page: Page, edit purchases: Purchases) -> Outcome {
  proved require purchases.is_within(@game.market)
  claim purchases.is_within(@game.market)

  cash_before = @game.market.purse.cash
  outcome = @game.play(move)
  spent = cash_before - @game.market.purse.cash
  if outcome is :arranged(bought) {
    // Arranging refunds nothing, so `spent` isn't negative.
    prove @game.market.purse.stock >= old @game.market.purse.stock
    purchases.add(bought, spent, proof_only(@game.market))
  } else {
    purchases.report(edit page)
    show_outcome(edit page, @game, outcome, spent)
  }

  outcome
}
