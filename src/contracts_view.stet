// Shows the contracts. They go by a bare number, since a # marks a spill.
import ./contracts { Contract, Status }
import ./game { DayReport, Game }
import ./indignities { plea }
import ./page { Ink, Page, baht, listed, some_of, spill_tag }
import ./railway { Haul, Spill, Town, Train }

// Shows the contracts that the player can still do something about.
pub fn show_current(edit page: Page, game: Game) {
  spills = game.market.spills
  for contract in game.running() {
    page.gap()
    page.say("""
      {title_of(contract)} is running: {progress_of(contract, spills)}, and wants the rest by day
      {contract.last_day()}. {loads_for(contract, contract.lacking(spills))}
      """)
    warn_of_no_train(edit page, game, contract)
  }

  if game.offer() is some(offer) {
    page.gap()
    page.say("""
      {title_of(offer)} is on offer: {offer.town.title} wants {terms_of(offer)}. To take it,
      {Ink.bold.paint("sign")} before you open. {loads_for(offer, offer.wanted())}
      """)
    warn_of_no_train(edit page, game, offer)
    page.say(plea(offer))
  }
}

// This is only for the morning, since at the horn the express may already be here.
fn warn_of_no_train(edit page: Page, game: Game, contract: Contract) {
  if game.phase != :morning or contract.has_train_due(game.seed, game.day.number) { return }
  page.say("""
    {Ink.alarm.paint("Warning:")} no timetabled train calls at {contract.town.title} by day
    {contract.last_day()}. Only an unscheduled express could fill it, and none may come, even with
    offerings.
    """)
}

// Returns what the map says of a town's contracts.
pub fn notes_for(game: Game, town: Town) -> List<Text> {
  var notes = game.running().filter(contract => contract.town == town).map(contract => {
    progress = progress_of(contract, game.market.spills)
    "{title_of(contract)} is running until day {contract.last_day()}: {progress}."
  })

  if game.offer() is some(offer) and offer.town == town {
    notes.push("{title_of(offer)} is on offer: {terms_of(offer)}.")
  }

  notes
}

pub fn show_all(edit page: Page, game: Game) {
  spills = game.market.spills
  page.heading("The contracts")
  for contract in game.offers_so_far() {
    page.line("{title_of(contract)}, from {contract.town.title}: {painted(game.status(contract))}")
    page.line("  {terms_of(contract)}")
    counted = contract.counted(spills)
    if game.has_signed(contract) and not counted.is_empty() {
      page.line("  {counted.sum(index => spills[index].count)} landed, by {tags(counted)}")
    }
  }
}

table painted(status: Status) -> Text {
  :on_offer  => Ink.yellow.paint("on offer")
  :lapsed    => Ink.faint.paint("lapsed")
  :running   => Ink.yellow.paint("running")
  :filled    => Ink.green.paint("filled")
  :failed(_) => Ink.red.paint("failed")
}

// At the horn, says what the train would do for each contract if nothing more were folded.
pub fn show_forecast(edit page: Page, game: Game) {
  :horn(train, scramble) = game.phase else return
  for index, contract in game.running() {
    if index == 0 { page.gap() }
    page.say("""
      If you wait now, {some_of(contract.good(), contract.forecast(train, scramble))} will land for
      contract {contract.number}, which lacks {contract.lacking(game.market.spills)}.
      """)
  }
}

// Says what the day's train did for each contract. `game` is the game after that day.
pub fn show_deliveries(edit page: Page, report: DayReport, game: Game) {
  spills = game.market.spills
  for contract in report.contracts {
    fresh = contract.counted(spills).filter(index => index >= report.before.spills.size)
    counted = if fresh.is_empty() {
      "Nothing lands for contract {contract.number}"
    } else {
      "Spill {tags(fresh)} counts toward contract {contract.number}"
    }

    page.gap()
    page.say("{counted}: {progress_of(contract, spills)}.")
    match game.status(contract) {
      :filled => page.say("""
        {title_of(contract)} is filled! You get a fee of {baht(contract.fee())}, and your deposit of
        {baht(contract.deposit())} back.
        """)
      :failed(:out_of_time) => show_failure(edit page, contract, "is out of time")
      else => {}  // The train left it running.
    }
  }
}

// An eviction fails the contracts that the day's train had left running.
pub fn show_forfeits(edit page: Page, game: Game) {
  for contract in game.signed {
    if game.status(contract) == :failed(:evicted) {
      show_failure(edit page, contract, "goes down with your market")
    }
  }
}

fn show_failure(edit page: Page, contract: Contract, cause: Str) {
  page.say("""
    {title_of(contract)} {cause}, and has failed. You lose your deposit of {baht(contract.deposit())}.
    """)
}

fn tags(indexes: [Size]) -> Text { listed(indexes.map(index => spill_tag(index))) }

fn title_of(contract: Contract) -> Text { Ink.bold.paint("Contract {contract.number}") }

fn terms_of(contract: Contract) -> Text {
  "{some_of(contract.good(), contract.wanted())} by day {contract.last_day()}, "
    + "for {baht(contract.fee())} against a deposit of {baht(contract.deposit())}"
}

fn progress_of(contract: Contract, spills: [Spill]) -> Text {
  wanted = some_of(contract.good(), contract.wanted())
  "{contract.town.title} has {contract.landed(spills)} of {wanted}"
}

fn loads_for(contract: Contract, lacking: Haul) -> Text {
  loads = Train.all.filter_map(train => {
    "the {train.title} must take {try train.must_take(contract.town, contract.good(), lacking)}"
  })

  "To fill it in one go, {loads.join(", or ")}."
}
