// Shows the contracts. They go by a bare number, since a # marks a spill.
import ./contracts { Contract }
import ./game { Game }
import ./indignities { plea }
import ./page { Ink, Page, baht, listed, some_of }
import ./railway { Spill, Train }

// Shows the contracts that the player can still do something about.
pub fn show_current(edit page: Page, game: Game) {
  spills = game.market.spills
  for contract in game.running() {
    page.gap()
    page.say("""
      {title_of(contract)} is running: {progress_of(contract, spills)}, and wants the rest by day
      {contract.last_day()}. {loads_for(contract, contract.lacking(spills))}
      """)
  }

  if game.offer() is some(offer) {
    page.gap()
    page.say("""
      {title_of(offer)} is on offer: {terms_of(offer)}. To take it, {Ink.bold.paint("sign")} before
      you open. {loads_for(offer, offer.wanted())}
      """)
    page.say(plea(offer))
  }
}

fn title_of(contract: Contract) -> Text { Ink.bold.paint("Contract {contract.number}") }

fn terms_of(contract: Contract) -> Text {
  """
    {contract.town.title} wants {some_of(contract.good(), contract.wanted())} by day
    {contract.last_day()}, for {baht(contract.fee())} against a deposit of {baht(contract.deposit())}
    """
}

fn progress_of(contract: Contract, spills: [Spill]) -> Text {
  wanted = some_of(contract.good(), contract.wanted())
  "{contract.town.title} has {contract.landed(spills)} of {wanted}"
}

fn loads_for(contract: Contract, lacking: Size) -> Text {
  loads = Train.all.filter_map(train => {
    "the {train.title} must take {try train.must_take(contract.town, contract.good(), lacking)}"
  })

  "To fill it in one go, {loads.join(", or ")}."
}
