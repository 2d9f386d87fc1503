// Shows the contracts. They go by a bare number, since a # marks a spill.
import ./contracts { Contract }
import ./game { Game }
import ./indignities { plea }
import ./page { Ink, Page, baht, listed, some_of }
import ./railway { Train }

// Shows the contracts that the player can still do something about.
pub fn show_current(edit page: Page, game: Game) {
  if game.offer() is some(offer) {
    page.gap()
    page.say("""
      {title_of(offer)} is on offer: {terms_of(offer)}. To take it, {Ink.bold.paint("sign")} before
      you open. {loads_for(offer, offer.wanted())}
      """)
    page.say(plea(offer))
  }
}

fn title_of(contract: Contract) -> Text { Ink.bold.paint("Contract {contract.number}") }

fn terms_of(contract: Contract) -> Text {
  """
    {contract.town.title} wants {some_of(contract.good(), contract.wanted())} by day
    {contract.last_day()}, for {baht(contract.fee())} against a deposit of {baht(contract.deposit())}
    """
}

fn loads_for(contract: Contract, lacking: Size) -> Text {
  loads = Train.all.filter_map(train => {
    "the {train.title} must take {try train.must_take(contract.town, contract.good(), lacking)}"
  })

  "To fill it in one go, {loads.join(", or ")}."
}
