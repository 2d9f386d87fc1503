// Shows where the game has got to, and what the player can do there.
import ./contracts_view
import ./game { Game }
import ./helpers { Helper }
import ./market_view
import ./page { Ink, Page, baht, listed }
import ./reports

pub fn show_scene(edit page: Page, game: Game) {
  match game.phase {
    :morning => market_view.show_morning(edit page, game)
    :horn(train, scramble) => {
      market_view.announce_horn(edit page, game, train, scramble)
      contracts_view.show_current(edit page, game)
      show_stalls(edit page, game)
    }
    :over(ending) => reports.show_ending(edit page, game, ending)
  }
}

// Shows the part of the scene that moves change. At the horn, that includes the forecast.
pub fn show_stalls(edit page: Page, game: Game) {
  if game.phase is :horn(_, scramble) {
    market_view.show_scramble(edit page, scramble)
    contracts_view.show_forecast(edit page, game)
  } else {
    market_view.show_stalls(edit page, game)
  }
}

pub fn show_prompt(edit page: Page, game: Game) {
  (status, hints) = match game.phase {
    :morning => (
      "Day {game.day.number}, {baht(game.market.purse.cash)}",
      "pile basket awning restock place pray open map books help",
    )
    :horn(_, scramble) => (
      Helper.all.map(helper => "{helper.title} {scramble.seconds_left(helper)}s").join(", "),
      horn_moves(game).hints[..],
    )
    :over(_) => ("Closed", "books contracts map trace quit")
  }

  page.gap()
  page.line("{Ink.bold.paint("[{status}]")} {Ink.faint.paint(hints)}")
}

// The moves to offer at the horn, worded for the prompt and for a sentence.
pub data HornMoves { hints: Text, choices: Text }

fn HornMoves.new(moves: [Text]) -> HornMoves {
  HornMoves { hints: "{moves.join(" ")} help", choices: listed(moves, "or") }
}

const with_flag = HornMoves(["fold", "undo", "flag", "wait"])
const without_flag = HornMoves(["fold", "undo", "wait"])

// The flag is offered only if it would work.
pub fn horn_moves(game: Game) -> read HornMoves {
  if game.flag_refusal() is none { with_flag } else { without_flag }
}
