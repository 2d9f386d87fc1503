// Puts into words what a move did, or why it was refused or misread.
import printf
import ./commands { Misread }
import ./game { Game, Outcome, Refusal, fine }
import ./goods { Good }
import ./helpers { Helper }
import ./indignities
import ./market_view { describe }
import ./page { Ink, Page, baht, listed }
import ./reports
import ./scenes { horn_moves, show_scene }
import ./stalls { stall_count }

// `game` is the game after the move, and `spent` is the cash that the move took.
pub fn show_outcome(edit page: Page, game: Game, outcome: Outcome, spent: Int) {
  proved require if outcome is :opened(_) { game.phase is :horn(_, _) }
  proved require if outcome is :day_ended(report) {
    report.before.spills.size <= game.market.spills.size
  }

  match outcome {
    :arranged(_) => {}  // A line's purchases are reported together, by purchases.stet.
    :prayed => page.say("""
      You leave {baht(spent)} at the shrine of the Spirit of the Points. The chance of the express
      is now {game.day.express_chance(true)}%.
      """)
    :signed(contract) => page.say("""
      You sign contract {contract.number}, and hand {contract.town.title} a deposit of {baht(spent)}.
      """)
    :opened(sold) => {
      :horn(train, scramble) = game.phase else panic("opening ends at the horn")
      reports.show_sales(edit page, "The morning's shoppers", sold)
      market_view.announce_horn(edit page, game, train, scramble)
    }
    :folded(helper, job) => {
      page.say(
        "{helper.title} folds away {describe(job, game.market.stalls)} at stall {job.at + 1}."
      )
    }
    :undone => page.say("Everyone goes back to where they were, muttering.")
    :flagged(count) => {
      page.say("""
        You wave the red flag, and the driver brakes. "{indignities.drivers_view(game.day.season())}"
        """)
      page.say("The railway fines you {baht(spent)}, which leaves {baht(game.market.purse.cash)}.")
      page.say("The count is now {Ink.alarm.paint("{count} seconds")}.")
    }
    :day_ended(report) => {
      reports.show_day(edit page, report, game)
      show_scene(edit page, game)
    }
  }
}

// Makes a word of the player's safe to print.
fn quoted(word: Str) -> Text { "\"{printf.replace_control_chars(word)}\"" }

pub fn explain_misread(misread: Misread) -> Text {
  match misread {
    :unknown_verb(word) => "Nobody here knows how to {quoted(word)}. Try help."
    :unknown_good(word) => {
      "Nobody deals in {quoted(word)}. There are {listed(Good.all.map(good => "{good.many}"))}."
    }
    :unknown_helper(word) => {
      "{quoted(word)} doesn't work here. {listed(Helper.all.map(helper => "{helper.title}"))} do."
    }
    :unknown_stall(word) => "There's no stall {quoted(word)}. They go from 1 to {stall_count}."
    :bad_number(word) => "{quoted(word)} isn't a number that you could count to."
    :bad_form(verb) => "Say it like \"{verb.usage}\", to {verb.purpose}."
  }
}

pub fn explain_refusal(refusal: Refusal, game: Game) -> Text {
  match refusal {
    :cant_afford => "You can't afford that, and nobody gives credit to a stall on a railway."
    :too_many(shape) => "A {shape.name} holds {shape.capacity} at most."
    :none_in_store(good) => "The store has no {good.many}. Add how many, and they'll be bought."
    :already_prayed => "The shrine heard you the first time."
    :prayer_is_useless(:express) => "Save your money. The express is due anyway."
    :prayer_is_useless(train) => "Not even the shrine can cancel the {train.title}."
    :no_offer => "There's no contract on offer today."
    :already_signed(contract) => "You've signed contract {contract.number} already. Once is plenty."
    :cant_fold(:not_standing(job)) => "There's no {job.part.name} standing at stall {job.at + 1}."
    :cant_fold(:no_time(helper, job)) => {
      "{helper.title} hasn't time for the {job.part.name} at stall {job.at + 1}."
    }
    :nothing_to_fold(at) => "Nothing at stall {at + 1} is in the train's way."
    :flag_is_used => "You've used this season's flag, and there's only one a season."
    :would_save_full_market => """
      The driver looks the other way. Braking would give you time for all five piles and all five
      awnings, and nobody saves a full market. You keep your flag, and there's no fine.
      """
    :cant_pay_fine => "You can't pay the {baht(fine)} fine, so the flag stays in your pocket."
    :not_until_horn => "There's no train yet. When the stalls are ready, open."
    :not_after_horn => "Not now, there's a train coming! You can {horn_moves(game).choices}."
    :year_is_over => "The market is closed for good. You can still see the books and the map."
  }
}
