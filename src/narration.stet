// Puts into words why a move was refused, or a line misread.
import printf
import ./commands { Misread }
import ./game { Game, Refusal, fine }
import ./goods { Good }
import ./helpers { Helper }
import ./page { baht, listed }
import ./scenes { horn_moves }
import ./stalls { stall_count }

// Makes a word of the player's safe to print.
fn quoted(word: Str) -> Text { "\"{printf.replace_control_chars(word)}\"" }

pub fn explain_misread(misread: Misread) -> Text {
  match misread {
    :unknown_verb(word) => "Nobody here knows how to {quoted(word)}. Try help."
    :unknown_good(word) => {
      "Nobody deals in {quoted(word)}. There are {listed(Good.all.map(good => "{good.many}"))}."
    }
    :unknown_helper(word) => {
      "{quoted(word)} doesn't work here. {listed(Helper.all.map(helper => "{helper.title}"))} do."
    }
    :unknown_stall(word) => "There's no stall {quoted(word)}. They go from 1 to {stall_count}."
    :bad_number(word) => "{quoted(word)} isn't a number that you could count to."
    :bad_form(verb) => "Say it like \"{verb.usage}\", to {verb.purpose}."
  }
}

pub fn explain_refusal(refusal: Refusal, game: Game) -> Text {
  match refusal {
    :cant_afford => "You can't afford that, and nobody gives credit to a stall on a railway."
    :too_many(shape) => "A {shape.name} holds {shape.capacity} at most."
    :none_in_store(good) => "The store has no {good.many}. Add how many, and they'll be bought."
    :already_prayed => "The shrine heard you the first time."
    :prayer_is_useless(:express) => "Save your money. The express is due anyway."
    :prayer_is_useless(train) => "Not even the shrine can cancel the {train.title}."
    :no_offer => "There's no contract on offer today."
    :already_signed(contract) => "You've signed contract {contract.number} already. Once is plenty."
    :cant_fold(:not_standing(job)) => "There's no {job.part.name} standing at stall {job.at + 1}."
    :cant_fold(:no_time(helper, job)) => {
      "{helper.title} hasn't time for the {job.part.name} at stall {job.at + 1}."
    }
    :nothing_to_fold(at) => "Nothing at stall {at + 1} is in the train's way."
    :flag_is_used => "You've used this season's flag, and there's only one a season."
    :would_save_full_market => """
      The driver looks the other way. Braking would give you time for all five piles and all five
      awnings, and nobody saves a full market. You keep your flag, and there's no fine.
      """
    :cant_pay_fine => "You can't pay the {baht(fine)} fine, so the flag stays in your pocket."
    :not_until_horn => "There's no train yet. When the stalls are ready, open."
    :not_after_horn => "Not now, there's a train coming! You can {listed(horn_moves(game), "or")}."
    :year_is_over => "The market is closed for good. You can still see the books and the map."
  }
}
