// A year at the market, as a value that moves change. Nothing here reads or prints.
part morning, evening

import ./calendar { Day, DayNumber, days_in_year, night_rng, season_of }
import ./contracts { Contract, Status, offered_on }
import ./crazes { Craze, crazes_on }
import ./goods { Good }
import ./helpers { Helper, Posts }
import ./horn { CantFold, Count, Scramble }
import ./market { CantAfford, Market }
import ./purse { fees_limit }
import ./railway { Train }
import ./rules
import ./stalls { Job, Part, Shape, Stall, StallIndex, stall_count }
import ./trade { Tally, Visit }

pub const offering = 60
pub const fine = 100

pub type Ending = year_done | evicted
pub type Phase = morning | horn(Train, Scramble) | over(Ending)

pub type Game {
  pub readonly seed: Int,
  pub readonly day: Day,
  pub readonly market: Market,
  pub readonly phase: Phase = :morning,
  pub readonly posts: Posts = [0, 2, 4],
  pub readonly has_prayed: Bool = false,
  // How the player last arranged each stall, which is what restocking goes back to.
  pub readonly plan: [Stall; stall_count] = [Stall {}; stall_count],
  // Every group of fans that has come so far.
  pub readonly visits: List<Visit> = [],
  // Every contract that the player has signed, oldest first.
  pub readonly signed: List<Contract> = [],
  // The days on which the player has waved a red flag, oldest first.
  pub readonly flagged: List<DayNumber> = [],
}
  // --- The money ---
  // The takings are the sold column at its usual prices, and as much again for what fans bought.
  claim @market.purse.takings == @market.sold_worth() + trade.usual_worth(@visits)
  // The stalls can only sell out twice a day, so the takings stay far from their limit.
  claim @market.purse.takings <= rules.sellouts(@day.number, @phase) * rules.richest_sellout

  // --- The morning ---
  // A restock never overfills a stall.
  claim every planned in @plan { planned.count <= planned.shape.capacity }

  // --- The horn and the flag ---
  // The helpers are folding the stalls that the train will really meet, from where they were
  // placed.
  claim if @phase is :horn(_, scramble) {
    scramble.stalls == @market.stalls and scramble.posts == @posts
  }
  // The horn is for the day's real train, and its count allows for how early that is, and for a
  // flag.
  claim if @phase is :horn(train, scramble) {
    braking = if @flagged.has(@day.number) { rules.stated_braking_seconds } else { 0 }
    train == @day.train(@has_prayed)
      and scramble.count == train.warning - @day.seconds_short + braking
  }
  // There's at most one flag a season, and each has cost one fine.
  claim rules.flagged_in_turn(@flagged, @day.number)
  claim @market.purse.fines == rules.stated_fine * @flagged.size
  claim if @phase == :morning { not @flagged.has(@day.number) }

  // --- The train and the fans ---
  // Today's train is still to come, so nothing counts toward a contract from before it was signed.
  claim @phase is :over(_) or every spill in @market.spills { spill.day < @day.number }
  // Every fan who has come goes back to a spill on the map.
  claim every visit in @visits { rules.comes_from(visit.craze, @market.spills) }

  // --- Contracts ---
  // No contract is signed twice, or before it's offered.
  claim rules.signed_in_turn(@signed, @day.number)
  // Each signed contract has cost one deposit. It has paid once if the spills on the map filled it
  // in time, and otherwise not at all.
  claim @market.purse.deposits == rules.deposits_on(@signed)
  claim @market.purse.deposits_returned == rules.deposits_earned(@signed, @market.spills)
  claim @market.purse.fees == rules.fees_earned(@signed, @market.spills)

pub type MorningMove =
  | buy(Good, Size)
  | lay(StallIndex, Shape, Good, Size?)  // With no count, it lays out what's in the store.
  | clear(StallIndex)
  | raise(List<StallIndex>)  // This is one move, so that it's paid for whole or not at all.
  | furl(StallIndex)
  | restock
  | place(Helper, StallIndex)
  | pray
  | sign
  | open

pub type HornMove = fold(Helper?, StallIndex, Part?) | undo | flag | wait
pub type Move = morning(MorningMove) | horn(HornMove)

pub type Refusal =
  | cant_afford
  | too_many(Shape)
  | none_in_store(Good)
  | already_prayed
  | prayer_is_useless(Train)
  | no_offer
  | already_signed(Contract)
  | cant_fold(CantFold)
  | nothing_to_fold(StallIndex)
  | flag_is_used
  | would_save_full_market
  | cant_pay_fine
  | not_until_horn
  | not_after_horn
  | year_is_over

// What happened between the train's arrival and the night. `before` is the market at the horn.
pub data DayReport {
  day: Day,
  train: Train,
  before: Market,
  contracts: List<Contract>,  // These were running at the horn.
  visits: List<Visit>,
  sold: Tally,
  spoiled: Tally,
}

pub type Outcome =
  | arranged(Tally)  // This holds what had to be bought.
  | prayed
  | signed(Contract)
  | opened(Tally)  // This holds what was sold before the horn.
  | folded(Helper, Job)
  | undone
  | flagged(Count)  // This holds the new count.
  | day_ended(DayReport)

pub fn Game.new(seed: Int) -> Game { Game { seed, day: Day(seed, 1), market: Market() } }

pub fn Game.crazes(self) -> List<Craze> { crazes_on(@market.spills, @day.number) }

// Returns the first day whose train hasn't come. Once the year is over, it never will.
pub fn Game.next_train_day(self) -> Int {
  if @phase is :over(_) { @day.number + 1 } else { @day.number }
}

pub fn Game.has_signed(self, contract: Contract) -> Bool {
  @signed.any(other => other.number == contract.number)
}

// Says how a contract stands, once it has been offered.
pub fn Game.status(self, contract: Contract) -> Status {
  // It's filled exactly when it has been paid for, and the year's end leaves nothing running.
  claim (result == :filled) == (@has_signed(contract) and rules.is_earned(contract, @market.spills))
  claim if @phase is :over(_) { result is :lapsed | :filled | :failed(_) }

  if not @has_signed(contract) {
    is_its_morning = @phase == :morning and @day.number == contract.first_day()
    return if is_its_morning { :on_offer } else { :lapsed }
  }

  if contract.is_filled(@market.spills) { return :filled }
  if @next_train_day() > contract.last_day() { return :failed(:out_of_time) }

  // Every contract's last day is within the year, so only an eviction cuts one short.
  if @phase is :over(_) { :failed(:evicted) } else { :running }
}

// Returns the contract that could be signed now.
pub fn Game.offer(self) -> Contract? {
  contract = try offered_on(@seed, @day.number)
  if @status(contract) == :on_offer { contract } else { none }
}

pub fn Game.offers_so_far(self) -> List<Contract> {
  List
    .filled_by(@day.number, index => DayNumber(index + 1))
    .filter_map(day => offered_on(@seed, day))
}

pub fn Game.running(self) -> List<Contract> {
  @signed.filter(contract => @status(contract) == :running)
}

// An unused flag may still be refused, which is for `flag_refusal` to say.
pub fn Game.is_flag_unused(self) -> Bool {
  not @flagged.any(day => season_of(day) == @day.season())
}

// Returns why a flag would be refused now, or none if it would work. It waves one in a copy of the
// game, so that the screens can't have a different rule.
pub fn Game.flag_refusal(self) -> Refusal? {
  claim (result is none) == rules.can_flag(self)

  var trial = copy self
  _ = trial.play(:horn(:flag)) catch refusal { return refusal }
  none
}

pub fn Game.play(edit self, move: Move) -> Outcome fails Refusal {
  // --- Every move ---
  // A move that's refused costs nothing.
  claim if fails { identical(self, old self) }

  // A move does to the books, the purse and the calendar just what the player is told.
  claim if succeeds { rules.accounts_for(old self, self, result) }

  // The screens rely on an outcome to say where the game has got to.
  claim if succeeds and result is :opened(_) { @phase is :horn(_, _) }
  claim if succeeds and result is :day_ended(report) {
    move == :horn(:wait) and report.before.spills.size <= @market.spills.size
  }

  // --- The morning ---
  // The stalls are laid out as the player asked, so a basket is never a pile.
  claim if succeeds and move is :morning(choice) { rules.laid_out(old self, self, choice) }

  // A helper's post changes only when they're placed.
  claim every helper: Helper {
    @posts[Int(helper)]
      == if succeeds and move is :morning(:place(placed, at)) and placed == helper {
        at
      } else {
        (old @posts)[Int(helper)]
      }
  }

  // Opening always sounds the horn, with the helpers where they were placed.
  claim if old @phase == :morning and move == :morning(:open) {
    succeeds and @phase is :horn(_, scramble) and scramble.is_fresh(@posts)
  }

  // --- The horn and the flag ---
  // Once the horn has sounded, the train is fixed, and it waits for the player. Only a flag changes
  // its count.
  claim if old @phase is :horn(train, scramble) and move != :horn(:wait) {
    braking = if succeeds and move == :horn(:flag) { rules.stated_braking_seconds } else { 0 }
    @phase is :horn(same_train, now)
      and same_train == train
      and now.count == scramble.count + braking
  }

  // An order is carried out exactly when a helper whom it allows has the time.
  claim if old @phase is :horn(_, before) and move is :horn(:fold(named, at, part)) {
    job = rules.job_meant(before, at, part)
    succeeds == rules.can_obey(before, named, job)
      and if succeeds {
        @phase is :horn(_, after) and rules.obeyed(before, after, named, job, result)
      }
  }

  // Undo always works, and gives back the whole count and no more.
  claim if old @phase is :horn(_, _) and move == :horn(:undo) {
    succeeds and result == :undone and @phase is :horn(_, scramble) and scramble.is_fresh(@posts)
  }

  // An order or an undo changes only the helpers' work.
  claim if old @phase is :horn(_, _) and move != :horn(:wait) and move != :horn(:flag) {
    identical(self, Game { ..old self, phase: @phase })
  }

  // A flag works exactly when it's the horn, this season's is unused, the fine can be paid, and a
  // full market still couldn't be saved. It changes nothing but the count and the cash.
  claim if move == :horn(:flag) {
    succeeds == rules.can_flag(old self) and if succeeds { rules.braked(old self, self, result) }
  }

  claim if move != :horn(:flag) { @flagged == old @flagged }

  // --- The train, the fans and the night ---
  // Waiting always ends the day, with the train that was announced and just what was folded.
  claim if old @phase is :horn(train, scramble) and move == :horn(:wait) {
    succeeds
      and result is :day_ended(report)
      and rules.day_ended(old self, self, train, scramble.folded, report)
  }

  // Nothing but the train spills anything, starts a craze or brings a fan.
  claim if move != :horn(:wait) {
    @market.spills == old @market.spills and @visits == old @visits
  }

  // --- Contracts ---
  // Signing works exactly when there's a new offer and the cash for it. Nothing else signs or
  // cancels.
  claim if move == :morning(:sign) {
    succeeds == rules.can_sign(old self) and if succeeds { result is :signed(_) }
  }

  claim if succeeds and result is :signed(_) { move == :morning(:sign) }

  // What the horn says would land for a contract is what lands.
  claim if old @phase is :horn(_, _) and move == :horn(:wait) {
    rules.landed_as_forecast(old self, @market.spills)
  }

  // A move can be refused halfway, as when the cash runs out at the third stall.
  var draft = self
  outcome = draft.apply(move) catch e {
    match e {
      Refusal(refusal) => fail refusal
      CantAfford(_) => fail Refusal.cant_afford
      CantFold(reason) => fail Refusal.cant_fold(reason)
    }
  }

  self = draft
  outcome
}

fn Game.apply(edit self, move: Move) -> Outcome {
  match (@phase, move) {
    (:morning, :morning(choice)) => @apply_in_morning(choice)
    (:morning, :horn(_)) => fail Refusal.not_until_horn
    (:horn(train, scramble), :horn(order)) => @apply_at_horn(train, scramble, order)
    (:horn(_, _), :morning(_)) => fail Refusal.not_after_horn
    (:over(_), _) => fail Refusal.year_is_over
  }
}

fn Game.apply_at_horn(edit self, train: Train, take scramble: Scramble, move: HornMove) -> Outcome {
  proved require @phase == :horn(train, scramble)

  match move {
    :fold(named, at, part) => {
      job = if part is some(chosen) {
        Job { at, part: chosen }
      } else {
        scramble.first_standing(at) else fail Refusal.nothing_to_fold(at)
      }

      helper = named else scramble.readiest(job)
      scramble.fold(helper, job)
      @phase = :horn(train, scramble)
      :folded(helper, job)
    }
    :undo => {
      scramble.undo()
      @phase = :horn(train, scramble)
      :undone
    }
    :flag => @wave_flag(train, scramble)
    :wait => :day_ended(@finish_day(train, scramble))
  }
}

fn Game.wave_flag(edit self, train: Train, take scramble: Scramble) -> Outcome {
  proved require @phase == :horn(train, scramble)

  if not @is_flag_unused() { fail Refusal.flag_is_used }
  if not scramble.brake() { fail Refusal.would_save_full_market }
  @market.pay(:fine, fine) catch _ { fail Refusal.cant_pay_fine }
  @flagged.push(@day.number)
  @phase = :horn(train, scramble)
  :flagged(scramble.count)
}
