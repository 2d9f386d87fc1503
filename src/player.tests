// A player for other tests to watch. It types whole years at random, but sensibly enough that most
// of them last to the end, which generated moves almost never do.
import random
import ./crazes { fans_of }
import ./game { Game }
import ./goods { Good }
import ./helpers { Helper }
import ./playing { reply_to }
import ./session { Session }

// One command and its reply. `before` is the game that it was typed into.
pub data Turn { before: Game, typed: Text, reply: Text, session: Session }

// Returns what the player would see by typing this next.
pub fn Turn.screen(self, command: Str) -> Text {
  var session = @session
  reply_to(edit session, command)
}

pub fn Turn.ended_day(self) -> Bool { @before.phase is :horn(_, _) and @typed == "wait" }

pub table Habit | does_sign: Bool | does_flag: Bool {
  plain         | false           | false
  signing       | true            | false
  flagging      | true            | true
}

// Returns the game as the year ends. This player never signs a contract or waves the flag.
pub fn play_year(seed: Int, watch: fn(Turn)) -> Game { play_year_as(seed, :plain, watch) }

pub fn play_year_as(seed: Int, habit: Habit, watch: fn(Turn)) -> Game {
  var session = Session(seed), rng = random.new(seed)
  while session.game.phase == :morning {
    var lines = plan_morning(session.game, edit rng)
    if habit.does_sign { lines.append(plan_contracts(session.game, edit rng)) }
    lines.push("open")
    var orders = plan_horn(edit rng)
    if habit.does_flag and rng.below(3) == 0 { orders.insert(rng.below(orders.size), "flag") }
    for typed in lines + orders {
      before = session.game
      reply = reply_to(edit session, typed)
      watch(Turn { before, typed, reply, session })
    }
  }

  session.game
}

fn pick<T: Copy>(edit rng: random.Rng, choices: [T]) -> T { choices[rng.below(choices.size)] }

fn plan_morning(game: Game, edit rng: random.Rng) -> List<Text> {
  staples: List<(Good, Int)> = [(:mango, 24), (:egg, 26), (:chili, 20), (:squid, 12), (:durian, 4)]
  can_gamble = game.market.purse.cash > 1500
  var lines = List<Text>()
  for at, (staple, usual) in staples {
    is_whim = can_gamble and rng.below(4) == 0
    good = if is_whim { pick(edit rng, Good.all) } else { staple }
    count = if is_whim { rng.between(1, 36) } else { usual + fans_of(game.crazes(), good) }
    shape = if count > 12 or (is_whim and rng.below(2) == 0) { "pile" } else { "basket" }
    lines.push("{shape} {at + 1} {good.one} {min(count, 36)}")
  }

  for _ in 0..rng.below(if can_gamble { 8 } else { 2 }) {
    stall = rng.between(1, 5)
    lines.push(match rng.below(10) {
      0 => "buy {pick(edit rng, [1, 9, 30, 9999])} {pick(edit rng, Good.all).one}"
      1 => pick(edit rng, ["pray", "restock", "awning all"])
      2 => pick(edit rng, ["clear {stall}", "furl {stall}", "wait"])
      3 | 4 => "awning {stall}"
      else => "place {pick(edit rng, Helper.all).name} {stall}"
    })
  }

  lines
}

// Aims roughly, and sometimes at an offer that it didn't sign. The last stall is seldom folded.
fn plan_contracts(game: Game, edit rng: random.Rng) -> List<Text> {
  var lines = List<Text>(), targets = game.running()
  if game.offer() is some(offer) { targets.push(offer) }
  if rng.below(4) > 0 { lines.push("sign") }
  for contract in targets {
    if game.day.timetabled.stops().has(contract.town) or rng.below(6) == 0 {
      lines.push("pile 5 {contract.good().one} {rng.between(12, 36)}")
    }
  }

  lines
}

fn plan_horn(edit rng: random.Rng) -> List<Text> {
  var lines = List<Text>()
  for _ in 0..rng.below(8) {
    helper = pick(edit rng, ["", "noi", "lek", "chai"])
    lines.push("fold {helper} {rng.between(1, 5)} {pick(edit rng, ["", "pile", "awning"])}")
  }

  if rng.below(3) > 0 { lines.push("undo") }
  lines + ["fold 1", "fold 2", "fold 3", "fold 4", "wait"]
}

test "the player sees years out, and gets evicted too" {
  endings = List.filled_by(12, seed => play_year(seed, _ => {}).phase)
  expect endings.count(phase => phase == :over(:year_done)) >= 6
  expect endings.has(:over(:evicted))
}

test "the player waves flags in every season, and has them refused too" {
  var waved = Set<Int>(), refused = 0
  for seed in 0..12 {
    _ = play_year_as(seed, :flagging, turn => if turn.typed == "flag" {
      if turn.session.game == turn.before {
        refused += 1
      } else {
        waved.add(Int(turn.before.day.season()))
      }
    })
  }

  expect waved.size == 3 and refused > 0
}

// These figures were taken before there were contracts or flags.
test "a player who never signs has the same years as ever" {
  years = List.filled_by(12, seed => play_year(seed, _ => {}))
  expect years.map(game => game.market.purse.cash)
    == [131, 880, 879, 2491, 1186, 13, 78, 368, 181, 1830, 1345, 535]
  expect years.map(game => game.market.spills.size)
    == [22, 72, 35, 54, 60, 36, 25, 35, 22, 66, 85, 62]
}

// A change to what the screens say mustn't change these.
test "a player who signs and waves flags has the same years as ever" {
  years = List.filled_by(12, seed => play_year_as(seed, :flagging, _ => {}))
  expect years.map(game => game.market.purse.cash)
    == [797, 4437, 1608, 8305, 4441, 192, 292, 222, 93, 1278, 95, 1021]
  expect years.map(game => game.market.spills.size)
    == [49, 116, 32, 93, 96, 56, 39, 31, 95, 117, 6, 84]
}
