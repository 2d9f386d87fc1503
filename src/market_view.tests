import ./game { MorningMove }
import ./page { padded }
import ./player { Turn, play_year, play_year_as }
import ./playing { flat_reply_to, plain_days }
import ./railway { Town }
import ./screens { between, figures_for, flattened, number_in, row_in }
import ./session { Session }
import ./stalls { Part }

fn dressed_game() -> Game {
  var game = Game(1)
  moves: List<MorningMove> = [
    :lay(0, :pile, :mango, 36),
    :lay(1, :basket, :egg, 12),
    :lay(3, :pile, :squid, 8),
    :raise([0]),
    :raise([1]),
  ]
  for move in moves { _ = game.play(:morning(move)) }
  game
}

test "piles stand tall, baskets lie flat, and awnings cover both" {
  var page = Page()
  show_stalls(edit page, dressed_game())
  expect page.text(false) == """

      ╭┬┬┬┬┬┬┬┬┬┬┬╮  ╭┬┬┬┬┬┬┬┬┬┬┬╮
      │   mmmmm   │  │           │
      │  mmmmmmm  │  │           │
      │ mmmmmmmmm │  │           │                     sssss
      │ ┌───────┐ │  │╰eeeeeeeee╯│                   ┌───────┐
     ═╪══╪══╪══╪══╪══╪══╪══╪══╪══╪══╪══╪══╪══╪══╪══╪══╪══╪══╪══╪══╪══╪══╪══╪══╪═
         1 pile        2 basket        3 empty        4 pile         5 empty
       36 mangoes       12 eggs                       8 squid
      ~32 shoppers   ~13 shoppers                   ~8 shoppers
           Noi                           Lek                          Chai
    """
}

test "a lone shopper is one shopper" {
  var page = Page(), game = Game(1)
  _ = game.play(:morning(:lay(1, :basket, :durian, 3)))
  show_stalls(edit page, game)
  expect page.text(false).contains("~1 shopper\n")
}

test "the morning gives the weather, the train and the prices" {
  var page = Page()
  show_morning(edit page, Game(1))
  text = page.text(false)
  expect text.contains("Hot. A stall with no awning will lose 30% of its shoppers.")
  expect text.contains("The cement freight is due, for Little Napping and Tamarind Junction.")
  expect text.contains("  squid      cheap ฿11    ฿27         -           39%          49%")
}

test "the horn gives an early train's real count, and brackets what there's no time for" {
  var page = Page(), game = dressed_game()
  _ = game.play(:morning(:open))
  _ = game.play(:horn(:fold(:noi, 0, :awning)))
  :horn(train, scramble) = game.phase else panic("the horn has sounded")
  announce_horn(edit page, game, train, scramble)
  show_scramble(edit page, scramble)
  text = page.text(false)
  expect text.contains("HOOOOOOORN! 14 seconds") and text.contains("45 minutes early")
  expect text.ends_with("""
      seconds to fold, with the walk   Noi   Lek  Chai
      1  29 mangoes                   (13)  (17)  (18)
      2  the awning                   (10)    7    14
      4  6 squid                      (16)    8     8
      seconds left                      7    14    14
    """)
}

test "the horn says when the express has replaced the train that was due" {
  var replaced = Session(3), usual = Session(3)
  _ = plain_days(edit replaced, 17)
  horn = flat_reply_to(edit replaced, "open")
  expect horn.contains("HOOOOOOORN! 8 seconds")
    and horn.contains(
      "That's not the coast local. It's the express, 60 minutes early, for Port Pardon and Grand "
        + "Terminus."
    )
  expect not flat_reply_to(edit usual, "open").contains("That's not")
}

// A plain model of the horn. It gets the count from the screen, and keeps its own time, by its own
// copy of the helpers' speeds.
data Stopwatch { stalls: List<Stall>, places: List<Int>, left: List<Int>, standing: List<Job> }

const strides = [3, 1, 2]
const armfuls = [4, 3, 6]
const furlings = [7, 6, 8]

fn Stopwatch.new(game: Game, count: Int) -> Stopwatch {
  var standing = List<Job>()
  for at, stall in game.market.stalls {
    if stall.shape == :pile and stall.count > 0 { standing.push(Job { at, part: :pile }) }
    if stall.has_awning { standing.push(Job { at, part: :awning }) }
  }

  places = game.posts.map(at => Int(at))
  Stopwatch { stalls: copy game.market.stalls[..], places, left: [count, count, count], standing }
}

fn Stopwatch.seconds(self, who: Int, job: Job) -> Int {
  clearing = (@stalls[job.at].count + armfuls[who] - 1) / armfuls[who]
  strides[who] * (job.at - @places[who]).abs()
    + if job.part == :pile { 5 + clearing } else { furlings[who] }
}

// Expects the order to be carried out exactly when someone that it allows has the time.
fn Stopwatch.follow(edit self, order: Str, reply: Str) {
  words = order.words().list()
  job = @standing.first_where(job => {
    words.has("{job.at + 1}") and Part.all.all(part => part == job.part or not words.has(part.name))
  }) else {
    expect not reply.contains("folds away")
    return
  }

  named = Helper.all.filter(helper => words.has(helper.name))
  allowed = if named.is_empty() { copy Helper.all[..] } else { named }
  who = Int(allowed.max_by(helper => @left[Int(helper)] - @seconds(Int(helper), job)) else :noi)
  seconds = @seconds(who, job)
  verdict = if seconds <= @left[who] { "folds away" } else { "hasn't time" }
  expect reply.starts_with("{Helper.all[who].title} {verdict}")
  if seconds > @left[who] { return }
  @left[who] -= seconds
  @places[who] = job.at
  @standing.retain(other => other != job)
}

fn Stopwatch.check_screen(self, screen: Str) {
  expect screen.contains("[Noi {@left[0]}s, Lek {@left[1]}s, Chai {@left[2]}s]")
  if @standing.is_empty() {
    expect screen.contains("Nothing is in the train's way.")
    return
  }

  var rows = List<Text>(), can_fold = false
  for job in @standing {
    stall = @stalls[job.at]
    rows.push("{job.at + 1}")
    rows.push(if job.part == :pile { stall.good.counted(stall.count) } else { "the awning" })
    for who, left in @left {
      seconds = @seconds(who, job)
      rows.push(if seconds <= left { "{seconds}" } else { "({seconds})" })
      if seconds <= left { can_fold = true }
    }
  }

  expect flattened(screen)
    .contains("Noi Lek Chai {rows.join(" ")} seconds left {@left[0]} {@left[1]} {@left[2]} ")
  expect screen.contains("Nobody has time for any more.") == not can_fold
}

fn Stopwatch.check_losses(self, turn: Turn) {
  for good in Good.all {
    (was, now) = (turn.before.market.account(good), turn.session.game.market.account(good))
    exposed = @standing.sum(job => match job.part {
      :pile => if @stalls[job.at].good == good { @stalls[job.at].count } else { 0 }
      :awning => if good == :awning { 1 } else { 0 }
    })

    expect now.squashed + now.delivered == was.squashed + was.delivered + exposed
  }
}

test "all year, what fits in the printed count is folded, and the rest is taken" (seed: Int) {
  set_time_limit(120s)
  var at_horn = Stopwatch(Game(seed), 0), watch = copy at_horn, announced = ""
  _ = play_year_as(seed, each(:plain, :flagging), turn => {
    if turn.typed == "open" {
      text = flattened(turn.reply)
      count = between(text, "HOOOOOOORN! ", " ") else panic("the horn gives a count")
      announced = between(text, "It's the ", ",") else panic("the horn names a train")
      at_horn = Stopwatch(turn.session.game, number_in(count))
      watch = copy at_horn
    } else if turn.typed == "undo" {
      watch = copy at_horn
    } else if turn.reply.contains("the driver brakes") {
      at_horn.left = at_horn.left.map(seconds => seconds + 10)
      watch.left = watch.left.map(seconds => seconds + 10)
      expect turn.reply.contains("The count is now {at_horn.left[0]} seconds.")
    } else if turn.typed.starts_with("fold") {
      watch.follow(turn.typed, turn.reply)
    } else if turn.ended_day() {
      expect turn.reply.contains("The {announced} comes through")
      watch.check_losses(turn)
    }

    if turn.session.game.phase is :horn(_, _) {
      is_refused = if turn.typed == "flag" {
        not turn.reply.contains("the driver brakes")
      } else {
        turn.typed.starts_with("fold") and not turn.reply.contains("folds away")
      }

      watch.check_screen(if is_refused { turn.screen("look") } else { turn.reply })
    }
  })
}

test "all year, the morning's fans are the ones who come on the train" (seed: Int) {
  set_time_limit(120s)
  var morning = ""
  _ = play_year(seed, turn => {
    if turn.session.game.phase == :morning and not turn.ended_day() {
      morning = turn.screen("look")
    }

    if turn.ended_day() {
      for good in Good.all {
        row = row_in(morning, good.many)
        visits = turn.session.game.visits[turn.before.visits.size..]
        fans = visits.filter(visit => visit.craze.good == good).sum(visit => visit.craze.fans)
        expect row.ends_with(if fans == 0 { " -" } else { " {fans} at ฿{2 * good.price}" })
        if fans > 0 {
          expect flattened(turn.reply)
            .contains("The train brought {fans.with_noun("fan", "fans")} of {good.many} from")
        }
      }
    }
  })
}

// Expects the labels under the track to give each stall's shape and goods, and who stands there.
fn check_labels(screen: Str, stalls: [Stall], folded: [Job], places: [StallIndex]) {
  labels = between(screen, "═\n", "\n\n") else panic("the stalls are drawn")
  rows = labels.lines().map(line => padded(line, 76))
  for at, stall in stalls {
    text = flattened(rows.map(row => "{row[1 + 15 * at..16 + 15 * at]}").join(" "))
    shape = if folded.has(Job { at, part: :pile }) { "folded" } else { stall.shape.name }
    contents = if stall.count == 0 { "empty" } else { "{shape} {stall.good.counted(stall.count)}" }
    expect text.starts_with("{at + 1} {contents}")
    for who, helper in Helper.all { expect text.contains(helper.title) == (places[who] == at) }
  }
}

fn check_morning(screen: Str, game: Game) {
  day = game.day
  text = flattened(screen)
  expect text.contains("The rent is ฿{[150, 250, 400][(day.number - 1) / 8]}.")
  expect text.contains("The {day.timetabled.title} is due")
  chance = if game.has_prayed { "50" } else { "15" }
  expect between(text, "warning. There's a ", "% chance of the express")
    == if day.timetabled is :express | :special { none } else { chance }
  expect text.contains("an offering costs ฿60") == text.contains("a 15% chance")

  for good in Good.all {
    stored = game.market.account(good).stored
    in_store = if stored == 0 { "-" } else { "{stored}" }
    sells = if good == :awning { "-" } else { "฿{good.price}" }
    expect figures_for(screen, good).cut_last('%').0
      == "฿{day.cost(good)} {sells} {in_store} {day.covered_rot(good)}% {day.bare_rot(good)}"
  }
}

test "all year, the screens show the real prices, cash, stalls and train" (seed: Int) {
  set_time_limit(120s)
  _ = play_year(seed, turn => {
    game = turn.session.game
    screen = if game == turn.before { turn.screen("look") } else { turn.reply }
    match game.phase {
      :morning => {
        if turn.ended_day() or turn.typed == "pray" { check_morning(turn.screen("look"), game) }
        check_labels(screen, game.market.stalls, [], game.posts)
        expect screen.contains("[Day {game.day.number}, ฿{game.market.purse.cash.with_commas()}]")
      }
      :horn(train, scramble) => {
        places = scramble.workers.map(worker => worker.at)
        check_labels(screen, game.market.stalls, scramble.folded, places)
        if turn.typed == "open" {
          for town in Town.all {
            expect flattened(screen).contains(town.title) == train.stops().has(town)
          }
        }
      }
      :over(_) => expect screen.contains("[Closed]")
    }
  })
}
