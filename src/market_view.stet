// Shows the market: in the morning, and between the horn and the train.
import ./calendar { date_of, days_in_year }
import ./contracts_view
import ./crazes { fan_price, fans_of }
import ./game { Game, fine, offering }
import ./goods { Good }
import ./helpers { Helper, Posts }
import ./horn { Scramble, braking_seconds }
import ./page { Ink, Page, baht, centered, glyphs, listed, name_of, some_of }
import ./railway { Train }
import ./stalls { Job, Stall, StallIndex, stall_count }
import ./trade { shoppers }

const stall_width = 15

pub fn show_morning(edit page: Page, game: Game) {
  day = game.day
  page.heading("Day {day.number} of {days_in_year}: {date_of(day.number)}, in {day.season().title}")
  page.say("""
    {day.weather.title}. A stall with no awning will lose {100 - day.weather.bare_trade}% of its
    shoppers. The rent is {baht(day.season().rent)}.
    """)
  if day.festival() is some(festival) {
    page.say("""
      It's {Ink.bold.paint(festival.title)}! There's a crowd, and it wants
      {name_of(festival.favorite)}.
      """)
  }

  page.say(describe_train_due(game))
  contracts_view.show_current(edit page, game)
  page.gap()
  show_prices(edit page, game)
  show_stalls(edit page, game)
}

fn describe_train_due(game: Game) -> Text {
  train = game.day.timetabled
  due = """
    The {Ink.bold.paint(train.title)} is due, for {stops_of(train)}. On time, it gives
    {train.warning} seconds' warning.
    """
  chance = game.day.express_chance(game.has_prayed)
  if chance is 0 | 100 { return due }
  odds = "{due} There's a {chance}% chance of the express instead."
  if game.has_prayed { return odds }
  """
    {odds} If you {Ink.bold.paint("pray")}, an offering costs {baht(offering)} and makes that
    {game.day.express_chance(true)}%.
    """
}

pub fn stops_of(train: Train) -> Text { listed(train.stops().map(town => "{town.title}")) }

fn show_prices(edit page: Page, game: Game) {
  crazes = game.crazes()
  var rows: List<List<Text>> = [
    ["", "", "", "", "rot tonight", "rot tonight"],
    ["", "", "", "", "in store or", "on a stall,", "fans on"],
    ["", "costs", "sells", "in store", "under awning", "no awning", "the train"],
  ]
  for good in Good.all {
    cost = game.day.cost(good)
    stored = game.market.account(good).stored
    fans = fans_of(crazes, good)
    rows.push([
      name_of(good),
      if cost * 100 <= good.cost * 85 { Ink.green.paint("cheap {baht(cost)}") } else { baht(cost) },
      if good.shoppers > 0 { baht(good.price) } else { "-" },
      if stored > 0 { "{stored}" } else { "-" },
      "{game.day.covered_rot(good)}%",
      "{game.day.bare_rot(good)}%",
      if fans > 0 { Ink.bold.paint("{fans} at {baht(fan_price(good))}") } else { "-" },
    ])
  }

  page.columns(rows, header_rows: 3)
}

pub fn show_stalls(edit page: Page, game: Game) {
  stalls = game.market.stalls
  page.gap()
  draw_stalls(edit page, stalls)
  draw_row(edit page, at => {
    expected = shoppers(game.day, stalls, game.posts, at).with_noun("shopper", "shoppers")
    if stalls[at].count > 0 { Ink.faint.paint("~{expected}") } else { "" }
  })

  draw_row(edit page, at => helpers_at(game.posts, at))
}

fn helpers_at(posts: Posts, at: StallIndex) -> Text {
  Helper.all.filter(helper => posts[Int(helper)] == at).map(helper => "{helper.title}").join(" ")
}

fn draw_row(edit page: Page, cell: fn(StallIndex) -> Text) {
  row = List.filled_by(stall_count, at => centered(cell(at), stall_width)).join("")
  if not row.is_blank() { page.line(" {row}") }
}

fn draw_stalls(edit page: Page, stalls: [Stall; stall_count], folded: [Job] = []) {
  for level in reverse 0..=4 {
    draw_row(edit page, at => {
      var stall = stalls[at]
      if folded.has(Job { at, part: :pile }) { stall.count = 0 }
      if folded.has(Job { at, part: :awning }) { stall.has_awning = false }
      draw_level(stall, level)
    })
  }

  page.line(Ink.faint.paint(" " + "═╪═".repeat(stall_count * stall_width / 3)))
  draw_row(edit page, at => {
    shape = if folded.has(Job { at, part: :pile }) { "folded" } else { stalls[at].shape.name }
    "{Ink.bold.paint("{at + 1}")} {if stalls[at].count > 0 { shape } else { "empty" }}"
  })

  draw_row(edit page, at => if stalls[at].count > 0 {
    some_of(stalls[at].good, stalls[at].count)
  } else {
    ""
  })
}

// Draws one slice of a stall. Level 0 is the ground, and level 4 the awning.
fn draw_level(stall: Stall, level: Size) -> Text {
  require level <= 4

  if level == 4 {
    return if stall.has_awning { Ink.cyan.paint("╭┬┬┬┬┬┬┬┬┬┬┬╮") } else { "" }
  }

  goods = if stall.count == 0 {
    ""
  } else {
    match (stall.shape, level) {
      (:basket, 0) => "╰{glyphs(stall.good, min(stall.count, 9))}╯"
      (:basket, _) => ""
      (:pile, 0) => "┌───────┐"
      (:pile, _) => {
        // A full pile is drawn as rows of 9, 7 and 5.
        drawn = (stall.count * 21).ceil_div(stall.shape.capacity)
        glyphs(stall.good, (drawn - [0, 9, 16][level - 1]).clamp(0, 11 - 2 * level))
      }
    }
  }

  pole = if stall.has_awning { Ink.cyan.paint("│") } else { " " }
  pole + centered(goods, 11) + pole
}

pub fn announce_horn(edit page: Page, game: Game, train: Train, scramble: Scramble) {
  page.heading("HOOOOOOORN! {scramble.count} seconds", :alarm)
  minutes = game.day.minutes_early()
  timing = if minutes > 0 { "{minutes} minutes early" } else { "on time" }
  swap = if train == game.day.timetabled {
    ""
  } else {
    "That's not the {game.day.timetabled.title}. "
  }

  page.say("{swap}It's the {Ink.bold.paint(train.title)}, {timing}, for {stops_of(train)}.")
  mention_flag(edit page, game)
}

fn mention_flag(edit page: Page, game: Game) {
  unused = "You still have this season's red {Ink.bold.paint("flag")}"
  match game.flag_refusal() {
    none => page.say("{unused}: {braking_seconds} more seconds, for a fine of {baht(fine)}.")
    some(:would_save_full_market) => page.say("""
      {unused}, but it won't work today: the driver won't brake for this full market, as you'd have
      time for all five piles and all five awnings.
      """)
    some(:cant_pay_fine) => {
      page.say("{unused}, but it won't work today: you can't pay the {baht(fine)} fine.")
    }
    some(_) => {}  // At the horn, the only other reason is that it's used.
  }
}

pub fn show_scramble(edit page: Page, scramble: Scramble) {
  page.gap()
  draw_stalls(edit page, scramble.stalls, scramble.folded)
  draw_row(edit page, at => helpers_at(scramble.places(), at))
  page.gap()
  standing = scramble.standing()
  if standing.is_empty() { return page.say("Nothing is in the train's way.") }

  var rows: List<List<Text>> = [
    ["seconds to fold, with the walk"] + Helper.all.map(helper => "{helper.title}"),
  ]
  for job in standing {
    times = Helper.all.map(helper => {
      needed = scramble.seconds_needed(helper, job)
      if scramble.has_time(helper, job) { "{needed} " } else { Ink.faint.paint("({needed})") }
    })

    rows.push(["{job.at + 1}  {describe(job, scramble.stalls)}"] + times)
  }

  rows.push(
    [Ink.bold.paint("seconds left")]
      + Helper.all.map(helper => Ink.bold.paint("{scramble.seconds_left(helper)} "))
  )
  page.columns(rows)
  if standing.all(job => not scramble.has_time(scramble.readiest(job), job)) {
    page.say("Nobody has time for any more.")
  }
}

pub fn describe(job: Job, stalls: [Stall; stall_count]) -> Text {
  match job.part {
    :pile => some_of(stalls[job.at].good, stalls[job.at].count)
    :awning => Ink.cyan.paint("the awning")
  }
}
