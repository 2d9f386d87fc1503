// The pages that explain the game.
import ./calendar { Day, DayNumber, Festival, Season, date_of, days_in_season, days_in_year }
import ./commands { Verb }
import ./crazes { craze_days, fan_price }
import ./game { fine, offering }
import ./helpers { Helper }
import ./horn { braking_seconds }
import ./market_view { stops_of }
import ./page { Ink, Page, baht, name_of, padded }
import ./railway { Train }

pub fn show_welcome(edit page: Page) {
  page.heading("MIND THE MANGOES", :yellow)
  page.say("""
    You have five stalls on a working railway, three helpers, and {days_in_year} market days to make
    your fortune. Piles outsell baskets, and awnings keep off the weather. But only baskets fit
    under the train, and whatever you don't fold at the horn goes down the line.
    """)
  page.gap()
  page.say("Type {Ink.bold.paint("help")} for the commands, or try this for a first day:")
  page.line("  pile 1 mango 26; pile 2 egg 24; basket 3 squid 6; pile 4 durian 6")
  page.line("  pile 5 chili 20; awning 1 3; open")
}

table section_before(verb: Verb) -> Str? {
  :pile => "In the morning"
  :fold => "At the horn"
  :look => "At any time"
  _     => none
}

pub fn show_help(edit page: Page) {
  for verb in Verb.all {
    if section_before(verb) is some(title) { page.heading(title) }
    page.line("  {padded(Ink.bold.paint(verb.usage), 18)}{verb.purpose}")
  }

  page.heading("Worth knowing")
  for helper in Helper.all {
    page.say("{helper.title} (+{helper.patter}% shoppers) {helper.knack}.")
  }

  page.gap()
  page.say("""
    Each helper has the horn's whole count to spend, starting from where you placed them. Unless you
    name one, a job goes to whoever would finish first. Jobs go in the order typed, and another
    order may save more. The clock doesn't run while you think.
    """)
  page.gap()
  page.say("""
    Unless the weather is mild, goods rot faster on a stall with no awning, baskets included. A
    stall whose awning left with the train is bare that night.
    """)
  page.gap()
  page.say("""
    A town develops a taste for whatever hits it. For the next {craze_days} market days its people
    ride in on the train, and pay double if it's on a stall. Big towns and smelly goods make the
    most fans, and the same joke twice makes fewer. Only fans buy awnings, at
    {baht(fan_price(:awning))}, from a pile or a basket.
    """)
  page.gap()
  page.say("""
    An offering costs {baht(offering)}, and lasts for that day. What you spend in the morning can't
    be taken back, as undo is only for the horn.
    """)
  page.gap()
  page.say("Goods can go by their first letter, and ; joins commands: pile 1 m 24; open")
  explain_flag(edit page)
  explain_contracts(edit page)
}

fn explain_flag(edit page: Page) {
  page.heading("The red flag")
  page.say("""
    Wave it at the horn, before or after your orders, and the driver brakes. That adds
    {braking_seconds} seconds for every helper, and the railway fines you {baht(fine)} on the spot.
    It's still the same train, and it squashes as much as ever. Undo takes back your orders, but not
    the flag, its seconds or its fine.
    """)
  page.gap()
  page.say("""
    You get one flag a season (days 1 to 8, 9 to 16 and 17 to 24), and it doesn't carry over. The
    driver won't brake if that would give you time for all five piles and all five awnings. A flag
    that's refused costs nothing.
    """)
}

fn explain_contracts(edit page: Page) {
  page.heading("Contracts")
  page.say("""
    On each odd day up to 21, a town sends for something, and gives you until three days later. Sign
    before you open, or the offer lapses. Signing costs a deposit and can't be cancelled, and two
    contracts may run at once. Orders, fees and deposits grow with the seasons, and Grand Terminus
    pays double the fee.
    """)
  page.gap()
  page.say("""
    The only way to deliver is to leave the goods in front of a train that calls there. Whatever
    lands on the town counts, by any number of trains, from the day you sign through the last day.
    A train squashes some and shares the rest among its stops, so the morning says how many each
    must take. Shoppers get to your piles first, so lay out more. The timetable says which train is
    due, and the horn says how many will land.
    """)
  page.gap()
  page.say("""
    A contract may get no train at all. The morning warns you when none is timetabled, but the
    express may also replace the one that you were counting on.
    """)
  page.gap()
  page.say("""
    When enough have landed, you get the fee and your deposit back, before that night's rent. Extra
    items earn nothing. If it's short after its last day's train, or you're evicted, you lose the
    deposit and get nothing for the part that landed.
    """)
}

// This isn't given the game, so it can't tell which train the horn was for.
pub fn show_timetable(edit page: Page, seed: Int, today: DayNumber) {
  page.heading("The timetable")
  for number in today..=min(today + 3, days_in_year) {
    train = Day(seed, number).timetabled
    page.line("  {padded("Day {number}", 8)}{padded(train.title, 18)}{stops_of(train)}")
  }

  page.gap()
  page.say("The express may replace a local or the freight. Only the horn will tell you.")
}

pub fn show_year(edit page: Page) {
  page.heading("The year")
  for season in Season.all {
    first = season.first_day()
    last = first + days_in_season - 1
    page.say("Days {first} to {last} are {season.title}, at {baht(season.rent)} a day in rent.")
  }

  page.gap()
  for festival in Festival.all {
    date = padded("Day {festival.day}", 8) + padded(date_of(festival.day), 17)
    page.line("  {date}{festival.title}: {name_of(festival.favorite)}")
  }

  page.heading("The trains")
  for train in Train.all {
    page.line("  {padded(train.title, 18)}{train.warning} s  {stops_of(train)}")
  }

  page.gap()
  page.say("An early train gives less warning than this. The horn always says how much.")
}
