// What happens where a spill lands, and what the town does about it. The lines are picked by the
// spill alone, so tracing one later tells the same story. The towns' pleas are here too, and
// what the driver thinks of a red flag.
import ./calendar { Season }
import ./contracts { Contract }
import ./goods { Good }
import ./page { name_of, some_of }
import ./railway { Spill, Town }

table victims(town: Town) -> [Str; 3] {
  :napping  => ["the sleeping stationmaster", "the village's only policeman", "a retired ox"]
  :junction => ["the stationmaster", "a man who had changed trains by mistake", "the signalwoman"]
  :temple   => ["the abbot", "a novice under a vow of silence", "the chief temple monkey"]
  :drizzle  => ["the district weatherman", "a tea inspector", "the postmistress"]
  :spa      => ["a dowager princess", "the Belgian ambassador", "a general in a towel"]
  :saltpan  => ["the stationmaster's mother", "a bridegroom", "the salt auditor"]
  :port     => ["the harbormaster", "a customs officer", "an admiral on his day off"]
  :terminus => ["the Minister of Transport", "a famous soprano", "the Inspector of Railway Safety"]
}

table scenes(town: Town) -> [Str; 3] {
  :napping  => ["the waiting room", "the hammock shed", "the annual general meeting"]
  :junction => ["the waiting room", "the signal box", "the lost property office"]
  :temple   => ["the meditation hall", "the bell tower", "a sermon on impermanence"]
  :drizzle  => ["the waiting room", "a tea tasting", "the school spelling contest"]
  :spa      => ["the royal mud bath", "the croquet final", "the palm court"]
  :saltpan  => ["the ticket office", "a wedding photograph", "the Museum of Salt"]
  :port     => ["the customs shed", "a ship's launching", "the sailors' reading room"]
  :terminus => ["the first-class lounge", "a live news broadcast", "the stock exchange"]
}

// WHAT, WHO and WHERE are filled in. The past tense suits one mango as well as nine.
table landings(good: Good) -> [Str; 5] {
  :mango    => [
    "WHAT went through WHERE without buying a ticket.",
    "WHAT caught WHO in the middle of a yawn.",
    "WHAT entered WHERE as fruit and left as chutney.",
    "WHAT pursued WHO the whole length of the platform.",
    "WHAT arrived in WHERE, ripe, at forty miles an hour.",
  ]
  :durian   => [
    "WHAT rolled into WHERE, which was then evacuated.",
    "WHAT knocked down the NO DURIANS sign, and then WHO.",
    "WHAT took the seat that WHO was about to sit on.",
    "WHAT lodged somewhere in WHERE. The search continues.",
    "WHAT reached WHO a full minute after the smell did.",
  ]
  :squid    => [
    "WHAT landed on WHO, who carried on as if nothing had happened.",
    "WHAT slid slowly down the window of WHERE.",
    "WHAT embraced WHO with every available arm.",
    "WHAT signed the visitors' book at WHERE.",
    "WHAT replaced the hat of WHO, and got more compliments.",
  ]
  :egg      => [
    "WHAT redecorated WHERE in a warm yellow.",
    "WHAT met WHO, who had only just changed.",
    "WHAT fried on the rails outside WHERE, to applause.",
    "WHAT dropped, unbroken, into the pocket of WHO, who then sat down.",
    "WHAT interrupted WHERE with what was taken for criticism.",
  ]
  :chili    => [
    "WHAT fell into the tea of WHO, who can now see sounds.",
    "WHAT hit the ceiling fan over WHERE. There wasn't a dry eye.",
    "WHAT went down the collar of WHO, who invented a dance.",
    "WHAT got handed round WHERE as sweets.",
    "WHAT cured WHO of a cold, and of the power of speech.",
  ]
  :garland  => [
    "WHAT settled on WHO, who is now legally married.",
    "WHAT festooned WHERE, which was then declared open again.",
    "WHAT lassoed WHO, who felt obliged to make a speech.",
    "WHAT blew into WHERE, followed by the bees.",
    "WHAT crowned WHO, who has been insufferable ever since.",
  ]
  :umbrella => [
    "WHAT opened inside WHERE, to everybody's bad luck.",
    "WHAT carried WHO gently over the footbridge.",
    "WHAT came down on WHERE like a very small invasion.",
    "WHAT pinned WHO to the timetable by one sleeve.",
    "WHAT hooked WHO by the belt, as far as the level crossing.",
  ]
  :awning   => [
    "WHAT wrapped up WHO, with your name on the outside.",
    "WHAT came down over WHERE, where night was assumed.",
    "WHAT flew up the flagpole, and WHO saluted.",
    "WHAT gave WHERE the first shade it has ever had.",
    "WHAT fell over WHO, who was later unveiled.",
  ]
}

table fashions(good: Good) -> [Str; 3] {
  :mango    => [
    "has put a mango on its coat of arms",
    "now greets visitors with a thrown mango",
    "is sticky, and wants more",
  ]
  :durian   => [
    "can no longer smell anything else, and doesn't wish to",
    "has elected a durian to the council",
    "is wearing durian behind the ears",
  ]
  :squid    => [
    "is wearing squid this season",
    "has renamed its football team the Tentacles",
    "has founded a Squid Appreciation Society",
  ]
  :egg      => [
    "swears by egg for the complexion",
    "has taken up competitive omelette",
    "now tells fortunes by splatter",
  ]
  :chili    => [
    "finds all other food a bit quiet",
    "is settling its lawsuits by chili",
    "has never felt so awake",
  ]
  :garland  => [
    "now garlands anything that stands still",
    "is holding weddings just for the flowers",
    "has made marigolds compulsory",
  ]
  :umbrella => [
    "has taken up umbrella fencing",
    "now carries umbrellas indoors, just in case",
    "is trying to fly",
  ]
  :awning   => [
    "thinks that roofs are old-fashioned",
    "is having its suits made in stripes",
    "has discovered shade",
  ]
}

// How each town asks for things. WHAT and WHY are filled in.
table voice(town: Town) -> Str {
  :napping  => "Sorry, we dozed off. Some WHAT, when you're up. Apparently WHY."
  :junction => "Attention, please. Would any WHAT report to platform two, where WHY."
  :temple   => "We have let go of all desire, except for WHAT. It is written that WHY."
  :drizzle  => "Outlook grim, with WHAT needed later, as WHY. Mustn't grumble."
  :spa      => "One does not ask. One merely mentions WHAT, and that WHY."
  :saltpan  => "Send WHAT. No fuss. If you must know, WHY."
  :port     => "Ahoy! Heave us some WHAT, and not a word ashore that WHY."
  :terminus => "Whereas WHY, the capital hereby requires WHAT. This notice is not to be laughed at."
}

table reason(good: Good) -> Str {
  :mango    => "WHO has been prescribed a chutney bath"
  :durian   => "WHO needs something to blame for a smell"
  :squid    => "WHO has lost a wig, and the portrait is on Friday"
  :egg      => "WHO sat on the last lot, and still expects them to hatch"
  :chili    => "WHO has to be seen weeping at a funeral"
  :garland  => "WHO is stuck in the turnstile, and is being passed off as a statue"
  :umbrella => "WHO is to give a speech, and spits"
  :awning   => "WHO has taken up sunbathing, all over"
}

// There's one flag a season, so he never repeats himself.
pub table drivers_view(season: Season) -> Str {
  :heat      => "Four hundred tons I've just slowed down, for a greengrocer! I've run over turnips with more sense."
  :monsoon   => "On wet rails! My tea is in my lap, and it's better company than you are."
  :festivals => "I have a brass band in the front carriage, and they're all in the tuba now. Happy holidays, you menace."
}

// Counting by stop keeps one train from telling the same joke twice.
fn turn_of(spill: Spill) -> Size {
  spill.day + spill.train.stops().count(stop => Int(stop) < Int(spill.town))
}

// `index` is the spill's place in the market's list. A town's spills are next to each other there,
// so they find different victims.
pub fn landing(spill: Spill, index: Size) -> Text {
  landings(spill.good)[turn_of(spill) % 5]
    .replace("WHAT", some_of(spill.good, spill.count))
    .replace("WHO", victims(spill.town)[index % 3])
    .replace("WHERE", scenes(spill.town)[index % 3])
}

pub fn fashion(spill: Spill) -> Text {
  "{spill.town.title} {fashions(spill.good)[turn_of(spill) % 3]}."
}

pub fn plea(contract: Contract) -> Text {
  why = reason(contract.good()).replace("WHO", victims(contract.town)[contract.number % 3])
  "\"{voice(contract.town).replace("WHAT", name_of(contract.good())).replace("WHY", why)}\""
}
