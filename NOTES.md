# Notes

## Open questions about the spec
None.

## What must always hold
1. Everything I bought is sold, spoiled, squashed, delivered by accident or still in stock, and the
   books say which.
2. Every craze goes back to a spill of mine that I can find on the map, and every spill starts one.
3. The horn is honest. Whatever fits in its count gets folded, however early the train is, and
   nothing else does. That goes for the longer count after a flag too.
4. The train never touches a flat basket or anything I folded, and takes every other pile and awning.
5. There's never time to fold a full market of five piles and five awnings, even with a flag. A
   market is full by what's standing at the horn, so a cautious one can be saved whole, as can one
   where a pile has sold out.
6. My cash adds up, and an order that's refused costs me nothing.
7. What rots overnight, in the store and on each stall, is the percentage that the morning showed
   for that place, rounded up or down to a whole item.
8. A contract pays once, and exactly when I've signed it and spills on the map have filled it in
   time. Every deposit is returned, lost or still held.
9. What the horn last said would land for a contract is what lands.
10. If I never sign, contracts make no difference to the year that a seed and my moves give.
11. Each flag that I wave costs one fine, and one that's refused costs nothing.
12. If I never wave the flag, it makes no difference to the year that a seed and my moves give.
13. Every price under "sells" is one that locals really pay.
14. The horn offers me the flag exactly when waving it would work.

## Other rules
The game's own `help` and `year` give the commands, helpers, rents, festivals and trains.
- The year starts with ฿1,000. There's no credit, and a night when the rent can't be paid ends it.
- A year isn't saved, and the game writes no files. Its seed is on the opening screen. It's given
  once more when the year ends, or before then on a `quit` or if the input ends or can't be read.
- The horn counts game seconds, which the helpers spend. Nobody is timed while they read or type.
- Awnings are goods like any other. They're in the books, and a town that's hit by one wants one.
- Goods stay on their stalls overnight. Folded things go back up after the train, and helpers go
  back to where they were placed.
- A pile is too tall until its last item has gone. It's folded whole or not at all.
- Laying out, raising an awning and restocking buy whatever the store lacks. A restock or a row of
  awnings that can't all be afforded is refused whole.
- A morning's spending is final, as `help` says. `undo` is only for the horn.
- Half of a day's locals come before the train, and fewer if it's early. Fans come after it, buy one
  item each before the locals do, and only from stalls. Older crazes are served first.
- Only the best seller among a stall's helpers counts. Stalls with the same goods share shoppers.
- A third of trains are 30 to 60 minutes early, and give 2 to 4 seconds less warning.
- The express replaces a local or the freight 15% of the time, or 50% after a ฿60 offering. It never
  replaces a festival special. The morning gives the offering's price and the 50% just where it gives
  the 15%, and `help` gives the price too.
- Part of what a train takes is squashed, but never all. The rest is shared among its stops.
- A craze grows with the square root of the spill. It's divided by one more than the number of times
  that those goods hit that town in the previous eight market days, and always has at least one fan.
- Spoilage is a nightly percentage, and higher on a stall with no awning unless the weather is mild.
  That goes for baskets too, and for a stall whose awning left with that day's train. Items have no
  ages. Umbrellas and awnings keep.
- The morning's table gives both of tonight's rates in full, even when they're equal: in the store
  or under an awning, and on a stall with no awning. It fits the page's 78 columns.
- Only fans buy awnings, at ฿80, and only from a pile or a basket. `help` says so, and the morning's
  table has a dash for them under "sells".
- The map promises fans only for days that can still be played, so none after an eviction.
- Stock that's left at the end of the year doesn't count toward the final title.
- A line with a typing mistake does nothing. A refused move skips the rest of its line.
- `fold 1 2 3` is three orders, carried out as typed. Those before a refused one stay done until
  `undo`. Finding the best order is the player's puzzle, and `help` says that the order matters.

## Contracts
- One is offered on each odd day from 1 to 21, numbered 1 to 11. Its last day is three days later.
- Contracts 3, 6 and 9 come from Grand Terminus, and each other from the last stop of the train
  timetabled for its last day. The goods go down the morning's table and round again.
- By the season of the offer, a town wants 6, 8 or 10 items, for ฿600, ฿900 or ฿1,200, against a
  deposit of ฿200, ฿300 or ฿400. Grand Terminus pays double the fee on any contract of its own.
- `sign` takes the morning's offer and pays the deposit. It's refused if there's no offer, it's
  already signed, or the deposit can't be paid. An unsigned offer lapses on `open`. A signed contract
  can't be cancelled, and two may run at once.
- Its goods count when they land on its town, from the day it's signed through its last day, by any
  trains. They stay "delivered" in the books, and start their crazes as usual.
- When enough have landed, the fee and the deposit are paid straight after the train, before the
  rent. Extra items earn nothing, and a later spill doesn't count toward a filled contract. A fee
  isn't a sale, and titles go by cash.
- A contract that's short after its last day's train, or at an eviction, fails. The deposit is lost,
  and part of a delivery earns nothing. That goes for one that no moves could have filled, too.
- The morning and `look` give the offer's terms, and each running contract's progress and last day.
  For each they name every train that calls at its town, due or not, with the fewest items that it
  must take to finish the job in one go. `look` does so at the horn too.
- The morning, and `look` before you open, warn of each offered or running contract whose town has no
  timetabled train from today through its last day: only an unscheduled express could fill it, and
  none may come, even with offerings. That goes by the timetable alone, and never by what will come.
  `help` adds that the express may replace a train that was due.
- The horn says how many items will land for each running contract, extras included. After `open`,
  `fold`, `undo` or `flag` it says so once, at the end of the line or before a `wait` on that line.
- The day's report says what counted, and what was paid or lost. `contracts` lists every offer so
  far, as on offer, lapsed, running, filled or failed, with the spills that counted.
- `timetable` gives the timetabled train and its stops for today and the next three days, up to day
  24. It never says whether the express will replace one, even at the horn.
- `map` shows offered and running contracts under their towns, but only a spill fills in a town's
  stop. `trace` names the contract that a spill counted toward, even if it went on to fail.
- `books` has lines for deposits paid, deposits returned and fees. The year's end, or an eviction,
  says how many contracts were signed and filled.

## The red flag
- At the horn, `flag` adds 10 seconds to the count, for all three helpers, and costs a fine of ฿100
  on the spot. `books` has a line for fines.
- There's one flag a season: days 1 to 8, 9 to 16 and 17 to 24. An unused one doesn't carry over.
- When it would work, the horn and `look` at the horn offer it, with its cost, and the prompt and the
  answer to a morning move list `flag`. If it's unused but would be refused, the horn and `look` say
  that it's still yours, and give the reason that `flag` would. Once it's used, they say nothing.
- It may be waved before or after orders. What's folded stays folded, and each helper carries on
  from where they stand. `undo` takes back the orders, but not the flag, its seconds or its fine.
- The driver has his say, and the new count is given at once. The table of seconds follows at the
  end of the line, as it does after a `fold`.
- The train, its stops, what it squashes and the day's shoppers are the same as without it.
- It's refused, for the first of these that applies, if it isn't the horn, this season's is used,
  it would make time for a full market, or the fine can't be paid. A refused flag is still yours.
- It would make time for a full market if five piles and five awnings were standing at the horn, and
  some orders could fold all ten in the longer count. Orders so far don't matter, as `undo` is free.
- A fine may leave too little for that night's rent.
