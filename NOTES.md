# Notes

## What must always hold
1. Everything I bought is sold, spoiled, squashed, delivered by accident or still in stock, and the
   books say which.
2. My cash adds up. Each flag that I wave costs one fine, and a move that's refused costs me nothing
   and changes nothing.
3. Every craze goes back to a spill of mine that I can find on the map, and every spill starts one.
4. The horn is honest. Whatever fits in its count gets folded, however early the train is, and
   nothing else does. That goes for the longer count after a flag too.
5. The train never touches a flat basket or anything I folded, and takes every other pile and awning.
6. There's never time to fold a full market of five piles and five awnings, even with a flag. A
   market is full by what's standing at the horn, so a cautious one can be saved whole, as can one
   where a pile has sold out.
7. What rots overnight, in the store and on each stall, is the percentage that the morning showed
   for that place, rounded up or down to a whole item. The morning always shows two rates in full:
   one for the store or under an awning, and one for a pile or basket with no awning that night,
   even if the train took it. The second is higher unless the weather is mild. Items have no ages,
   and umbrellas and awnings keep.
8. A contract pays once, and exactly when I've signed it and spills on the map have filled it in
   time. Every deposit is returned, lost or still held.
9. What the horn last said would land for a contract, extras included, is what lands. After `open`,
   `fold`, `undo` or `flag` it says so once, at the end of the line or before a `wait` on that line.
10. Every price under "sells" is one that locals really pay. Awnings have a dash there, since only
    fans buy them, at ฿80, from a pile or a basket.
11. I'm offered the flag exactly when waving it would work: with its cost by the horn and `look`, and
    by name in the prompt and the answer to a morning move. If it's unused but would be refused, the
    horn and `look` say that it's still mine, and why it won't work. Once it's used, they say nothing.

## Other rules
The game's own `help` and `year` give the commands, helpers, rents, festivals and trains.

### Typing
- A line with a typing mistake does nothing. A refused move skips the rest of its line, and the moves
  before it stay done. A `restock` or a row of awnings is one move, paid for whole or not at all.
- The seed is on the opening screen. It's given once more when the year ends, or before then on a
  `quit` or if the input ends or can't be read. The game writes no files.

### The morning
- Laying out, raising an awning and restocking buy whatever the store lacks. There's no credit, and
  a morning's spending is final.
- The express replaces a local or the freight 15% of the time, or 50% after a ฿60 offering. It never
  replaces a festival special. The morning gives the offering's price and the 50% just where it gives
  the 15%, but its prompt lists `pray` even when that would be refused.
- Half of a day's locals come before the train, and fewer if it's early. Only the best seller among a
  stall's helpers counts. Stalls with the same goods share shoppers.

### The horn and the flag
- A third of trains are 30 to 60 minutes early, and give 2 to 4 seconds less warning.
- A pile is too tall until its last item has gone. It's folded whole or not at all.
- Orders are carried out as typed, so finding the best order is the player's puzzle.
- `undo` is only for the horn. It takes back every order, but not a flag, its seconds or its fine.
- The seasons are days 1 to 8, 9 to 16 and 17 to 24. An unused flag doesn't carry over.
- A flag may be waved before or after orders. What's folded stays folded, and each helper carries on
  from where they stand. The train, its stops, what it squashes and the shoppers don't change.
- The driver has his say, and the new count is given at once. The table of seconds follows at the
  end of the line, as it does after a `fold`.
- A flag is refused, for the first of these that applies, if it isn't the horn, this season's is used,
  some orders could then fold a full market, or the fine can't be paid. Orders so far don't matter,
  as `undo` is free. A fine may leave too little for that night's rent.

### The train and the night
- Part of what a train takes is squashed, but never all. The rest is shared among its stops.
- Awnings are goods like any other. They're in the books, and a town that's hit by one wants one.
- A craze grows with the square root of the spill. It's divided by one more than the number of times
  that those goods hit that town in the previous eight market days, and always has at least one fan.
- Fans come after the train, buy one item each before the locals do, and only from stalls. Older
  crazes are served first. The map promises fans only for days that can still be played.
- Goods stay on their stalls overnight. Folded things go back up after the train, and helpers go
  back to where they were placed.
- The final title goes by cash, so stock that's left doesn't count.

### Contracts
- One is offered on each odd day from 1 to 21, numbered 1 to 11. Its last day is three days later.
- Contracts 3, 6 and 9 come from Grand Terminus, and each other from the last stop of the train
  timetabled for its last day. The goods go down the morning's table and round again.
- By the season of the offer, a town wants 6, 8 or 10 items, for ฿600, ฿900 or ฿1,200, against a
  deposit of ฿200, ฿300 or ฿400. Grand Terminus pays double the fee on any contract of its own.
- `sign` is refused if there's no offer, it's already signed, or the deposit can't be paid. An unsigned
  offer lapses on `open`. A signed contract can't be cancelled, and two may run at once.
- Its goods count when they land on its town, from the day it's signed through its last day, by any
  trains. When enough have, the fee and the deposit are paid straight after the train, before the
  rent. Extra items earn nothing, and a later spill doesn't count toward a filled contract.
- A contract that's short after its last day's train, or at an eviction, fails. The deposit is lost,
  and part of a delivery earns nothing. That goes for one that no moves could have filled, too.
- The morning and `look` give the offer's terms, and each running contract's progress and last day.
  For each they name every train that calls at its town, due or not, with the fewest items that it
  must take to finish the job in one go. `look` does so at the horn too.
- The morning, and `look` before you open, warn of each offered or running contract whose town has no
  timetabled train from today through its last day: only an unscheduled express could fill it, and
  none may come, even with offerings. That goes by the timetable alone, and never by what will come.
- `timetable` gives the timetabled train and its stops for today and the next three days, up to day
  24. It never says whether the express will replace one, even at the horn.
- The day's report says what counted, and what was paid or lost. `contracts` lists every offer so
  far, as on offer, lapsed, running, filled or failed, with the spills that counted.
- `map` shows offered and running contracts under their towns, but only a spill fills in a town's
  stop. `trace` names the contract that a spill counted toward, even if it went on to fail.
- `books` has lines for deposits paid, deposits returned and fees, which aren't sales, as it has for
  fines. The year's end, or an eviction, says how many contracts were signed and filled.
