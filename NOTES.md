# Notes

## Open questions about the spec
None.

## What must always hold
1. Everything I bought is sold, spoiled, squashed, delivered by accident or still in stock, and the
   books say which.
2. Every craze goes back to a spill of mine that I can find on the map, and every spill starts one.
3. The horn is honest. Whatever fits in its count gets folded, however early the train is, and
   nothing else does.
4. The train never touches a flat basket or anything I folded, and takes every other pile and awning.
5. There's never time to fold a full market of five piles and five awnings. A cautious market can be
   saved whole.
6. My cash adds up, and an order that's refused costs me nothing.
7. What rots overnight, in the store and on each stall, is the percentage that the morning showed
   for that place, rounded up or down to a whole item.

## Other rules
The game's own `help` and `year` give the commands, helpers, rents, festivals and trains.
- The year starts with ฿1,000. There's no credit, and a night when the rent can't be paid ends it.
- A year isn't saved, and the game writes no files. Its seed is printed when it ends, or on a `quit`
  before then.
- The horn counts game seconds, which the helpers spend. Nobody is timed while they read or type.
- Awnings are goods like any other. They're in the books, and a town that's hit by one wants one.
- Goods stay on their stalls overnight. Folded things go back up after the train, and helpers go
  back to where they were placed.
- A pile is too tall until its last item has gone. It's folded whole or not at all.
- Laying out, raising an awning and restocking buy whatever the store lacks. A restock or a row of
  awnings that can't all be afforded is refused whole.
- Half of a day's locals come before the train, and fewer if it's early. Fans come after it, buy one
  item each before the locals do, and only from stalls. Older crazes are served first.
- Only the best seller among a stall's helpers counts. Stalls with the same goods share shoppers.
- A third of trains are 30 to 60 minutes early, and give 2 to 4 seconds less warning.
- The express replaces a local or the freight 15% of the time, or 50% after a ฿60 offering. It never
  replaces a festival special.
- Part of what a train takes is squashed, but never all. The rest is shared among its stops.
- A craze grows with the square root of the spill. It's divided by one more than the number of times
  that those goods hit that town in the previous eight market days, and always has at least one fan.
- Spoilage is a nightly percentage, and higher on a stall with no awning unless the weather is mild.
  That goes for baskets too, and for a stall whose awning left with that day's train. Items have no
  ages. Umbrellas and awnings keep.
- The morning's table gives both of tonight's rates in full, even when they're equal: in the store
  or under an awning, and on a stall with no awning. It fits the page's 78 columns.
- Only fans buy awnings, and only from a pile or a basket.
- The map promises fans only for days that can still be played, so none after an eviction.
- Stock that's left at the end of the year doesn't count toward the final title.
- A line with a typing mistake does nothing. A refused move skips the rest of its line.
- `fold 1 2 3` is three orders, carried out as typed. Those before a refused one stay done until
  `undo`. Finding the best order is the player's puzzle, and `help` says that the order matters.
