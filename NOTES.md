# Notes

## Open questions about the spec
- "There's never time to fold everything" is read as a limit on the horn: it's always too short for
  five piles and five awnings. It doesn't shrink to spite a cautious player, so a market with only
  a few tall things can be saved, and pays for that in sales.
- The horn counts game seconds, which the helpers spend. Nobody is timed while they read or type.
- An awning is an item like any other. It's in the books, and a town that's hit by one wants one.
- Should a year be saved? It isn't, so `quit`, Ctrl-C or a closed terminal loses it. The alternative
  is a file of the seed and the moves, and the game would then need to write files.
- Should `fold 1 2 3` be all or nothing, as rule 6 suggests? It's read as three orders, each given
  to whoever would finish first. The jobs before a refused one stay done until `undo`, and the order
  matters. The alternatives are to refuse it whole, or to find the best plan for the player.
- Should the morning say how fast goods rot with no awning? "Rots a night" is for the store and for
  covered stalls. On a scorching day it gives 6% for chilies, and a bare stall loses 26%.

## What must always hold
1. Everything I bought is sold, spoiled, squashed, delivered by accident or still in stock, and the
   books say which.
2. Every craze goes back to a spill of mine that I can find on the map, and every spill starts one.
3. The horn is honest. Whatever fits in its count gets folded, however early the train is, and
   nothing else does.
4. The train never touches a flat basket or anything I folded, and takes every other pile and awning.
5. There's never time to fold a whole market of piles and awnings.
6. My cash adds up, and a command that's refused costs me nothing.

## Other rules
The game's own `help` and `year` give the commands, helpers, rents, festivals and trains.
- The year starts with ฿1,000. There's no credit, and a night when the rent can't be paid ends it.
- Goods stay on their stalls overnight. Folded things go back up after the train, and helpers go
  back to where they were placed.
- A pile is too tall until its last item has gone. It's folded whole or not at all.
- Laying out, raising an awning and restocking buy whatever the store lacks. A restock or a row of
  awnings that can't all be afforded is refused whole.
- Half of a day's locals come before the train, and fewer if it's early. Fans come after it, buy one
  item each before the locals do, and only from stalls. Older crazes are served first.
- Only the best seller among a stall's helpers counts. Stalls with the same goods share shoppers.
- A third of trains are 30 to 60 minutes early, and give 2 to 4 seconds less warning.
- The express replaces a local or the freight 15% of the time, or 50% after a ฿60 offering. It never
  replaces a festival special.
- Part of what a train takes is squashed, but never all. The rest is shared among its stops.
- A craze grows with the square root of the spill. It's divided by one more than the number of times
  that those goods hit that town in the previous eight market days, and always has at least one fan.
- Spoilage is a nightly percentage, and higher on a stall with no awning unless the weather is mild.
  Items have no ages. Umbrellas and awnings keep.
- Only fans buy awnings, and only from a pile or a basket.
- The map promises fans only for days that can still be played, so none after an eviction.
- Stock that's left at the end of the year doesn't count toward the final title.
- A line with a typing mistake does nothing. A refused move skips the rest of its line. A `fold`
  of several stalls keeps the jobs that were done before the one that's refused.
