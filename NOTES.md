# Notes

## Open questions about the spec
- "There's never time to fold everything" is read as a limit on the horn: it's always too short for
  five piles and five awnings. It doesn't shrink to spite a cautious player, so a market with only
  a few tall things can be saved, and pays for that in sales.
- The horn counts game seconds, which the helpers spend. Nobody is timed while they read or type.
- An awning is an item like any other. It's in the books, and a town that's hit by one wants one.

## What must always hold
1. Everything I bought is sold, spoiled, squashed, delivered by accident or still in stock, and the
   books say which.
2. Every craze goes back to a spill of mine that I can find on the map, and every spill starts one.
3. The horn is honest. Whatever fits in its count gets folded, however early the train is, and
   nothing else does.
4. The train never touches a flat basket or anything I folded, and takes every other pile and awning.
5. There's never time to fold a whole market of piles and awnings.
6. My cash adds up, and a command that's refused costs me nothing.
