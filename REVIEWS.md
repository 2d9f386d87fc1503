# Reviews

## 2027-01-06: after the red flag (bb11c1f)
**No bug found.**

### What was tried
All of it was typed into the built program.
- The ticket's six cases. Each gives the ticket's figures.
- 402 random years (8,283 days, 1,063 flags, 160 evictions), including negative seeds and the largest
  and smallest. A separate model read only the screens. It agreed on each fold, undo and flag, what
  the train took, the cash and the books, the fans that the map promised, and what landed for each
  contract. No line was over 78 columns.
- 1,499 full markets near the edge of what a flag could save, against a search of every order of
  jobs. The flag was refused in just the 615 that could have been saved whole.
- Doing things twice (`flag; flag; wait`, `undo; undo`, `fold 1 1 1`), and a flag after an eviction.
- Huge numbers, capitals, CR LF, escape codes, bad UTF-8, a 5 MB word, a line of 100,000 `undo`, and
  10,000 refused flags. Nothing panicked, and the large inputs each took under a second.

### For the owner to decide
These all agree with NOTES.md, but could hurt or surprise a player. The examples use `--seed 3`.

1. **The horn offers a flag that the driver then refuses.** This is the open question in NOTES.md,
   and an ordinary first day reaches it:

       pile 1 mango 26; pile 2 egg 24; pile 3 squid 8; pile 4 durian 4; pile 5 chili 16
       awning all; open
       flag

   The horn says "You still have this season's red flag: 10 more seconds, for a fine of ฿100", and
   `flag` gets "The driver looks the other way". There's no fine, but the player must then lose at
   least four of the ten things. With `durian 16` the flag works, and nothing at the horn says which
   it will be. Should it be let through, or should the horn warn that it won't work?
2. **A market that opens full can still be saved whole,** if a pile sells out before the horn. Here
   the eggs do, and the train takes nothing:

       pile 1 mango 18; pile 2 egg 16; pile 3 squid 8; pile 4 durian 4; pile 5 chili 16
       awning all; open; flag
       fold noi 1 1; fold lek 3 3; fold lek 4 5 awning; fold chai 5 4 2; wait

   So the refusal in 1 falls on the player who has a few eggs left. Is that the line you want for
   "never time to fold everything"?
3. **The end of input (Ctrl-D) ends a year at once, without giving its seed.** `quit` gives it. A
   year isn't saved, so one that began with no `--seed` can't even be started again. Should the seed
   be shown at the start, which would cover Ctrl-C and a closed terminal too?
