# Reviews

The owner has answered the six questions in the two reviews of 2027-01-06. NOTES.md has the rules.

## 2027-01-06: after the red flag (bb11c1f)
**No bug found.**

### What was tried
All of it was typed into the built program.
- The ticket's six cases. Each gives the ticket's figures.
- 402 random years (8,283 days, 1,063 flags, 160 evictions), including negative seeds and the largest
  and smallest. A separate model read only the screens. It agreed on each fold, undo and flag, what
  the train took, the cash and the books, the fans that the map promised, and what landed for each
  contract. No line was over 78 columns.
- 1,499 full markets near the edge of what a flag could save, against a search of every order of
  jobs. The flag was refused in just the 615 that could have been saved whole.
- Doing things twice (`flag; flag; wait`, `undo; undo`, `fold 1 1 1`), and a flag after an eviction.
- Huge numbers, capitals, CR LF, escape codes, bad UTF-8, a 5 MB word, a line of 100,000 `undo`, and
  10,000 refused flags. Nothing panicked, and the large inputs each took under a second.

### For the owner to decide
These all agree with NOTES.md, but could hurt or surprise a player. The examples use `--seed 3`.

1. **The horn offers a flag that the driver then refuses.** This is the open question in NOTES.md,
   and an ordinary first day reaches it:

       pile 1 mango 26; pile 2 egg 24; pile 3 squid 8; pile 4 durian 4; pile 5 chili 16
       awning all; open
       flag

   The horn says "You still have this season's red flag: 10 more seconds, for a fine of ฿100", and
   `flag` gets "The driver looks the other way". There's no fine, but the player must then lose at
   least four of the ten things. With `durian 16` the flag works, and nothing at the horn says which
   it will be. Should it be let through, or should the horn warn that it won't work?
2. **A market that opens full can still be saved whole,** if a pile sells out before the horn. Here
   the eggs do, and the train takes nothing:

       pile 1 mango 18; pile 2 egg 16; pile 3 squid 8; pile 4 durian 4; pile 5 chili 16
       awning all; open; flag
       fold noi 1 1; fold lek 3 3; fold lek 4 5 awning; fold chai 5 4 2; wait

   So the refusal in 1 falls on the player who has a few eggs left. Is that the line you want for
   "never time to fold everything"?
3. **The end of input (Ctrl-D) ends a year at once, without giving its seed.** `quit` gives it. A
   year isn't saved, so one that began with no `--seed` can't even be started again. Should the seed
   be shown at the start, which would cover Ctrl-C and a closed terminal too?

## 2027-01-06: a second look, at trade, spills and the terminal (9af6658)
**No bug found.**

### What was tried
- 600 years (14,240 days) in the built program, against a separate model that took its figures from
  the source and read only the screens. It agreed exactly on 119,509 morning edits, including
  restocks and refusals, on the size and town of 32,064 spills, on the fans of fresh and repeated
  crazes, and on each offer's "must take". Sales to locals and rot stayed within what luck allows.
  No line was over 78 columns, and each year replayed in color gave the same text.
- The odds in those years: 33% of trains were early, and the express replaced 15% of locals and
  freights, or 50% after an offering.
- A pseudo-terminal: resizing, stopping and resuming, an arrow key, backspace, Ctrl-D within a line,
  `NO_COLOR`, `TERM=dumb`, and five minutes' silence at the horn.
- Bad options, replaying a random year by its printed seed, input from a non-blocking pipe, a last
  line with no newline, and the game piped into itself.

### For the owner to decide
None of these breaks a stated rule, but each can cost a player money. The three above are still open.

1. **Some contracts can't be filled by any moves.** With `--seed 19`, `sign` on day 5 and `pray` on
   days 5 to 8. The express never comes, so the ฿200 deposit and ฿240 of offerings are lost. Over
   seeds 0 to 9,999 (by `stet eval`), no train can reach the town for 3% of contract 3, 7% of
   contract 6 and 17% of contract 9, which has two festivals in its four days. For the others it's
   under 4%. Is that the gamble you want? `help` doesn't warn that no train may come.
2. **The morning's table says that awnings sell for ฿40, but nobody ever pays that.** Only fans buy
   them, at ฿80. NOTES.md says so, and `help` doesn't. With `--seed 3`, `basket 1 awning 12` costs
   ฿324 and sells nothing, and "~0 shoppers" appears only after paying. Should the table show a dash?
3. **A morning's spending can't be taken back.** With `--seed 3`, mistype `pile 1 durian 3` as
   `pile 1 durian 36`, and ฿828 of the ฿1,000 is gone. `undo` answers "There's no train yet", and
   typing the right count refunds nothing. `pray` also takes its ฿60 before any screen has given the
   price. Should `undo` work in the morning, and `help` give the offering's price?
