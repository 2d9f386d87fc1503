# Mind the Mangoes

This is a game for the terminal, in which you run five market stalls on a working railway. You have
฿1,000, three helpers and a year of 24 market days to make as much money as you can. If you can't pay
a night's rent, you're evicted.

Every day a train comes through. Flat baskets pass under it, but any pile or awning that your helpers
haven't folded goes down the line. A town develops a taste for whatever hits it, and for the next
four market days its people ride in as fans, and pay double. So it can pay to leave the durians out.

## How to play
Build the game, and start it:

    stet build
    tmp/main --seed 3

`--seed` picks a year, which is otherwise random. A year is played in one sitting, and isn't saved.
Color is on in a terminal, and `--color always` or `--color off` overrides that.

You type a line at a time, and `;` joins commands. In the morning you lay out goods, which buys them,
and then you `open`. When the horn sounds, you `fold` what there's time for, and `wait` for the train.
The horn counts the helpers' seconds, so you can think for as long as you like. Try this first day,
which saves the mangoes and leaves the durians out:

    pile 1 mango 26; pile 4 durian 6; open
    fold 1
    wait

The game answers each line, and its answer to `wait` begins:

    The coast local comes through ────────────────────────────────────────────────
      ◆     Your market
      ┃       It takes 5 durians.
      ┃       Squashed on the spot: 1 durian.
      ●     Little Napping  d
      ┃       #1 1 durian knocked down the NO DURIANS sign, and then the
      ┃         sleeping stationmaster.
      ○     Tamarind Junction
      ┣━━┓
      ┃  ○  Temple Steps
      ┃  ○  Upper Drizzle
      ┃  ○  Royal Spa
      ┃
      ●     Saltpan  d
      ┃       #2 1 durian took the seat that a bridegroom was about to sit on.
      ●     Port Pardon  dd
      ┃       #3 2 durians lodged somewhere in the sailors' reading room. The
      ┃         search continues.
      ○     Grand Terminus

The next morning, four fans are on their way to pay ฿84 each for a durian, and `restock` refills your
stalls. `map` shows each town's crazes, `trace 1` follows spill #1, and `books` says where everything
went. `help` explains every command, and `year` lists the rents, festivals and trains.

Towns also offer contracts. You `sign` one in the morning and pay a deposit, and you earn its fee by
leaving the goods in front of a train that calls there. `timetable` says which trains are due.

Once a season, you can wave a red `flag` at the horn. The driver brakes, which gives every helper 10
more seconds, and you pay a fine of ฿100 on the spot.

## What's proved
These hold for every seed and every sequence of moves. Most are claims in src/game.stet, in the terms
of src/rules.stet.
- **The books balance.** Every item bought is counted once, as sold, spoiled, squashed, delivered or
  in stock. Your cash is your savings plus what came in, less what went out.
- **A refused move changes nothing.** `fold 1 2 3` is three moves.
- **The horn is honest.** Something that you order folded is folded exactly when it's still standing
  and a helper whom you allowed has the time. Only a flag changes the count, and each costs one fine.
- **A full market is never saved whole.** That's five piles and five awnings, standing at the horn.
- **The train takes every pile and awning that you didn't fold,** and nothing else.
- **Every craze comes from a spill** of those goods on that town, and every spill starts one.
- **Goods rot at the day's rate** for where they are, rounded up or down to a whole item.
- **A signed contract pays once,** exactly when enough of its goods land on its town in time. What's
  forecast for it when you `wait` is what lands, and every deposit is returned, lost or still held.
- **Nothing that you type can crash the game,** unless it runs out of memory.

The proofs are about the game's own numbers, and rely on what Stet's libraries claim. They take the
game's word for figures such as prices, rates of rot, the helpers' speeds, the trains' stops, the
size of a crowd and a contract's terms.

## What's only tested
- **The screens tell the truth.** A random player types whole years, and tests compare the books,
  the map, the prices, the horn and the contracts on its screens with what happens. Those screens
  also have to fit in 78 columns.
- **A typed line becomes the right moves,** and the morning's moves buy the right amounts. A plain
  model of the morning checks that, along with `restock`.
- **A flag is refused for a full market only if it would let you save it whole.** A model that tries
  every order of jobs checks that.
- **The figures and the wording are right** in chosen examples, and a seed plays the same year again.
- **The joke is the winning strategy.** In sample years, spilling on purpose beats folding all you
  can, which beats keeping to baskets.

## Changing it
SPEC.md is the brief, and NOTES.md has the rules in detail. src/game.stet is the game, which neither
reads nor prints. src/session.stet runs a typed line against it, and src/main.stet is the terminal.
Tests share the helpers in src/playing.tests and src/screens.tests, and the random player in
src/player.tests. A change has to pass both of these:

    stet prove --thorough
    stet test --thorough --scripts
