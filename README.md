# Mind the Mangoes

You run five stalls on a working railway for a year of 24 market days. Buy stock, lay it out, place
your three helpers and open. When the horn sounds, fold what you can. Baskets pass under the train,
while piles and awnings leave with it, and towns develop a taste for whatever hits them. Their
people ride in later and pay double. Towns also offer contracts, which you can only fill by leaving
goods in front of the right train.

      ●     Port Pardon  dd ccc a
      ┃       #6 2 durians lodged somewhere in the sailors' reading room. The
      ┃         search continues.
      ┃       #7 3 chilies got handed round the customs shed as sweets.

## Playing

    stet build
    tmp/main --seed 3

It reads and prints whole lines. `--seed` picks a year, which is otherwise random. Color is on in a
terminal, and `--color always` or `--color off` overrides that. A first day might be:

    pile 1 mango 26; pile 2 egg 24; basket 3 squid 6; pile 4 durian 6
    pile 5 chili 20; awning 1 3; open
    fold 1 2
    wait
    map
    trace 1
    books

After that, `restock` refills the stalls, and `help` lists the rest. A year is played in one sitting,
and isn't saved. The opening screen gives its seed, so that you can start it again. You're told it
once more if you `quit` early or the input ends.

There's a new contract on each odd day up to 21. `sign` takes it and pays its deposit, `timetable`
gives the trains that are due, and `contracts` lists the offers so far. With `--seed 3`, this earns
฿600 from Royal Spa:

    sign; open; wait; open; wait; open; wait
    pile 1 mango 36; open
    wait

A contract may get no train at all. The morning warns you when none is timetabled.

Once a season, `flag` at the horn makes the driver brake. That adds 10 seconds to the count, for a
fine of ฿100. He won't do it if you'd then have time for all five piles and all five awnings. The horn
says whether an unused flag would work, and if not, why.

## What's proved
These hold for any seed and any moves. They're proved of the game's own numbers. That a typed line
becomes the right moves, and that the screens and the map show those numbers, is only tested. Most
of the rules are claims on `Game.play`, in the terms of src/rules.stet.
- **The books.** Every item bought is counted once: as sold, spoiled, squashed, delivered, or in
  stock. What a move reports as bought, sold or rotted goes in that column, and nothing else does.
  What's counted as delivered equals the spills on record.
- **The money.** Cash is your savings plus takings, fees and returned deposits, less stock, rent,
  offerings, fines and deposits paid. Each item sold brings in its usual price, or double from a fan.
  Stock costs the day's price, and you're evicted only if you can't pay the rent, even with that
  day's fees.
- **A refused move** changes nothing. `fold 1 2 3` is three moves, so those before a refused one stay
  done.
- **The stalls.** If it's accepted, a `pile`, `basket`, `clear`, `awning` or `furl` gives its stall
  the shape, goods, count or awning that you asked for, and leaves the other stalls alone.
- **The horn** counts the train's usual seconds of warning, or up to four fewer if it's early. Only a
  flag changes the count. A pile or awning that you order folded is folded exactly when it's still
  standing and the helper you named has time for the walk and the job. If you name nobody, any
  helper with the time will do.
- **A full market** is five piles and five awnings, all still standing at the horn. It's never all
  folded, even with a flag. Without one, at most six things are.
- **The flag** works exactly when it's the horn, this season's is unused and you can pay the fine,
  except that a full market may be refused. Tests, not proofs, show that this happens just when the
  flag would let you save it whole. A flag adds 10 seconds, and leaves the train, the goods, the
  helpers and their work as they were. Each costs one fine of ฿100, and nothing else is fined.
- **Undo** always works at the horn. It leaves nothing folded, and each helper where you placed them
  with the whole count and no more. A flag's seconds and its fine stay.
- **The train** comes when you wait for it, and is the one that the horn was for. It takes every
  pile and awning that you didn't fold, and nothing else. Of each kind of goods that it takes, some
  reach a town. It spills only at its own stops, and nothing else spills anything.
- **Crazes.** Every craze comes from an earlier spill of those goods on that town, and every spill
  starts one craze, for the next four market days. No later spill changes how many fans it brings.
- **Fans** are exactly those of the day's crazes. Oldest craze first, each fan buys one item at
  double price, for as long as the stalls have any that the train spared.
- **Rot.** Overnight, the store and each stall lose a percentage of what they held at dusk, rounded
  up or down to a whole item. The day has one rate for goods in the store or under an awning that
  the train left, and another for goods on any other stall, in a pile or a basket.
- **Signing** works exactly when it's morning, the day has an offer that you haven't signed, and you
  have its deposit. It takes that offer. No other move signs a contract, and none cancels one.
- **Contracts.** After every move, each signed contract has cost one deposit. It has paid its fee
  and returned that deposit once if enough of its goods were spilled on its town, on the day of the
  offer or the three after, and otherwise not at all. Nothing else pays a fee. Every deposit is
  returned, lost or still held, and none is held once the year has ended.
- **Aiming.** What's forecast for a running contract at the moment you `wait` is what lands. The load
  that a train "must take" lands enough, as does any larger one, and no smaller one does.
- **No crash.** Whatever is typed, no index is out of range, no sum overflows and nothing panics.

## Where the proofs stop
- The proofs take the game's own word for its figures:
  - each day's prices, rent, train and rates of rot, and how long a walk or a job takes
  - where a train stops, how much it squashes, and how it shares the rest among its stops
  - how many locals come, and how many fans a spill draws
  - each contract's town, goods, count, fee and deposit.
- They don't say that an offering makes the express likelier, that an order which names nobody goes
  to whoever would finish first, or that `restock` remembers your last layout.
- They say when `sign`, `open`, `fold`, `undo`, `flag` and `wait` must be accepted. That the other
  morning moves are accepted, and buy or take from the store the right amount, is only tested.
- The proofs rely on what Stet's libraries claim. Running out of memory, a failed terminal or Ctrl-C
  still ends the game, and loses the year.

## What's only tested
A random player (src/player.tests) types whole years, and the tests read its screens:
- The printed books equal the game's numbers, and the sum of all that the player was told.
- Each day's map and each trace show the right spills under the right towns. The fans that the map
  and the morning promise are the ones who turn up, and a closed market is promised none.
- The prices, rent, cash, stalls' labels and train's stops on screen are the game's own, and the
  reports credit fans and the best advertisement to the right spills.
- Each price under "sells" is what that day's locals pay, and goods that they won't buy have a dash.
- Whatever a move costs, that day's screens had given the price.
- Each night, the store and every stall lose the percentage that the morning printed for that place.
- The horn's printed count, its table and the prompt agree with a separate model, for every helper,
  on piles and awnings, before and after a flag, and the train takes what that model leaves standing.
- The horn and its prompt offer the flag exactly when waving it works. For an unused one that
  wouldn't, the horn gives the reason that `flag` does. Waiting straight after a flag gives the
  sales, spills and fans that waiting without it would have.
- When it signs contracts, a plain model (src/contract_years.tests) agrees with the terms, the money,
  the day's reports, `contracts`, `look`, the map, the traces and the year's end, on which spills
  counted and when a contract lapses or fails. Those screens fit the page.
- What the horn last printed for a contract is what lands, even after `fold 5; wait` on one line.
- `timetable` gives the trains that are due, and never the express that replaces one.
- The morning warns of exactly the contracts whose towns `timetable` doesn't reach in time.
- When it never signs or flags, a dozen years end with the cash and the number of spills that they
  had before there were contracts or flags. A dozen in which it does both end as recorded too.

The search for a way to save a full market agrees with a model that tries every order of jobs
(src/full_market.tests).

Generated morning commands go to the game and to a plain model (src/morning.tests), which have to
agree on the stalls, the store, the helpers and the cash, through days of trade and restocks.

Chosen examples cover the rest:
- Reading commands, and that a row of awnings is bought whole or not at all.
- That the track in color is the train's route.
- How many locals and fans come, how much is squashed, the rates of rot, prices and the calendar.
- The trains that an offer names, and the towns' pleas.
- What the driver says, the reasons given for a refused flag, and `help` on it.
- That the morning's table fits the page when its figures are large.
- That the seed is given at the start and when the game stops, and plays the same year again.
- That spilling on purpose beats folding everything you can, which beats keeping to baskets.
