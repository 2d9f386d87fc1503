# Mind the Mangoes

You run five stalls on a working railway for a year of 24 market days. Buy stock, lay it out, place
your three helpers and open. When the horn sounds, fold what you can. Baskets pass under the train,
while piles and awnings leave with it, and towns develop a taste for whatever hits them. Their
people ride in later and pay double.

      ●     Port Pardon  dd ccc a
      ┃       #6 2 durians lodged somewhere in the sailors' reading room. The
      ┃         search continues.
      ┃       #7 3 chilies got handed round the customs shed as sweets.

## Playing

    stet build
    tmp/main --seed 3

It reads and prints whole lines. `--seed` picks a year, which is otherwise random. Color is on in a
terminal, and `--color always` or `--color off` overrides that. A first day might be:

    pile 1 mango 26; pile 2 egg 24; basket 3 squid 6; pile 4 durian 6
    pile 5 chili 20; awning 1 3; open
    fold 1 2
    wait
    map
    trace 1
    books

After that, `restock` refills the stalls, and `help` lists the rest. A year is played in one sitting,
and isn't saved.

## What's proved
- Every item bought is counted once: as sold, spoiled, squashed, delivered, or in stock. What's
  counted as delivered equals the spills on record.
- A train leaves baskets and whatever was folded, and takes every other pile and awning. It spills
  only at its own stops, and nothing else spills anything.
- Every craze comes from an earlier spill of those goods on that town, and every spill is a craze
  for the next four market days.
- A helper folds something that's standing exactly when the walk and the job fit in the seconds that
  they have left. The horn's count doesn't change, and the train doesn't come until you wait for it.
- At most six things are folded at one horn, out of a full market's ten.
- Cash is your savings plus takings, less stock, rent and offerings. A refused move changes nothing.

## What's only tested
- That the screens show those numbers: the books, the map, the traces and the horn's count.
- That the train is told what you folded, and that the fans who turn up are those of the crazes.
- How long jobs take, how much sells or rots, prices, the calendar, and reading commands.
- That spilling on purpose beats folding everything you can, which beats keeping to baskets.

Indexes and arithmetic are checked as the game runs, and aren't all proved safe.
