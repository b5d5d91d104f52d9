# Keeper of the Square

Keeper of the Square is a game for the terminal, in which you keep a market square clean with three
sweepers and a flock of pigeons that learns your timetable.

For 28 days the town pays you £80 a day, less £1 for each complaint. Sweepers and bins come out of
your purse, and your aim is to end the season with as much in it as you can. If three days running
have 60 complaints or more, you're dismissed. Pigeons eat crumbs for free, but they remember where
and when they ate, follow birds that are eating, and foul whatever is beneath their perches.

## How to play

Build the game with `stet build`, and start it with `tmp/main`. Type one command on each line, and
`help` lists them all. The square is a grid of patches from A1 to G5, which `map` draws.

You begin with the last keeper's rounds and bins. Each morning you can change the sweepers' rounds,
hire bins, and pay traders to move their stalls. Then `go` plays the day, and prints maps of the
crumbs, droppings and complaints. This example plays a first morning:

    stet build
    tmp/main --seed 1 <<'END'
    round cleo 17-19 C3 B4 B5
    bin B4
    ask bakery B1
    offer bakery B1 16
    go
    habits
    END

It gives Cleo an evening round, hires a bin, moves the bakery and opens the market. Here is a little
of what it prints:

    Mrs Okafor shakes on £16, and wheels the stall to B1.
    Nobody tells the pigeons.
    ...
    Complaints: 11 (3 about wrappers, 8 about droppings).
    ...
    The town paid £69, and the day cost £48.
    ...
    How sure the average pigeon is of a meal, out of 100:
    Hour             7   8   9  10  11  12  13  14  15  16  17  18
    B1               .  14   8   3   .   .   .   .   .  12   8   .
    C2              22  32  21  18   5   .   .   .   9  23   8   3

The flock has found the bakery at B1, but it still expects breakfast at C2, where the stall used to
be. These commands help you to plan the next day:

- `look F4` shows one patch's last day hour by hour, and `watch Dot` follows one pigeon.
- `route` shows where each sweeper will be in every quarter of an hour.
- `today` goes before an order that's for one day only, as in `today round bram 10-11 C1`, and
  `today clear` goes back to the standing orders.
- `undo` takes back this morning's last order or deal, and then the one before.

A season is played in one sitting. It ends at `quit` or when the input ends, and nothing is saved.
Leave out `--seed` for a random season, or give the same seed again to try another timetable in the
same weather. [NOTES.md](NOTES.md) has the rules in detail.

## What's proved

`stet prove` proves these rules of the game's own state, for every seed and any orders.

- **Scraps.** The bins and the ground together get just as many pieces as the customers throw away.
  On each patch, every scrap is swept, eaten or still lying, and the hours add up to the day.
- **Pigeons.** A bird sets off only for a perch that it knows, a meal that it remembers, or a bird
  that's eating in its view. It eats only crumbs, and fouls only the patch beneath its perch.
- **Habits.** Only `go` changes a bird, so moving a stall doesn't. A memory loses at most a quarter
  in a day, and grows only when that bird eats at that place and hour.
- **Orders.** Outside an order's hours, a sweeper keeps the same hours and loop of stops. An order
  with `today` leaves the standing orders alone, and is gone next morning. A day is charged for and
  played with today's orders.
- **Money.** The purse never goes below zero. A deal costs just what you offered, and a day pays £80
  less the complaints, or nothing if there are more, plus £25 if an occasion went well.
- **Prices.** A trader who will discuss a patch accepts their asking price if you have the money,
  and that price doesn't rise during the morning.
- **Undo.** It puts the orders, the stalls and the purse back as they were before the last order or
  deal, and never reaches back into a day that has been played.
- **Mistakes.** Looking at things changes nothing, and nor does a line that isn't understood, or an
  order, offer or day that isn't allowed.
- **Luck.** After the first day, the weather and each trader's firmness come from just the seed and
  the day's number.

## What's only tested

`stet test --scripts` tests the rest, on examples and on generated games.

- The game reads your line correctly, and prints its real figures in the maps, tables and replies.
- A route follows from its rounds, and the rest of an interrupted round carries on from the right
  stop. Sweepers clear the right amounts, empty the bins and shoo the birds.
- Rubbish falls on the right patches, and each bin catches its share.
- Wages, rent, complaints and traders' prices are worked out correctly, and occasions are judged
  by the mess. A trader who's still talking will discuss any free patch.
- A pigeon's view is blocked by the tower and the tree. The flock learns the stalls' and sweepers'
  hours, finds a stall wherever it stands, and is slow to give up an old pitch.
- A seed repeats its game, and two plans that print the same give the same evening.
- The game ends when it should. A good timetable lasts the season, and an idle keeper is dismissed.

It isn't proved that the game never stops with an error. Arithmetic and indexes that aren't proved
safe are checked as it runs.
