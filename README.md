# Keeper of the Square

Keep a market square clean with three sweepers and a flock of pigeons that learns your timetable.

The town pays you for 28 days, less a pound for each complaint. Each morning you set the sweepers'
rounds, place bins and haggle with traders over where their stalls stand. Each evening you get maps
of the crumbs, droppings and complaints. Pigeons eat crumbs for free, but they remember where and
when they ate, follow birds that are eating, and foul whatever is beneath their perches.

## Playing

    stet build
    tmp/main --seed 1

Leave out `--seed` for a random season. Type one command on each line, and `help` lists them all.
Here's a first morning:

    report
    round cleo 17-19 C3 B4 B5
    bin B4
    ask bakery B1
    offer bakery B1 16
    go
    habits
    watch Dot
    quit

That reads last night's maps, gives Cleo an evening round, hires a bin, moves the bakery and opens
the market. Then `habits` shows that the flock still expects breakfast at C2, where the bakery used
to be, and `watch` tells where one pigeon went and why.

## What's proved

- On each patch, and in the evening's total, the scraps that were left over or dropped equal those
  that are swept, eaten or still lying. Each day opens with just what was lying the night before.
- A pigeon that feeds gains just the crumbs that its patch loses, and leaves the wrappers.
  Droppings lie only beneath perches.
- A pigeon only sets off for a perch that it knows, a place where it expects food at about that
  hour, or a bird that's in its view. It stops short only where there are crumbs. What's in view,
  and that a bird's expectations come from its own meals, are only tested.
- Giving an order or making an offer, even one that moves a stall, changes no bird and no mess.
  A disappointment takes at most a fifth of one memory, and a night at most a 25th of each.
- The purse never goes below zero. A day is refused just when its cost is more than the purse, and
  otherwise takes just that cost. Adding up the wages and rent is only tested. A deal costs just
  what you offered, and an offer that is turned down costs nothing.
- An order, offer or day that the game refuses changes nothing. No two stalls share a patch.

## What's only tested

Everything else, including that the flock learns the stalls' and sweepers' hours and keeps calling
at an old pitch for weeks; that the birds' diaries agree with the ground; routes, bins, complaints
and traders' prices; reading commands and printing reports; that looking is free; that a seed
repeats its game; and that a good timetable lasts the season while an idle keeper is dismissed.
Arithmetic and indexes that aren't proved safe are checked at run time.
