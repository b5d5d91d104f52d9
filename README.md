# Keeper of the Square

Keep a market square clean with three sweepers and a flock of pigeons that learns your timetable.

The town pays you for 28 days, less a pound for each complaint. Each morning you set the sweepers'
rounds, place bins and haggle with traders over where their stalls stand. Each evening you get maps
of the crumbs, droppings and complaints. Pigeons eat crumbs for free, but they remember where and
when they ate, follow birds that are eating, and foul whatever is beneath their perches.

You begin with the last keeper's rounds and bins. Three days running with 60 complaints or more get
you dismissed. A season is played in one sitting: it ends at `quit` or when the input ends, and
nothing is saved.

## Playing

    stet build
    tmp/main --seed 1

Leave out `--seed` for a random season. A seed has the same weather whatever you do, so you can
replay it to compare timetables. Type one command on each line, and `help` lists them all. Here's a
first morning:

    report
    round cleo 17-19 C3 B4 B5
    bin B4
    ask bakery B1
    offer bakery B1 16
    go
    habits
    watch Dot
    quit

That reads last night's maps, gives Cleo an evening round, hires a bin, moves the bakery and opens
the market. Then `habits` shows that the flock still expects breakfast at C2, where the bakery used
to be, and `watch` tells where one pigeon went and why.

To plan by the clock, `look F4` shows one patch's last day hour by hour, and `route` shows where
each sweeper will be in every quarter of an hour. Put `today` before `round`, `rest`, `bin` or
`unbin` to give that order for one day only, as in `today round bram 10-11 C1`, and type
`today clear` to go back to the standing orders. If an order ends part-way through an older round,
the rest of that round carries on from the stop that the sweeper would have been making for.

After a slip, `undo` takes back this morning's last order or deal, and typing it again takes back
the one before. A trader returns your money and wheels the stall back, but has done talking
for the day.

## What's proved

The rules below are proved of the game itself. Reading your line and printing the reply are only
tested. So is passing on an `offer` with the trader and patch that you typed, and that every `go`
tries to open the market.

**Scraps**
- What the bins catch in a day, plus what falls on the ground, is just what the customers threw
  away. That's a count for the whole square. Which patch gets a piece is only tested.
- On each patch, and in the evening's total, the scraps that were left over or dropped equal those
  that are swept, eaten or still lying. Each day opens with as many as were lying the night before.
- What a patch counts as eaten is just what the birds' diaries have for it. It counts nothing as
  swept unless a sweeper was there that day.
- A pigeon that feeds gains just the crumbs that its patch loses, and leaves the wrappers. It fouls
  only the patch that it's perched over, and droppings lie only beneath perches.

**A patch's hours**
- In the record behind `look`, each hour's scraps balance, and a patch's twelve hours add up to its
  count in the evening's report. Its complaints add up to the report's, by patch and by hour. No
  line but `go` changes that record. That each figure is under the right hour, and the rows for
  droppings, mess and visits, are only tested.

**Rounds and bins**
- Outside an order's hours, a sweeper works the same hours as before, on the same loop of stops.
  Only what's left of a round that the order ends in can begin at another stop, and the other
  sweepers' orders don't change. That it's the stop they would have been making for is only tested.
  So is that their later route is as before, if a `round` leaves them where they'd have been anyway
  and joins no two rounds into one.
- The orders keep their bins top row first and then from the left, however they were hired, and the
  day has them in that order. A bin only gets a piece if no bin with room is nearer, or as near and
  earlier in that order. Measuring the distance, a bin's reach and how much it catches are only
  tested. So is that two plans that print the same give the same evening.

**Today's orders**
- An order makes the same change to today's orders with `today` or without it, and only one without
  it changes the standing orders. A round or a rest gives that sweeper just those stops, or none, in
  its hours. An order is refused just when it's a `bin` or `unbin` that would change nothing.
- Today's orders go back to the standing ones at `today clear` and when a day has been played. No
  other line but an order or `undo` changes them.
- A day is charged for and played with today's orders. It has just their bins, and in each quarter
  of an hour, scraps are swept only where the routes put a sweeper. Working out the routes, how much
  is swept, scrubbing droppings and emptying bins are only tested.

**Taking back a slip**
- Each accepted order, each `today clear` and each deal can be taken back, and nothing else can.
  `undo` takes back the last that still stands, and puts the standing orders, today's orders, the
  stalls and the purse just as they were before it. With none left, it changes nothing.
- It changes nothing that a trader has heard or resented, and raises no price.
- A slip that was taken back plays no part in the day's scraps, droppings or complaints. They follow
  from just the square, today's orders, the date, the weather and the seed. That the rest of the
  evening is the same is only tested.
- Once a day has been played there's nothing to take back. A refused `go` leaves it all there.

**Choices**
- Each time that the flock moves, each pigeon has one turn. It only sets off for a perch that it
  knows, a place where it expects food at about that hour, or another bird that's eating in its own
  view. It comes down anywhere else only if there are crumbs there. That they're on its way is only
  tested.
- A pigeon is shown all the birds in its view and no others, with where they really are, whether
  they're really eating and how full they really are. The line of sight, and that a bird learns a
  new perch only by flying over it, are only tested.

**Habits**
- No line but `go` changes a bird, a scrap or a dropping, not even an offer that moves a stall.
- A disappointment takes at most a fifth of one memory, and the flock's night at most a 25th of
  each. A whole `go` leaves every bird that stays at least three quarters of every memory.
- A bird only grows surer of a place and hour by eating there and then itself, and a newcomer
  expects nothing.

**Money and orders**
- The purse never goes below zero. A day is refused just when its cost is more than the purse, and
  otherwise takes just that cost. It pays £80 less the complaints, or nothing if there are more, and
  £25 for pleased guests. Warnings count the days running with 60 complaints or more. Adding up the
  wages and rent, counting the complaints and judging an occasion are only tested.
- Whenever a trader will discuss a patch, they accept their asking price if you have the money. A
  counter-offer becomes the asking price. No line but `go` raises it, even if the patch is taken and
  then freed again. That a trader who's still talking will discuss every free patch is only tested.
  So is working out the price, as the lowest of the morning and afresh each day.
- A deal costs just what you offered, and an offer that is turned down takes nothing from the purse.
  No line but an offer, `undo` or `go` changes the purse.
- Nothing is changed by looking at things, by a line that isn't understood, or by an order, offer or
  day that isn't allowed, such as one that you can't afford. An offer that a trader hears and turns
  down still counts.
- No two stalls share a patch.

**Weather and traders**
- After the first day, each day's weather and each trader's firmness are drawn from just the seed
  and the day's number. On any day, no order or offer changes them. Firmness is from 60% to 100%.
  The odds, and that they vary, are only tested.

It isn't proved that the game never stops with an error: arithmetic and indexes that aren't proved
safe are checked as it runs. The compiler also checks that starting a game and answering a line use
no clock, file or fresh random number.

## What's only tested

Everything else, including that the flock learns the stalls' and sweepers' hours, finds a stall
wherever it stands and keeps calling at an old pitch for weeks; that memories do fade; shooing,
routes, emptying bins, complaints and traders' prices; reading commands; that the printed maps, tables,
totals, quotes and pay slips are the game's real figures; that a seed repeats its game; when the
game ends; and that a good timetable lasts the season while an idle keeper is dismissed.
