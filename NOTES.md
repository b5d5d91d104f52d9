# Notes

## Rules that must always hold
1. Each piece of rubbish goes in one bin, which it never leaves, or reaches the ground and becomes a scrap. Each scrap is swept, eaten or still lying there, and is never counted twice.
2. A pigeon chooses its destination from its own memories or from birds that it can see. What it sees is true, and it remembers only what it has lived through.
3. Moving a stall doesn't change what any bird expects. Habits only wear off a little at a time, by a quarter in a day at most.
4. Pigeons eat only what's edible, and foul only what lies beneath their perches.
5. I never spend money that I don't have, and I pay just what I was told or what I offered.
6. An order or a `go` that's refused changes nothing, and nor does looking at things or asking a price.
7. The same seed and the same orders give the same game. In games that are otherwise alike, orders that print the same give the same evening, however I arrived at them.
8. The seed alone fixes each day's weather, and how firm each trader is that day.
9. A trader takes any price that they've named for a patch for the rest of that morning, so long as they're still talking, the patch is free and I have the money. Their full price is the lowest that it has been that morning while the patch was free, whether or not I asked. So another stall's move, or its `undo`, may lower a price at once, but raises it only from the next morning.
10. An order with `today` does just what it would do without that word, for that one day. An order without it changes both today's orders and the standing ones. Next morning, my standing orders are as if I had never given an order for today, and today's begin as those.
11. The sweepers walk just the route that I was last shown, if I give no order after it, and take none back.
12. What `look` says is what happened on the day of the last report, whatever I've done since. Each hour's scraps balance, and the hours and patches add up to that report.
13. `undo` takes back the last accepted order, `today clear` or deal that still stands, even one that changed nothing, and passes over everything else. My orders, the stalls and my purse are then just as they were before it, and the evening is as if I had never made the slip. Traders forget no offer, so one whose deal is taken back has still done talking. Nothing can be taken back once its day has been played, and nor can an `undo`.
14. Outside an order's hours, a sweeper works the same hours as before, on the same loop of stops. If a `round` leaves them on the patch where they'd have been anyway, their later route is just as before, unless the order joins two rounds into one.

## Other rules that a player would notice
The game's opening text and its `help`, `plan` and `stalls` commands give the wages, the rent and the stalls' hours.

**The season**
- The purse starts at £150. A day is paid for before it opens, and its pay is never below £0. A day with no sweepers and no bins is free, so the player is never stuck.
- The keeper can be dismissed even on the last day.
- The flock has lived for a week under the last keeper.
- Two days in ten are wet, and three are sunny.
- Saturday is the busiest day and Sunday the quietest. Sun brings more people. Rain brings fewer, and washes off half of each patch's droppings, rounded up, but no scraps.
- On days 6, 12, 20 and 27 an occasion pays £25 if its patch has no more mess than people overlook as it begins. It's announced three days ahead.

**What the game prints**
- `plan` and the reply to an order show the standing orders, followed by a sweeper's whole day, or all the bins, where today's differ. While any differ, the cost line has today's figures, and is followed by the standing cost even if that's the same.
- `route` and `map` show today's orders, and `today clear` prints the plan.
- The reply to `undo` is `Taken back.`, and then what that order's reply shows, as things now stand. For a deal, it gives the old patch and the refund.
- A mistake in an order after `today` gets its usual advice, with `today` before any example of a command. Anything else after `today`, or nothing, gets `Write it like this: today rest ada`. A word after `undo` is a mistake.
- `look` prints every figure in full, and widens its columns when it must.
- In a `look`, Dropped, Eaten, Swept and Complaints count what happened there in that hour, and a sweeper's row counts the quarters of it that they spent there.
- What's lying, the droppings and the mess are as people found them when the hour ended, so guests at 11:00 found what's under 10. Mess is in points, before any are overlooked, with the stalls where they stood that day.

**Sweepers, bins and complaints**
- A sweeper starts at the first stop after time off, and then takes one step a quarter of an hour, which may be diagonal. They sweep wrappers before crumbs.
- When a `round` or `rest` ends part-way through an older round, only the rest of that round gets a new list. It's listed and walked from the stop that the sweeper would have been making for in its first quarter of an hour, on the route just before the order. A stop that's named twice counts as two. The standing orders and today's each go by their own route.
- Neighbouring hours that have the same list, in the same order, are one round.
- A `bin` or `unbin` is refused only if it would change nothing. So `today bin B4` and then `bin B4` keeps that bin for good.
- A bin can stand on any patch. It catches 80% of the wrappers and 25% of the crumbs that would fall on or beside it, until it's full. Its catch is reported apart from the scraps, and it's emptied overnight.
- Of two bins with room that are equally near, people use the one that `plan` lists first: the top row first, and then from the left. The evening lists the bins in that order too.
- People look at each patch once an hour, and overlook 3 points of mess. A scrap is 1 point, and a dropping is 2, or 4 at a stall or a seat. The rest is multiplied by the patch's passers-by, from 1 to 4, and every 50 of that in a day makes a complaint.

**Stalls**
- Half of a stall's rubbish falls on its patch, and the rest beside it or at the nearest seat. A busier patch makes more.
- The chip stall arrives on day 8 and the ices on day 15, each on the free patch nearest to its usual one.
- A stall can stand on any patch without a landmark, or under the lamp post, the bunting or the tram wire.
- Traders care about passers-by, perches, droppings, rivals and a favourite spot. Their remarks describe the square as it stands, even if the price is from earlier. Naming a price doesn't reserve a patch.
- Each day a trader has a hidden least price, from 60% to 100% of the full price, rounded down. A counter-offer is halfway between the two.
- A trader hears two offers a day, and moves once at most. An offer below half of their least ends the day's talks, and adds £4 to their prices for the season.

**Pigeons**
- A pigeon sees birds up to three patches away, but not past the clock tower or the plane tree. It's drawn most to those that are eating and well fed.
- It remembers a meal by place and hour, and tries the hours on either side too. Being shooed weakens the memory faster than finding nothing.
- A sweeper shoos only the birds that come down to eat on the patch being swept, and not those that are perched above it.
- A pigeon holds 5 crumbs and digests one every two hours. The fuller it is, the more it fouls.
- A hungry bird waits on the perch nearest to its likeliest meal. If it expects none, or keeps being let down, it roams between the perches that it has passed.
- A pigeon may stop for crumbs that it flies over on its way to the place that it chose. That's how the flock finds a new stall.
- It flies to a meal by a shortest way. On the way to a perch, its first step may be in any direction, so no patch is out of the flock's reach.
- The flock has 8 to 32 birds. One joins after a day when they ate 8 crumbs each on average, and the hungriest leaves after a day of less than 4.
