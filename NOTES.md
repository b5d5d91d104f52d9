# Notes

## Open questions
None.

## Rules that must always hold
1. Each piece of rubbish goes in one bin or becomes a scrap. Each scrap is swept, eaten or still lying there, and is never counted twice.
2. A pigeon chooses its destination from its own memories or from birds that it can see. What it sees is true, and it remembers only what it has lived through.
3. Moving a stall doesn't change what any bird expects. Habits only wear off a little at a time, by a quarter in a day at most.
4. Pigeons eat only what's edible, and foul only what lies beneath their perches.
5. I never spend money that I don't have, and I pay just what I was told or what I offered.
6. An order that's refused changes nothing, and nor does looking at things or asking a price.
7. The same seed and the same orders give the same game.
8. Once a trader has named a price for a patch, they take it for the rest of that morning, so long as they're still talking, the patch is free and I have the money.
9. Two games with the same seed have the same weather and equally firm traders on every day that both reach.
10. An order for today does just what it would do without that word, for that one day. Next morning my standing orders are as if I had never given it.
11. The sweepers walk just the route that I was last shown, if I give no order after it, and take none back.
12. What `look` says is what happened. Each hour's scraps balance, and the hours and patches add up to the evening's report.
13. After `undo`, my orders, the stalls and my purse are just as they were before that order or deal. If I then type `go`, the evening is as if I had never made the slip.
14. Nothing can be taken back once its day has been played.
15. Outside an order's hours, a sweeper works the same hours as before, on the same loop of stops.
16. If a `round` leaves the sweeper on the patch where they'd have been anyway, their later route is just as before, unless the order joins two rounds into one.
17. In two games that are otherwise alike, orders that print the same give the same evening, however I arrived at them.

## Other rules that a player would notice
The game's opening text and its `help`, `plan` and `stalls` commands give the fee, the wages, the rent and the stalls' hours.

**The season**
- A game is one season, played in one sitting. Nothing is saved.
- The purse starts at £150. A day is paid for before it opens, and its pay is never below £0. A day with no sweepers and no bins is free, so the player is never stuck.
- Three days running with 60 complaints or more end the game, even on the last day. It also ends at `quit`, or when the input ends.
- The flock has lived for a week under the last keeper, whose rounds and bins stand until they're changed.
- The seed alone fixes each day's weather, and how firm each trader is that day. Two days in ten are wet, and three are sunny. Customers and pigeons may still fall differently under different orders.
- Saturday is the busiest day and Sunday the quietest. Sun brings more people. Rain brings fewer, and washes off half of each patch's droppings, rounded up, but no scraps.
- On days 6, 12, 20 and 27 an occasion pays £25 if its patch has no more mess than people overlook as it begins. It's announced three days ahead.

**Today's orders**
- Today's orders begin each morning as the standing orders. An order with `today` changes today's alone, and one without it changes both.
- A `bin` or `unbin` is refused only if it would change nothing. So `today bin B4` and then `bin B4` keeps that bin for good.
- `today clear` puts today's orders back to the standing ones, and prints the plan. It undoes no deal.
- `plan` and the reply to an order show the standing orders, followed by a sweeper's whole day, or all the bins, where today's differ.
- While any differ, the cost line has today's figures, and is followed by the standing cost even if that's the same.
- `route` and `map` show today's orders. `go` charges for them and plays them, and the evening reports on them. If `go` is refused, they stay.
- A mistake in an order after `today` gets its usual advice, with `today` before any example of a command. Anything else after `today`, or nothing, gets `Write it like this: today rest ada`.

**Taking back a slip**
- `undo` takes back this morning's last order or deal, and then the one before, as far as the start of the morning. It can't itself be undone, and takes no word after it.
- Every accepted `round`, `rest`, `bin` and `unbin` counts, with `today` or without, even if it changed nothing. So does `today clear`. The reply is `Taken back.`, and then what that order's reply shows, as things now stand.
- When a deal is taken back, the stall returns to its old patch and I get back what I paid. That trader has still done talking for the day.
- `undo` passes over everything else, even a refused `go`. An offer that made no deal stays heard, and an insult isn't forgotten.
- `undo` raises no price. If a move lowered another trader's price, that price stands for the morning, even once the move has been taken back.

**Looking at a patch**
- `look` covers the same day as `report`, and nothing that I do in the morning changes it.
- It prints every figure in full, and widens its columns when it must.
- Dropped, Eaten, Swept and Complaints count what happened there in that hour, and a sweeper's row counts the quarters of it that they spent there.
- What's lying, the droppings and the mess are as people found them when the hour ended, so guests at 11:00 found what's under 10. Mess is in points, before any are overlooked, with the stalls where they stood that day.

**Sweepers, bins and complaints**
- A sweeper starts at the first stop after time off, and then takes one step a quarter of an hour, which may be diagonal. They sweep wrappers before crumbs.
- When a `round` or `rest` ends part-way through an older round, the rest of that round is listed and walked from the stop that the sweeper would have been making for in its first quarter of an hour, on the route just before the order. A stop that's named twice counts as two. The standing orders and today's each go by their own route.
- Earlier hours and later rounds keep their lists. Neighbouring hours that have the same list, in the same order, are one round.
- A bin can stand on any patch. It catches 80% of the wrappers and 25% of the crumbs that would fall on or beside it, until it's full. Every bin is emptied overnight.
- Of two bins with room that are equally near, people use the one that `plan` lists first: the top row first, and then from the left. The evening lists the bins in that order too.
- What a bin catches isn't a scrap, since a scrap is rubbish that reaches the ground. It's reported apart, and never comes out again.
- People look at each patch once an hour, and overlook 3 points of mess. A scrap is 1 point, and a dropping is 2, or 4 at a stall or a seat. The rest is multiplied by the patch's passers-by, from 1 to 4, and every 50 of that in a day makes a complaint.

**Stalls**
- Half of a stall's rubbish falls on its patch, and the rest beside it or at the nearest seat. A busier patch makes more.
- The chip stall arrives on day 8 and the ices on day 15, each on the free patch nearest to its usual one.
- A stall can stand on any patch without a landmark, or under the lamp post, the bunting or the tram wire.
- A trader's price depends on passers-by, perches, droppings, rivals and a favourite spot. Their full price for a patch is the lowest that it has been that morning while the patch was free, whether or not I asked. So another stall's move may lower it at once, but raises it only from the next morning, when prices are worked out afresh.
- A trader's remarks describe the square as it stands, even if the price is from earlier. A price doesn't reserve a patch.
- Each day a trader has a hidden least price, from 60% to 100% of the full price, rounded down. A counter-offer is halfway between the two.
- A trader hears two offers a day, and moves once at most. An offer below half of their least ends the day's talks, and adds £4 to their prices for the season.

**Pigeons**
- A pigeon sees birds up to three patches away, but not past the clock tower or the plane tree. It's drawn most to those that are eating and well fed.
- It remembers a meal by place and hour, and tries the hours on either side too. Being shooed weakens the memory faster than finding nothing.
- A sweeper shoos only the birds that come down to eat on the patch being swept, and not those that are perched above it.
- A pigeon holds 5 crumbs and digests one every two hours. The fuller it is, the more it fouls.
- A hungry bird waits on the perch nearest to its likeliest meal. If it expects none, or keeps being let down, it roams between the perches that it has passed.
- A pigeon may stop for crumbs that it flies over on its way to the place that it chose. That's how the flock finds a new stall.
- It flies to a meal by a shortest way. On the way to a perch, its first step may be in any direction, so no patch is out of the flock's reach.
- The flock has 8 to 32 birds. One joins after a day when they ate 8 crumbs each on average, and the hungriest leaves after a day of less than 4.
