# Notes

## Open questions
- SPEC.md gives a scrap three fates, and a bin isn't one. So a scrap is a piece of rubbish that reaches the ground. What goes in a bin is reported apart, and never comes out again.
- A pigeon only chooses places that it remembers or where it sees a bird, so it could never find a new stall. Here it may stop for crumbs that it happens to fly over on the way to the place that it chose.
- SPEC.md names no ending and no saved games. A game is one season, played in one sitting.

## Rules that must always hold
1. Each scrap is swept, eaten or still lying there, and is never counted twice.
2. A pigeon chooses its destination from its own memories or from birds that it can see.
3. Moving a stall doesn't change what any bird expects. Habits only wear off a little at a time.
4. Pigeons eat only what's edible, and foul only what lies beneath their perches.
5. I never spend money that I don't have, and I pay just what I was told or what I offered.
6. An order that's refused changes nothing, and looking at things is free.
7. The same seed and the same orders give the same game.
