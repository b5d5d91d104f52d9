# Reviews

## 2027-01-07, after `undo`

**No bug found.**

### What I tried
- 400 random games (7,782 days, 48,516 undos) against a separate model. It checked the orders and
  `today`, routes, prices, refunds, refused days, pay, occasions and dismissal, and every patch's
  `look` and every bird's diary against the evening. 59 of the games were played again without
  their slips, and printed the same evenings.
- The bakery, fruit and noodles on every free patch, with 15 seeds each. The flock ate there within
  ten days in all 1,080 games, and on the first day in 803.
- Odd numbers, hours, spaces, line ends and seeds, unreadable input, and the game piped into itself.
- A round of five million stops (3 s), and a morning of 300,000 orders all taken back (under 1 s).

### For the owner to decide
NOTES.md gives each of these as a rule, so none is a bug. The examples use `--seed 1`.

1. **A deal and `undo` buy a discount for nothing.** `ask fruit D2` names £24. After
   `offer bakery B1 16` and `undo`, the stalls and the purse are as they were, but it names £18, and
   Old Tom still complains of the competition. It costs only Mrs Okafor's talks for that day. Should
   a lower price outlast the move that caused it, even if the trader never named it?
2. **A season can be lost to one line.** `quit`, or the end of the input (Ctrl-D), ends the game at
   once on any day, and nothing is saved. The only way back is to retype the season with its seed.
3. **Two plans that print the same can play differently.** After `unbin C3` and `bin D2`, the
   evening has `Bins caught 37 at E2, 18 at D2.` Add `today unbin E2` and `today bin E2` before `go`,
   and `plan` is unchanged, but it has `26 at D2, 29 at E2`. The older bin wins a tie, and neither
   `help` nor `plan` says so.

**Settled by the owner:** 1 and 2 stay as they are. For 3, the bin that `plan` lists first wins a tie.

## 2027-01-07, a second look: the terminal and the flock

**No bug found.**

### What I tried
- Playing at a real terminal and through pipes: two idle minutes, stopping and resuming, a resize,
  an arrow key, Ctrl-D in mid-line, Ctrl-C, a hang-up, a line sent a byte at a time, a byte-order
  mark and a full disk.
- 300 random games without `undo` (6,288 days), against a build from before it. All printed the same.
- 150 games (3,221 days), with each bird's diary checked against the others' and against `route` and
  `look`: who could see and follow whom, newcomers' memories, stops on the way, shooing, appetite,
  fouling, who joins or leaves, and each hour's complaints. A bird can see past the tower's corner,
  as from E3 to B1, which seems fair.
- Whole seasons, on 100 or 200 seeds each. A sweeper on C2 from 8 to 9 cuts that hour's habit from
  34 to 3 in ten days, and leaves 7 and 9 alone. A moved bakery's old pitch falls from 30 to 13 in a
  week, and to 6 in two. The weather's odds are as NOTES.md says. With no sweepers, the keeper is
  dismissed even with the stalls at the edges.
- New stalls arriving when their usual patches are taken.

### For the owner to decide
Neither breaks a rule. The examples use `--seed 1`.

1. **Changing one hour of a round changes where the sweeper goes in the later hours.** Bram already
   walks E5 F4 F4 E3 from 16 to 17. After `today round bram 16-17 E5 F4 F4 E3`, his old round starts
   again from its first stop at 17, so that evening he never sweeps D3, C2, C1, B2 or B3. The reply
   says `no time to reach` them, and `route` is right. But `help` says "for those hours only", and
   NOTES.md doesn't give the rule. Should the rest of a round carry on from where it would have been?
2. **A counter-offer gives away the hidden least price, to within £1.** Offering half of the full
   price, rounded up, never insults. Twice the counter-offer, less the full price, plus £1 is then
   always taken, as it was on 300 seeds of 300. Old Tom asks £24 for D2, answers £12 with £22, and
   takes £21. Is haggling meant to carry no risk for a player who has worked that out?

**Settled by the owner:** for 1, the rest of a round carries on by the clock. 2 stays as it is.
