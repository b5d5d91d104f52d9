# Reviews

## 2027-01-07, after `undo`

**No bug found.**

### What I tried
- 400 random games (7,782 days, 48,516 undos) against a separate model. It checked the orders and
  `today`, routes, prices, refunds, refused days, pay, occasions and dismissal, and every patch's
  `look` and every bird's diary against the evening. 59 of the games were played again without
  their slips, and printed the same evenings.
- The bakery, fruit and noodles on every free patch, with 15 seeds each. The flock ate there within
  ten days in all 1,080 games, and on the first day in 803.
- Odd numbers, hours, spaces, line ends and seeds, unreadable input, and the game piped into itself.
- A round of five million stops (3 s), and a morning of 300,000 orders all taken back (under 1 s).

### For the owner to decide
NOTES.md gives each of these as a rule, so none is a bug. The examples use `--seed 1`.

1. **A deal and `undo` buy a discount for nothing.** `ask fruit D2` names £24. After
   `offer bakery B1 16` and `undo`, the stalls and the purse are as they were, but it names £18, and
   Old Tom still complains of the competition. It costs only Mrs Okafor's talks for that day. Should
   a lower price outlast the move that caused it, even if the trader never named it?
2. **A season can be lost to one line.** `quit`, or the end of the input (Ctrl-D), ends the game at
   once on any day, and nothing is saved. The only way back is to retype the season with its seed.
3. **Two plans that print the same can play differently.** After `unbin C3` and `bin D2`, the
   evening has `Bins caught 37 at E2, 18 at D2.` Add `today unbin E2` and `today bin E2` before `go`,
   and `plan` is unchanged, but it has `26 at D2, 29 at E2`. The older bin wins a tie, and neither
   `help` nor `plan` says so.
