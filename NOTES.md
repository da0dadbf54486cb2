# Notes

## Open questions
- **Which filter structures?** The spec says "small fixed-point filters". We take one direct-form section that feeds back up to four past outputs, in words of up to 32 bits. Lattices and state-space forms can't be described. A cascade has to be checked a section at a time, and a later section's verdict holds only if the ones before it are quiet.
- **Is an output that sticks at a nonzero value a hum?** We say yes: it's a cycle of period 1, and a filter that has one isn't quiet.
- **What makes an oscillation the largest?** We take its peak, the furthest that the output gets from zero. So an output that's stuck at 40 is worse than one that twitches between -1 and 1.

## Rules that must always hold
1. Every cycle that I'm shown returns exactly to its starting state.
2. The arithmetic is the one that I described, bit for bit.
3. My filter is called quiet only for starting states that a search or a proof covered.
4. No twitch that rounding sustains lies outside the region that I'm given.
5. A search that's called complete misses no cycle, and counts none twice.
6. No remedy is ranked above one whose largest oscillation found is smaller.
