# Notes

## Open questions
- **Which filter structures?** The spec says "small fixed-point filters". We take one direct-form section that feeds back up to four past outputs, in words of up to 32 bits. Lattices and state-space forms can't be described. A cascade has to be checked a section at a time, and a later section's verdict holds only if the ones before it are quiet.
- **Is an output that sticks at a nonzero value a hum?** We say yes: it's a cycle of period 1, and a filter that has one isn't quiet.
- **What makes an oscillation the largest?** We take its peak, the furthest that the output gets from zero. So an output that's stuck at 40 is worse than one that twitches between -1 and 1.
- **Should a run that never settles count as an oscillation found?** We say yes, or a cycle that's too long to close would rank as no hum. But in a filter that's too slow to bound, a run that's only dying away then counts in full, and its remedies' order says little. The alternative is to list those remedies apart, with no rank.
- **Should a filter that carries about 30 fraction bits get a verdict?** Each carry counts as a state, so its region can be past any `--search-bits`, and then it's never called quiet. The alternative is a limit on runs of carries, which would need a search with no bitmap.

## Rules that must always hold
1. Every cycle that I'm shown returns exactly to its starting state.
2. The arithmetic is the one that I described, bit for bit.
3. My filter is called quiet only for starting states that a search or a proof covered.
4. No twitch that rounding sustains lies outside the region that I'm given.
5. A search that's called complete misses no cycle, and counts none twice.
6. No remedy is ranked above one whose largest oscillation found is smaller.

## Other rules
- A filter with a pole on or outside the unit circle is refused, since exact arithmetic wouldn't settle it either.
- A stable filter that takes over 2^22 samples to die away, or whose impulse response passes 2^27, may get no bound. All of its states are then its region.
- A last tap whose coefficient is 0 still counts toward the order, so it makes the search larger, and can leave undecided a filter that's quiet without it.
- An output that stays at zero is quiet, whatever error is still carried. A verdict on a range of starting outputs holds for any carry that the rounding can leave.
- Only the error of rounding the sum is carried. What a product drops, and what overflow takes, are lost.
- A sampled run that doesn't repeat within its steps isn't reported as a cycle, and doesn't make the exit code 1. Its peak in its second half does count in the ranking.
- That peak is put down to rounding if it could be a rounding cycle that wasn't found, and otherwise to overflow. If overflow is ruled out too, the run is still dying away, and counts as rounding, up to the edge of the region.
- Remedies keep the coefficients and the word. They try the described rounding, nearest, floor and toward zero: at the described places, on the sum alone, and on the sum with its error carried. Each that can overflow is also tried with saturation. The accumulator is widened where a remedy needs it.
- Among remedies with equal peaks, complete coverage comes first, then the smaller rounding peak, then a complete rounding search, and then fewer changes.
- A cycle is printed from its greatest state, and its listed outputs are those that follow that state.
- The same description and options always give the same report.
