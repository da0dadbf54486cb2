# Notes

## Open questions
None.

## Rules that must always hold
1. Every cycle that I'm shown returns exactly to its starting state.
2. The arithmetic is the one that I described, bit for bit, with its taps of 0.
3. My filter is called quiet only for starting states that a search or a proof covered.
4. No twitch that rounding sustains lies outside the region that I'm given.
5. A search that's called complete misses no cycle, and counts none twice.
6. No remedy is ranked above one whose largest oscillation found is smaller.
7. A filter that hums for even one value of its carry is never called quiet from that state.

## Other rules
- A description is one direct-form section. A cascade has to be checked a section at a time, and a later section's verdict holds only if the ones before it are quiet.
- An output that sticks at a nonzero value is a hum: a cycle of period 1.
- The largest oscillation is the one with the greatest peak, which is the furthest that the output gets from zero.
- Complete searches thin out their starts, and README.md has to say what part of that is only tested.
- The number of carries alone doesn't prevent a complete rounding search. At the default options, that search is complete for any carrying filter or remedy whose region has at most 500 combinations of outputs, if all of its states come to rest within 1,000 samples. The region's printed size still counts every carry.
- `--search-bits` bounds the time and memory of that search too. One that can't be finished within it is partial, and reports just what its sample finds.
- A filter with a pole on or outside the unit circle is refused, since exact arithmetic wouldn't settle it either.
- A stable filter that takes over 2^22 samples to die away, or whose impulse response passes 2^27, may get no bound. All of its states are then its region.
- The order is that of the last tap whose coefficient isn't 0, or 1 if all are 0. The searches, the arguments about overflow, the region's size and the printed starts go by it. A later line still counts toward the sum's fraction bits, and is shown wherever the filter is printed in full.
- An output that stays at zero is quiet, whatever error is still carried. A verdict on a range of starting outputs holds for any carry that the rounding can leave.
- Only the error of rounding the sum is carried. What a product drops, and what overflow takes, are lost.
- A sampled run that doesn't repeat within its steps isn't reported as a cycle, and doesn't make the exit code 1. Its peak in its second half does count in the ranking, even in a filter that's too slow to bound.
- That peak is put down to rounding if it could be a rounding cycle that wasn't found, and otherwise to overflow. If overflow is ruled out too, the run is still dying away, and counts as rounding, up to the edge of the region.
- Remedies keep the coefficients and the word. They try the described rounding, nearest, floor and toward zero: at the described places, on the sum alone, and on the sum with its error carried. Each that can overflow is also tried with saturation. The accumulator is widened where a remedy needs it.
- Among remedies with equal peaks, complete coverage comes first, then the smaller rounding peak, then a complete rounding search, and then fewer changes.
- A cycle is printed from its greatest state, and its listed outputs are those that follow that state.
- The same description and options always give the same report.
