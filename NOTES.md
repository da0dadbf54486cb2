# Notes

## Open questions
None.

## Rules that must always hold
1. Every cycle that I'm shown returns exactly to its starting state, at its input.
2. The arithmetic is the one that I described, bit for bit, with its taps of 0.
3. My filter is called quiet only for the inputs and starting states that a search or a proof covered.
4. No twitch that rounding sustains lies outside the region that I'm given.
5. A search that's called complete misses no cycle, and counts none twice.
6. No remedy is ranked above one whose largest oscillation found is smaller.
7. A filter that hums above the tolerance for even one value of its carry is never called quiet from that state.
8. A range finds at each input just what that input finds alone.
9. The tolerance changes no cycle, peak or rank that I'm shown.
10. Raising the tolerance never turns a pass into a failure.
11. An accumulator width that a remedy names never wraps, on any signal that fits the word.
12. A filter that passes has no hum above my tolerance.

## Other rules
- A description is one direct-form section. A cascade has to be checked a section at a time, and a later section's verdict holds only if the ones before it are quiet.
- An output that stays at one value less than 1 from the level is at rest, whatever error is carried and even if it's being clipped. Every other cycle is a hum, including an output that sticks further away, and one that a carried error flicks between the two values around the level.
- The largest oscillation is the one with the greatest peak, which is the furthest that the output gets from the level, rounded up to a whole number.
- A hum of either kind whose peak is at most `--tolerance` counts as quiet, in the exit code, the verdict and the remedies' "quiet from". It's still counted and listed.
- A region with one output, less than 1 from the level, is within any tolerance, since a cycle there is at rest. A filter that's too slow to bound prints no region, so no tolerance covers its partial search.
- An undecided verdict says "No cycle above N was found", or "closed", if it lists tolerated hums. It words a run that didn't repeat the same, whether or not the region covers that run.
- A tolerance is decimal digits, with an optional `+`. It can be of any size, by rule 10, and is printed without a sign or leading zeros.
- Complete searches thin out their starts, and README.md has to say what part of that is only tested.
- The number of carries alone doesn't prevent a complete rounding search. At the default options, that search is complete for any carrying filter or remedy whose region has at most 500 combinations of outputs, if all of its states come to rest within 1,000 samples. The region's printed size still counts every carry.
- `--search-bits` bounds the time and memory of that search too. One that can't be finished within it is partial, and reports just what its sample finds.
- A filter with a pole on or outside the unit circle is refused, since exact arithmetic wouldn't settle it either.
- A stable filter that takes over 2^22 samples to die away, or whose impulse response passes 2^27, may get no bound. All of its states are then its region.
- The order is that of the last tap whose coefficient isn't 0, or 1 if all are 0. The searches, the arguments about overflow, the region's size and the printed starts go by it. An `x` line or a later `y` line still counts toward the sum's fraction bits, and is shown wherever the filter is printed in full.
- A verdict on a range of starting outputs holds for any carry that the rounding can leave.
- Only the error of rounding the sum is carried. What a product drops, and what overflow takes, are lost.
- A sampled run that doesn't repeat within its steps isn't reported as a cycle, and doesn't make the exit code 1, even if the filter is sure to hum. Being small doesn't get it tolerated, but a region within the tolerance covers it if overflow is ruled out. Its peak in its second half does count in the ranking, even in a filter that's too slow to bound.
- That peak is put down to rounding if it could be a rounding cycle that wasn't found, and otherwise to overflow. If overflow is ruled out too, the run is still dying away, and counts as rounding, up to the edge of the region.
- Remedies keep the coefficients and the word. They try the described rounding, nearest, floor and toward zero: at the described places, on the sum alone, and on the sum with its error carried. Each that can overflow at a searched input is also tried with saturation, and with an accumulator that can't wrap. If it saturates already, the width may be its only change.
- Among remedies with equal peaks, complete coverage comes first, then no `+` on the overflow figure, then the smaller rounding peak, then a complete rounding search, and then fewer changes.
- A cycle is printed from its greatest state, and its listed outputs are those that follow that state.
- The level is inside the word if it's from the least output to the greatest, before any rounding. So 127.25 is outside an 8-bit word. A range is refused if any of its inputs or levels is outside. The message names an end that's outside, or else the lowest input whose level is. A level that would be printed as an end of the word is called "just above" or "just below" that end.
- The level goes by the exact `x` products. What rounding takes from them is the same at each sample, so it moves the region without widening it, and can leave the region to one side of the level. A region that it would move out of the word is the nearest rail.
- A range of quiet starts is centered on the level, and cut off at the ends of the word.
- An `x` line that wasn't given isn't printed.
- A range's rows are ordered as remedies are ranked, so an unsettled run's peak counts. Its verdict goes by closed cycles alone. The footnote on `+` ends the table, if a row that's listed has one.
- A remedy for a range is one arithmetic. Saturation is tried if it can overflow at any of the inputs.
- The same description and options always give the same report.
