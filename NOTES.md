# Notes

## Open questions
None.

## Rules that must always hold
1. Every cycle that I'm shown returns exactly to its starting state, at its input.
2. The arithmetic is the one that I described, bit for bit, with its taps of 0.
3. My filter is called quiet only for the inputs and starting states that a search or a proof covered. None of those leads to a hum above my tolerance, even for one value of the carry, so a filter that passes has no such hum.
4. No twitch that rounding sustains lies outside the region that I'm given.
5. A search that's called complete misses no cycle, and counts none twice.
6. No remedy is ranked above one whose largest oscillation found is smaller.
7. A range finds at each input just what that input finds alone.
8. Raising the tolerance changes no cycle, peak or rank that I'm shown, and never turns a pass into a failure.
9. An accumulator width that a remedy names never wraps, on any signal that fits the word.

## Other rules
### The filter and its level
- A description is one direct-form section. A cascade has to be checked a section at a time, and a later section's verdict holds only if the ones before it are quiet.
- Only the error of rounding the sum is carried. What a product drops, and what overflow takes, are lost.
- The searches, the arguments about overflow, the region's size and the printed starts go by the filter's order, and not by its last `y` line.
- The level is inside the word if it's from the least output to the greatest, before any rounding. So 127.25 is outside an 8-bit word.
- A refusal of a range names an end that's outside the word, or else the lowest input whose level is. A level that would be printed as an end of the word is called "just above" or "just below" that end.

### Searches
- A stable filter that takes over 2^22 samples to die away, or whose impulse response passes 2^27, may get no bound. All of its states are then searched as its region, and no tolerance covers a partial search of them.
- The level goes by the exact `x` products. What rounding takes from them moves the region without widening it, and can leave it to one side of the level. A region that it would move out of the word is the nearest rail.
- Where a region has too many carries to sweep, each step of its search counts as 16 states toward `--search-bits`, and each state of a hum as 512. A search that can't be finished within that reports just what its sample finds.
- A run that doesn't repeat counts by its peak in its second half. That's put down to rounding if it could be a rounding cycle that wasn't found, and otherwise to overflow. If overflow is ruled out too, the run is still dying away, and counts as rounding, up to the edge of the region.

### Verdicts
- A run that doesn't repeat never makes the exit code 1, even if the filter is sure to hum, and being small doesn't get it tolerated.
- A region with one output, less than 1 from the level, is within any tolerance, since a cycle there is at rest.
- An undecided verdict says "No cycle above N was found", or "closed", if it lists tolerated hums.
- A range of quiet starts is centered on the level, and cut off at the ends of the word. It holds for any carry that the rounding can leave.
- A tolerance is decimal digits, with an optional `+`. It can be of any size, and is printed without a sign or leading zeros.

### Remedies
- Remedies keep the coefficients and the word. They try the described rounding, nearest, floor and toward zero: at the described places, on the sum alone, and on the sum with its error carried.
- Each remedy that can overflow at any searched input is also tried with saturation. If it saturates already, its accumulator's width may be its only change.
- Where the peaks and the coverage that README.md names are equal, the smaller rounding peak comes first, then a complete rounding search, and then fewer changes.

### The report
- A filter is printed with each tap that was given, even one of 0, and with no `x` line that wasn't.
- The level is printed to the nearest hundredth, with halves going up. Regions, starts and outputs are printed as the filter holds them, and not as distances from the level.
- A region's size counts every carry.
- A cycle is printed from its greatest state, and its listed outputs are those that follow that state.
- The footnote on `+` ends a table, if a row that's listed has one.
- The same description and options always give the same report.
