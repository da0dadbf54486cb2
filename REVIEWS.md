# Reviews

## 2027-01-08, at 372e480

I found no wrong answer and no panic. I found one case that takes minutes where seconds would do.

### What I tried
- About 6,600 random filters against a brute-force model written from README.md, with all orders, roundings, dropped bits, narrow accumulators, carries, inputs at the rails and tolerances. Cycles, regions, quiet starts and exit codes all agreed. For words too wide to enumerate, I compared only rounding's cycles.
- About 10,600 rows of remedies, alone and over short ranges. Each was rebuilt from its label and compared with the model, and each first remedy was read back and run.
- About 8,000 filters with words of up to 32 bits, half of them with input taps of ±2^31, for panics.
- Odd values of `--tolerance` and `--input`, the longest range, one core and four, and a full disk.
- A description with a byte-order mark or CR LF, given twice, empty, through a link or a pipe, and a report piped back in.

### Bug: a range takes minutes for a small filter that decays slowly
This is a baseline tracker for a 12-bit sensor:

    word 12
    fraction 18
    x0 add 1
    y1 add 262143
    rounding nearest
    overflow saturate

- **Input.** That file, with `--input -2048..2047 --no-remedies`.
- **The right answer.** "It hums at 4,096 of 4,096 inputs", in a few seconds. The filter has only 4,096 states at each input. A plain loop in C over all of them finds the same peak in 0.07 s, and the program itself takes 6 s to search as many states at `fraction 12`.
- **What it did.** It gave that answer after 328 s, on four cores. The time grows with how slowly the filter decays, though there's no more to search:

| `fraction`, with `y1 add` 2^fraction - 1 | as above | with `carry yes`, which is quiet |
|-|-|-|
| 12 | 6 s | 9 s |
| 16 | 74 s | 157 s |
| 18 | 328 s | not run |

Remedies multiply it: at `fraction 16`, just 256 inputs take 43 s. `--search-bits 16` doesn't shorten it. README.md warns that a range's time adds up, but its slow example has 2^32 states to sample at each input.

### For the owner to decide
Each of these follows NOTES.md, but could hurt a user.

1. **Should a remedy that still wraps be ranked above one that can't overflow?** Take `word 32`, `fraction 30`, `x0 add 2140938`, `x1 add 4281876`, `x2 add 2140938`, `y1 add 1955699830`, `y2 subtract 890521757`, `rounding nearest`, `overflow wrap`, with `--input 1254923976`. "Carry the error" (1+ and 0+) is first, and is printed in full. "Carry the error, saturate" (1+ and 0) is fourth, though its overflow is proved to die out. The flicker leaves both partial, so the one with fewer changes wins. At an input of 0, that first remedy swings to 2124867819.
2. **Is it all right that `--tolerance` stops passing a flicker at about 22 carried bits?** README.md warns only of about 30. Take `word 24`, `fraction 22`, `x0 add 15018`, `x1 add 30036`, `x2 add 15018`, `y1 add 7842268`, `y2 subtract 3708037`, `rounding nearest`, `carry yes`, `overflow saturate`, with `--input 1000 --tolerance 2`. Its one hum peaks at 1 and does close, but it exits with 3, which fails a build. With `--search-bits 28` it passes in under a second, and the report does suggest a larger limit.
3. **Should remedies be ranked at all if every run is still dying away?** For `word 32`, `fraction 24`, `y1 add 16777215`, `rounding nearest`, `overflow saturate`, every remedy shows a peak of about 1,330,000,000+, which is just where one run had got to. "Truncate toward zero" is quiet at this input of 0, and its figure is within 0.3% of the worst remedy's.

## 2027-01-08, at fd65736

I looked where the review above didn't. I found no wrong cycle or verdict, and no panic. I found one bug, in the advice.

### What I tried
- The large complete searches, which use polygons, lanes or just a few carries. About 2,100 filters with up to 2^26 states, and ten biquads of 14 or 15 bits, agreed with a brute-force model in C on every cycle's kind, peak, period and greatest output. The carrying ones were run at four values of `--search-bits`.
- 86 wrapping biquads of 14 to 17 bits, some with very narrow accumulators. A complete search listed every cycle that a sample found.
- About 1,000 textbook designs of 8 to 32 bits, and 275 filters that mostly sit near the default limit, timed with their remedies. The slowest took 21 s. With a larger `--search-bits`, I stopped eight biquads that barely decay at 40 s, which README.md warns of.
- 668 short ranges at 16 to 32 bits, against each input alone.
- 137 reports on a processor without AVX-512, as valgrind presents one. None changed.
- The largest `--cycles` and `--samples`, a listing of 4 million cycles, repeated and malformed options, closed streams, and descriptions in other encodings.

### Bug: the first remedy's accumulator is too narrow for the filter's own input
This is a 12-bit Butterworth low-pass with a gain of 1:

    word 12
    fraction 8
    accumulator 16
    x0 add 163 drop 8
    x1 add 329 drop 8
    x2 add 163 drop 8
    y1 subtract 293 drop 8
    y2 subtract 106 drop 8
    rounding floor
    overflow saturate

- **Input.** That file, with no options.
- **The right answer.** A remedy that names an accumulator should leave a filter that still works. The described accumulator can't wrap for any 12-bit input, since its sum stays within about 8,500. With exact products the sum reaches 2,157,937, which needs 23 bits. Failing that, the report should say that its width is only enough for an input of 0.
- **What it did.** It ranked "round only the sum, 21-bit accumulator" first, as quiet from "every state", and printed it in full with its `x` lines and no warning. That filter wraps at ordinary inputs. From rest, a steady input of 2000 takes it to -1202. Given back to the program with `--input 1000`, it sticks at -2048, a peak of 3048. The described filter peaks at 1 there, and the remedy is quiet there with 23 bits.

README.md does say that advice for zero can be wrong elsewhere. I count this all the same, since the program chose the width, and it adds a wrap that the user's filter couldn't have. The bug above, with the slow range, is still open.

### Noticed
- A level that's only just outside the word gets a message that contradicts itself: "the level is 32767.00, which is outside the word's -32768..32767". That's for `word 16`, `fraction 30`, `x0 add 107374183` and `y1 add 966367642`, with `--input 32767`. The refusal follows NOTES.md.
