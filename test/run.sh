#!/bin/sh
# Tests the output and exit codes of the built program, $PROGRAM. It runs in an empty folder.
set -eu
. "$(dirname "$0")/helpers.sh"

cat > sprayer <<END
word 16
fraction 14
y1 add 31313
y2 subtract 14991
rounding nearest
overflow wrap
END
expect_exit 1 "$PROGRAM" sprayer
expect_text out 'A complete search found 264 (264 stuck at one value).'
expect_text out 'y1=132 y2=132'

# This count, and those of the next two filters, came from walking from every state in turn.
expect_exit 1 "$PROGRAM" sprayer --search-bits 32 --no-remedies
expect_text out 'A complete search found 183.'

cat > narrow <<END
word 13
fraction 11
y1 add 3914
y2 subtract 1874
rounding nearest
overflow wrap
END
expect_exit 1 "$PROGRAM" narrow
expect_text out 'A complete search found 587.'
expect_text out '11        0      4096   -264..264    truncate toward zero'

cat > fourth <<END
word 16
fraction 12
y1 add 13030
y2 subtract 15817
y3 add 8651
y4 subtract 1795
rounding nearest
carry yes
overflow saturate
END
expect_exit 1 "$PROGRAM" fourth --no-remedies
expect_text out 'A complete search found 652.'
expect_text out 'A partial search from 701 starts found 2.'

# The report is the same on any number of cores.
mv out several
expect_exit 1 env STET_CORES=1 "$PROGRAM" fourth --no-remedies
cmp out several

# The widest filter that can be described has 2^160 states. This one's overflow cycles are too long
# to close, and it mustn't be called quiet.
cat > widest <<END
word 32
fraction 31
accumulator 96
y1 add 2147483648
y2 subtract 2147483648
y3 subtract -1610612736 drop 31 ceiling
y4 add -1073741827
rounding toward-zero
carry yes
overflow wrap
END
expect_exit 3 "$PROGRAM" widest
expect_text out "No cycle closed, but one run didn't settle"

# One of its sampled runs wraps for over four million samples, and then falls into a short cycle.
cat > late <<END
word 27
fraction 26
y1 add 97079053
y2 subtract 43354792
y3 add 13384500
rounding nearest-away
carry yes
overflow wrap
END
expect_exit 1 "$PROGRAM" late --no-remedies
expect_text out 'It hums. The largest cycle found peaks at 63814371.'

# Rounding turns this into y = -y2 for outputs up to 2114, so there are (4229^2 - 1) / 4 cycles.
cat > ringing <<END
word 32
fraction 17
y2 subtract 131041
rounding nearest
overflow saturate
END
expect_exit 1 "$PROGRAM" ringing
expect_text out 'A complete search found 4,471,110.'

# Its region has 94 million states, but only 45 combinations of outputs.
cat > carrying <<END
word 16
fraction 21
y1 add 4008009
y2 subtract 1918857
rounding nearest
carry yes
overflow saturate
END
expect_exit 0 "$PROGRAM" carrying --no-remedies
expect_exit 0 "$PROGRAM" carrying --no-remedies --search-bits 27

# Its runs last for millions of samples, so it's called quiet only once the limit is raised.
cat > lingering <<END
word 32
fraction 31
y1 add 2147483136
rounding toward-zero
carry yes
overflow saturate
END
expect_exit 3 "$PROGRAM" lingering --no-remedies
expect_exit 0 "$PROGRAM" lingering --no-remedies --search-bits 30

# No limit covers its 2^96 states, so a larger one is advised just if it would be accepted.
cat > vast <<END
word 32
fraction 3
y1 add 6
y3 subtract 3
rounding toward-zero
overflow saturate
END
for bits in $(seq 16 34); do
  expect_exit 3 "$PROGRAM" vast --no-remedies --search-bits "$bits"
  if grep -qF 'A larger --search-bits' out; then next_code=3; else next_code=2; fi
  expect_exit "$next_code" "$PROGRAM" vast --no-remedies --search-bits $((bits + 1))
done

# All 2^32 states at a steady input. Far enough from zero, the sprayer's wrapping dies out.
printf 'x0 add 15\nx1 add 31\nx2 add 15\n' >> sprayer
expect_exit 1 "$PROGRAM" sprayer --input 20000 --search-bits 32 --no-remedies
expect_text out 'A complete search found none.'

expect_exit 2 "$PROGRAM" missing
expect_text err 'no such file or folder'

expect_exit 0 "$PROGRAM" --help
expect_text out usage
expect_text out '--input X'
expect_text out '--tolerance N'
