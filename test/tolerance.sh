#!/bin/sh
# Runs the sprayer's whole range through the built program, $PROGRAM, as its firmware's build does.
set -eu
. "$(dirname "$0")/helpers.sh"

cat > sprayer <<END
word 16
fraction 14
accumulator 32
x0 add 15
x1 add 31
x2 add 15
y1 add 31313
y2 subtract 14991
rounding nearest
carry yes
overflow saturate
END

expect_exit 0 "$PROGRAM" sprayer --input 0..4095 --tolerance 1 --no-remedies
expect_text out "It's quiet to within 1 from every starting state, at all 4,096 inputs."
