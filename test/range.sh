#!/bin/sh
# Runs the longest range through the built program, $PROGRAM, with every remedy.
set -eu
. "$(dirname "$0")/helpers.sh"

cat > notch <<END
word 16
fraction 8
x0 add 256 drop 8
y1 add 372 drop 8
y2 subtract 241 drop 8
rounding nearest
overflow saturate
END

expect_exit 1 "$PROGRAM" notch --input -2048..2047
expect_text out 'at 4,096 of 4,096 inputs. The largest cycle found peaks at 10, at input -2017.'

expect_exit 1 "$PROGRAM" notch --input -2017
expect_text out 'It hums. The largest cycle found peaks at 10.'

expect_exit 2 "$PROGRAM" notch --input -2048..2048
expect_text err '2 to 4,096 rising inputs'
