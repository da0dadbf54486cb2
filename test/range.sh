#!/bin/sh
# Runs the longest range through the built program, $PROGRAM, with every remedy.
set -eu

cat > notch <<END
word 16
fraction 8
x0 add 256 drop 8
y1 add 372 drop 8
y2 subtract 241 drop 8
rounding nearest
overflow saturate
END

# Runs the program at these inputs, and checks its exit code and a line of what it prints.
expect_run() {
  code=0
  "$PROGRAM" notch --input "$1" > out 2>&1 || code=$?
  if [ "$code" != "$2" ] || ! grep -qF -- "$3" out; then
    echo "--input $1: expected exit code $2 and '$3', but got $code: $(cat out)"
    exit 1
  fi
}

expect_run -2048..2047 1 'at 4,096 of 4,096 inputs. The largest cycle found peaks at 10, at input -2017.'
expect_run -2017 1 'It hums. The largest cycle found peaks at 10.'
expect_run -2048..2048 2 '2 to 4,096 rising inputs'
