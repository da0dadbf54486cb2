#!/bin/sh
# Runs the sprayer's whole range through the built program, $PROGRAM, as its firmware's build does.
set -eu

cat > sprayer <<END
word 16
fraction 14
accumulator 32
x0 add 15
x1 add 31
x2 add 15
y1 add 31313
y2 subtract 14991
rounding nearest
carry yes
overflow saturate
END

code=0
"$PROGRAM" sprayer --input 0..4095 --tolerance 1 --no-remedies > out 2>&1 || code=$?
verdict="It's quiet to within 1 from every starting state, at all 4,096 inputs."
if [ "$code" != 0 ] || ! grep -qF "$verdict" out; then
  echo "expected exit code 0 and '$verdict', but got $code: $(cat out)"
  exit 1
fi
