#!/bin/sh
# Checks that a range takes the built program, $PROGRAM, about as long however slowly a small filter
# decays. It goes by CPU time, since the other scripts run beside it.
set -eu

# Describes a tracker with this many fraction bits, and with `carry yes` or `carry no`.
tracker() {
  printf 'word 12\nfraction %s\nx0 add 1\ny1 add %s\n' "$1" $(((1 << $1) - 1))
  printf 'rounding nearest\ncarry %s\noverflow saturate\n' "$2"
}

# Runs the program, saves its report in the file out, and prints the milliseconds that it took.
cost() {
  (
    code=0
    "$PROGRAM" "$@" > out || code=$?
    echo "$code" > code
    times > spent
  )
  tr 'ms' '  ' < spent | awk 'NR == 2 { printf "%d", 1000 * (60 * ($1 + $3) + $2 + $4) }'
}

# Takes the carry, the exit code and then the options. The slow filter decays 64 times as slowly.
expect_similar() {
  carry=$1
  expected_code=$2
  shift 2
  tracker 12 "$carry" > quick
  tracker 18 "$carry" > slow
  quick_ms=$(cost quick "$@")
  slow_ms=$(cost slow "$@")
  if [ "$(cat code)" != "$expected_code" ] || [ "$slow_ms" -gt $((3 * quick_ms + 2000)) ]; then
    echo "carry $carry, $*: exit code $(cat code) after $slow_ms ms, against $quick_ms ms"
    exit 1
  fi
}

expect_similar no 1 --input -512..511 --no-remedies --cycles 2
diff - out <<END
Filter
  word 12
  fraction 18
  x0 add 1
  y1 add 262143
  rounding nearest
  overflow saturate

Steady inputs
  input    level  rounding  overflow
   -512  -512.00     2559         0
    511   511.00     2559         0
  and 1,022 more, which --cycles can list

Verdict
  It hums at 1,024 of 1,024 inputs. The largest cycle found peaks at 2559, at input -512.
END

expect_similar yes 0 --input -512..511 --no-remedies
expect_similar no 1 --input -128..127
