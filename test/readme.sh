#!/bin/sh
# Runs the example in README.md on the built program, $PROGRAM, and compares what it prints.
set -eu
here=$(dirname "$0")
. "$here/helpers.sh"

# Prints the lines of the fenced blocks that are in this language.
blocks() {
  awk -v language="$1" '/^```/ { inside = ($0 == "```" language); next } inside' "$here/../README.md"
}

mkdir tmp
ln -s "$PROGRAM" tmp/hum
blocks sh > example
expect_exit 0 sh example
expect_text out Verdict
blocks text | diff - out
