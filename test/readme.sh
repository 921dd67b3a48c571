#!/bin/sh
# Runs README.md's example with the built program, $PROGRAM, and compares what it prints. It starts
# in an empty folder.
set -eu

readme="$(dirname "$0")/../README.md"

rewind() { "$PROGRAM" "$@"; }

# Prints what's in the README's blocks of one kind.
blocks() { awk -v kind="$1" '/^```/ { inside = $0 == "```" kind; next } inside' "$readme"; }

# A hash sometimes takes a byte less to send, and a sheet has CRs and a byte-order mark.
normalize() {
  tr -d '\r\357\273\277' | sed 's/^This run sent 12,9[0-9][0-9] /This run sent 12,9.. /'
}

blocks sh > example.sh
. ./example.sh > printed

# The README doesn't show what the three edits print.
printf 'Made 50,000 changes.\nMade 2 changes.\nMade 2 changes.\n' > shown
blocks text >> shown
normalize < shown > expected
normalize < printed | diff expected -
