#!/bin/sh
# Has the built program, $PROGRAM, review and replay a million changes. It starts in an empty
# folder.
set -eu

expect_equal() {
  [ "$1" = "$2" ] || { echo "expected '$2', but got '$1'"; exit 1; }
}

# Office changes every row that it shares with hq, and adds as many, in a scattered order.
"$PROGRAM" create office
seq 500000 | sed 's/.*/set item-& 100 boxes/' | "$PROGRAM" edit office > out
"$PROGRAM" clone office hq
seq 1000000 | awk '{ printf "set item-%d %d, in Azraq\n", $1 * 7919 % 1000000, $1 }' |
  "$PROGRAM" edit office > out
"$PROGRAM" show office > mine
"$PROGRAM" run office --from hq --export stranded.csv > out

"$PROGRAM" review hq stranded.csv > sheet.csv
expect_equal "$("$PROGRAM" replay hq sheet.csv)" \
  'Made 1,000,000 changes, skipped 0 and found 0 already made.'
expect_equal "$("$PROGRAM" replay hq sheet.csv)" \
  'Made 0 changes, skipped 0 and found 1,000,000 already made.'
"$PROGRAM" show hq | cmp - mine

# A copy that has none of the shared rows is refused, and the message names them all.
"$PROGRAM" create empty
code=0
"$PROGRAM" replay empty sheet.csv 2> err || code=$?
expect_equal "$code" 1
expect_equal "$(tr ';' '\n' < err | grep -c 'item-[0-9]* has no row')" 500000
expect_equal "$("$PROGRAM" show empty)" ''
