#!/bin/sh
# Runs the built program, $PROGRAM, on real files. It starts in an empty folder.
set -eu

"$PROGRAM" create office
printf 'set tents 12\nset rice 40 sacks\n' | "$PROGRAM" edit office
test "$("$PROGRAM" show office)" = "$(printf 'rice 40 sacks\ntents 12')"
