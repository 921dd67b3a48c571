#!/bin/sh
# Runs the built program, $PROGRAM, on a database of half a million rows. It starts in an empty
# folder.
set -eu

# Prints COUNT edits, to every STRIDE-th item, that name PLACE.
edits() {
  awk -v count="$1" -v stride="$2" -v place="$3" 'BEGIN {
    for (i = 0; i < count; i++) printf "set item-%07d %d boxes in %s\n", i * stride, i, place
  }'
}

# Runs the program, saves what it prints in the files out and err, and checks its exit code.
expect_exit() {
  expected=$1
  shift
  code=0
  "$PROGRAM" "$@" > out 2> err || code=$?
  [ "$code" = "$expected" ] || { echo "$*: exit code $code, not $expected: $(cat err)"; exit 1; }
}

expect_text() {
  grep -qE -- "$2" "$1" || { echo "expected '$2' in $1, but got: $(cat "$1")"; exit 1; }
}

expect_rewound() {
  for file in pages log; do cmp "office/$file" "hq/$file"; done

  # Each control file has its copy's id. As a source, office has to be settled and to match its own.
  expect_exit 0 compare hq --from office
  expect_text out 'office has made 0 changes'
  expect_text out 'hq has made 0 changes'
  [ "$(wc -l < "$1")" -eq "$(($2 + 1))" ] || { echo "$1 doesn't have $2 changes"; exit 1; }
}

expect_exit 0 create office
edits 500000 1 Amman | expect_exit 0 edit office
expect_exit 0 clone office hq

# A few changes cost under 1% of a full copy.
edits 40 9973 Azraq | expect_exit 0 edit office
edits 50 7919 Geneva | expect_exit 0 edit hq
expect_exit 0 run office --from hq --export few.csv
expect_text out ' 0\.[0-9][0-9]% of a full copy'
expect_rewound few.csv 40

# Changes to every page are refused by a limit, which leaves both copies as they were.
edits 200000 3 Zaatari | expect_exit 0 edit office
edits 100000 7 Copenhagen | expect_exit 0 edit hq
before=$(cksum office/* hq/*)
expect_exit 0 compare office --from hq
needed=$(sed -n 's/^office needs \(.*\) of .*/\1/p' out)
echo "rewind: office needs $needed pages, and --max-pages is 1,000" | cat out - > expected
expect_exit 1 run office --from hq --export many.csv --max-pages 1000
"$PROGRAM" run office --from hq --export many.csv --max-pages 1000 2>&1 | cmp expected -  # in order
[ "$(cksum office/* hq/*)" = "$before" ] && [ ! -e many.csv ] || { echo "a refusal wrote"; exit 1; }

# Without it they go ahead, through each kind of interruption.
expect_exit 3 run office --from hq --export many.csv --drop-after 3000000
expect_exit 1 show office
expect_text err 'half-rewound'
expect_exit 3 run office --from hq --export many.csv --cut-power-after 40
"$PROGRAM" run office --from hq --export many.csv > out &
sleep 0.05
kill -9 $! 2> err || true  # On a fast machine, it may have finished.
wait
expect_exit 0 run office --from hq --export many.csv
expect_rewound many.csv 200000

# A link that keeps dropping gets there in the end. About 40 MB are needed, and each try gets just
# over 1 MB.
edits 100000 5 Irbid | expect_exit 0 edit office
edits 20000 25 Nairobi | expect_exit 0 edit hq
tries=1
until "$PROGRAM" run office --from hq --export flaky.csv --drop-after 1200000 > out 2> err; do
  expect_text err 'the link dropped'
  tries=$((tries + 1))
  [ "$tries" -le 40 ] || { echo "still not done after 40 tries: $(cat out)"; exit 1; }
done
expect_rewound flaky.csv 100000
