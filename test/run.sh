#!/bin/sh
# Runs the built program, $PROGRAM, on real files. It starts in an empty folder.
set -eu

expect_text() {
  grep -qF -- "$1" out || { echo "expected '$1', but got:"; cat out; exit 1; }
}

mkdir lease
tankbook() { "$PROGRAM" --book lease/book.txt "$@"; }

tankbook tank north 10ft=120 > out
tankbook gauge north=80in,4in --at 2020-01-01T07:00 > out
tankbook gauge north=30in,4in --at 2020-01-02T07:00 > out
expect_text 'north is 50.00 short'

# Twenty tickets are entered at once, each of them twice. Each has to count exactly once.
for number in $(seq 10 29) $(seq 10 29); do
  tankbook ticket "$number" north 3 --at "2020-01-01T12:$number" > /dev/null 2>> refusals &
done
wait
test "$(grep -c 'is already on line' refusals)" = 20

tankbook report > out
expect_text 'Total               76.00     10.00      60.00        0.00         0.00    26.00'
expect_text 'No unexplained losses.'
