#!/bin/sh
# Runs the built program, $PROGRAM, on real files. It starts in an empty folder.
set -eu

expect_text() {
  grep -qF -- "$1" out || { echo "expected '$1', but got:"; cat out; exit 1; }
}

cat > tankbook.txt <<BOOK
tank north 10ft=120
gauge 2027-01-01T07:00 north=80in,4in
gauge 2027-01-02T07:00 north=90in,4in
BOOK
"$PROGRAM" report > out
expect_text 'Total               76.00     10.00'
