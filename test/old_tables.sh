#!/bin/sh
# before_instalments/ has the sample tables, the example and its three outputs, as they were before
# the tables had columns for instalments. Such tables still give the same bytes.
set -eu

old=$(dirname "$0")/before_instalments

for output in report json next-year; do
  "$PROGRAM" "$old" "$old/books.json" --print "$output" > out
  cmp out "$old/$output.out"
done
