#!/bin/sh
# Runs the books of a very large company through each kind of output. Pass a count to try more.
set -eu

count=${1:-200000}
rules=$(dirname "$0")/../company_tax/sample_rules

# Each pair of accounts leaves 1,000,000 of fiscal profit, and each asset deducts 250,000.
awk -v count="$count" 'BEGIN {
  printf "{\"year\":2024,\"regime\":\"listed\",\"accounts\":["
  for (i = 0; i < count; i++) {
    printf "%s{\"name\":\"Sales %d\",\"category\":\"revenue\",\"credit\":1000000},", i ? "," : "", i
    printf "{\"name\":\"Gifts %d\",\"category\":\"donations\",\"debit\":12345.67}\n", i
  }
  printf "],\"assets\":["
  for (i = 0; i < count; i++) {
    printf "%s{\"id\":\"A%d\",\"class\":\"group_1\",\"method\":\"straight_line\",", i ? "," : "", i
    printf "\"in_service\":\"2023-01\",\"cost\":1000000,\"depreciated\":250000}\n"
  }
  printf "]}"
}' > books.json

due=$((count * 750000 * 19 / 100))

"$PROGRAM" "$rules" books.json --print json > out
grep -qF "\"due\": $due.00" out

"$PROGRAM" "$rules" books.json > out
[ "$(grep '^Tax due' out | tr -cd '0-9.')" = "$due.00" ]

"$PROGRAM" "$rules" books.json --print next-year > out
[ "$(grep -cF '"depreciated": 500000.00' out)" = "$count" ]

# Each gift drops 67 sen, and the return's Sen dropped line has what they come to.
"$PROGRAM" "$rules" books.json --print return > out
grep -qF "\"due\": $due," out
grep -A 2 -F '"Sen dropped"' out | grep -q "\"amount\": $(((count * 67 + 99) / 100))$"

# Now with instalments. Each sale, less its asset's 125,000 of depreciation, leaves 1,200,000 of
# regular profit, and each prize and disposal is an irregular item.
awk -v count="$count" 'BEGIN {
  printf "{\"year\":2024,\"regime\":\"permanent_establishment\",\"accounts\":["
  for (i = 0; i < count; i++) {
    printf "%s{\"name\":\"Sales %d\",\"category\":\"revenue\",\"credit\":1325000},", i ? "," : "", i
    printf "{\"name\":\"Prize %d\",\"category\":\"irregular_income\",\"credit\":12345.67}\n", i
  }
  printf "],\"assets\":["
  for (i = 0; i < count; i++) {
    printf "%s{\"id\":\"A%d\",\"class\":\"group_1\",\"method\":\"straight_line\",", i ? "," : "", i
    printf "\"in_service\":\"2023-01\",\"cost\":1000000,\"depreciated\":250000,"
    printf "\"disposal\":{\"month\":\"2024-07\",\"proceeds\":600000}}\n"
  }
  printf "],\"prepayments\":["
  for (i = 0; i < count; i++) printf "%s{\"kind\":\"pph_23\",\"amount\":24000}\n", i ? "," : ""
  printf "]}"
}' > books.json

monthly=$((count * (1200000 * 22 / 100 - 24000) / 12))

"$PROGRAM" "$rules" books.json --print json > out
grep -qF "\"monthly\": $monthly.00" out

"$PROGRAM" "$rules" books.json > out
[ "$(grep '^New instalment' out | tr -cd '0-9.')" = "$monthly.00" ]
[ "$(grep -c '^  Irregular' out)" = "$((count * 2))" ]

"$PROGRAM" "$rules" books.json --print next-year > out
grep -qF "\"last_instalment\": $monthly.00" out

"$PROGRAM" "$rules" books.json --print return > out
grep -qF "\"credited\": $((count * 24000))," out
grep -q "\"instalment\": $monthly$" out
