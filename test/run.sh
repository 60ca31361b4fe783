#!/bin/sh
# Runs the built program, $PROGRAM, on the example and then on the year that it carries forward.
set -eu

project=$(dirname "$0")/..
rules=$project/company_tax/sample_rules

"$PROGRAM" "$rules" "$project/example/books-2024.json" --print json > 2024.json
grep -qF '"due": 89324997.00' 2024.json

"$PROGRAM" "$rules" "$project/example/books-2024.json" --print next-year > books-2025.json
"$PROGRAM" "$rules" - --print json < books-2025.json > 2025.json
grep -qF '"fiscal_profit": -303125000.20' 2025.json
