#!/bin/sh
# Runs README.md's first example, and compares what it prints with what's shown there.
set -eu

project=$(dirname "$0")/..
block() { sed -n "/^\`\`\`$1\$/,/^\`\`\`\$/p" "$project/README.md" | sed '1d;$d'; }

mkdir -p tmp company_tax/sample_rules
cp "$PROGRAM" tmp/main
cp "$project"/company_tax/sample_rules/*.csv company_tax/sample_rules

block sh | sh > out
grep -q '^Tax due' out
block text | cmp - out
