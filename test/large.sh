#!/bin/sh
# Resolves a company far larger than a startup's, with 100 protected classes and 20,000 holders, and
# checks that the shares printed add up to the total printed. It's then given 1,000 convertibles too,
# and then a floor for every class.
set -eu

awk 'BEGIN {
  split("full_ratchet narrow_based broad_based fully_diluted", protections, " ")
  printf "{\"founders\": [\"Staff 0\"], \"common\": {\"Staff 0\": 50000000"
  for (i = 1; i < 10000; i++) printf ", \"Staff %d\": %d", i, 1000 + i
  printf "}, \"preferred\": ["
  for (c = 0; c < 100; c++) {
    printf "%s{\"name\": \"Series %d\", \"issue_price\": %d.37, ", c ? ", " : "", c, c % 7
    printf "\"protection\": \"%s\", \"holders\": {", protections[c % 4 + 1]
    for (i = 0; i < 100; i++) printf "%s\"Fund %d\": %d", i ? ", " : "", c * 100 + i, 997 + 13 * i
    printf "}}"
  }
  printf "], \"pool\": {\"target_percent\": 12.5}, \"pre_money\": 90000000, "
  print "\"investments\": [{\"investor\": \"Lead\", \"amount\": 30000000}]}"
}' > large.json

awk '{
  printf "{\"convertibles\": ["
  for (i = 0; i < 1000; i++) {
    printf "%s{\"holder\": \"Lender %d\", \"amount\": %d, ", i ? ", " : "", i, 500 + i
    printf "\"discount_percent\": %d, \"cap\": %d, ", i % 5 * 5, (1 + i % 7) * 10000000
    printf "\"interest\": {\"percent\": 8, \"days\": %d}}", i
  }
  print "], " substr($0, 2)
}' large.json > bridged.json

sed 's/"protection"/"floor_price": 0.3, &/g' bridged.json > floored.json

# Takes the terms' file, and how many convertibles it has.
check() {
  "$PROGRAM" --json "$1" > outcome.json
  awk -F '[:,]' -v expected="$2" '
    /"stakes"/ { sum = 0 }
    /"shares"/ { sum += $2 }
    /"total"/ { totals++; if (sum != $2 + 0) wrong++ }
    /"cost"/ { costs++ }
    /"balance"/ { converted++ }
    END { exit !(totals == 2 && !wrong && costs == 100 && converted + 0 == expected) }
  ' outcome.json
}

check large.json 0
check bridged.json 1000
check floored.json 1000
grep -qF '"floored": true' outcome.json
