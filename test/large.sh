#!/bin/sh
# Matches a district larger than any real year's intake, and then the same rows in another order.
set -eu

mkdir first second
awk -v children=200000 -v schools=500 'BEGIN {
  srand(1)
  print "school,seats,groups" > "first/schools.csv"
  print "child,rank,school" > "first/choices.csv"
  print "school,child,group" > "first/priorities.csv"
  for (s = 0; s < schools; s++) print "s" s ",380,staff;near" > "first/schools.csv"
  for (c = 0; c < children; c++) {
    s = int(rand() * rand() * schools)
    for (rank = 1; rank <= 10; rank++) {
      print "c" c "," rank ",s" s > "first/choices.csv"
      if (rand() < 0.1) print "s" s ",c" c ",near" > "first/priorities.csv"
      s = (s + 1 + int(rand() * 40)) % schools
    }
    if (c % 5 == 0) print "s" int(rand() * schools) ",c" c ",sibling" > "first/priorities.csv"
  }
}'
for file in schools.csv choices.csv priorities.csv; do
  { head -n 1 "first/$file"; tail -n +2 "first/$file" | LC_ALL=C sort -r; } > "second/$file"
done

"$PROGRAM" match first --seed 2027 > first.csv
"$PROGRAM" match second --seed 2027 > second.csv
cmp first.csv second.csv
test "$(wc -l < first.csv)" -eq 200001
awk -F, 'NR > 1 && $2 != "" && ++admitted[$2] > 380 { print $2 " is over its quota"; exit 1 }' first.csv

"$PROGRAM" explain first --seed 2027 > letters
test "$(grep -c '^Result for' letters)" -eq 200000
