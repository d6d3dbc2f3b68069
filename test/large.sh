#!/bin/sh
# Matches a district larger than any real year's intake, and then the same rows in another order.
set -eu

mkdir first second
awk -v children=200000 -v schools=500 'BEGIN {
  srand(1)
  print "school,seats,groups" > "first/schools.csv"
  print "child,rank,school" > "first/choices.csv"
  print "school,child,group" > "first/priorities.csv"
  for (s = 0; s < schools; s++) print "s" s ",380,staff;near" > "first/schools.csv"
  for (c = 0; c < children; c++) {
    s = int(rand() * rand() * schools)
    for (rank = 1; rank <= 10; rank++) {
      print "c" c "," rank ",s" s > "first/choices.csv"
      if (rand() < 0.1) print "s" s ",c" c ",near" > "first/priorities.csv"
      if (rand() < 0.02) print "s" s ",c" c ",staff" > "first/priorities.csv"
      s = (s + 1 + int(rand() * 40)) % schools
    }
    if (c % 5 == 0) print "s" int(rand() * schools) ",c" c ",sibling" > "first/priorities.csv"
  }
}'
for file in schools.csv choices.csv priorities.csv; do
  { head -n 1 "first/$file"; tail -n +2 "first/$file" | LC_ALL=C sort -r; } > "second/$file"
done

"$PROGRAM" match first --seed 2027 > first.csv 2> summary
"$PROGRAM" match second --seed 2027 > second.csv
cmp first.csv second.csv
test "$(wc -l < first.csv)" -eq 200001
awk -F, 'NR > 1 && $2 != "" && ++admitted[$2] > 380 { print $2 " is over its quota"; exit 1 }' first.csv
placed=$(awk -F, 'NR > 1 && $2 != ""' first.csv | wc -l)
test "$(tr -d , < summary | head -n 1)" = "Placed $((placed)) of 200000 children."

# Checks each printed row against the files, as an appeal would.
awk -F, 'function wrong(why) { print why ": " $0; has_failed = 1; exit 1 }
  function group(school, child) { return (school, child) in best ? best[school, child] : 3 }
  BEGIN { level["sibling"] = 0; level["staff"] = 1; level["near"] = 2; level[""] = 3 }
  FNR == 1 { file++; next }
  file == 1 {
    if (level[$3] < group($1, $2)) best[$1, $2] = level[$3]
    if ($3 == "sibling") guaranteed[$2] = $1
  }
  file == 2 {
    if ($5 !~ /^[0-9]+$/ || $5 < 1 || $5 > 200000 || drawn[$5]++) wrong("lottery number")
    if (!($4 in level) || level[$4] != group($2, $1)) wrong("group")
    if ($2 == "" && $1 in guaranteed) wrong("no seat for a sibling")
    if ($3 == "unranked" && $4 != "sibling") wrong("unranked")
    seat[$1] = $2; number[$1] = $5; choice[$1] = $2 == "" || $3 == "unranked" ? 11 : $3
    standing = level[$4] * 1000000 + $5
    if (standing > cutoff[$2]) cutoff[$2] = standing
    admitted[$2]++
  }
  file == 3 {
    if (($2 == choice[$1]) != ($3 == seat[$1])) wrong("choice")
    if ($2 >= choice[$1]) next
    if (group($3, $1) == 0) wrong("guarantee")
    if (admitted[$3] < 380 || group($3, $1) * 1000000 + number[$1] < cutoff[$3]) wrong("passed over")
  }
  END { if (!has_failed && file != 3) wrong("a file is empty") }
' first/priorities.csv first.csv first/choices.csv

"$PROGRAM" explain first --seed 2027 > letters
test "$(grep -c '^Result for' letters)" -eq 200000
