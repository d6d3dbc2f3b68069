#!/bin/sh
# Matches a district larger than any real year's intake, and then the same rows in another order.
set -eu

mkdir first second
awk -v children=200000 -v schools=500 'BEGIN {
  srand(1)
  print "school,seats,groups" > "first/schools.csv"
  print "child,rank,school" > "first/choices.csv"
  print "school,child,group" > "first/priorities.csv"
  for (s = 0; s < schools; s++) print "s" s ",380,staff;near" > "first/schools.csv"
  for (c = 0; c < children; c++) {
    s = int(rand() * rand() * schools)
    for (rank = 1; rank <= 10; rank++) {
      print "c" c "," rank ",s" s > "first/choices.csv"
      if (rand() < 0.1) print "s" s ",c" c ",near" > "first/priorities.csv"
      if (rand() < 0.02) print "s" s ",c" c ",staff" > "first/priorities.csv"
      s = (s + 1 + int(rand() * 40)) % schools
    }
    if (c % 5 == 0) print "s" int(rand() * schools) ",c" c ",sibling" > "first/priorities.csv"
  }
}'
for file in schools.csv choices.csv priorities.csv; do
  { head -n 1 "first/$file"; tail -n +2 "first/$file" | LC_ALL=C sort -r; } > "second/$file"
done

"$PROGRAM" match first --seed 2027 > first.csv 2> summary
"$PROGRAM" match second --seed 2027 > second.csv
cmp first.csv second.csv
test "$(wc -l < first.csv)" -eq 200001
awk -F, 'NR > 1 && $2 != "" && ++admitted[$2] > 380 { print $2 " is over its quota"; exit 1 }' first.csv
placed=$(awk -F, 'NR > 1 && $2 != ""' first.csv | wc -l)
test "$(tr -d , < summary | head -n 1)" = "Placed $((placed)) of 200000 children."

# Checks each printed row against the files, as an appeal would.
awk -F, 'function wrong(why) { print why ": " $0; has_failed = 1; exit 1 }
  function group(school, child) { return (school, child) in best ? best[school, child] : 3 }
  BEGIN { level["sibling"] = 0; level["staff"] = 1; level["near"] = 2; level[""] = 3 }
  FNR == 1 { file++; next }
  file == 1 {
    if (level[$3] < group($1, $2)) best[$1, $2] = level[$3]
    if ($3 == "sibling") guaranteed[$2] = $1
  }
  file == 2 {
    if ($5 !~ /^[0-9]+$/ || $5 < 1 || $5 > 200000 || drawn[$5]++) wrong("lottery number")
    if (!($4 in level) || level[$4] != group($2, $1)) wrong("group")
    if ($2 == "" && $1 in guaranteed) wrong("no seat for a sibling")
    if ($3 == "unranked" && $4 != "sibling") wrong("unranked")
    seat[$1] = $2; number[$1] = $5; choice[$1] = $2 == "" || $3 == "unranked" ? 11 : $3
    standing = level[$4] * 1000000 + $5
    if (standing > cutoff[$2]) cutoff[$2] = standing
    admitted[$2]++
  }
  file == 3 {
    if (($2 == choice[$1]) != ($3 == seat[$1])) wrong("choice")
    if ($2 >= choice[$1]) next
    if (group($3, $1) == 0) wrong("guarantee")
    if (admitted[$3] < 380 || group($3, $1) * 1000000 + number[$1] < cutoff[$3]) wrong("passed over")
  }
  END { if (!has_failed && file != 3) wrong("a file is empty") }
' first/priorities.csv first.csv first/choices.csv

"$PROGRAM" explain first --seed 2027 > letters
test "$(grep -c '^Result for' letters)" -eq 200000

# In a second round, one child in 20 withdraws, and 5,000 apply late with a high priority.
awk 'BEGIN {
  print "child" > "second/withdrawn.csv"
  for (c = 0; c < 200000; c += 20) print "c" c > "second/withdrawn.csv"
  for (c = 0; c < 5000; c++) {
    print "late" c ",1,s" c % 500 >> "second/choices.csv"
    print "s" c % 500 ",late" c ",staff" >> "second/priorities.csv"
  }
}'
"$PROGRAM" match second --seed 2027 --after first.csv > later.csv 2> summary
"$PROGRAM" waitlist second --seed 2027 --after first.csv > waiting.csv
grep -q ' of 195,000 children' summary

# The lists haven't changed, so `choice` says who moved up, and for how many schools they wait.
awk -F, 'function wrong(why) { print why ": " $0; has_failed = 1; exit 1 }
  BEGIN { level["sibling"] = 0; level["staff"] = 1; level["near"] = 2; level[""] = 3 }
  FNR == 1 { file++; next }
  file < 3 { choice = $3 ~ /^[0-9]+$/ ? $3 + 0 : $1 ~ /^late/ ? 2 : 11 }
  { standing = level[$4] * 1000000 + $5 }
  file == 1 { seat[$1] = $2; number[$1] = $5; had[$1] = choice }
  file == 2 {
    if ($1 in number ? $5 != number[$1] : $5 <= 200000 || $5 > 205000) wrong("lottery number")
    if (drawn[$5]++) wrong("repeated number")
    if ($6 != seat[$1]) wrong("was")
    if ($3 == "withdrawn") next
    if ($1 in had && choice > had[$1]) wrong("lost a seat")
    if ($2 != "" && ++admitted[$2] > 380) wrong("over quota")
    if ($2 != $6 && standing > cutoff[$2]) cutoff[$2] = standing
    waits += choice - 1
  }
  file == 3 {
    if ($2 != ++listed[$1] || standing <= ahead[$1]) wrong("out of order")
    if (admitted[$1] < 380 || standing < cutoff[$1]) wrong("passed over")
    ahead[$1] = standing
    waits--
  }
  END { if (!has_failed && (file != 3 || waits != 0)) wrong("the waiting lists have the wrong size") }
' first.csv later.csv waiting.csv

# A third round with no change moves nobody.
"$PROGRAM" match second --seed 2027 --after later.csv > again.csv
cut -d, -f1-5 later.csv > expected
cut -d, -f1-5 again.csv | cmp - expected

"$PROGRAM" explain second --seed 2027 --after first.csv > letters
test "$(grep -c '^Result for' letters)" -eq 205000
test "$(grep -c 'on its waiting list' letters)" -eq "$(($(wc -l < waiting.csv) - 1))"

# With 25,000 pairs of twins and one family of 50,000, the first round's order only changes in that
# each family gathers at its lowest number.
awk 'BEGIN {
  print "family,child"
  for (c = 0; c < 100000; c++) print (c < 50000 ? "f" int(c / 2) : "big") ",c" c
}' > first/twins.csv
"$PROGRAM" match first --seed 2027 > together.csv
awk -F, 'FNR == 1 { file++; next }
  file == 1 { family[$2] = $1; next }
  { key = $1 in family ? family[$1] : $1 }
  file == 2 && (!(key in lowest) || $5 < lowest[key]) { lowest[key] = $5 + 0 }
  file == 3 { print lowest[key], $5, $1 }
' first/twins.csv first.csv first.csv | sort -k1,1n -k2,2n | awk '{ print $3 "," NR }' > expected
tail -n +2 together.csv | cut -d, -f1,5 | sort -t, -k2,2n | cmp - expected
