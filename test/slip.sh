#!/bin/sh
# Eight schools have 700 groups each, and all 240,000 rows of priorities.csv misspell theirs.
set -eu

mkdir district
awk 'BEGIN {
  print "school,seats,groups" > "district/schools.csv"
  print "child,rank,school" > "district/choices.csv"
  print "school,child,group" > "district/priorities.csv"
  groups = "score 700"
  for (n = 699; n > 0; n--) groups = groups ";score " n
  for (s = 1; s <= 8; s++) {
    print "s" s ",600," groups > "district/schools.csv"
    for (c = 0; c < 30000; c++) {
      print "c" c "," s ",s" s > "district/choices.csv"
      print "s" s ",c" c ",Score " c % 700 + 1 > "district/priorities.csv"
    }
  }
}'

# Every row is reported with its line, and each school's groups are listed once.
awk -F, 'FNR == 1 { file++; next }
  file == 1 { gsub(/;/, "; ", $3); groups[$1] = $3; next }
  {
    list = listed[$1]++ ? "" : ", only sibling; " groups[$1]
    print "priorities.csv:" FNR ": \"" $1 "\" has no group \"" $3 "\"" list
  }
' district/schools.csv district/priorities.csv > expected

for command in match explain waitlist; do
  code=0
  "$PROGRAM" "$command" district --seed spring > out 2> err || code=$?
  test "$code" = 2
  test ! -s out
  cmp expected err
done
