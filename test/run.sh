#!/bin/sh
# Runs the built program, $PROGRAM, in an empty folder.
set -eu

mkdir district
printf 'school,seats,groups\nOak,2,\n' > district/schools.csv
printf 'school,child,group\n' > district/priorities.csv
{ echo child,rank,school; printf '%s,1,Oak\n' ann ben cy dee eve; } > district/choices.csv

# The lottery can be repeated with ordinary tools, and its first two children get the seats.
# The spaces around the seed are part of it.
seed=' June draw '
for child in ann ben cy dee eve; do
  echo "$(printf '%s' "$seed:$child" | sha256sum) $child"
done | LC_ALL=C sort | awk '{ print $3 (NR <= 2 ? ",Oak,1,," : ",,,,") NR }' | sort > expected
"$PROGRAM" match district --seed "$seed" > out
tail -n +2 out | diff expected -

printf 'Oak,%s,sibling\n' ann ben cy >> district/priorities.csv
code=0
"$PROGRAM" match district --seed "$seed" > out 2> err || code=$?
test "$code" = 1
test ! -s out
grep -qF 'Oak is 1 seat short' err
