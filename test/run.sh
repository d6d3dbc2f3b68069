#!/bin/sh
# Runs the built program, $PROGRAM, in an empty folder.
set -eu

mkdir district
printf 'school,seats,groups\nOak,2,\n' > district/schools.csv
printf 'school,child,group\n' > district/priorities.csv
{ echo child,rank,school; printf '%s,1,Oak\n' ann ben cy dee eve; } > district/choices.csv

# The lottery can be repeated with ordinary tools, and its first two children get the seats.
# The spaces around the seed are part of it.
seed=' June draw '
for child in ann ben cy dee eve; do
  echo "$(printf '%s' "$seed:$child" | sha256sum) $child"
done | LC_ALL=C sort | awk '{ print $3 (NR <= 2 ? ",Oak,1,," : ",,,,") NR }' | sort > expected
"$PROGRAM" match district --seed "$seed" > out
tail -n +2 out | diff expected -

# A seed with any byte in it gives the ticket that those very bytes give, or else is refused. Only
# printable ASCII is text by itself, so an accent that was typed in Latin-1 isn't.
for byte in $(seq 1 255); do
  odd_seed=$(printf "a\\$(printf %03o "$byte")b")
  code=0
  "$PROGRAM" explain district ann --seed "$odd_seed" > out 2> err || code=$?
  if [ "$byte" -ge 32 ] && [ "$byte" -le 126 ]; then
    test "$code" = 0
    test "$(tail -n 1 out)" = "  $(printf '%s' "$odd_seed:ann" | sha256sum | cut -c 1-64)"
  elif [ "$code" != 2 ] || [ -s out ]; then
    echo "a seed with the byte $byte wasn't refused"
    exit 1
  fi
done

# Expects `match` to print nothing, and to exit with code $1 and a message that matches $2.
expect_no_match() {
  code=0
  "$PROGRAM" match district --seed "$seed" > out 2> err || code=$?
  test "$code" = "$1"
  test ! -s out
  grep -q "$2" err
}

# An optional file that is a link to nothing, or a folder, isn't taken for a missing one.
expect_noticed() {
  for make in 'ln -s lost.csv' mkdir; do
    $make "district/$1"
    expect_no_match 2 "$2"
    rm -r "district/$1"
  done
}

expect_noticed twins.csv 'twins\.csv'
expect_noticed withdrawn.csv 'withdrawn.csv.*--after'

printf 'Oak,%s,sibling\n' ann ben cy >> district/priorities.csv
expect_no_match 1 'Oak is 1 seat short'
