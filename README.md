# Ranked Place Matcher

A command that matches children to schools by deferred acceptance. It honors each school's priority
groups and sibling guarantees, breaks ties by a lottery that anyone can repeat, and explains each
family's result.

## Running it

    stet build -o tmp/place-matcher
    tmp/place-matcher match example --seed spring        # the match, as CSV
    tmp/place-matcher explain example ann --seed spring  # a letter to one family
    tmp/place-matcher explain example --seed spring      # a letter to every family

`example` is a folder with the three files below. The match goes to standard output, and a count of
the children placed to standard error:

    child,school,choice,group,lottery
    ann,Maple,3,,6
    ben,,,,2
    cy,Elm,1,walk zone,3
    dee,Oak,1,sibling,5
    eve,Oak,1,staff,4
    finn,Elm,2,,1
    gus,Maple,unranked,sibling,7

Here ben got no seat, and gus got a guaranteed seat at a school that the family didn't rank. A letter
goes through the child's choices. For each one that they missed, it gives their group there, and the
group or the lottery number at which the school filled up. It names no other child.

If the quotas can't cover the guarantees, there is no match. With no seats at Oak, it would say:

    No match is issued, because the quotas can't cover the sibling guarantees.
      Oak is 1 seat short: it has 0 and needs 1.

The exit code is 0 for a match, 1 for such a shortfall, 2 for a mistake in the files or the command
line, and 3 if the output couldn't be written. A mistake in a file is given with its line.

## The files

They are UTF-8 CSV with a header row. Rows and columns may be in any order, and other columns are
ignored.

| File | Columns | Each row is |
|-|-|-|
| schools.csv | `school,seats,groups` | A school, its quota, and its priority groups with the best first, as in `staff; walk zone`. `groups` may be empty. |
| choices.csv | `child,rank,school` | One of a child's choices. `child` is a unique id, and its ranks count up from 1, the favorite. |
| priorities.csv | `school,child,group` | A child who is in one of a school's groups, or in `sibling` if they have a sibling enrolled there. |

Each school puts siblings first, then its groups in order, and then everybody else. A child who is in
several groups counts in the best.

## The lottery

A child's ticket is the SHA-256 digest of the seed, a colon and their id. The lowest ticket is lottery
number 1, and within a group, lower numbers go first. To check a ticket:

    printf '%s' 'spring:ann' | sha256sum

Choose the seed after applications close and the ids are fixed. To check an appeal, run `explain` with
the same files and seed.

## What's proved, and what's tested

These are proved of the matching step (`assign` in src/matching.stet), for any seats, lists, groups and
lottery order. src/fairness.stet has the exact terms.

- No child misses a school that they prefer while it has an empty seat, or has admitted someone with
  lower priority.
- A child with a sibling at a school on their list gets that school, or one that they prefer.
- No school is over its quota, and each child gets one school on their list, or none.
- No other match that keeps those rules, with the same lottery, is better for any child.
- A match is refused only if none keeps those rules with that lottery. The shortfalls are then exactly
  the schools that would be over quota, and by how much, if siblings were admitted regardless.
- The count and the last child admitted that it reports for each school are right.
- It always ends, and never panics.

Everything around that step is only tested: reading the files, adding an unranked sibling's school to a
list, drawing the lottery, turning ids into numbers and back, and writing the CSV and the letters. So
it's tested, and not proved, that the order of the rows changes nothing. The tests compare generated
districts with a plain model, shuffle their rows, and run 200,000 children through the built program.

A million children with ten choices each took about 7 seconds and 900 MB.
