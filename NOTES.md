# Notes

## Open questions about the spec
None.

## Rules that must always hold
1. My child never misses a school that we preferred while it has an empty seat, or has admitted a
   child with lower priority who didn't hold a seat there from the last round.
2. A child who has a sibling at a school, or holds a seat there, gets a seat there or at one that the
   family prefers. A withdrawn child has no seat or guarantee, and waits nowhere.
3. No school gets more children than it has seats, and a child gets at most one seat, at a school on
   their list.
4. No other match that keeps rules 1 to 3 would give my child a school that we like better.
5. If the quotas can't cover the held seats and guarantees, no match is issued, and every school that
   is short is named with the number of seats that it lacks. Once the files and the seed are accepted,
   a match is never refused if one keeps rules 1 to 3.
6. The same data and seed give the same result, however the rows of any file are ordered. Renaming a
   school, or giving a family of twins an unused name, changes neither who gets which seat or number,
   nor whether a match is issued.
7. A lottery number never changes once it's given, even for a twin, and in a later round somebody
   always keeps one. The other children are numbered in the order of their tickets, except that twins
   are consecutive wherever that changes no number already given: the one who would have come first
   keeps that place in the order, and the others follow in the order that they would have had.
8. A round in which nothing has changed moves nobody.
9. A school's waiting list has just the children who prefer it to their result, by group and then
   lottery number.
10. What a family is told is true, and names no other child.
11. Every line below a header that isn't an empty row is read as one row of its own, or the run stops.
    No match is issued that ignores withdrawn.csv, or any cell of it.
12. No seed or child's id has an invisible character, meaning one that Unicode calls default
    ignorable.
13. No group of a school's own has "sibling" in its name, in any case or with invisible characters added.

## Other rules that a user would notice

### Reading the files
- Ids, groups and families have to match exactly, including their case. Column names may be in any case.
  Spaces around a cell are dropped, but none may stand outside its quotes. A row that has only spaces
  and commas is skipped, even above the header, but not if it has a line break between quotes.
- Nothing is guessed. These all stop the run: a school or a group that's listed twice, a gap or a tie
  in a child's ranks, a school that a child ranks twice, a control character in a cell that is read,
  a column that's named twice, a row with more or fewer cells than the header, and a school, a group
  or a child that the other files don't have. So a child has to rank at least one school to take part,
  even with a sibling guarantee.
- The seed is required, and is used exactly as given. It has to be UTF-8, and can't be blank or have a
  control character. Here and in a cell, those include line separators and marks of text direction.
  The name of a school, a group or a family may have any other invisible character.
- The folder may be a link, but a file in it can't be a link that leads out of it.
- In looking for "sibling" in a group's name, any case includes Turkish's `İ` and `ı`, and the long `ſ`.
- Any group but `sibling` is ignored at a school that the child didn't rank.
- A twins.csv that has no header, or is a link to nothing, is refused, and doesn't mean "no twins".
- withdrawn.csv and twins.csv give ids as choices.csv does, without any `'` that the match added.

### Reporting mistakes
- The files are checked in the order schools, choices, priorities, twins, withdrawn, the last round's
  table, and a run stops at the first that has mistakes. A child's ranks, their unranked siblings'
  schools, whether a family has only one child, and whether a lottery number is too high, are checked
  once every row of that file is right by itself.
- A child with several unranked siblings' schools is reported at the row that gives the second. A child
  or a lottery number that's twice in the last round's table is reported at the later row.
- A quote that's never closed, and a carriage return outside quotes with no line feed after it, each
  have their own message, and not the one about a stray quote.
- A school's groups are listed only in the first message about an unknown group at that school.
- An id with several invisible characters is reported with the code of the first.
- Without `--after`, anything called withdrawn.csv is refused, even a folder or a link to nothing. That
  is reported once the other files are right.
- A last round's table with no child's row is reported at its line 1. So if nobody applied in the first
  round, the next has to be run as a first round too.

### Later rounds
- A later round's seed only orders its late children, and needn't be the last round's.
- A late child who has already withdrawn still takes a lottery number.
- A withdrawn twin still counts toward the two children that a family needs in twins.csv.
- A withdrawn child holds no seat, so their school in the last round's table needn't be on their list,
  or in schools.csv. `was` gives it all the same.
- In the last round's table, `choice` isn't checked against the child's ranks, which may have changed.
- A held seat at an unranked school is refused once the sibling's row is gone, until the family ranks
  that school.

### What is printed
- Children are printed in the byte order of their ids, unless `explain` names them.
- A child with siblings at several schools counts toward a shortfall only at the first on their list.
- `match` notes each school that has more guarantees than seats, when they fit all the same. Held
  seats don't count toward that note. `waitlist` prints no count or note.
