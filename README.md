# Ranked Place Matcher

This command assigns children to schools for a district's enrollment office. It reads the families'
ranked choices and each school's seats and priority groups, and prints who goes where. It honors
sibling guarantees, and breaks ties by a lottery that anyone can repeat. It also explains each family's
result in a letter, prints waiting lists, and runs later rounds.

It works by *deferred acceptance*. Every child applies to their favorite school. Each school keeps, for
the moment, as many applicants as it has seats, taking those with the highest priority, and turns the
rest away. Those children apply to their next choice, where they may displace someone of lower priority.
When nobody is left to move, the seats become final. So no child misses a school that they prefer while
it has an empty seat or has admitted someone with lower priority.

## Running a match

The folder `example` has three files, which are shown here side by side:

    schools.csv               choices.csv          priorities.csv

    school,seats,groups       child,rank,school    school,child,group
    Elm,2,walk zone           ann,1,Oak            Oak,dee,sibling
    Maple,2,                  ann,2,Elm            Oak,eve,staff
    Oak,2,staff; walk zone    ann,3,Maple          Oak,ann,walk zone
                              ben,1,Oak            Elm,cy,walk zone
                              ben,2,Elm            Maple,gus,sibling
                              cy,1,Elm
                              cy,2,Oak
                              dee,1,Oak
                              eve,1,Oak
                              eve,2,Maple
                              finn,1,Oak
                              finn,2,Elm
                              gus,1,Oak

From the top of the project, build the program, and give it the folder and a seed for the lottery:

    stet build -o tmp/place-matcher
    tmp/place-matcher match example --seed spring

It prints the match to standard output, and a count of the children placed to standard error:

    child,school,choice,group,lottery
    ann,Maple,3,,6
    ben,,,,2
    cy,Elm,1,walk zone,3
    dee,Oak,1,sibling,5
    eve,Oak,1,staff,4
    finn,Elm,2,,1
    gus,Maple,unranked,sibling,7

Oak's two seats go to dee, who has a sibling there, and to eve, whose group `staff` comes before ann's
`walk zone`. So ann, ben and finn try Elm. There cy is in the walk zone, and finn wins the other seat
with lottery number 1. ann goes on to her third choice, Maple, which has room, but ben has run out of
choices and gets no seat. gus misses Oak too, and gets the seat that a sibling guarantees him at Maple,
though his family didn't rank it.

Two more commands take the same folder and seed:

    tmp/place-matcher explain example ann --seed spring  # a letter to one family
    tmp/place-matcher explain example --seed spring      # a letter to every family
    tmp/place-matcher waitlist example --seed spring     # each school's waiting list, as CSV

A letter goes through the child's choices. For each one that they missed, it gives their group there,
and the group or the lottery number at which the school filled up. It names no other child.

If the quotas can't cover the guarantees, there is no match. Here Oak has no seat for dee:

    mkdir -p tmp/short && cp example/*.csv tmp/short
    sed 's/^Oak,2/Oak,0/' example/schools.csv > tmp/short/schools.csv
    tmp/place-matcher match tmp/short --seed spring

The program then names each school that is short:

    No match is issued, because the quotas can't cover the sibling guarantees.
      Oak is 1 seat short: it has 0 and needs 1.

The exit code is 0 for a match, 1 for such a shortfall, 2 for a mistake in the files or the command
line, and 3 if the output couldn't be written, which isn't promised for the help. A mistake in a file
is given with its line.

## The files

The files are UTF-8 CSV with a header row. Rows and columns may be in any order, and other columns are
ignored, except in a later round's withdrawn.csv. A line break inside any cell is refused, even in the
header or a note, because two stray quotes would otherwise hide the rows between them.

| File | Columns | Each row is |
|-|-|-|
| schools.csv | `school,seats,groups` | A school, its quota, and its priority groups with the best first, as in `staff; walk zone`. `groups` may be empty. |
| choices.csv | `child,rank,school` | One of a child's choices. `child` is a unique id, and its ranks count up from 1, the favorite. |
| priorities.csv | `school,child,group` | A child who is in one of a school's groups, or in `sibling` if they have a sibling enrolled there. |
| twins.csv (optional) | `family,child` | A twin. `family` is a unique id, and children who share it are twins, even if there are three or more. |

Each school puts siblings first, then its groups in order, and then everybody else. A child who is in
several groups counts in the best.

Only the group `sibling` gives a guarantee. So a group of a school's own is refused if it has "sibling"
anywhere in its name, in any case, even with invisible characters added.

A sibling's school that the family didn't rank is added after their last choice. If a child has two
or more such schools, the files are refused, and the family has to rank them.

## The lottery

A child's ticket is the SHA-256 digest of the seed, a colon and their id. The lowest ticket is lottery
number 1, and within a group, lower numbers go first. Anyone can work out a ticket:

    printf '%s' 'spring:ann' | sha256sum

A seed or a child's id is refused if it has an invisible character, meaning one that Unicode calls
default ignorable, such as a zero-width space. A file may still begin with a byte order mark.

Choose the seed after applications close and the ids are fixed. To check an appeal, run `explain` with
the same files and seed.

## Twins

Twins get the best of their tickets, and consecutive lottery numbers. The one who would have come first
stays at that place in the order, and the others come straight after, in the order that they would have
had. Here ann and ben are twins:

    mkdir -p tmp/twins && cp example/*.csv tmp/twins
    printf 'family,child\nF1042,ann\nF1042,ben\n' > tmp/twins/twins.csv
    tmp/place-matcher match tmp/twins --seed spring

ben is still number 2, and ann is now 3 and not 6, though that isn't enough to change a seat:

    child,school,choice,group,lottery
    ann,Maple,3,,3
    ben,,,,2
    cy,Elm,1,walk zone,4
    dee,Oak,1,sibling,6
    eve,Oak,1,staff,5
    finn,Elm,2,,1
    gus,Maple,unranked,sibling,7

Only the lottery changes. Each twin has their own choices, groups and guarantees, so twins may still be
split, as at a school's last seat. If there are any twins, every letter that gives a ticket ends by
saying how they are numbered in that round.

A missing twins.csv, or one with only its header, means no twins. These are mistakes: an empty `family`,
a child whom choices.csv lacks or who is listed twice, a family with only one child, and a twins.csv
that can't be read.

## Later rounds

After offer day, give any command `--after FILE`, where FILE is the table that the last round's `match`
printed. The folder then also needs withdrawn.csv, with the column `child`. Each row withdraws a child
from every school, so any other column is refused, even an unnamed one. Seats, choices and priorities
may have changed. Here eve withdraws, and hal applies late:

    tmp/place-matcher match example --seed spring > tmp/first.csv
    mkdir -p tmp/june && cp example/*.csv tmp/june
    printf 'child\neve\n' > tmp/june/withdrawn.csv
    echo hal,1,Maple >> tmp/june/choices.csv
    tmp/place-matcher match tmp/june --seed spring --after tmp/first.csv

ann moves up to eve's seat, and hal gets hers. The column `was` has each child's school in FILE:

    child,school,choice,group,lottery,was
    ann,Oak,1,walk zone,6,Maple
    ben,,,,2,
    cy,Elm,1,walk zone,3,Elm
    dee,Oak,1,sibling,5,Oak
    eve,,withdrawn,,4,Oak
    finn,Elm,2,,1,Elm
    gus,Maple,unranked,sibling,7,Maple
    hal,Maple,1,,8,

Save this under a new name, as FILE for the third round. An appeal needs that round's FILE too.

Without `--after`, a folder that holds withdrawn.csv is refused, whatever is in it. So keep the first
round's folder as it was, for its appeals.

- A child is withdrawn if withdrawn.csv lists them, or their `choice` in FILE is `withdrawn`. They stay
  in choices.csv, but have no seat or guarantee, wait nowhere, and count only in the lottery's total.
- Everyone in FILE keeps their lottery number. Late children take the following numbers, in the order
  of their tickets, and their groups and guarantees count as usual.
- Late twins are numbered together. But no number in FILE changes for a twin, so a late child joins a
  twin in FILE only if that twin has FILE's highest number.
- Unless withdrawn, a child holds their seat in FILE until they get a school that they prefer, even
  against a child of higher priority. If a school can't cover the held seats and sibling guarantees
  that are still needed, that's a shortfall.
- A letter gives the child's place on the waiting list of each school that they missed, and no cutoff.

These are mistakes: a FILE with no child's row, a child in FILE or withdrawn.csv whom choices.csv lacks,
a child who is in FILE twice, lottery numbers that aren't 1 to the number of FILE's rows, each once, and
a held school that isn't on the child's list.

## Waiting lists

In any round, `waitlist` lists for each school, even one with no seats, every child who prefers it to
their result, by group and then lottery number. Give it the same arguments as that round's `match`:

    tmp/place-matcher waitlist tmp/june --seed spring --after tmp/first.csv

In the second round above, three children are still waiting:

    school,position,child,group,lottery
    Elm,1,ben,,2
    Oak,1,finn,,1
    Oak,2,ben,,2
    Oak,3,gus,,7

## Limits

**Some mistakes in the files can't be noticed.**

- A lost row of priorities.csv silently costs a child their priority or guarantee. The summary gives no
  count of guarantees to check against the office's own.
- A group with a name such as `brothers` is accepted, and guarantees nothing.
- Only the exact file names are looked for, including their case on a disk where that matters. A
  misnamed twins.csv means no twins, and without `--after`, a misnamed withdrawn.csv goes unnoticed too.
- Two pairs of twins with the same `family` are numbered as quadruplets, which can take a seat from
  another child. So use a unique id, and not a surname.
- Ids that differ in case, in how an accent is typed, or by letters that look alike are different
  children.
- Spaces that look alike, such as a no-break space or a blank Braille cell, aren't refused. In a seed
  one draws a different lottery, and inside an id it makes another child with their own ticket.

**The lottery has some effects that a family may not expect.**

- One lottery serves all schools, so a child has the same number at each.
- A shortfall counts only the guarantees that are still needed, and so may depend on the seed.
- A withdrawn twin's ticket still counts for the family. Nothing can check that children are twins, so
  a made-up one gives a second ticket.

**A later round trusts its FILE, and keeps every promise in it.**

- An older round's table can't be recognized as the wrong FILE, nor can one that lost only the rows with
  its highest lottery numbers. The seats and withdrawals that it lacks are lost with no warning, and
  the children whom it lacks count as late.
- A held seat is taken on trust from FILE. If a school is moved from one child's row to another's who
  also lists it, the seat moves with it, with no warning.
- A withdrawal in FILE hangs on the exact word `withdrawn` in `choice`, so taking the child out of
  withdrawn.csv doesn't undo it. Any other word there, even `Withdrawn`, silently does, unless
  withdrawn.csv still lists them.
- One late child with a sibling at a school whose seats are all held can stop the round for everybody,
  until that school gets another seat or one is freed. So can a family that moves a sibling's school
  above the seat that it holds.
- A later round can split twins who were together, by moving just one to a school that they prefer,
  and the seat that was left may go to another child. The family can prevent that only by dropping the
  better school from their lists beforehand.

**Take care with what is printed.**

- Nothing ties the letters or the waiting lists to the match that was issued, because each command
  matches afresh. Give them exactly that match's files, seed and FILE, and not the table that it
  printed, or they will describe a different match with no warning.
- A letter gives the last admitted child's group and lottery number, so someone who knows all of the
  ids can tell who that is.
- A spreadsheet has to import the ids as text, or it will change one such as `007`.
- The tables add a `'` to a cell that a spreadsheet might run as a formula, such as `=1+1`, and to some
  others, so `'007` becomes `''007` and `a;+` becomes `a;'+`. `--after` reads these back rightly, but
  another system that imports the match won't.

A million children with ten choices each took about 7 seconds and 900 MB to match, in a first or a
later round. Their waiting lists took about 11 seconds, and their letters 10 to 17. If every child is a
twin, add up to 3 seconds.

## What's proved, and what's tested

`stet prove --thorough` checks the proofs, and `stet test --thorough --scripts` runs the tests. The
proofs start after a file has been cut into cells, and stop before the result is put into words. Below,
a child *prefers* a school if it's earlier on their list, and a guarantee is a sibling's or a held seat.

**The first three files are proved to be read rightly,** whenever they are accepted. The district has
just the schools, seats and children that the rows give. Each child's list has their ranked schools in
order, and then at most one sibling's school, with the child in their best group at each. No priority
row names anything unknown, and the same rows in any order give the same district.

**The lottery is proved** to follow the tickets and the rules above for twins and late children, with
no gap or repeat. In a later round at least one number is kept, and no kept number changes.

**The match is proved** to keep these rules, for any district and seed:

- No child misses a school that they prefer while it has an empty seat, or has admitted someone with
  lower priority who didn't hold a seat there. The lottery numbers break ties.
- A child with a guarantee gets that school or one that they prefer, unless they have withdrawn. A
  withdrawn child gets no seat.
- No school is over its quota, and each child gets one school on their own list, or none.
- No other match that keeps those rules with the same seed is better for any child.
- A match is refused only if none keeps those rules with that seed. A shortfall is then the number of
  seats by which a school would go over its quota if it honored every guarantee that is still needed.
- In a first round, each school's cutoff is the group and number of the last child whom it admitted.
- If nothing has changed since the last round, there is a match and nobody moves, whatever the seed.
- A waiting list has just the children who prefer that school to their result, by group and number.
- Drawing the lottery and matching always end, and never panic, given enough memory.

**The command is proved** to run the match at most once, on the district that it read and with the seed
unchanged, and only if it found no withdrawn.csv or handed that file's text to the code that reads a
later round. Apart from its help, it writes to standard output only once it has a match. Looking up an id
finds that child's result and no other.

**The rest is only tested.**

- Parsing the command line and cutting the files into cells are only tested. So is cutting a `groups`
  cell into names, which decides the order of a school's own groups.
- It's only tested that good files are accepted in any order, and that line breaks, invisible
  characters and a school's own groups with "sibling" in their names are refused.
- Reading twins.csv, withdrawn.csv and the last round's table is only tested. So the rules above hold
  for the twins, withdrawals, held seats and lottery numbers as they were read.
- It's only tested that renaming a school or a family changes no seat, and that nobody is on a waiting
  list twice.
- All that is printed is only tested, and so are the exit codes. That includes whether a letter is
  true, is for the child who was asked for, and names no other child.
- It's only tested that reading and printing don't panic.

The tests compare all that is printed, word for word, with a plain model (src/model.tests), on generated
districts over as many as six rounds. Scripts run 200,000 children through the built program for three
rounds and with twins, and check a report of 240,000 mistakes.

The exact terms of the proofs are in src/rows.stet for the files, src/lottery_rules.stet for the lottery
and src/promises.stet for the match. The claims that use them are on `Reading` in src/district.stet and
`decide` in src/outcome.stet. The waiting lists and the command have theirs in src/waitlist.stet and
src/main.stet.
