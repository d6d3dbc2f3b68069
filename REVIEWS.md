# Reviews

## 2027-01-07, at 95d9183: no bug found

### What I tried, all on the built program
- 4,000 random seasons of up to four rounds, against a model of my own: 12,100 matches and 1,560
  shortfalls. They had twins, late children, withdrawals, changed ranks and seats, shuffled rows and
  columns, and names made of quotes, commas and formula signs. The match, the waiting lists, the
  shortfalls and the numbers in the letters all agreed.
- A twins.csv that is empty, UTF-16, pasted in twice, or a link that leads inside the folder, outside
  it or to itself. A linked folder. `match` piped into `--after`, and written over its own FILE. FILE
  cut at every byte. A full disk, huge quotas, and empty, dashed or non-UTF-8 arguments.
- A million children with ten choices each: all in pairs, all in one family, all with the same list,
  and with every row wrong. Also 5,000 children who each rank 1,000 schools. Nothing panicked. The
  slowest run took 19 seconds (a later round's letters), and the largest 1.3 GB (every row wrong).

### For the owner to decide
Each of these follows the tickets or NOTES.md, so none is a bug, but each could hurt a family. The
worst are first. The seed is `spring`. "Small" is a district in which the example's seven children rank
only Oak, which has 2 seats, and nobody has a priority. There finn and ben get the seats.

1. **A wrong FILE takes promised seats away, with exit code 0 and no warning.**
   - In the example, withdraw eve in round 2, so that ann gets Oak. Empty withdrawn.csv down to its
     header, and run round 3 with round 1's table by mistake. eve has Oak again, and ann is back at Maple.
   - In Small, give a FILE that has only its header, and the seed `june`. Everybody counts as late, and
     finn and ben lose their seats to gus and dee. A FILE that lost rows is also accepted if those had
     the highest numbers.
   - Leave out `--after`, and withdrawn.csv is ignored: eve is offered Oak.

   Should a later round say how many children are late, or a first round mention a withdrawn.csv?
2. **Two pairs of twins with one surname become quadruplets.** README.md's example uses a surname as
   `family`. In Small, with finn and gus as `A`, and ann and dee as `B`, finn and gus get the seats. Call
   both pairs `Lee`, and dee, who had number 6, takes gus's seat. Should `family` be described as a
   unique id, or large families be pointed out?
3. **A misnamed twins.csv means no twins.** In Small, with finn and ann as twins, ann gets a seat. Name
   the file Twins.csv, on a disk where case matters, and ben gets it. What `match` prints on standard
   error is the same both times. Should it count the twins?
4. **A late twin is told of a rule that didn't apply to them** (NOTES.md's open questions). In the
   example, add hal late, as finn's twin. finn keeps number 1 and hal gets 8, yet hal's letter ends "Twins
   are numbered together, at the place of their lowest ticket." That is grounds for an appeal. The
   late twin of whoever has FILE's highest number does move up, ahead of the other late children.
5. **One late sibling stops the whole round.** In the example, add hal late, with Oak first and a
   sibling there. There is no match for anybody until Oak gets another seat, or a seat there is freed.
6. **A withdrawn twin's ticket still counts.** In the example, add hal, ivy and jo late, who draw 8, 9
   and 10. Make hal and jo twins, and withdraw hal: jo is now ahead of ivy. Nothing can check that
   children are twins, so a made-up one gives a second ticket.
7. **A withdrawal in FILE hangs on one exact word.** Taking eve out of withdrawn.csv doesn't undo a
   mistaken one. Changing her `choice` in FILE to `Withdrawn` does undo it, silently, and she gets Maple.
8. **A lost row of priorities.csv can't be noticed.** Cut the example's last line, and gus loses the
   guaranteed seat. The summary gives no count of guarantees to check against the office's own.
9. **The match adds a `'` to more than formulas.** The id `'007` is printed as `''007`, and `a;+` as
   `a;'+`. `--after` reads them back rightly, but another system that imports the match wouldn't.

I didn't list again what README.md gives under "Limits", since the owner has settled those.

## 2027-01-07, at a9105fc: one bug, in reporting mistakes, and no wrong match

### The bug: one repeated slip in priorities.csv takes gigabytes to report, or crashes
Eight exam schools each have 700 groups, one for each score, and 30,000 children apply to all eight.
priorities.csv says `Score 412` where schools.csv says `score 412`. In an empty folder, this makes the
files, which come to 7.5 MB:

    awk 'BEGIN { print "school,seats,groups" > "schools.csv"
      print "child,rank,school" > "choices.csv"; print "school,child,group" > "priorities.csv"
      g = "score 700"; for (n = 699; n > 0; n--) g = g ";score " n
      for (s = 1; s <= 8; s++) { print "s" s ",600," g > "schools.csv"
        for (c = 0; c < 30000; c++) { print "c" c "," s ",s" s > "choices.csv"
          print "s" s ",c" c ",Score " c % 700 + 1 > "priorities.csv" } } }'

- **The right answer** to `match . --seed spring` is exit code 2 and the mistakes with their lines, as
  README.md says, on any computer that can run the match. No limit is set on the number of groups, and
  with the slip mended, the match takes half a second and 21 MB.
- **The program** took 5.3 GB and 10 seconds, and wrote 1.8 GB to standard error: 240,000 lines of
  about 7,700 characters each. When I held it to 4 GB, as on a small office computer
  (`ulimit -d 4000000`), it stopped with "The program ran out of memory" and exit code 102, and named no
  mistake. The mended files match under that limit.

It takes hundreds of groups, so a district with a handful at each school won't meet it.

### What else I tried, all on the built program
- 60,000 later rounds in which any of the six files was damaged, by stray quotes, line endings, control
  and invisible characters, or lost and repeated rows. A reader and model of my own agreed on all
  14,567 tables, and on which file to refuse in the rest.
- Every Unicode character that's allowed, in an id and in a school's name, and 826,892 ids made of
  signs, through `match` and back in by `--after`. No ticket was wrong, and no name or seat changed.
- Options with a missing or dashed value, odd folder names, `..` through a link, and one district's
  folder inside another's. Output that is closed, read-only, limited in size or non-blocking. Signals
  during a run: none left partial output with exit code 0.
- 100,000 schools (7 seconds), and 30,000 groups at each of eight schools (14 seconds).

### For the owner to decide
These add to the nine above. Each follows the tickets or NOTES.md. The worst are first, and the seed is
`spring` unless one is given. "Round 1" is the example's table.

10. **A sibling group under another name guarantees nothing.** Only "sibling" and "siblings" are refused
    as a school's own group. In the example, give Maple the group `sibling enrolled`, and put gus in it
    in place of `sibling`. gus gets no seat anywhere, though Maple has an empty one, with exit code 0.
    Should a group with "sibling" in its name be pointed out?
11. **Every row of withdrawn.csv withdraws the child from everything, for good.** With the header
    `child,withdrawn` and the row `ann,no`, ann loses her seat. With `child,school` and `eve,Maple`, meant
    to turn down only Maple, eve loses Oak. Should this file refuse other columns?
12. **Nothing ties the letters or the waiting lists to the match that was issued.** The table records
    neither the seed nor the files, and each command matches afresh.
    - `waitlist example --seed Spring` puts ann first for Elm and has finn, who is really first for Oak,
      third. It doesn't print the seed.
    - In README.md's second round, give `explain` that round's own table as FILE. ann is told that she
      "keeps this seat from the last round" at Oak, though she has just moved there. So is hal, who is
      new, and he is never told his ticket.
13. **A held seat is taken on trust from FILE.** In round 1, move `Oak` from eve's `school` cell to ben's,
    and run a second round with no withdrawals. ben has Oak, and eve, who is staff there, has no seat at
    all. Her row still had the `choice` 1 with no school, and his a school with no `choice`, which `match`
    never prints. Should such rows be refused?
14. **A later round can split twins who were together.** Oak has 1 seat and Elm 2. finn ranks only Oak,
    gus only Elm, and the twins ann and ben rank Oak and then Elm. Both twins get Elm. Withdraw finn: ben
    is moved to Oak, and gus gets his seat at Elm, so he can't go back. The family could have prevented
    it only by dropping Oak beforehand. Should the letters say so?
15. **One family's change of mind can stop a round,** as a late sibling can (5). In the example, give eve
    a sibling at Elm, which changes nothing in round 1. If she then ranks Elm first, Elm is 1 seat short,
    and nobody gets a second round.
16. **Spaces that look alike aren't refused.** The seed `June draw` gives finn a seat at Elm. Pasted with
    a no-break space (U+00A0), it looks the same in his letter, but he gets no seat. Ids that differ in
    that way, or by a blank Braille cell (U+2800), each get a ticket and can each get a seat. Unicode
    doesn't call these default ignorable, and "Limits" speaks only of ids and of letters.
