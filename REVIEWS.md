# Reviews

## 2027-01-07, at 95d9183: no bug found

### What I tried, all on the built program
- 4,000 random seasons of up to four rounds, against a model of my own: 12,100 matches and 1,560
  shortfalls. They had twins, late children, withdrawals, changed ranks and seats, shuffled rows and
  columns, and names made of quotes, commas and formula signs. The match, the waiting lists, the
  shortfalls and the numbers in the letters all agreed.
- A twins.csv that is empty, UTF-16, pasted in twice, or a link that leads inside the folder, outside
  it or to itself. A linked folder. `match` piped into `--after`, and written over its own FILE. FILE
  cut at every byte. A full disk, huge quotas, and empty, dashed or non-UTF-8 arguments.
- A million children with ten choices each: all in pairs, all in one family, all with the same list,
  and with every row wrong. Also 5,000 children who each rank 1,000 schools. Nothing panicked. The
  slowest run took 19 seconds (a later round's letters), and the largest 1.3 GB (every row wrong).

### For the owner to decide
Each of these follows the tickets or NOTES.md, so none is a bug, but each could hurt a family. The
worst are first. The seed is `spring`. "Small" is a district in which the example's seven children rank
only Oak, which has 2 seats, and nobody has a priority. There finn and ben get the seats.

1. **A wrong FILE takes promised seats away, with exit code 0 and no warning.**
   - In the example, withdraw eve in round 2, so that ann gets Oak. Empty withdrawn.csv down to its
     header, and run round 3 with round 1's table by mistake. eve has Oak again, and ann is back at Maple.
   - In Small, give a FILE that has only its header, and the seed `june`. Everybody counts as late, and
     finn and ben lose their seats to gus and dee. A FILE that lost rows is also accepted if those had
     the highest numbers.
   - Leave out `--after`, and withdrawn.csv is ignored: eve is offered Oak.

   Should a later round say how many children are late, or a first round mention a withdrawn.csv?
2. **Two pairs of twins with one surname become quadruplets.** README.md's example uses a surname as
   `family`. In Small, with finn and gus as `A`, and ann and dee as `B`, finn and gus get the seats. Call
   both pairs `Lee`, and dee, who had number 6, takes gus's seat. Should `family` be described as a
   unique id, or large families be pointed out?
3. **A misnamed twins.csv means no twins.** In Small, with finn and ann as twins, ann gets a seat. Name
   the file Twins.csv, on a disk where case matters, and ben gets it. What `match` prints on standard
   error is the same both times. Should it count the twins?
4. **A late twin is told of a rule that didn't apply to them** (NOTES.md's open questions). In the
   example, add hal late, as finn's twin. finn keeps number 1 and hal gets 8, yet hal's letter ends "Twins
   are numbered together, at the place of their lowest ticket." That is grounds for an appeal. The
   late twin of whoever has FILE's highest number does move up, ahead of the other late children.
5. **One late sibling stops the whole round.** In the example, add hal late, with Oak first and a
   sibling there. There is no match for anybody until Oak gets another seat, or a seat there is freed.
6. **A withdrawn twin's ticket still counts.** In the example, add hal, ivy and jo late, who draw 8, 9
   and 10. Make hal and jo twins, and withdraw hal: jo is now ahead of ivy. Nothing can check that
   children are twins, so a made-up one gives a second ticket.
7. **A withdrawal in FILE hangs on one exact word.** Taking eve out of withdrawn.csv doesn't undo a
   mistaken one. Changing her `choice` in FILE to `Withdrawn` does undo it, silently, and she gets Maple.
8. **A lost row of priorities.csv can't be noticed.** Cut the example's last line, and gus loses the
   guaranteed seat. The summary gives no count of guarantees to check against the office's own.
9. **The match adds a `'` to more than formulas.** The id `'007` is printed as `''007`, and `a;+` as
   `a;'+`. `--after` reads them back rightly, but another system that imports the match wouldn't.

I didn't list again what README.md gives under "Limits", since the owner has settled those.
