# Notes

## Open questions about the spec
None.

## Rules that must always hold
1. A hole starts empty, and holds just what its fixed rate has gathered since it was dug or last
   drunk, up to its capacity. Every drop is drunk at most once.
2. A hole heals exactly when it has been left alone for more than two days, whoever dug it, and nobody
   drinks from a healed hole.
3. Every circuit, mine or the rival's, fits within the day, with its travel, its digging and the way
   home.
4. The rival learns about me only from holes that it actually visits.
5. Until the duel ends, I learn about the rival only from holes that I actually visit, and from the
   map. That goes for charts, warnings and reports alike.
6. A clue never lies: if my notes say when the rival was at a hole, it was there then, and if a hole
   is called untouched, the rival hasn't emptied it since I did. No meal goes without its clue. A
   full hole's report never lies either.
7. A tree's chart never lies: the rival drank or ended a dig at every `X` and at no `.`, and neither
   mark ever changes later. Nor does a plain `.` in `track` alone hide a visit on a recent day.
8. `track` and `plan` change neither my plan nor the duel.
9. If I'm told that I can't be at a tree before some hour, that stop is accepted at that hour.
10. The final replay shows both routes as they happened, and whoever drank more wins.

## Other rules
### The duel
- I have the first move. The rival's day is as long as mine, but runs from 06:30 to 18:30, so we never
  reach a hole together.
- A seed is from 0 to 4294967295, and is below a million unless it's given.
- Both marmosets know every tree's rate and capacity from the start. The grove looks the same from
  either nest.
- A tree has at most one hole.
- A drink empties the hole at the start of its hour. Nobody can leave some sap behind.
- A circuit can't change during the day. A drink at a tree with no hole still takes its hour. A dig
  at a tree that has a hole still takes four, and ends with a drink.
- The rival's score is hidden until the replay.

### Refusals
- A stop that's typed too early is judged from the earliest hour that I could be there, whatever
  stops follow it. If that's dusk or later, I "can't reach" the tree "before dusk". Otherwise I'm told
  that hour if the stop would fit then, and else how late home it would make me.
- On any day, `track` refuses more than one word after it, whatever the words are, and then an unknown
  tree.

### Reports and notes
- A marmoset knows of a hole if its last stop at that tree found or made one, however long ago.
- The evening report says "No hole. It has healed over." when I come to drink and find none where I
  knew of one.
- A clue doesn't tell a drink from the end of a dig, and only dates the latest visit. If that was
  more than two days after I last emptied the hole, the report says that the rival "was here", and
  not that it "drank", since it may have dug a new one.
- The notes have the rival's three latest known visits to each tree in order, oldest first.

### Charts and the replay
Here a visit is a drink from a hole, or the end of a dig, so a look that finds no hole isn't one.
- Before any day is played there are no tracks.
- A chart deduces nothing beyond the `X` and the three kinds of `.` that README.md gives.
- The replay's count of what was found out is of the visits that one of the other's meals dates, and
  it says "visits" even of one. A dig and a drink that starts as it ends are two visits, and one meal
  dates both.

### Timetables
- In judging whether a hole may have healed by a stop, the plan's earlier digs and unmarked drinks
  keep it open, and its marked drinks don't. A marked drink's number and warnings are those of a hole
  that's still open.
- A tree's `X`s of the last three days are taken as times of today. Under an "expect" line, a
  timetable warns of the latest time before my stop if a visit then would shrink my meal, and then of
  one half an hour after my stop. Where several days share a time, it names the latest.
- A repeat is a planned drink that has the tree and time of one of my visits yesterday. A planned dig
  never counts, even at a tree that has a hole. With no repeats, the count is left out.
