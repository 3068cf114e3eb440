# Reviews

## 2027-01-09, at 2b9cb84: no bug found

### What I tried
- 5,000 whole duels through the built program, against a separate model written for this review. It
  took the rival's stops from the replay, and checked every meal, timetable, evening report, note,
  chart, replay mark and total. All matched. The duels had late digs, digs on open holes, repeated
  stops and idle days, with 509 holes found healed and 1,417 "was here" clues.
- 818 fixed rounds on 12 groves each, some after digging six trees. No duel took 0.1 s.
- About 60 odd lines: the first and last hours, huge numbers, names that begin like commands, CRLF,
  control characters and bytes that aren't text. Also a line of 100 MB, and one of ten million stops.
- The least and greatest seeds, bad options, a closed input, a terminal with Ctrl-D, and the
  program's output as its input.

### For the owner to decide
None of these breaks a rule. The first three are gaps that NOTES.md names.
1. **A dot in `track` alone can hide a visit.** With `--seed 2`, play `dig a dig b`, `dig e f d` and
   `a b d f e`, each followed by `go`. `track` has `.` for Balsa at 16:30, and its key says "it came
   on none". The replay shows the rival there at 16:30 on day 1, one of the three days. The ticket
   asked for this, but a dot that rests on one day looks as safe as one that rests on three.
2. **"No telling who came" can hide that the rival must have come.** With `--seed 2`, play
   `dig a dig b`, `go`, `rest`, `go`, `go`, `b at 14`, `go`. The report is "100 drops. It's full, so
   no telling who came", though only the rival can have kept the hole from healing.
3. **Finding no hole leaves older days as `?`.** With `--seed 2`, play `rest`, `go`, `go`,
   `go`, `a`, `go`, `track a`. Acacia had no hole on day 4, and day 1 has `?` from 09:30 to 15:30.
   Those are right, since a hole dug then would have healed. But the help and README.md don't say
   why the dots stop. This is the open question in NOTES.md.
4. **Staying at Dragon can beat the rival with no clue read.** `dig d`, `go`, and then
   `d d d d d d d d d d` every day won 38 of the 200 duels with seeds 1000 to 1199, and 978 to 650
   with `--seed 1005`. README.md's "The rival learns a fixed round and beats it" is tested on one
   round of five trees.

The other named gaps hurt nobody. "Untouched" while the rival is still digging is true of the sap.
The map does narrow down the seed (2,000 seeds gave 1,995 maps), but only a player who sets out to
cheat gains by it, and the owner has settled that.

## 2027-01-09, at 0973815: no bug found

The review above took the rival's stops as given, so this one looked mostly at the rival.

### What I tried
- 4,000 duels on both this build and the last one before healing (50f9cef). The rival made the same
  stops in both until healing changed what it had found. Its circuits all fitted in the day, it never
  dug a hole that it knew of, and it dug a healed tree again in 46 duels.
- 3,000 duels with a round of three trees that stays fixed, or moves earlier or later partway through.
- A search of about 2,900 plans for a fixed round that beats the rival. The best won 38 of 200 fresh
  duels, which is no more than point 4 above.
- 300 games with no seed, each repeated from the seed in its replay, with plans replaced and typed
  twice, and cut short by `quit`. The routes and meals matched. Typing a "Your plan:" line back gave
  the same timetable.
- Input a byte at a time, pipes that don't block, a slow reader, a folder as input, a full disk as
  output, signals during a duel, and about 40 mistyped lines.

### For the owner to decide
None of these breaks a rule.
1. **The rival is slow to follow a round that moves later.** Play `dig d dig b`, `dig f`, then
   `b at 8, d at 10, f at 12` for three days and `b at 9, d at 11, f at 13` for three. Over seeds 0 to
   299 it came just ahead 401 times on day 5, and never on days 6 to 8. With `--seed 2` it dates my
   new visits to Balsa and Dragon on day 6, and makes the same stops on day 7. It still won all 300.
2. **"No telling who came" can hide that nobody came.** With `--seed 2`, play `dig a`, `go`,
   `a at 13`, `go`. The report is "28 drops. It's full, so no telling who came". But the hole took
   all 14 hours to fill, and `track a` has a `.` for every one of them. NOTES.md allows this.
3. **`g` isn't short for `go`.** The help says that first letters will do, of trees. `dig a dig b`
   and then `g` replaces the plan with a look at Guava. Its timetable is shown, but a `go` after that
   spends the day there.
4. **The rival can dig a hole that it will never drink from.** With `--seed 3348`, play `rest` and
   eight `go`s. It digs Cedar from 07:30 to 11:30 on the last day, and doesn't come back. It dug on
   day 8 in only this one of the 4,000 duels.
5. **A refusal can name an hour that won't do either.** `a at 15, b at 9` gets "You can't be at Balsa
   before 17:00", and `a at 15, b at 17` then doesn't fit in the day.
