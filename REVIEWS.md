# Reviews

## 2027-01-09, at 2b9cb84: no bug found

### What I tried
- 5,000 whole duels through the built program, against a separate model written for this review. It
  took the rival's stops from the replay, and checked every meal, timetable, evening report, note,
  chart, replay mark and total. All matched. The duels had late digs, digs on open holes, repeated
  stops and idle days, with 509 holes found healed and 1,417 "was here" clues.
- 818 fixed rounds on 12 groves each, some after digging six trees. No duel took 0.1 s.
- About 60 odd lines: the first and last hours, huge numbers, names that begin like commands, CRLF,
  control characters and bytes that aren't text. Also a line of 100 MB, and one of ten million stops.
- The least and greatest seeds, bad options, a closed input, a terminal with Ctrl-D, and the
  program's output as its input.

### For the owner to decide
None of these breaks a rule. The first three are gaps that NOTES.md names.
1. **A dot in `track` alone can hide a visit.** With `--seed 2`, play `dig a dig b`, `dig e f d` and
   `a b d f e`, each followed by `go`. `track` has `.` for Balsa at 16:30, and its key says "it came
   on none". The replay shows the rival there at 16:30 on day 1, one of the three days. The ticket
   asked for this, but a dot that rests on one day looks as safe as one that rests on three.
2. **"No telling who came" can hide that the rival must have come.** With `--seed 2`, play
   `dig a dig b`, `go`, `rest`, `go`, `go`, `b at 14`, `go`. The report is "100 drops. It's full, so
   no telling who came", though only the rival can have kept the hole from healing.
3. **Finding no hole leaves older days as `?`.** With `--seed 2`, play `rest`, `go`, `go`,
   `go`, `a`, `go`, `track a`. Acacia had no hole on day 4, and day 1 has `?` from 09:30 to 15:30.
   Those are right, since a hole dug then would have healed. But the help and README.md don't say
   why the dots stop. This is the open question in NOTES.md.
4. **Staying at Dragon can beat the rival with no clue read.** `dig d`, `go`, and then
   `d d d d d d d d d d` every day won 38 of the 200 duels with seeds 1000 to 1199, and 978 to 650
   with `--seed 1005`. README.md's "The rival learns a fixed round and beats it" is tested on one
   round of five trees.

The other named gaps hurt nobody. "Untouched" while the rival is still digging is true of the sap.
The map does narrow down the seed (2,000 seeds gave 1,995 maps), but only a player who sets out to
cheat gains by it, and the owner has settled that.
