# Who Drank My Sap

This is a duel between two marmosets, which you play in a terminal, a line at a time. You and a
computer rival each plan a secret daily circuit through seven trees, digging holes and drinking the
sap that gathers in them. Either of you can drink from any hole, and you never see each other. A
small meal tells you when the rival came. It reads its own meals the same way, and tries to arrive
just ahead of you. Whoever drinks more in eight days wins, and a replay then exposes both routes.

    stet build
    tmp/main              # a new grove
    tmp/main --seed 2     # the same grove each time

## A first day
Start the game with `tmp/main --seed 2`. After the help, it shows you the grove.

```
=== Day 1 of 8. You've drunk 0 drops. ===

    Acacia --------- Balsa --------- Cedar
  2/h, max 28    10/h, max 100    4/h, max 56
       |               |               |
   YOUR NEST ------ Dragon ------ RIVAL'S NEST
       |         10/h, max 90          |
       |               |               |
     Ebony ---------- Fig ---------- Guava
  4/h, max 56    10/h, max 100    2/h, max 28
```

A hole in Balsa would gather 10 drops an hour, until it held 100. No tree has a hole yet, so plan to
dig two. Here `>` marks a line that you type, without the `>`. The game answers with a timetable.

```
> dig acacia, dig balsa

  07:00  Acacia  dig until 11:00
  12:00  Balsa   dig until 16:00
  18:00  home

Your plan: dig acacia at 7, dig balsa at 12
Type go, or another circuit.
```

Nothing happens until you type `go`. Then you and the rival both make your circuits, and you get the
evening report.

```
> go

How day 1 went:
  11:00  Acacia  Your hole is dug, and begins to fill.
  16:00  Balsa   Your hole is dug, and begins to fill.
```

Day 2 begins with the map and your notes. Your plan is kept, with a drink in place of each dig. Its
timetable shows what you'll get if the rival stays away.

```
> plan

  07:00  Acacia  expect 16 drops
  12:00  Balsa   expect 80 drops
  15:00  home
```

```
> go

How day 2 went:
  07:00  Acacia  16 drops, untouched since your last visit.
  12:00  Balsa   Only 75 of 80 drops! The rival drank at 16:30 yesterday.
```

That's your first clue. Balsa takes seven and a half hours of daylight to gather 75 drops, so the
rival emptied it at 16:30. The tree's chart keeps what you've learned.

```
> track balsa

  Balsa  07:30 08:30 09:30 10:30 11:30 12:30 13:30 14:30 15:30 16:30 17:30
  Day 1      .     .     .     .     .     .     .     .     .     X     .
  Day 2      .     .     .     .     .     ?     ?     ?     ?     ?     .

  X the rival drank or ended a dig    . it didn't    ? no telling
```

## How to play
You leave your nest at 06:00, and must be home by 18:00. Each branch on the map takes an hour, a drink
takes an hour, and digging a tree's hole takes four. You move on the hour, and the rival on the half
hour. No sap gathers at night.

A hole heals once more than two days, which is 24 hours of daylight, have passed since it was dug or
either of you last drank from it. Its sap is lost, and the tree has no hole until someone digs a new
one. A dig counts only when it ends.

| Type | To |
|-|-|
| `dig acacia, dig balsa` | plan a circuit, and see its timetable |
| `dig e f at 13 d` | do the same with first letters. A tree by itself is a drink, and `at` waits for that hour |
| `rest` | plan to stay home |
| `plan` | see the timetable of the plan that `go` would follow |
| `go` | follow the plan |
| `track balsa` | chart each day at a tree |
| `track` | sum up the last three days for every tree |
| `map`, `notes`, `help` | see the grove, what you know of each tree, or the rules |
| `quit` | skip to the replay, as the end of the input does |

A line that's refused leaves your plan as it was. A line of just `g` is refused, since it could mean
`go` or Guava.

### Timetables
A timetable warns you where one of the rival's known visits of the last three days would shrink a
meal, or would come just after you. It also counts the drinks that repeat your visits of yesterday.
It adds "if it hasn't healed" to a drink, or "in case it has healed" to a dig, where the hole that you
know of would have healed by then, had the rival stayed away.

### Full holes
A full hole doesn't tell when it was last emptied, so it dates no visit. If you didn't know of it, the
evening report says "The rival has dug here!" If you did, the report calls it "untouched" where the
tree's chart, with this meal counted, has `.` at every time since you emptied it. If you emptied it
more than two days before, "the rival has been here since you", or it would have healed. Otherwise
there's "no telling who came".

### Charts
A tree's chart has `X` where one of your meals shows that the rival drank or ended a dig. It has `.`
where you know that the rival did neither, and `?` elsewhere. You can know that in three ways:
- The sap of one of your meals was gathering then. A full hole counts for just the time that it takes
  to fill.
- You found no hole there, or finished digging a new one, at most two days later. These dots reach
  back no further, because a hole that the rival emptied before that would have healed by the time
  you came. Bare bark looks the same whether it ever had a hole or not.
- The rival couldn't be there by then from its nest, or couldn't get home from there in time.

`track` alone sums up the last three days, or all of them if you've played fewer. A cell of `1/2`
means that the rival came on one of the two days when you can tell. Where you know of no visit, `.`
means that it came on none of the days, `.?` that it stayed away on some and you can't tell on the
rest, and `?` that you can't tell on any.

### The replay
Don't get too comfortable. In this duel, the player makes the same round on days 3 and 4:

    printf 'dig a dig b\ngo\ndig e f d\ngo\na b d f e\ngo\ngo\n' | tmp/main --seed 2

In the replay, `B5` is a drink of 5 drops at Balsa, and `*` marks a visit that the other marmoset
found out. On day 4, the rival comes just ahead (`!`) at Balsa, Dragon and Fig:

                07h   08h   09h   10h   11h   12h   13h   14h   15h   16h     drops
    Day 4 you   A24         B5*         D5          F5          E48              87
          rival          B50!        D90!        F100!             B65          305

The replay ends with the totals, and with how many of each marmoset's visits the other found out. A
duel that you leave early has no winner.

## What's proved
The compiler proves each point here, for every duel. The proofs cover what the game works out, and not
how it reads your line or shows the results.

- **Sap** (src/woods.stet). A meal is exactly what has gathered since the hole was dug or last drunk,
  at its tree's hourly rate and up to its capacity.
- **No drop is drunk twice** (src/woods.stet). The meals from a hole never add up to more than its
  tree has given since it was dug.
- **Healing** (src/woods.stet). A visitor drinks exactly when either marmoset drank or ended a dig
  there at most two days before. Otherwise a drink finds no hole, and a dig makes a new one, with none
  of the old sap.
- **Circuits** (src/circuit.stet, src/duel.stet). Every circuit, yours or the rival's, fits within
  that marmoset's day, and no two of its stops overlap. A stop is refused as too early or too late
  only if it wouldn't fit. If you're told that you can't be at a tree before some hour, that stop is
  accepted at that hour. Each marmoset makes just the stops of its circuit, at just those times, and a
  later day never changes an earlier one.
- **Your plan** (src/session.stet, src/circuit.stet). A line that can't be read, or doesn't fit in the
  day, changes nothing. Nor do `plan` and `track`, and only `go` moves the duel on. Turning a circuit's
  digs into drinks keeps its trees and hours.
- **What the rival knows** (src/duel.stet). Its plan depends only on the grove, the seed, the day and
  its own visits, and nothing that you type changes the grove or the seed.
- **What you know** (src/session.stet, src/main.stet). No reply tells you more about the rival than
  your own visits found, not even a chart or a warning. You can't move once you've seen the replay.
- **Clues** (src/meals.stet). Every meal gives a true clue. "Full" means that the hole was full.
  "Untouched" means that nobody has emptied it since you did, though the rival may be in the middle
  of a dig there. Any other clue has the time when the rival last emptied the hole, which was after
  you did. The rival's known visits are just those that the clues give.
- **Full holes** (src/meals.stet). What's read from a full hole is never false. "Untouched" means that
  the rival hasn't emptied it since your last stop there, "has been here since you" that it has, and
  "has dug here" that it has dug a new hole since then.
- **Charts** (src/tracks.stet, src/charts.stet). In one tree's chart, the rival drank or ended a dig at
  every `X`, and at no `.`. Neither mark ever changes later, and every visit that a clue dates gets
  its `X`. Where `track` alone has a plain `.`, the rival did neither at that time on any of the last
  three days.
- **The winner** (src/duel.stet, src/replay.stet). After all eight days, and never before, whoever
  drank more is named the winner, and equal scores are a draw.

## What's only tested
Tests try these points on examples and on generated duels, but nothing proves them.

- **Your lines.** They're read as described, and junk is refused without a crash. A command that's cut
  short never replaces your plan. `go` follows the circuit that you typed, and keeps it for the next
  day.
- **Circuits.** A branch and a drink each take an hour, and a stop that doesn't fit gets the right one
  of the refusals.
- **Whole duels.** The meals match a model in which the sap drips in, half an hour at a time, and
  holes heal. For all eight days, each evening's report, each morning's score, notes and charts, and a
  timetable's stops, marks, warnings and repeats are word for word those of a referee who sees both
  routes (src/referee.tests).
- **Healing.** The timetable marks the right stops, and a drink that's expected with no mark never
  finds the hole gone. A hole that was found healed is forgotten.
- **Reports and notes.** The report picks the right words for each clue, such as "drank" or "was
  here". Of a full hole, it tells you all that the rules above give, and no more. The notes pick the
  latest three of the rival's known visits.
- **Charts.** There's a `.` wherever the rules give one, and the cells of `track` alone other than a
  plain `.` are right.
- **The map.** It draws each tree where it is, with the rate and the capacity that its hole really has.
- **The replay.** It shows every stop of both routes, with its time, its meal and its mark, and the
  totals. It counts the visits that each marmoset found out.
- **The program.** It prints nothing but the opening, the replies and the replay, and its seed repeats
  the duel. The first days above run as shown.
- **The rival.** It learns one fixed round of five trees, and beats it in ten groves. A player who
  reads clues as well as it does can win. It counts on a hole until it finds it healed, and may then
  dig the tree again.

## What isn't promised
- Nothing proves that the game can't crash. That visits happen in order of time is checked on every
  call.
- Two things aren't hidden from you. The map narrows down the seed, which also picks the rival's
  whims, and the time that `go` takes includes the rival's planning.
- The rival doesn't beat every fixed round. Playing `dig d`, and then `d d d d d d d d d d` every day,
  beat it in 38 of the 200 duels with seeds 1000 to 1199.
