# Who Drank My Sap

A hidden-route duel between marmosets, played a line at a time. You and a computer rival each plan a
secret daily circuit through seven trees, digging holes and drinking the sap that gathers in them. A
small meal tells you when the rival came. It reads your meals the same way, and tries to arrive just
ahead of you. Whoever drinks more in eight days wins, and a replay then exposes both routes.

    stet build
    tmp/main              # a new grove
    tmp/main --seed 2     # the same grove each time

## How to play
Leave your nest at 06:00 and be home by 18:00. Each branch on the map takes an hour, a drink takes an
hour, and digging a tree's hole takes four. You move on the hour, and the rival on the half hour.

A hole heals once more than two days, which is 24 hours of daylight, have passed since it was dug or
either of you last drank from it. Its sap is lost, and the tree has no hole until someone digs a new
one. A dig counts only when it ends.

| Type | To |
|-|-|
| `dig acacia, dig balsa` | plan a circuit, and see its timetable |
| `dig e f at 13 d` | do the same with first letters. A tree by itself is a drink, and `at` waits for that hour. A line of just `g` is refused, since it could mean `go` or Guava |
| `rest` | plan to stay home |
| `plan` | see the timetable of the plan that `go` would follow |
| `go` | follow the plan. It's kept for the next day, with a drink in place of each dig |
| `track balsa` | chart each day at a tree: `X` where the rival drank or ended a dig, `.` where it didn't, and `?` where you can't tell |
| `track` | sum up the last three days for every tree. `1/2` means that the rival came on one of the two days when you can tell, `.` that it came on none of the three, `.?` that it stayed away on some and you can't tell on the rest, and `?` that you can't tell on any |
| `map`, `notes`, `help` | see the grove, what you know of each tree, or the rules |
| `quit` | skip to the replay, as the end of the input does |

A timetable warns you where one of the rival's known visits of the last three days would shrink a
meal, or would come just after you. It also counts the drinks that repeat your visits of yesterday.
It adds "if it hasn't healed" to a drink, or "in case it has healed" to a dig, where the hole that you
know of would have healed by then, had the rival stayed away.

A full hole doesn't tell when it was last emptied. If you knew of it, the evening report calls it
"untouched" where the tree's chart, with this meal counted, has `.` at every time since you emptied
it. If you emptied it more than two days before, "the rival has been here since you", or it would have
healed. Otherwise there's "no telling who came".

Don't get too comfortable. Here the player makes the same round on days 3 and 4:

    printf 'dig a dig b\ngo\ndig e f d\ngo\na b d f e\ngo\ngo\n' | tmp/main --seed 2

The replay shows the rival coming just ahead (`!`) at Balsa, Dragon and Fig on the second of them:

                07h   08h   09h   10h   11h   12h   13h   14h   15h   16h     drops
    Day 4 you   A24         B5*         D5          F5          E48              87
          rival          B50!        D90!        F100!             B65          305

It ends with the totals, and with how many of each marmoset's visits the other found out.

## What's proved
The proofs cover what the game works out. Reading your line is only tested, and so is showing the
results in the map, the timetable, the evening report, the notes, the charts and the replay.

- **Sap** (src/woods.stet). A meal is exactly what has gathered since the hole was dug or last drunk,
  at its tree's hourly rate and up to its capacity.
- **Healing** (src/woods.stet, src/notebook.stet). A visitor drinks exactly when either marmoset
  drank or ended a dig there at most two days before. Otherwise a drink finds no hole, and a dig makes
  a new one, with none of the old sap. Which stops the timetable marks, and forgetting a hole that was
  found healed, are only tested.
- **No drop is drunk twice** (src/woods.stet). The meals from a hole never add up to more than its
  tree has given since it was dug.
- **Circuits** (src/circuit.stet, src/duel.stet). Every circuit, yours or the rival's, fits within
  that marmoset's day, and no two of its stops overlap. A stop is refused as too early or too late
  only if it wouldn't fit. If you can't be at a tree before some hour, that stop is accepted at that
  hour. Each marmoset makes just the stops of its circuit, at just those times, and a later day never
  changes an earlier one. How long a branch and a drink take is only tested, and so is which refusal
  you get.
- **Your plan** (src/session.stet, src/circuit.stet). A line that can't be read, or doesn't fit in the
  day, changes nothing. Nor do `plan` and `track`, and only `go` moves the duel on. Turning a circuit's
  digs into drinks keeps its trees and hours. That `go` follows the circuit that you typed, and keeps
  it for the next day, is only tested.
- **What the rival knows** (src/duel.stet). Its plan depends only on the grove, the seed, the day and
  its own visits, and nothing that you type changes the grove or the seed.
- **What you know** (src/session.stet, src/main.stet). No reply tells you more about the rival than
  your own visits found, not even a chart or a warning. You can't move once you've seen the replay.
  That the program prints nothing but the opening, those replies and the replay is only tested.
  Two things aren't hidden. The map narrows down the seed, which also picks the rival's whims, and the
  time that `go` takes includes the rival's planning.
- **Clues** (src/notebook.stet). Every meal gives a true clue. "Full" means that the hole was full.
  "Untouched" means that nobody has emptied it since you did, though the rival may be in the middle
  of a dig there. Any other clue has the time when the rival last emptied the hole, which was after
  you did. The rival's known visits are just those that the clues give. Picking the latest three for
  the notes is only tested.
- **Full holes** (src/tracks.stet). A full hole's report never lies. "Untouched" means that the rival
  hasn't emptied it since your last stop there, "has been here since you" that it has, and "has dug
  here" that it has dug a new hole since then. That you're told all that the rules above give, and
  no more, is only tested.
- **Tracks** (src/tracks.stet, src/charts.stet). In one tree's chart, the rival drank or ended a dig at
  every `X`, and at no `.`. Neither mark ever changes later, and every visit that a clue dates gets
  its `X`. Where `track` alone has a plain `.`, the rival did neither at that time on any of the last
  three days. Its other cells, and that there's a `.` wherever the rules give one, are only tested.
- **The winner** (src/duel.stet, src/replay.stet). After all eight days, and never before, whoever
  drank more is named the winner, and equal scores are a draw.

Nothing proves that the game can't crash. That visits happen in order of time is checked on every
call.

## What's only tested
- The meals of whole duels match a model in which the sap drips in, half an hour at a time, and
  holes heal.
- For all eight days, each evening's clues, each morning's score, notes and charts, and a timetable's
  stops, marks, warnings and repeats are word for word those of a referee who sees both routes
  (src/referee.tests). A drink that's expected with no mark never finds the hole gone.
- The map draws each tree where it is, with the rate and the capacity that its hole really has.
- The replay shows every stop of both routes, with its time, its meal and its mark, and the totals.
  It counts the visits that each marmoset found out.
- The program prints just the opening, the replies and the replay, and its seed repeats the duel.
- The rival learns a fixed round and beats it, and a player who reads clues as well as it does can win.
- The rival counts on a hole until it finds it healed, and may then dig the tree again.
- Typed lines are read as described, and junk is refused without a crash. A command that's cut short
  never replaces your plan.
