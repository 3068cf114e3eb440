# Who Drank My Sap

A hidden-route duel between marmosets, played a line at a time. You and a computer rival each plan a
secret daily circuit through seven trees, digging holes and drinking the sap that gathers in them. A
small meal tells you when the rival came. It reads your meals the same way, and tries to arrive just
ahead of you. Whoever drinks more in eight days wins, and a replay then exposes both routes.

    stet build
    tmp/main              # a new grove
    tmp/main --seed 2     # the same grove each time

## How to play
Leave your nest at 06:00 and be home by 18:00. Each branch on the map takes an hour, a drink takes an
hour, and digging a tree's hole takes four. You move on the hour, and the rival on the half hour.

| Type | To |
|-|-|
| `dig acacia, dig balsa` | plan a circuit, and see its timetable |
| `dig e f at 13 d` | do the same with first letters. A tree by itself is a drink, and `at` waits for that hour |
| `rest` | plan to stay home |
| `go` | follow the plan. It's kept for the next day, with a drink in place of each dig |
| `map`, `notes`, `help` | see the grove, what you know of each tree, or the rules |
| `quit` | skip to the replay, as the end of the input does |

Don't get too comfortable. Here the player makes the same round on days 3 and 4:

    printf 'dig a dig b\ngo\ndig e f d\ngo\na b d f e\ngo\ngo\n' | tmp/main --seed 2

The replay shows the rival coming just ahead (`!`) at Balsa, Dragon and Fig on the second of them:

                07h   08h   09h   10h   11h   12h   13h   14h   15h   16h     drops
    Day 4 you   A24         B5*         D5          F5          E48              87
          rival          B50!        D90!        F100!             B65          305

## What's proved
- A meal is exactly what the hole's rate has gathered since it was dug or last drunk, up to its
  capacity (src/woods.stet).
- No drop is drunk twice: the meals from a hole never add up to more than its tree has given since
  it was dug (src/woods.stet).
- Every circuit, yours or the rival's, fits within that marmoset's day, and a stop is refused only if
  it wouldn't fit (src/circuit.stet). Each marmoset makes just the stops that it planned, at just
  those times (src/duel.stet). How long a branch, a drink and a dig take is only tested.
- The rival's plan depends only on the grove, the seed, the day and its own visits (src/duel.stet).
- When a clue says that the other marmoset was at a hole at some time, it was (src/notebook.stet).
  Putting clues into words is only tested.
- The leader is whoever has drunk more (src/duel.stet). Announcing the winner is only tested.

## What's only tested
- The meals of whole duels match a model in which the sap drips in, half an hour at a time.
- Until the replay, nothing on your screen depends on the rival's route, apart from what you find at
  the trees that you visit.
- The replay shows every stop of both routes.
- The rival learns a fixed round and beats it, and a player who reads clues as well as it does can win.
- Typed lines are read as described, and junk is refused without a crash.

That visits happen in order of time is checked on every call. Nothing proves that the game can't panic.
