# Notes

## Open questions about the spec
- **Does sap gather at night?** The spec doesn't say. Here it doesn't: 18:00 runs straight on to
  06:00. A night's sap would fill most holes and wipe out the clues of the day before.
- **Who drinks when both arrive at once?** Here they never do. The player moves on the hour and the
  rival on the half hour, so a meal is never split and its size gives an exact time. The
  rival's day is as long as the player's, but runs from 06:30 to 18:30. Being first out favors the
  player: the rival's own planner wins about four duels in five from the player's nest.
- **Must the rival's route be secret from a player who cheats?** Here it isn't. One seed, below a
  million unless it's given, picks both the grove and the rival's whims. Only a handful of those
  seeds give any one map, so a second copy of the game could foretell the rival's route. A separate,
  larger seed for the whims would stop that, but `--seed` would then need both to repeat a duel.

## Rules that must always hold
1. A hole holds just what its fixed rate has gathered since it was dug or last drunk, up to its
   capacity.
2. Every drop is drunk at most once.
3. Every circuit, mine or the rival's, fits within the day, with its travel, its digging and the way
   home.
4. The rival learns about me only from holes that it actually visits.
5. Until the duel ends, I learn about the rival only from holes that I actually visit.
6. A clue never lies: if my notes say when the rival was at a hole, it was there then, and if a hole
   is called untouched, the rival hasn't emptied it since I did. No meal goes without its clue.
7. The final replay shows both routes as they happened, and whoever drank more wins.

## Other rules
- A tree has at most one hole. It starts empty when the digging ends, never heals and has no owner.
- A drink empties the hole at the start of its hour. Nobody can leave some sap behind.
- A circuit can't change during the day. A drink at a tree with no hole still takes its hour. A dig
  at a tree that has a hole still takes four, and ends with a drink.
- A dig leaves no trace until it ends. I can drink at a tree where the rival is still digging, and
  find the hole untouched.
- A full hole doesn't tell when it was last emptied.
- A clue doesn't tell a drink from the end of a dig, and only dates the latest visit.
- The notes keep the rival's three latest known visits to each tree, oldest first.
- Both marmosets know every tree's rate and capacity from the start. The grove looks the same from
  either nest.
- The rival's score is hidden until the replay. Equal scores are a draw, and a duel that's left early
  has no winner.
- The same seed and the same lines give the same duel.
- A line that's refused leaves the plan as it was.
