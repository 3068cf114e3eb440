# Notes

## Open questions about the spec
- **Does sap gather at night?** The spec doesn't say. Here it doesn't: 18:00 runs straight on to
  06:00. A night's sap would fill most holes and wipe out the clues of the day before.
- **Who drinks when both arrive at once?** Here they never do. The player moves on the hour and the
  rival on the half hour, so a meal is never split and its size always gives an exact time.

## Rules that must always hold
1. A hole holds just what its fixed rate has gathered since it was dug or last drunk, up to its
   capacity.
2. Every drop is drunk at most once.
3. Every circuit, mine or the rival's, fits within the day, with its travel, its digging and the way
   home.
4. The rival learns about me only from holes that it actually visits.
5. Until the duel ends, I learn about the rival only from holes that I actually visit.
6. A clue never lies: if my notes say when the rival was at a hole, it was there then.
7. The final replay shows both routes as they happened, and whoever drank more wins.
