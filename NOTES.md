# Notes

## Open questions
- The spec says that a *piece* must dry before it flames, and that wood catches *where* it is dry
  enough. Here a piece is a row of segments that dry and catch one by one, so one end of a branch
  can flame while the other still steams. Should the whole piece have to dry first?
- The spec names only the first and the last goal, and doesn't say what a missed goal costs. Here
  there are three more between them, and a miss doesn't end the night.

## Rules that must always hold
1. Wood catches only where it is dry enough, hot enough and connected to open air.
2. Fuel is counted in whole units, and never comes back once it has burned.
3. A piece with nothing left beneath it always falls.
4. Wood never passes through other wood, or leaves the ring.
5. Two campers never take the same seat, and nobody moves into thicker smoke.
6. A goal that I've met stays met, and a careful player can meet them all in one night.
