# Notes

## Open questions
- The spec says that a *piece* must dry before it flames, and that wood catches *where* it is dry
  enough. Here a piece is a row of segments that dry and catch one by one, so one end of a branch
  can flame while the other is still soaked. Should the whole piece have to dry first? The fire
  would then need retuning, since the careful player would miss the shower.
- The spec names only the first and the last goal, and doesn't say what a missed goal costs. Here
  there are three more between them, and a miss doesn't end the night.
- The spec has no rain. Here wood that the rain reaches never catches, even in a blaze, since each
  drop brings it back to boiling point. Should a strong fire be able to light it?
- Should matches alone be able to light a log? One can't, but three in a row light one segment,
  which burns for a few seconds and goes out.

## Rules that must always hold
1. Wood catches only where it is dry enough, hot enough and connected to open air.
2. Fuel is counted in whole units, and never comes back once it has burned.
3. A piece with nothing left beneath it always falls.
4. Wood never passes through other wood, or leaves the ring.
5. Two campers never take the same seat, and nobody moves to one that has had more smoke lately.
6. A goal that's met stays met, and a careful player can meet them all in one night.

## Other rules
- Pieces lie flat and never tip, so one segment with wood under it holds up a whole piece.
- A loose piece falls one row in each tenth of a second, and what rested on it follows.
- A segment that burns through trickles down to the coals, even past other wood. What's left on
  each side of it is a piece of its own.
- Air comes from the sky and both sides of the ring, and doesn't pass between corners. A sealed
  gap is drawn gray.
- Coals take up no room. They're banked when the cell above them has no air, and then they give less
  than half the heat and last five times as long. Large heaps burn faster.
- A flame survives 30 degrees below the heat at which its wood catches.
- Rain reaches whatever has no log or branch above it. It wets and cools wood, and halves the glow
  of open coals. Wood that it reaches can go on burning, but never catches, so under clouds the hint
  for a dead fire asks for a roof.
- The woodpile has 16 bundles of twigs, 7 logs and 8 branches, and there are 3 matches. A match can
  only be struck on wood, and only once the last one has gone out. It needs no air, and stays where
  it was struck, even if that wood falls or is pushed away.
- The hint says that the fire is out for good only once the last match has burned out.
- The hint asks for a heap of 60 coals, and is content with any banked heap that would last until
  dawn.
- The poker moves one piece by one column, and can't push it into other wood or the stones.
- A camper coughs for two seconds in smoke, and then takes the nearest free seat that has less than
  two thirds as much. They go by about the last second's smoke, so the new seat may be the worse one
  just then. Sleepers don't notice new smoke.
- The kettle cools if it hasn't boiled yet. Progress on the other goals is kept when it's interrupted.
- A flame at dawn counts as an ember.
- From 2:00 am the player can do nothing to the fire, and time runs ten times as fast. Hurrying runs
  it four times as fast, and stops when the next goal begins.
- Time stands still in the help, in a pause and while the terminal is too small.
- `n` starts a new night from a pause or at dawn. Nights differ only in their wind and smoke, and
  nothing is saved.
