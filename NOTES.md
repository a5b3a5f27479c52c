# Notes

## Open questions
None.

## Rules that must always hold
These hold on every night, gale or not.

1. Wood catches only where it is dry enough, hot enough and connected to open air.
2. Fuel is counted in whole units, and never comes back once it has burned.
3. A piece with nothing left beneath it always falls.
4. Wood never passes through other wood, or leaves the ring.
5. Two campers never take the same seat, and nobody moves to one that has had more smoke lately.
6. A goal that's met stays met, and a finished night's results never change.
7. Over a trip, the camp gains fuel or matches only by its two errands, each once and by exactly its
   load. A day changes nothing in the ring.
8. A careful player can meet all fifteen goals, and an idle one meets none.
9. Taking wood back removes just the piece that the poker touches, and changes no count but that
   kind's.
10. A hint to drop twigs on coals says to uncover them first, if their cover would keep the twigs
    from catching.
11. When a hint says just to strike a match on wood in the ring, one match struck then can light
    some of it.

## Other rules

### The fire
- Wood dries and catches by segment, which is one column's length of a piece. So one end of a
  branch can flame while the other is soaked.
- A flame survives 30 degrees below the heat at which its wood catches.
- Pieces lie flat and never tip, so one segment with wood under it holds up a whole piece. A stack
  comes down a layer at a time.
- A segment that burns through trickles down to the coals, even past other wood.
- Air doesn't pass between corners.
- Coals take up no room. They're banked when the cell above them has no air, and then they give less
  than half the heat and last five times as long. Large heaps burn faster.

### The weather
- Rain reaches whatever has no log or branch above it. It wets and cools wood, and halves the glow
  of open coals. Wood that it reaches can go on burning, but never catches.
- In the gale, shelter is judged once in each tick, after wood has fallen and before any catches or
  goes out. An exposed flame still takes one unit of fuel at a time, but twice as often.
- The gale has no lull. It goes straight from one side to the other as it turns, and the air is only
  still at dusk.

### Matches and the poker
- A match needs no air, and stays where it was struck, even if that wood falls, or is pushed or
  taken away. Its flame doesn't make the wood too hot to take.
- The poker can't push a piece into other wood or the stones.
- One match can't light a log, but three in a row light one segment for a few seconds.
- Wood can be taken back even while it's falling or hot, and it comes out of the woodpile cold. The
  poker stays where it was.
- When `t` takes nothing, the notice gives the first reason that holds: you're asleep, the poker is
  in the coals or touches no wood, the piece has a flame, or it has partly burned. With anything else in
  the hand, `t` only picks up the poker, and there's no notice.

### The hints
- Under clouds, a hint that asks for a match asks for a roof too, unless the wood has one. With
  nothing left for a roof, it says to wait out the rain, until the rain has stopped. A piece that
  it asks you to dry doesn't count as a roof. The last twigs on live coals need a roof and no match.
- The hint for waking coals shows on Saturday and Sunday, whenever the open goal needs flames. Friday
  has its own hints for coals.
- The hint says that the fire is out for tonight, or on Sunday for good, only once the last match
  has burned out.
- Where a hint would name wood that has run out, it names another kind that would do, or says that
  there's none. Wood that could be taken back from the ring doesn't count, with one exception. With
  no twigs in the woodpile and a match left, the hints for a dead fire and for waking coals first
  say to take back any unburned bundle that's too wet for a match, even under a roof.
- With no twigs in the woodpile, the hint for a dead fire asks for a match on any wood in the ring
  that one match would light, even if it's damp. If that wood is still falling, it says to let it
  land. If there's none, it says that there's nothing dry, or else nothing that a match would light.
- Coals are too few to light twigs if they wouldn't once uncovered, either where they lie or raked
  into one heap.
- Coals need uncovering unless twigs can be dropped on the brightest heap, miss every log and
  branch, and then catch, leaving rain aside. Scattered coals need it if any of them has no place
  over it where twigs would fall to the ground.
- The hint asks for a heap of 60 coals, and is content with any banked heap that would last until
  dawn.

### The campers, the goals and the clock
- A camper coughs for two seconds in smoke, and then takes the nearest free seat that has less than
  two thirds as much. They go by about the last second's smoke, so the new seat may be the worse one
  just then. Sleepers don't notice new smoke.
- The kettle cools if it hasn't boiled yet. Progress on the other goals is kept when it's interrupted.
- A missed goal ends neither the night nor the trip.
- From 2:00 am time runs ten times as fast, and hurrying runs it four times as fast. It stands still
  in the help, in a pause, at dawn and while the terminal is too small.
- A trip starts with 16 bundles of twigs, 7 logs, 8 branches and 3 matches. Trips differ only in
  their wind and smoke, and nothing is saved.
- Each dusk begins in still, clear air, with the campers in their first seats and twigs in the hand.
  Each dawn begins with no errand picked.

### The picture
- Held wood is in a red glove, and a blue box shows where it would land. Without color it's in
  brackets, and tildes show the place. No place is shown if the stack is too high there.
- A sealed gap is drawn gray.
- In 256 colors, the grass is green where the day or the fire lights it, and dark gray elsewhere.
- Campers who change seats walk in front of the ring, and hide a little of the fire as they pass.
