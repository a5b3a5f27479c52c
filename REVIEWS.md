# Reviews

## 2027-01-07, after "Take wood back out of the ring"
I read all of the program, and played 40 whole trips of random keys, `t` included, in all three
palettes at 80 by 20. None panicked, and every hint fitted. I ran the built program on a terminal at
80 by 20, 240 by 65 and 400 by 120, with a key held down, and from a pipe. It kept time, and in 256
colors the grass is dark at midnight. I tried `t` on whole, charred and missing wood, and followed
the hints with covered coals, the last twigs and the last match. I found no fault in the fire's
rules or in taking wood back. Both bugs are in the hints.

### Bugs
1. **The hint says to drop twigs on coals that are still covered, where they can't catch.**
   - Input: leave Friday alone, and fetch twigs. On Saturday, drop two bundles in the middle, and
     light them (`5`, Space). Once they're coals, at about 8:16 pm, rake them into one heap
     (`4` ↓ ← `d` → `a`), and cover it with the end of a log (`2` ← ← Space). Then do as the hint
     says (`1` → → Space).
   - Right answer: "Wake the coals: uncover them (4), drop twigs (1) where they glow most.", as it
     says when the middle of a piece covers the heap. README.md says that this line tells what the
     fire needs, the poker calls the heap banked, and the twigs do catch if the log is first pushed
     one column.
   - What it did: it said "Wake the coals: drop twigs (1) where they glow most." The twigs landed on
     the log and didn't catch, and at 9:07 pm the hint was still asking for twigs.
   - Ordinary banking leads here. The careful player of src/night.tests, with seed 1, begins Sunday
     with 35 coals under a stub of log, and gets the same hint. Twigs dropped at any of the 13
     places have no flame by 9:30 pm, when the kettle's time is up.
2. **Under clouds, the hint stops asking for a roof once the last twigs are dropped.**
   - Input: on Friday, burn 15 bundles, by pressing Space every four seconds from dusk. At 12:14 am
     the hint is "The fire is out. Drop twigs (1), roof them (2 or 3), and then light them (5)."
     Drop the last bundle, and do as the hint then says.
   - Right answer: it still asks for a roof, and then the match. NOTES.md says that under clouds the
     hint for a dead fire asks for a roof, and there are 7 logs and 8 branches left.
   - What it did: it said "Try a match (5) on whatever is dry." The rain began, nothing caught, and
     the match was lost. If the bundle is dropped at 12:30 am instead, it says "There's nothing dry
     left to light.", though a log on top and one match do light it.

### For the owner to decide
- **Partly burned wood still clogs the ring.** This is the open question in NOTES.md. In Friday's
  cold ring at 11:00 pm, lay twigs, a log, twigs and a log, and light the bottom twigs. The fire
  smothers itself, and `t` refuses both logs, though the lower one has 635 of its 700 fuel. The
  ticket says that `t` works for any piece. As it is, they can only be pushed aside or burned.
- **"The fire is out for good." shows on nights when it isn't.** Waste all three matches on Friday's
  cold ring, and it appears at once. Fetching matches at dawn lights Saturday's fire, but a player
  who believes the hint may start a new trip. Should it say "for tonight" until Sunday?
- **The hints don't count wood that could be taken back,** as NOTES.md says. With all 16 bundles
  lying unburned in the ring and no roof over them, the hint in the shower is "There's nothing dry
  left to light.", though `t` would give dry twigs. Should it suggest `t`?

## 2027-01-07, a second review of the same code
I read all of the program again, and looked where the first review hadn't. In the built program I
tried Ctrl-Z and `fg`, closing the terminal, shrinking it to 1 by 1, shrinking it in a pause and in
the help, 80 by 200 and 600 by 20, a paste, stray keys, NO_COLOR and TERM=dumb. The careful player
met all fifteen goals under 600 more winds. In 400 trips of random actions, no wood caught where the
rain reached it, and no fire came back after the hint had given it up. In those trips I also tried a
match on every segment whenever a hint said to strike one on wood that was already in the ring.

I found no fault in the fire's rules or the terminal. All three bugs are hints that waste matches
once the twigs have run out. They're separate from the two above, which are still open.

### Bugs
1. **The hint asks for one match after another on soaked twigs, until there are none.**
   - Input: on Friday, burn 15 bundles, by pressing Space every four seconds from dusk. Drop the
     last one at 12:20 am, in the rain. At 12:35 am the hint rightly says "There's nothing dry left
     to light." Put a log on top (`2`, Space), and do as the hint then says (`5`, Space).
   - Right answer: the hint doesn't ask for a match. The poker calls the twigs wet, and a roof
     doesn't dry them. README.md says that this line tells what the fire needs.
   - What it did: it said "The fire is out. Hold a match (5) to the twigs under the roof.", and the
     same after the first and second matches had failed. The third failed too, and at 12:48 am it
     said "The fire is out for good." The trip had no matches left for Saturday.
2. **In the rain, the hint for waking coals without twigs leaves out the roof.**
   - Input: on Friday, burn 10 bundles in the same way, and fetch logs. On Saturday at 9:05 pm, drop
     the other six, a second apart, and light them (`5`, Space). At 9:35 pm they're coals. Do as the
     hint says: lay a log beside them (`2` → → → → Space), and at 9:45 pm strike a match on its near
     end (`5` ← ← Space).
   - Right answer: it asks for a roof, as it does when there are twigs. NOTES.md says that wood which
     the rain reaches never catches. There are 9 more logs, and with one of them on top, a column
     nearer the coals, one match lights the first.
   - What it did: it said "Bare the coals (4), dry a log (2) beside them, and hold a match to it
     (5)." The log only got wetter, and both of the remaining matches were lost. A match struck on
     any part of it, at five-minute steps through the shower, lights nothing.
3. **The hint asks for a match when the only dry wood is a cold log.**
   - Input: on Friday, burn 15 bundles in the same way, and fetch logs. On Saturday, drop the last
     bundle and light it (`1`, Space, `5`, Space). Three seconds later, lay a log beside it
     (`2` → → → → Space). It dries, and by 8:33 pm the fire is out. Do as the hint says
     (`5` ← ← Space).
   - Right answer: the hint doesn't ask for a match. NOTES.md says that one match can't light a log,
     and that three only light one segment for a few seconds. The two that are left would light
     twigs fetched for Sunday.
   - What it did: it said "The fire is out. Try a match (5) on whatever is dry.", and again after
     the first match had lit nothing. The second left no fire either.

### For the owner to decide
- **Twigs have to be roofed within about four seconds, and nothing says so.** On Friday's cold ring
  at 12:20 am, follow "Drop twigs (1), roof them (2 or 3), and then light them (5)." With four
  seconds between the twigs and the log, the match lights them. With five, it's wasted. The test
  that README.md describes presses the keys a second and a half apart. Should the hint say to hurry?
- **"Try a log (2) on their edge" can't work on one heap,** which is what banking leaves. On Friday,
  use two matches and four bundles at dusk, light the other twelve from 1:15 am, bank the coals at
  1:55 am, and fetch logs. Saturday begins with 92 coals and that hint. A log never catches at any of
  its 11 places, and a heap can't be spread out again. Should the hint say that it's no use?
- **Two hints don't say that more twigs have to burn first.** Relight Friday's cold ring with one
  bundle at 1:15 am, and the hint asks for a heap of 60 coals until bed, though there are never more
  than about 25. Three bundles would do. On Saturday at 10:31 pm, one bundle leaves a few coals, and
  the hint is "Let some logs burn down." A log only smothers them, and once it's pushed aside, the
  hint asks for logs again.
