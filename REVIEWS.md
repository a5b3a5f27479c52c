# Reviews

## 2027-01-07, after "Take wood back out of the ring"
I read all of the program, and played 40 whole trips of random keys, `t` included, in all three
palettes at 80 by 20. None panicked, and every hint fitted. I ran the built program on a terminal at
80 by 20, 240 by 65 and 400 by 120, with a key held down, and from a pipe. It kept time, and in 256
colors the grass is dark at midnight. I tried `t` on whole, charred and missing wood, and followed
the hints with covered coals, the last twigs and the last match. I found no fault in the fire's
rules or in taking wood back. Both bugs are in the hints.

### Bugs
1. **The hint says to drop twigs on coals that are still covered, where they can't catch.**
   - Input: leave Friday alone, and fetch twigs. On Saturday, drop two bundles in the middle, and
     light them (`5`, Space). Once they're coals, at about 8:16 pm, rake them into one heap
     (`4` ↓ ← `d` → `a`), and cover it with the end of a log (`2` ← ← Space). Then do as the hint
     says (`1` → → Space).
   - Right answer: "Wake the coals: uncover them (4), drop twigs (1) where they glow most.", as it
     says when the middle of a piece covers the heap. README.md says that this line tells what the
     fire needs, the poker calls the heap banked, and the twigs do catch if the log is first pushed
     one column.
   - What it did: it said "Wake the coals: drop twigs (1) where they glow most." The twigs landed on
     the log and didn't catch, and at 9:07 pm the hint was still asking for twigs.
   - Ordinary banking leads here. The careful player of src/night.tests, with seed 1, begins Sunday
     with 35 coals under a stub of log, and gets the same hint. Twigs dropped at any of the 13
     places have no flame by 9:30 pm, when the kettle's time is up.
2. **Under clouds, the hint stops asking for a roof once the last twigs are dropped.**
   - Input: on Friday, burn 15 bundles, by pressing Space every four seconds from dusk. At 12:14 am
     the hint is "The fire is out. Drop twigs (1), roof them (2 or 3), and then light them (5)."
     Drop the last bundle, and do as the hint then says.
   - Right answer: it still asks for a roof, and then the match. NOTES.md says that under clouds the
     hint for a dead fire asks for a roof, and there are 7 logs and 8 branches left.
   - What it did: it said "Try a match (5) on whatever is dry." The rain began, nothing caught, and
     the match was lost. If the bundle is dropped at 12:30 am instead, it says "There's nothing dry
     left to light.", though a log on top and one match do light it.

### For the owner to decide
- **Partly burned wood still clogs the ring.** This is the open question in NOTES.md. In Friday's
  cold ring at 11:00 pm, lay twigs, a log, twigs and a log, and light the bottom twigs. The fire
  smothers itself, and `t` refuses both logs, though the lower one has 635 of its 700 fuel. The
  ticket says that `t` works for any piece. As it is, they can only be pushed aside or burned.
- **"The fire is out for good." shows on nights when it isn't.** Waste all three matches on Friday's
  cold ring, and it appears at once. Fetching matches at dawn lights Saturday's fire, but a player
  who believes the hint may start a new trip. Should it say "for tonight" until Sunday?
- **The hints don't count wood that could be taken back,** as NOTES.md says. With all 16 bundles
  lying unburned in the ring and no roof over them, the hint in the shower is "There's nothing dry
  left to light.", though `t` would give dry twigs. Should it suggest `t`?
