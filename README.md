# Keep the Campfire Going

A game for the terminal. Stack damp and dry wood in a fire that dries, chars and collapses by itself, while four campers shuffle away from its smoke. A night takes about six minutes.

    stet build
    tmp/main

It needs 80 columns and 20 rows, and looks best in 24-bit color. With fewer than 256 colors, or with NO_COLOR set, it's drawn in letters.

## Playing
| Key | What it does |
|-|-|
| `1` `2` `3` | Take twigs, a split log or a wet branch. ← and → aim it, and Space drops it |
| `4` | Take the poker. The arrows aim it, and `a` and `d` push what it touches. Below the wood, it rakes the coals |
| `5` | Take a match. The arrows aim it, and Space strikes it |
| `f` `p` `?` `q` | Hurry time along, pause, show the help, and quit |

Twigs light at once and let air through, so start by laying a log on twigs. Wet branches have to steam dry first, and they smoke while they do. Wood that's packed over coals smothers them, but also makes them last. The poker says what it's touching, and the line under the picture says what the fire needs.

| Until | Goal | What it takes |
|-|-|-|
| 9:30 pm | Boil the kettle | Tall flames in the middle of the ring |
| 11:00 pm | Toast marshmallows | Half an hour of open coals and low flames |
| 12:15 am | Tell a ghost story | Half an hour of firelight, with everyone seated and out of the smoke |
| 1:00 am | Outlast the shower | A flame for 35 of its 45 minutes |
| 6:00 am | Keep one ember until dawn | Coals that are raked together and covered before you go to bed at 2:00 |

## What's proved
- Wood catches only when it's dry, hot enough and touching open air, and no flame lasts through a tick without air. A gap counts as open exactly when a path leads from it to the sky or the side of the ring.
- Fuel is counted in whole units, and the camp's total never rises during a night. Nothing that the player does changes that total, and nor does falling or crumbling into coals.
- The stack gets one fall in every tick, in which each piece that had nothing beneath it drops a row, and no other piece moves.
- Wood never overlaps other wood, or leaves the ring.
- No two campers take the same seat. A camper only gives up a smoky seat, and for one that has had less smoke lately. Measuring the smoke is only tested.
- A goal that's met stays met, and none is met outside its own hours.

## What's only tested
That wood does catch, how heat spreads, how fast things dry and burn, the smoke, the weather, that campers do move, what each goal takes, the keys and the drawing. A scripted player meets all five goals under many winds, and an idle one meets none. Indexes and arithmetic that the compiler couldn't prove safe are checked as the game runs.
