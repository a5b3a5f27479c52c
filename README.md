# Keep the Campfire Going

A game for the terminal. Stack damp and dry wood in a fire that dries, chars and collapses by itself, while four campers shuffle away from its smoke. A trip is three nights on one woodpile, Friday to Sunday, and a night takes about six minutes.

    stet build
    tmp/main

It needs 80 columns and 20 rows, and looks best in 24-bit color. With fewer than 256 colors, or with NO_COLOR set, it's drawn in letters.

## Playing
| Key | What it does |
|-|-|
| `1` `2` `3` | Take twigs, a split log or a wet branch. ← and → aim it, and Space drops it |
| `4` | Take the poker. The arrows aim it, and `a` and `d` push what it touches. Below the wood, it rakes the coals |
| `t` | With the poker, put the piece that it touches back in the woodpile, even from under other wood. A piece that's in flames or has partly burned has to stay |
| `5` | Take a match. The arrows aim it, and Space strikes it |
| `f` `p` `?` `q` | Hurry time along, pause, show the help, and quit |
| `n` | From a pause or a dawn, start a new trip |

Twigs light at once and let air through, so start by laying a log on twigs. Wet branches have to steam dry first, and they smoke while they do. Wood that's packed over coals smothers them, but also makes them last. Wood that never caught can be taken back on any night, and is then as damp as its kind always is. The poker says what it's touching, and the line under the picture says what the fire needs.

| Goal | Friday, until | Saturday, until | Sunday, until | What it takes |
|-|-|-|-|-|
| Boil the kettle | 9:30 pm | 9:30 pm | 9:30 pm | Tall flames in the middle of the ring |
| Toast marshmallows | 11:00 pm | 11:45 pm | 12:15 am | Half an hour of open coals and low flames |
| Tell a ghost story | 12:15 am | 1:00 am | 10:45 pm | Half an hour of firelight, with everyone seated and out of the smoke |
| Outlast the shower | 1:00 am | 10:15 pm | 1:00 am | A flame for 35 of its 45 minutes |
| Keep one ember until dawn | 6:00 am | 6:00 am | 6:00 am | Coals that are raked together and covered before you go to bed at 2:00 |

At Friday's and Saturday's dawns, pick one errand: `1` fetches 6 bundles of twigs, `2` 3 logs, `3` 5 branches and `5` 2 matches. Space then begins the next dusk, with the ring just as it was at dawn. Nobody lights a new fire, but about 20 coals in a heap will light twigs without a match.

Sunday has a gale, in which an exposed flame uses fuel twice as fast for no more heat. A flame is sheltered in the bottom row, or by unlit log or branch anywhere upwind in its row. The poker says which it is.

## What's proved
The rules for wood are proved of the night's own hearth, for every tick and every action, on every night, gale or not.

- **Catching.** Wood catches exactly when it's dry, hot enough and touching open air, and no wood stays in flames through a tick without air. It only loses water at boiling point. A gap counts as open exactly when a path leads from it to the sky or the side of the ring. Each kind's catching point, how hot the wood gets and how fast it dries are only tested.
- **Fuel.** It's counted in whole units, and the camp's total never rises during a night. Nothing that the player does changes that total, and nor does falling or crumbling. Wood only loses fuel to its own flame, a unit at a time, and in a tick a heap of coals gains just what crumbles above it, and loses no more than a unit and a fiftieth of itself. That fuel does burn away, and how fast, is only tested.
- **Falling.** In each tick, the segments that have burned through become coals, and the rest of their piece is left in place, as one piece on each side of the break. Then each piece with nothing left beneath it drops a row, even if its prop gave way in that same tick, and no other piece moves. A segment isn't burned through while it has a third of its fuel, and is once it has a quarter. The exact point between those is only tested.
- **Room.** Wood never overlaps other wood, or leaves the ring.
- **The player.** A drop adds one fresh piece in the top row, a push slides just the piece that the poker touches by one column, a take lifts out just that piece, and no action changes any other wood. A rake moves one whole heap by one column, and no other action moves any coals. During a night, the woodpile only loses the piece that you drop and gains the piece that you take back, and the matchbox only loses the match that you strike. An action is refused exactly when you're asleep, or it lacks the stock, the room or something to act on, or a match is struck while another burns, or what you'd take is coals, in flames or partly burned. A refusal changes nothing in the camp. Which reason a refusal gives is only tested.
- **Taking wood back.** A piece is taken exactly when you're awake, the poker is in hand and touches it, and it has no flame and all of its length and fuel. So burned fuel never comes back that way. Its kind's count goes up by one, no other count changes, and the poker stays where it was. Otherwise the camp is unchanged. That `t` is the key, and the notices, are only tested.
- **Campers.** No two take the same seat. A camper only gives up a smoky seat, and for one that has had less smoke lately. One who has coughed for long enough does get up, if a seat that nobody takes has less than two thirds of the smoke, takes the nearest such seat, and then gets a step nearer to it in each tick. Measuring the smoke at each seat is only tested.
- **Goals.** A goal that's met stays met for the rest of its night. Any other comes nearer exactly in those ticks of its own hours in which the camp has what it takes: heat at the kettle, open coals and at most four flames, at least three flames with everyone seated and nobody coughing, a flame, or a flame or coals at dawn. The heat at the kettle, the glow of the open coals, the kettle's pace, and each goal's hours and length are only tested, though no timetable has a gap or an overlap.
- **Time.** Each beat of the game's timer moves the night on, until dawn. No beat runs past the end of a goal, and hurrying stops there. The fire is told that it's raining in just the ticks that count toward the shower.
- **The trip.** Until you start a new trip, the camp only gains fuel or matches as the next night begins. That takes a picked errand and Friday's or Saturday's dawn. It moves on by one day, adds exactly that errand's load, leaves the ring as it was and starts the goals afresh. A finished night's results never change. Which key picks which errand, and the campers' fresh start, are only tested.
- **The gale.** The fire is told of a gale only on Sunday, and then whenever the wind blows, and in its direction. A place counts as exposed exactly when there's a gale, it's above the bottom row, and no unlit log or branch lies upwind in its row. That the flames in just those places use fuel twice as fast, for no more heat, is only tested.

## What's only tested
Besides what's named above: how heat spreads, what rain does, banking, the smoke, the wind and the clouds, the hints, the keys, the game's speed and the drawing. Under drawn moves, every tick's collapse and every flame's air are also compared with a plain model, and so is each flame's use of fuel in a gale. A scripted player meets all fifteen goals under many winds, and an idle one meets none. Friday's hint for a dead fire is followed at every tick from 11:00 pm until just before bed, and has to light it. The hints are read through all three nights with every mix of stores that have run out.

## What's checked as it runs
Indexes and arithmetic that the compiler couldn't prove safe. The proofs are about calls that return, so they don't rule out a crash or a hang.
