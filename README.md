# Keep the Campfire Going

A game for the terminal. Stack damp and dry wood in a fire that dries, chars and collapses by itself, while four campers shuffle away from its smoke. A trip is three nights on one woodpile, Friday to Sunday, and a night takes about six minutes.

    stet build
    tmp/main

It needs 80 columns and 20 rows, and looks best in 24-bit color. With fewer than 256 colors, or with NO_COLOR set, it's drawn in letters.

## Playing
| Key | What it does |
|-|-|
| `1` `2` `3` | Take twigs, a split log or a wet branch. ← and → aim it, and Space drops it |
| `4` | Take the poker. The arrows aim it, and `a` and `d` push what it touches. Below the wood, it rakes the coals |
| `t` | With the poker, put the piece that it touches back in the woodpile, even from under other wood. A piece that's in flames or has partly burned has to stay |
| `5` | Take a match. The arrows aim it, and Space strikes it |
| `f` `p` `?` `q` | Hurry time along, pause, show the help, and quit |
| `n` | From a pause or a dawn, start a new trip |

Twigs light at once and let air through, so start by laying a log on twigs. Wet branches have to steam dry first, and they smoke while they do. Wood that's packed over coals smothers them, but also makes them last. Wood that never caught can be taken back on any night, and is then as damp as its kind always is. The poker says what it's touching, and the line under the picture says what the fire needs.

Those hints have their limits. In the rain, twigs need their roof within about four seconds. A log may not catch beside a single heap of coals. And a few coals may need more twigs burned on them before they're of use.

| Goal | Friday, until | Saturday, until | Sunday, until | What it takes |
|-|-|-|-|-|
| Boil the kettle | 9:30 pm | 9:30 pm | 9:30 pm | Tall flames in the middle of the ring |
| Toast marshmallows | 11:00 pm | 11:45 pm | 12:15 am | Half an hour of open coals and low flames |
| Tell a ghost story | 12:15 am | 1:00 am | 10:45 pm | Half an hour of firelight, with everyone seated and out of the smoke |
| Outlast the shower | 1:00 am | 10:15 pm | 1:00 am | A flame for 35 of its 45 minutes |
| Keep one ember until dawn | 6:00 am | 6:00 am | 6:00 am | Coals that are raked together and covered before you go to bed at 2:00 |

At Friday's and Saturday's dawns, pick one errand: `1` fetches 6 bundles of twigs, `2` 3 logs, `3` 5 branches and `5` 2 matches. Space then begins the next dusk, with the ring just as it was at dawn. Nobody lights a new fire, but about 20 coals in a heap will light twigs without a match.

Sunday has a gale, in which an exposed flame uses fuel twice as fast for no more heat. A flame is sheltered in the bottom row, or by unlit log or branch anywhere upwind in its row. The poker says which it is.

## What's proved
These rules hold on every night, gale or not. A *tick* is one step of the fire, a tenth of a second at normal speed, and a *segment* is one column's length of a piece of wood.

The proofs say what each action does to the camp. That a key gives the right action, and that a drop, push, rake or match goes where you aimed it, is only tested. So are the notices, and the times on the clock for bed and for each goal.

- **Catching.** Wood catches exactly when it's dry, hot enough and touching open air, and a flame without air goes out in that tick. Wood only dries at boiling point. A gap counts as open exactly when a path leads from it to the sky or the side of the ring. Each kind's catching point, how hot the wood gets and how fast it dries are only tested.
- **Fuel.** It's counted in whole units. During a night the camp's total never rises, and your actions, falling and crumbling leave it the same. Wood only loses fuel to its own flame, a unit at a time. In a tick, a heap of coals gains just what crumbles above it, and loses at most one unit plus a fiftieth of the heap. That fuel does burn away, and how fast, is only tested.
- **Falling.** In each tick, the segments that have burned through become coals, and what's left on each side of the break stays in place as a piece of its own. Then each piece with nothing left beneath it drops a row, and no other piece moves. A segment burns through when it's down to between a third and a quarter of its fuel. The exact point is only tested.
- **Room.** Wood never overlaps other wood, or leaves the ring.
- **Your actions.** A drop moves one fresh piece from the woodpile to the top row. A push slides one piece by one column, and a rake moves one whole heap by one column. Striking a match uses up one match. None of these changes any other wood, coals or stores.
- **Refusals.** A drop, push, rake or match is refused exactly when you're asleep, or it lacks the stock, the room or something to act on, or the last match is still burning as you strike another. A refusal changes nothing in the camp.
- **Taking wood back.** A piece is taken exactly when you're awake, the poker is in hand and touches it, and it has no flame and all of its length and fuel. So burned fuel never comes back that way. Only that piece leaves the ring, its kind's count goes up by one, no other count changes, and the poker stays where it was. If nothing is taken, the camp is unchanged.
- **Campers.** No two take the same seat. A camper only gives up a smoky seat, and for one that has had less smoke lately. One who has coughed for long enough does get up if a free seat has less than two thirds of the smoke, has no farther to go than the nearest such seat, and gets a step nearer in each tick. That the seat they choose is that much better, that they cough for a while first, and measuring the smoke are only tested.
- **Goals.** A goal that's met stays met for the rest of its night. One goal's hours begin just as the last one's end. Until it's met, a goal comes nearer in exactly those ticks of its hours in which the camp has what it takes:
  - The kettle takes enough heat under it.
  - The marshmallows take enough open coals, and at most four flames.
  - The story takes at least three flames, with everyone seated and nobody coughing.
  - The shower takes a flame.
  - The ember takes a flame or coals at dawn.

  Measuring the kettle's heat and the coals' glow, and how long each goal takes to meet, are only tested.
- **Time.** Each beat of the game's timer moves the night on, until dawn. No beat runs past the end of a goal's hours, and hurrying stops there. The fire is told that it's raining in just the ticks that count toward the shower.
- **The trip.** Until you start a new trip, the camp only gains fuel or matches by an errand, picked at Friday's or Saturday's dawn. The next night then begins with exactly that errand's load added, the ring as it was and fresh goals. A finished night's results never change. The campers' fresh start is only tested.
- **The gale.** The fire is told of a gale only on Sunday, and then whenever the wind blows, and in its direction. A place counts as exposed exactly when there's a gale, it's above the bottom row, and no unlit log or branch lies upwind in its row. That the flames in just those places use fuel twice as fast, for no more heat, is only tested.

## What's only tested
Besides what's named above: how heat spreads, what rain does, banking, the smoke, the wind and the clouds, the hints, the keys, the game's speed and the drawing. Under drawn moves, every tick's collapse and every flame's air are also compared with a plain model, and so is each flame's use of fuel in a gale. A scripted player meets all fifteen goals under many winds, and an idle one meets none. Friday's hint for a dead fire is followed at every tick from 11:00 pm until just before bed, and has to light it. The hints are read through all three nights with every mix of stores that have run out. They're also tried on the rings that drawn moves leave, in any weather:
- When a hint says just to strike a match, one match lights some of the wood that it names. When it gives up on the ring, no match would, even under a new roof if it's cloudy.
- When a hint says to drop twigs on coals and not to uncover them, their cover doesn't stop the twigs. That's tried without the rain.
- Until the rain is over, no hint under clouds asks for a match without a roof, unless the ring has one.
- With the fire out and no twigs in the woodpile, the hint says to take a bundle back exactly when there's a match left, and an unburned bundle that's too wet for it.

## What's checked as it runs
Indexes and arithmetic that the compiler couldn't prove safe. The proofs are about calls that return, so they don't rule out a crash or a hang.
