# Keep the Campfire Going

This is a game for the terminal. You stack damp and dry wood in a fire that dries, chars and collapses by itself, while four campers shuffle away from its smoke. A trip is three nights on one woodpile, from Friday to Sunday. Each night has five goals, and takes about six minutes.

## Running it
Build the game in this folder, and then start it:

    stet build
    tmp/main

It needs 80 columns and 20 rows, and looks best in 24-bit color. With fewer than 256 colors, or with NO_COLOR set, it's drawn in letters.

## Your first kettle
Friday's fire is already lit, but it's too small to boil the kettle. Press Space to close the help, and the clock starts at 8:00 pm. Then feed the fire straight away, and leave about three seconds between these steps:

1. Press `1` and Space to drop a bundle of twigs.
2. Press `2` and Space to drop a log on it.
3. Press `1` and Space for more twigs.
4. Press `2` and Space for another log.

Now wait for about a minute, while the meter on the top line fills. Between 9:00 and 9:20 pm by the camp's clock, the first goal gets its ✓, and the line under the picture says:

    The kettle sings. Cocoa all round!

A few seconds later, it says:

    Next, at 9:30 pm: Toast marshmallows. Don't let the fire go out.

## Playing
| Key | What it does |
|-|-|
| `1` `2` `3` | Take twigs, a split log or a wet branch. ← and → aim it, and Space drops it. |
| `4` | Take the poker. The arrows aim it, and `a` and `d` push what it touches by one column. Below the wood, it rakes a whole heap of coals. |
| `t` | Put the piece that the poker touches back in the woodpile, even from under other wood. A piece that's in flames or has partly burned has to stay. |
| `5` | Take a match. The arrows aim it, and Space strikes it on wood. Only one burns at a time. |
| `f` | Hurry time along until the next goal begins, or slow it down again. |
| `p` `?` `q` | Pause, show the help, or quit. |
| `n` | Start a new trip, from a pause or a dawn. |

### The fire
Wood catches where it's dry, hot enough and touching air that comes from the sky or the sides of the ring. Twigs light at once and let air through, so start by laying a log on twigs. Wet branches have to steam dry first, and they smoke while they do.

Wood that burns through turns to coals, and drops whatever rested on it. Wood that's packed over coals smothers them, but also makes them last. A piece that never caught can be taken back on any night, and is then as damp as its kind always is.

### The goals
Each goal's hours begin as the last one's end, and the top line shows the one that's open.

| Goal | Friday, until | Saturday, until | Sunday, until | What it takes |
|-|-|-|-|-|
| Boil the kettle | 9:30 pm | 9:30 pm | 9:30 pm | Tall flames in the middle of the ring |
| Toast marshmallows | 11:00 pm | 11:45 pm | 12:15 am | Half an hour of open coals, with at most four flames |
| Tell a ghost story | 12:15 am | 1:00 am | 10:45 pm | Half an hour of at least three flames, with everyone seated and nobody coughing |
| Outlast the shower | 1:00 am | 10:15 pm | 1:00 am | A flame for 35 of its 45 minutes |
| Keep one ember until dawn | 6:00 am | 6:00 am | 6:00 am | Coals or a flame at dawn |

You go to bed at 2:00 am, and can do nothing to the fire after that. So rake the coals together and cover them first.

### The trip
At Friday's and Saturday's dawns, you pick one errand: `1` fetches 6 bundles of twigs, `2` fetches 3 logs, `3` fetches 5 branches and `5` fetches 2 matches. Space then begins the next dusk, with the ring just as it was at dawn. Nobody lights a new fire for you, but about 20 coals in a heap will light twigs without a match.

Sunday has a gale, in which an exposed flame uses fuel twice as fast for no more heat. A flame is sheltered in the bottom row, or by unlit log or branch anywhere upwind in its row. The poker says which it is.

### The hints
The poker says what it's touching, and the line under the picture says what the fire needs. Those hints have their limits. In the rain, twigs need their roof within about four seconds. A log may not catch beside a single heap of coals. And a few coals may need more twigs burned on them before they're of use.

NOTES.md has the finer rules.

## What's proved
`stet prove` proves these rules for every night, gale or not. A *tick* is one step of the fire, which takes a tenth of a second at normal speed.

- **Catching.** Wood catches exactly when it's dry, hot enough and touching open air, and a flame without air goes out. Wood only dries at boiling point. A gap is open exactly when a path leads from it to the sky or a side of the ring.
- **Fuel.** It's counted in whole units, and the camp's total never rises during a night. Wood only loses fuel to its own flame, a unit at a time. In a tick, a heap of coals gains just what crumbles above it, and loses at most one unit plus a fiftieth.
- **Falling.** Wood burns through with between a third and a quarter of its fuel left, and what's on each side of the break becomes a piece of its own. In each tick, just the pieces with nothing left beneath them drop a row. Wood never overlaps other wood, or leaves the ring.
- **Your actions.** A drop moves one fresh piece from the woodpile to the top row, and taking back returns just the unburned piece that the poker touches. A push moves one piece by one column, a rake moves one heap, and a strike uses up one match. None changes any other wood, coals or stores. Each is refused exactly when you're asleep, it lacks the stock, the room or something fit to act on, or you strike a match while one burns. A refusal changes nothing in the camp.
- **Campers.** No two take the same seat. A camper only gives up a smoky seat, and for one that has had less smoke lately. One who has coughed for long enough does get up if a free seat has less than two thirds of the smoke, goes no farther than the nearest such seat, and gets nearer in each tick.
- **Goals.** Until it's met, a goal comes nearer in exactly those ticks of its hours in which the camp has what it takes. It then stays met. The goals' hours have no gap or overlap.
- **Time and weather.** The night moves on until dawn, and hurrying stops at the end of a goal's hours. The fire is told of rain in just the shower's ticks, and of a gale just when Sunday's wind blows, in that wind's direction. The gale reaches exactly the places that aren't sheltered.
- **The trip.** Within a trip, the camp only gains fuel or matches by an errand. The next night begins with exactly that load added, the same ring and fresh goals. A finished night's results never change.

The proofs are about calls that return, so they don't rule out a crash or a hang. Indexes and arithmetic that the compiler couldn't prove safe are checked as the game runs.

## What's only tested
`stet test --scripts` runs the tests, which cover the rest:

- **The fire.** They check how heat spreads, each kind's catching point, how fast wood dries and burns, and just when it breaks. They also check what rain, banking and the gale do to it.
- **The camp.** They check the wind, the clouds and the smoke, how long campers cough, how much better their new seat is, and their fresh start each night.
- **The goals.** They check the times on the clock, how long each goal takes, and how the kettle's heat and the coals' glow are measured. A scripted player meets all fifteen goals under many winds, and an idle one meets none.
- **The screen.** They check that each key gives the right action where you aimed it, and they check the notices, the drawing and the game's speed.
- **The hints.** They follow the hints through the three nights, and on the rings that random moves leave, to see that a match or twigs do what a hint promises.
