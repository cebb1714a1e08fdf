# Honey on a Long Rope
A terminal game. You're a honey gatherer high on a cliff, and you have to get six 5 kg baskets down
to helpers on the ledges below. All you control is the length of the rope.

    stet build
    tmp/main

It needs a terminal of at least 76 by 22 that shows Unicode, and looks best in full color.

## Playing
| Key | What it does |
|-|-|
| ↑ | Haul in |
| ↓ | Pay out |
| Space | Brake |
| p | Pause, until the next rope key |
| r | Try this cliff again |
| Enter | Start the chosen cliff, or go on after a weighing |
| Esc | Go to the list of cliffs, where ↑ and ↓ choose one |
| q | Quit |

Tap a rope key and don't hold it: it lasts until you press another.

- **To grow a swing,** haul at its bottom and pay out at its ends. **To calm it,** do the opposite.
  The panel shows the key for each. A gust gives you the first small swing to work with.
- **To get around an overhang,** pay out while the basket is beyond its lip. Gray dots show where the
  basket would go if you braked now.
- **To land,** bring the basket inside the helper's ring, 1.25 m from their hands, at 1 m/s or less.
  The rope runs at 2 m/s, so you'll have to brake.
- **Bumps spill honey, and so do bees,** which come four times as fast while the rope is still.

Each basket is weighed beside a trace of its path, colored by what you were doing with the rope.

## What's proved
- When a delivery is over, delivered and spilled honey add up to the 5 kg that it began with, and
  its weights can't change afterward.
- Honey is delivered only when the basket is within reach and slow enough. After each tick, a basket
  that's both, and isn't empty, has been taken.
- Spilled honey is put down either to a recorded bump of more than 0.5 m/s, or to bees, and none is
  put down to bees before the first has come.
- A weighing never lowers the best weight on any cliff.

These take the basket's position, its speed and its blows from the physics, which is only tested.

## What's only tested
- The swing follows the textbook equation for a pendulum of changing length, with the wind that the
  screen shows. No keys start a swing in still, open air, and in still air a braked basket gains no
  energy.
- The right timing grows a swing and the opposite calms it, even when the cues are followed late.
- Neither the basket nor the rope enters rock, under generated keys and winds.
- A scripted player with a person's reaction time makes all six deliveries without a bump.
- How much bumps and bees spill, where a helper's hands are, the keys, and all that the screen
  shows, including the weights and the trace.

Indexes and arithmetic that the compiler couldn't show to be safe are checked as the game runs.

## The code
In src/, the physics is rig, route, rock and wind. The rules are honey, helper, bees and delivery,
and cliffs has the six cliffs. game has the player's progress, and swing works out the cues. view
lays out the screens and reads the keys, and the other modules draw for it.
