# Notes

## Open questions about the spec
- The spec doesn't say what bees do. It says that delivered and spilled honey add up to the load, so
  they can't eat any. Here they knock drips off the comb, and those count as spilled.
- It doesn't say whether rock stops the rope as well as the basket. Here it does: the rope bends over
  the lip of an overhang, and the basket swings from that lip.

## Rules that must always hold
1. Delivered and spilled honey add up to the starting load. None appears, and none goes missing.
2. A helper takes the basket when it's within reach and slow enough, and never otherwise.
3. Nothing makes the basket swing but gravity, the wind that I can see and the rope's length.
4. Hauling at the bottom of a swing and paying out at its ends makes it grow, and the opposite
   timing quiets it.
5. I lose honey only to a bump or to bees.
6. Neither the basket nor the rope passes through rock.
7. Every delivery can be made with the three rope keys, without a bump.
