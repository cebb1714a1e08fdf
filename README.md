# Honey on a Long Rope
A terminal game about lowering honeycomb down a cliff, using only the length of the rope.
